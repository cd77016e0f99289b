// Plans one bridle, in these stages:
// 1. drawing.stet checks it as it's drawn, and says what each leg needs.
// 2. retries.stet hangs it on the fewest pieces, or else on stronger, longer or closer ones.
// 3. If those fail, last_resort.stet tries every choice of pieces for one or two legs.
// 4. trades.stet trades the pieces that passed for the weakest that will do.
//
// plan_rules.stet has the rules that its answer is proved to keep.
import ./build { Built }
import ./drawing
import ./last_resort
import ./makeup { Need, Table, can_make }
import ./picker { Shortage, is_part_of }
import ./plan_rules {
  has_weakest_pieces, hides_no_pieces, is_sound, is_true_of, is_wrong_with_stock,
  last_resort_gives_up, spares_strong_pieces,
}
import ./refusal { Others, Refusal }
import ./retries { is_short }
import ./rig { Bridle }
import ./supply { Supply, are_free, can_hang, hanging_needs_a_pick, legs_of, passes }
import ./trades

pub fn plan_bridle(bridle: Bridle, supply: Supply) -> Built {
  proved require is_part_of(supply.left, supply.stock)
  claim if succeeds {
    is_sound(result, bridle, supply.stock, supply.tolerance, supply.apex_limit)
  }

  claim if succeeds { are_free(result.legs, supply.left) }
  claim if succeeds { supply.loads.has_room_for(bridle.spots, result.forces) }
  claim if succeeds { spares_strong_pieces(result, bridle, supply) }
  claim if fails refusal { is_true_of(refusal, bridle, supply) }
  claim if fails refusal { hides_no_pieces(refusal, bridle, supply) }

  needs = drawing.needs(bridle, supply.tolerance, supply.loads)
  proof hanging_needs_a_pick(bridle, supply, needs)
  built = retries.hang(bridle, supply, needs) catch miss {
    // Unless the picker gave up, a shortage means that there's nothing more to try.
    if miss is :shortage(shortage) and shortage != :gave_up {
      fail explain(shortage, supply, needs)
    }

    hang_as_last_resort(bridle, supply, needs) catch others {
      fail if miss is :fault(fault) { Refusal.as_built(fault, others) } else { Refusal.gave_up }
    }
  }

  with_weakest_pieces(built, bridle, supply, needs)
}

// If it finds no pieces, it fails with what's then known of those that the retries didn't try.
fn hang_as_last_resort(bridle: Bridle, supply: Supply, needs: [Need]) -> Built {
  proved require is_part_of(supply.left, supply.stock) and needs.size == bridle.spots.size
  proved require every need in needs { need.is_in_range() }
  claim if succeeds { passes(result, bridle, supply, needs) }
  claim if fails others {
    match others {
      :ruled_out => not can_hang(bridle, supply, needs)
      :might_pass => needs.size > 2 or last_resort_gives_up(bridle, supply, needs)
    }
  }

  if needs.size > 2 { fail Others.might_pass }

  found = last_resort.find(bridle, supply, needs) catch _ { fail Others.might_pass }
  counts = found else fail Others.ruled_out
  build.hang_up(bridle, legs_of(counts, needs, supply), supply.apex_limit, supply.loads) catch _ {
    panic("the search only returns pieces that pass")
  }
}

// Only once a bridle is built is it known how strong its pieces have to be.
fn with_weakest_pieces(take built: Built, bridle: Bridle, supply: Supply, drawn: [Need]) -> Built {
  proved require is_part_of(supply.left, supply.stock)
    and every need in drawn { need.is_in_range() }
  proved require passes(built, bridle, supply, drawn)
  claim passes(result, bridle, supply, drawn) and has_weakest_pieces(result, supply, drawn)

  needs = List.filled_by(drawn.size, at => {
    drawn[at].fixed_at(built.legs[at].length, built.forces[at].tension)
  })

  counts = trades.trade_down(built.legs.map(leg => leg.counts), supply.stock, supply.left, needs)
  legs = legs_of(counts, needs, supply)
  prove legs.map(leg => leg.length) == built.legs.map(leg => leg.length)
  prove legs.map(leg => leg.length * leg.length) == built.legs.map(leg => leg.length * leg.length)
  built.legs = legs
  built
}

// Tells a missing length from a weak one, by asking less of the leg that can't be made.
fn explain(shortage: Shortage, supply: Supply, needs: [Need]) -> Refusal {
  proved require every need in needs { need.is_in_range() }
  proved require is_short(shortage, supply, needs)
  claim is_wrong_with_stock(result, supply, needs)

  match shortage {
    :no_makeup(leg) => {
      need = needs[leg]
      if has_no_makeup(supply, Need { ..need, tension: 0, share: 0 }) {
        :no_makeup(leg, need.length)
      } else if need.tension >= need.share or has_no_makeup(supply, Need { ..need, share: 0 }) {
        :over_rating(leg, need.tension)
      } else {
        :under_share(leg, need.share)
      }
    }
    :too_few => :too_few_pieces
    :gave_up => :gave_up
  }
}

fn has_no_makeup(supply: Supply, need: Need) -> Bool {
  proved require need.is_in_range()
  claim if result { not can_make(supply.stock, supply.left, need) }

  table = Table(supply.stock, supply.left, need)
  proof makeup.misses_no_makeup(table, supply.stock, supply.left, need)
  table.least_cost() is none
}
