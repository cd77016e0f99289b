// What plan.stet claims of a bridle that it hangs, and of one that it refuses.
import ./build { Built, is_made_of, is_safe }
import ./drawing
import ./forces { Force }
import ./geometry { are_in_line, is_distance, is_over_120 }
import ./last_resort
import ./makeup { Need, can_make, has_none_stronger }
import ./picker { can_pick, is_part_of }
import ./refusal { Refusal }
import ./retries { closest_have, search_gives_up }
import ./rig { Bridle, Kind }
import ./supply { Supply, can_hang, used_by_legs }

// Every rule about a single bridle.
pub spec fn is_sound(
  built: Built,
  bridle: Bridle,
  stock: [Kind],
  tolerance: Int,
  apex_limit: Int,
) -> Bool {
  not is_over_120(bridle.apex, bridle.spots)
    and is_safe(built, bridle, apex_limit)
    and every at, leg in built.legs {
      is_distance(leg.needed, bridle.apex, bridle.spots[at].at)
        and not are_in_line(bridle.spots, leg.needed)
        and is_made_of(leg, stock)
        and (leg.length - leg.needed).abs() <= tolerance
        and leg.rating * bridle.spots.size >= bridle.load
    }
}

// Whether no leg has a piece while a weaker one of that length that would do is left over.
pub spec fn spares_strong_pieces(built: Built, bridle: Bridle, supply: Supply) -> Bool {
  drawing.needs(bridle, supply.tolerance, supply.loads) returns needs
    and has_weakest_pieces(built, supply, needs)
}

pub spec fn has_weakest_pieces(built: Built, supply: Supply, needs: [Need]) -> Bool {
  needs.size == built.legs.size
    and built.forces.size == built.legs.size
    and every at, leg in built.legs {
      every weak, kind in supply.stock {
        if would_do(kind, needs[at], built.forces[at])
            and used_by_legs(built.legs, weak) < (supply.left.get(weak) else 0) {
          has_none_stronger(leg.counts, supply.stock, kind)
        }
      }
    }
}

// Whether a piece is rated for a leg's share, and for its tension both as drawn and as built.
spec fn would_do(kind: Kind, drawn: Need, built: Force) -> Bool {
  kind.rating >= drawn.share and kind.rating >= drawn.tension and kind.rating >= built.tension
}

// Whether a refusal's reason is true of the bridle, and of the stock that's free.
pub spec fn is_true_of(refusal: Refusal, bridle: Bridle, supply: Supply) -> Bool {
  drawing.is_wrong_with(refusal, bridle, supply.tolerance, supply.loads)
    or (drawing.needs(bridle, supply.tolerance, supply.loads) returns needs
      and if refusal is :as_built(fault, _) {
        closest_have(fault, bridle, supply, needs)
      } else {
        is_wrong_with_stock(refusal, supply, needs)
      })
}

pub spec fn is_wrong_with_stock(refusal: Refusal, supply: Supply, needs: [Need]) -> Bool {
  Supply { stock, left, .. } = supply
  match refusal {
    :no_makeup(leg, length) => needs.get(leg) is some(need)
      and length == need.length
      and not can_make(stock, left, Need { ..need, tension: 0, share: 0 })
    :over_rating(leg, tension) => needs.get(leg) is some(need)
      and tension == need.tension
      and not can_make(stock, left, Need { ..need, share: 0 })
    :under_share(leg, share) => needs.get(leg) is some(need)
      and share == need.share
      and share > need.tension
      and not can_make(stock, left, need)
    :too_few_pieces => not can_pick(stock, left, needs)
    :gave_up => search_gives_up(supply, needs)
    else => false
  }
}

// If free pieces would hang a soundly drawn bridle, its refusal has to say that they might. With
// one or two legs, it may only be refused at all if the last resort runs out of steps.
pub spec fn hides_no_pieces(refusal: Refusal, bridle: Bridle, supply: Supply) -> Bool {
  if drawing.needs(bridle, supply.tolerance, supply.loads) returns needs
      and can_hang(bridle, supply, needs) {
    refusal is :gave_up | :as_built(_, :might_pass)
      and (needs.size > 2 or last_resort_gives_up(bridle, supply, needs))
  }
}

pub spec fn last_resort_gives_up(bridle: Bridle, supply: Supply, needs: [Need]) -> Bool {
  is_part_of(supply.left, supply.stock)
    and needs.size == bridle.spots.size <= 2
    and (every need in needs { need.is_in_range() })
    and last_resort.find(bridle, supply, needs) fails _
}
