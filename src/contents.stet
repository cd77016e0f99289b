// What goes on the cut sheet. sheet.stet lays it out, and never sees a refused bridle.
import ./beam_sections { BeamSection, carried_in, needs_section }
import ./build { Built, Leg }
import ./forces { are_forces_in }
import ./geometry { is_farther_than, is_over_120 }
import ./plan_rules { is_sound }
import ./rig { Beam, Bridle, Kind, Rig }
import ./show { Show, carried_by, used_by }
import ./supply { used_by_legs }

// `kind` is a position in the stock.
pub data Pieces { kind: Int, count: Int }

// One line of the pull list.
pub data StockRow { kind: Int, used: Int, left: Int }

// `at` is the bridle's position in the show. `pieces` has a list for each leg.
pub data Section { at: Int, bridle: read Bridle, built: read Built, pieces: List<List<Pieces>> }

pub data Contents { sections: List<Section>, beams: List<BeamSection>, stock_rows: List<StockRow> }

spec fn count_in(list: [Pieces], kind: Int) -> Int {
  list.sum(pieces => if pieces.kind == kind { pieces.count } else { 0 })
}

spec fn length_in(list: [Pieces], stock: [Kind]) -> Int {
  list.sum(pieces => pieces.count * (stock.get(pieces.kind)?.length else 0))
}

// Whether a rigger who takes the pieces in `list` has exactly those of the leg.
spec fn is_list_of(list: [Pieces], leg: Leg, stock: [Kind]) -> Bool {
  (every pieces in list { 0 <= pieces.kind < stock.size and pieces.count > 0 })
    and (every pieces in list { stock[pieces.kind].rating >= leg.rating })
    and (every kind, count in leg.counts { count_in(list, kind) == count })
    and length_in(list, stock) == leg.length
}

spec fn Section.is_right(self, rig: Rig, show: Show) -> Bool {
  rig.bridles.get(@at) is some(bridle)
    and bridle == @bridle
    and show.outcomes.get(@at) is some(:hung(built))
    and identical(built, @built)
    and is_sound(@built, @bridle, rig.stock, rig.tolerance, rig.apex_limit())
    and @pieces.size == @built.legs.size
    and every at, leg in @built.legs { is_list_of(@pieces[at], leg, rig.stock) }
}

pub spec fn Section.has_forces(self) -> Bool {
  @built.forces.size == @bridle.spots.size
    and are_forces_in(@built.forces, @built.balance.strands, @bridle.load)
}

// How many of one kind the sections' legs take.
spec fn used_in(sections: [Section], kind: Int) -> Int {
  sections.sum(section => used_by_legs(section.built.legs, kind))
}

pub fn Contents.new(rig: Rig, show: Show) -> Contents {
  proved require show.is_plan_of(rig)

  // Each bridle that's hung is there once, in order, with its own pieces.
  claim result.sections.map(section => section.at)
    == range_list(0, rig.bridles.size).filter(at => show.outcomes[at] is :hung(_))
  claim every section in result.sections { section.is_right(rig, show) }

  // A rigger is never handed a bridle that's too wide.
  claim every section in result.sections {
    not is_over_120(section.bridle.apex, section.bridle.spots)
      and not is_over_120(section.built.apex, section.bridle.spots)
  }

  // No apex hangs too far off. The limit is spelled out, so that a slip in `apex_limit` is caught.
  claim every section in result.sections {
    (wanted, hangs) = (section.bridle.apex, section.built.apex)
    if rig.apex_tolerance is some(given) {
      not is_farther_than(given, wanted, hangs)
    } else {
      not is_farther_than(2 * rig.tolerance, wanted, hangs)
        or not is_farther_than(25, wanted, hangs)
    }
  }

  // Every piece is rated for an even share of the load, even in a slack leg.
  claim every section in result.sections {
    every list in section.pieces {
      every pieces in list {
        rig.stock.get(pieces.kind) is some(kind)
          and kind.rating * section.bridle.spots.size >= section.bridle.load
      }
    }
  }

  // No leg of a three-leg bridle carries more than the load.
  claim every section in result.sections {
    if section.bridle.spots.size == 3 {
      every force in section.built.forces { force.tension <= section.bridle.load }
    }
  }

  // The legs on the sheet take no beam past its rating.
  claim every beam: Beam {
    if beam.rating is some(rating) { carried_in(result.sections, beam) <= rating }
  }

  // Each beam that's straight or rated, and has a leg, has a section with exactly its legs.
  claim result.beams.map(listed => listed.beam)
    == rig.beams.filter(beam => needs_section(beam, result.sections))
  claim every listed in result.beams { listed.is_right(result.sections) }

  // The pull list has each kind that the sections use, and no more of it than there is.
  claim result.stock_rows.map(row => row.kind)
    == range_list(0, rig.stock.size).filter(kind => used_in(result.sections, kind) > 0)
  claim every row in result.stock_rows {
    row.used == used_in(result.sections, row.kind)
      and row.left >= 0
      and rig.stock.get(row.kind) is some(kind)
      and row.used + row.left == kind.count
  }

  var sections = List<Section>()
  for at, outcome in show.outcomes {
    invariant sections.map(section => section.at)
      == range_list(0, at).filter(done => show.outcomes[done] is :hung(_))
    invariant every section in sections { section.is_right(rig, show) }
    invariant every kind in 0..rig.stock.size {
      used_in(sections, kind) == used_by(show.outcomes[..at], kind)
    }

    invariant every beam: Beam {
      carried_in(sections, beam) == carried_by(beam, rig.bridles, show.outcomes[..at])
    }

    :hung(built) = outcome else continue
    pieces = built.legs.map(leg => list_pieces(leg, rig.stock))
    sections.push(Section { at, bridle: rig.bridles[at], built, pieces })
  }

  var stock_rows = List<StockRow>()
  for kind, left in show.left {
    invariant stock_rows.map(row => row.kind)
      == range_list(0, kind).filter(done => used_in(sections, done) > 0)

    used = rig.stock[kind].count - left
    if used > 0 { stock_rows.push(StockRow { kind, used, left }) }
  }

  beams = beam_sections.for_beams(rig.beams, sections)
  Contents { sections, beams, stock_rows }
}

// Lists a leg's pieces, longest first.
fn list_pieces(leg: Leg, stock: [Kind]) -> List<Pieces> {
  proved require build.is_made_of(leg, stock)
  claim is_list_of(result, leg, stock)

  var list = List<Pieces>()
  for kind, count in leg.counts {
    invariant every pieces in list { 0 <= pieces.kind < kind and pieces.count > 0 }
    invariant every at, wanted in leg.counts {
      count_in(list, at) == if at < kind { wanted } else { 0 }
    }

    invariant length_in(list, stock)
      == range_list(0, kind).sum(at => (leg.counts.get(at) else 0) * stock[at].length)

    if count > 0 { list.push(Pieces { kind, count }) }
  }

  list.sort_by(pieces => -stock[pieces.kind].length)
  list
}
