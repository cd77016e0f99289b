// The part of the sheet that says what each beam carries.
part proofs/beam_sections

import ./contents { Section }
import ./forces { pulls_sideways }
import ./geometry { is_distance }
import ./loads { pull_on }
import ./rig { Beam, Spot }

// One leg on a beam. `section` is the position of its bridle on the sheet.
pub data Row { section: Int, leg: Int, spot: Spot, along: Int, down: Int, sideways: Int }

pub data BeamSection { beam: Beam, total: Int, rows: List<Row> }

// What the bridles on the sheet put on a beam.
pub spec fn carried_in(sections: [Section], beam: Beam) -> Int {
  sections.sum(section => pull_on(beam, section.bridle.spots, section.built.forces))
}

// Whether the row is that of a leg on the sheet, and has its figures.
spec fn Row.is_right(self, sections: [Section]) -> Bool {
  sections.get(@section) is some(section)
    and section.bridle.spots.get(@leg) == @spot
    and section.built.forces.get(@leg)?.upward == @down
    and is_distance(@along, @spot.beam.from, @spot.at)
    and pulls_sideways(section.built.balance.strands, @leg, @sideways, section.bridle.load)
}

spec fn has_row(rows: [Row], section: Int, leg: Int) -> Bool {
  any row in rows { row.section == section and row.leg == leg }
}

// Whether it lists the beam's legs on the sheet, once each and in order, and adds them up.
pub spec fn BeamSection.is_right(self, sections: [Section]) -> Bool {
  (every row in @rows { row.is_right(sections) and row.spot.beam == @beam })
    and (every at, section in sections {
      every leg, spot in section.bridle.spots {
        if spot.beam == @beam { has_row(@rows, at, leg) }
      }
    })
    and is_in_order(@rows)
    and @total == @rows.sum(row => row.down)
    and @total == carried_in(sections, @beam)
}

spec fn is_in_order(rows: [Row]) -> Bool {
  every second, b in rows {
    every a in rows[..second] { (a.along, a.section, a.leg) < (b.along, b.section, b.leg) }
  }
}

spec fn is_listed(beam: Beam) -> Bool { beam.from != beam.to or beam.rating is not none }

pub spec fn needs_section(beam: Beam, sections: [Section]) -> Bool {
  is_listed(beam) and any section in sections {
    any spot in section.bridle.spots { spot.beam == beam }
  }
}

// Returns the sections in the order of `beams`.
pub fn for_beams(beams: [Beam], sections: [Section]) -> List<BeamSection> {
  proved require every section in sections { section.has_forces() }
  claim result.map(listed => listed.beam) == beams.filter(beam => needs_section(beam, sections))
  claim every listed in result { listed.is_right(sections) }

  rows = list_rows(sections)
  by_beam = rows.group_by(row => row.spot.beam)
  var listed = List<BeamSection>()
  for at, beam in beams {
    invariant listed.map(done => done.beam)
      == beams[..at].filter(done => needs_section(done, sections))
    invariant every done in listed { done.is_right(sections) }

    prove by_beam.has(beam) == any row in rows { row.spot.beam == beam }
    proof has_rows_if_needed(beam, rows, sections)
    own = by_beam.get(beam) else continue
    prove identical(own, rows.filter(row => row.spot.beam == beam))
    proof own_rows(beam, rows, own, sections)
    listed.push(BeamSection(beam, own, sections))
  }

  listed
}

// The sort is stable, so ties stay in the order of their bridles. `_sections` is only for the
// claims.
fn BeamSection.new(beam: Beam, rows: [Row], _sections: [Section]) -> BeamSection {
  proved require are_own_rows(beam, rows, _sections)
  claim result.beam == beam and result.is_right(_sections)

  BeamSection { beam, total: rows.sum(row => row.down), rows: rows.sorted_by(row => row.along) }
}

fn list_rows(sections: [Section]) -> List<Row> {
  proved require every section in sections { section.has_forces() }
  claim are_rows_of(result, sections, sections.size)

  var rows = List<Row>()
  for at in 0..sections.size { rows.append(bridle_rows(sections, at)) }

  rows
}

// Returns a row for each leg of one bridle whose beam is straight or rated.
fn bridle_rows(sections: [Section], at: Int) -> List<Row> {
  proved require 0 <= at < sections.size and sections[at].has_forces()
  claim every row in result {
    row.is_right(sections) and is_listed(row.spot.beam) and row.section == at
  }

  claim every leg, spot in sections[at].bridle.spots {
    if is_listed(spot.beam) { has_row(result, at, leg) }
  }

  claim is_in_sheet_order(result)
  claim every beam: Beam {
    if is_listed(beam) {
      down_on(beam, result) == pull_on(beam, sections[at].bridle.spots, sections[at].built.forces)
    }
  }

  (bridle, built) = (sections[at].bridle, sections[at].built)
  var rows = List<Row>()
  for leg, spot in bridle.spots {
    invariant every row in rows {
      row.is_right(sections) and is_listed(row.spot.beam) and row.section == at and row.leg < leg
    }

    invariant every beam: Beam {
      if is_listed(beam) {
        down_on(beam, rows) == pull_on(beam, bridle.spots[..leg], built.forces)
      }
    }

    if not spot.beam.is_straight() and spot.beam.rating is none { continue }
    rows.push(Row {
      section: at,
      leg,
      spot,
      along: geometry.distance(spot.beam.from, spot.at),
      down: built.forces[leg].upward,
      sideways: forces.sideways(built.balance.strands, leg, bridle.load),
    })
  }

  rows
}
