// The part of the sheet that says what each beam carries.
import ./contents { Section }
import ./forces { pulls_sideways }
import ./geometry { is_distance }
import ./loads { pull_on }
import ./rig { Beam, Spot }

// One leg on a beam. `section` is the position of its bridle on the sheet.
pub data Row { section: Int, leg: Int, spot: Spot, along: Int, down: Int, sideways: Int }

pub data BeamSection { beam: Beam, total: Int, rows: List<Row> }

// What the bridles on the sheet put on a beam.
pub spec fn carried_in(sections: [Section], beam: Beam) -> Int {
  sections.sum(section => pull_on(beam, section.bridle.spots, section.built.forces))
}

// Whether the row is that of a leg on the sheet, and has its figures.
spec fn Row.is_right(self, sections: [Section]) -> Bool {
  sections.get(@section) is some(section)
    and section.bridle.spots.get(@leg) == @spot
    and section.built.forces.get(@leg)?.upward == @down
    and is_distance(@along, @spot.beam.from, @spot.at)
    and pulls_sideways(section.built.balance.strands, @leg, @sideways, section.bridle.load)
}

// Whether it lists the beam's legs on the sheet, once each and in order, and adds them up.
pub spec fn BeamSection.is_right(self, sections: [Section]) -> Bool {
  (every row in @rows { row.is_right(sections) and row.spot.beam == @beam })
    and (every at, section in sections {
      every leg, spot in section.bridle.spots {
        if spot.beam == @beam {
          any row in @rows { row.section == at and row.leg == leg }
        }
      }
    })
    and (every second, b in @rows {
      every a in @rows[..second] { (a.along, a.section, a.leg) < (b.along, b.section, b.leg) }
    })
    and @total == @rows.sum(row => row.down)
    and @total == carried_in(sections, @beam)
}

pub spec fn needs_section(beam: Beam, sections: [Section]) -> Bool {
  (beam.from != beam.to or beam.rating is not none) and any section in sections {
    any spot in section.bridle.spots { spot.beam == beam }
  }
}

pub fn for_beams(beams: [Beam], sections: [Section]) -> List<BeamSection> {
  proved require every section in sections { section.has_forces() }
  claim result.map(listed => listed.beam) == beams.filter(beam => needs_section(beam, sections))
  claim every listed in result { listed.is_right(sections) }

  rows = list_rows(sections).sorted_by(row => row.along)
  by_beam = rows.group_by(row => row.spot.beam)
  var listed = List<BeamSection>()
  for beam in beams {
    own = by_beam.get(beam) else continue
    listed.push(BeamSection { beam, total: own.sum(row => row.down), rows: own })
  }

  listed
}

// Returns a row for each leg whose beam is straight or rated, in the sheet's order.
fn list_rows(sections: [Section]) -> List<Row> {
  proved require every section in sections { section.has_forces() }

  var rows = List<Row>()
  for at, section in sections {
    (bridle, built) = (section.bridle, section.built)
    for leg, spot in bridle.spots {
      if not spot.beam.is_straight() and spot.beam.rating is none { continue }
      rows.push(Row {
        section: at,
        leg,
        spot,
        along: geometry.distance(spot.beam.from, spot.at),
        down: built.forces[leg].upward,
        sideways: forces.sideways(built.balance.strands, leg, bridle.load),
      })
    }
  }

  rows
}
