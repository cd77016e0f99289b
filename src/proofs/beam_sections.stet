// What's true of the rows before they're sorted, and why grouping them by beam loses none.
part of beam_sections

spec fn is_in_sheet_order(rows: [Row]) -> Bool {
  every second, b in rows {
    every a in rows[..second] { (a.section, a.leg) < (b.section, b.leg) }
  }
}

spec fn down_on(beam: Beam, rows: [Row]) -> Int {
  rows.sum(row => if row.spot.beam == beam { row.down } else { 0 })
}

// Whether these are the rows of the first `count` bridles on the sheet.
spec fn are_rows_of(rows: [Row], sections: [Section], count: Int) -> Bool {
  0 <= count <= sections.size
    and (every row in rows {
      row.is_right(sections) and is_listed(row.spot.beam) and row.section < count
    })
    and (every at in 0..count {
      every leg, spot in sections[at].bridle.spots {
        if is_listed(spot.beam) { has_row(rows, at, leg) }
      }
    })
    and is_in_sheet_order(rows)
    and every beam: Beam {
      if is_listed(beam) { down_on(beam, rows) == carried_in(sections[..count], beam) }
    }
}

// Whether these are the rows of one beam, in the sheet's order.
spec fn are_own_rows(beam: Beam, rows: [Row], sections: [Section]) -> Bool {
  (every row in rows { row.is_right(sections) and row.spot.beam == beam })
    and (every at, section in sections {
      every leg, spot in section.bridle.spots {
        if spot.beam == beam { has_row(rows, at, leg) }
      }
    })
    and is_in_sheet_order(rows)
    and rows.sum(row => row.down) == carried_in(sections, beam)
}

proof fn has_rows_if_needed(beam: Beam, rows: [Row], sections: [Section]) {
  require are_rows_of(rows, sections, sections.size)
  claim needs_section(beam, sections) == any row in rows { row.spot.beam == beam }
}

proof fn own_rows(beam: Beam, rows: [Row], own: [Row], sections: [Section]) {
  require are_rows_of(rows, sections, sections.size) and is_listed(beam)
  require identical(own, rows.filter(row => row.spot.beam == beam))
  claim are_own_rows(beam, own, sections)
}
