// The cut sheet: how to build each bridle that can be hung, what the beams then carry, and what to
// pull from the stock.
import unicode
import ./beam_sections { BeamSection }
import ./contents { Contents, Section, StockRow }
import ./geometry
import ./rig { Kind, Rig }
import ./show { Show }

// Returns no text at all if every bridle was refused.
pub fn cut_sheet(rig: Rig, show: Show) -> Text {
  proved require show.is_plan_of(rig)
  claim if every outcome in show.outcomes { outcome is :refused(_) } { result == "" }

  // This ties the text to the claims on Contents. The layout itself is only tested.
  claim result == lay_out(Contents(rig, show), rig.stock)

  lay_out(Contents(rig, show), rig.stock)
}

fn lay_out(contents: Contents, stock: [Kind]) -> Text {
  if contents.sections.is_empty() { return "" }

  var blocks = contents.sections.map(section => bridle_section(section, stock))
  for listed in contents.beams { blocks.push(beam_section(listed, contents.sections)) }
  blocks.push(pull_list(contents.stock_rows, stock))
  blocks.join("\n")
}

fn bridle_section(section: Section, stock: [Kind]) -> Text {
  (bridle, built) = (section.bridle, section.built)
  var rows: List<List<Text>> = [
    ["Beam", "Needed mm", "Built mm", "Tension kg", "Upward kg", "Rating kg", "Pieces"],
  ]
  for at, leg in built.legs {
    force = built.forces[at]
    rows.push([
      bridle.spots[at].name(),
      "{leg.needed}",
      "{leg.length}",
      if force.tension == 0 { "(slack) 0" } else { "{force.tension}" },
      "{force.upward}",
      "{leg.rating}",
      section.pieces[at].map(pieces => "{pieces.count} x {stock[pieces.kind].name}").join(" + "),
    ])
  }

  off = geometry.distance(bridle.apex, built.apex)
  "Bridle {bridle.name}: {bridle.load} kg, spread {built.spread.to_fixed(1)} degrees\n"
    + "Apex wanted at {bridle.apex}, hangs at {built.apex}, {off} mm away\n"
    + unicode.format_table(rows, [:left, :right, :right, :right, :right, :right])
}

fn beam_section(listed: BeamSection, sections: [Section]) -> Text {
  var rows: List<List<Text>> = [["Bridle", "Along mm", "Down kg", "Sideways kg", "At"]]
  for row in listed.rows {
    name = sections[row.section].bridle.name
    rows.push([name, "{row.along}", "{row.down}", "{row.sideways}", "{row.spot.at}"])
  }

  rated = if listed.beam.rating is some(rating) { ", rated {rating} kg" } else { "" }
  "Beam {listed.beam.name}: {listed.total} kg down{rated}\n"
    + unicode.format_table(rows, [:left, :right, :right, :right])
}

fn pull_list(stock_rows: [StockRow], stock: [Kind]) -> Text {
  var rows: List<List<Text>> = [["Piece", "Length mm", "Used", "Left"]]
  for row in stock_rows {
    kind = stock[row.kind]
    rows.push([kind.name, "{kind.length}", "{row.used}", "{row.left}"])
  }

  "Pull from stock\n" + unicode.format_table(rows, [:left, :right, :right, :right])
}
