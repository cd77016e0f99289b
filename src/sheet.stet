// The cut sheet: how to build each bridle that can be hung, and what to pull from the stock.
import unicode
import ./build { Built, Leg }
import ./geometry
import ./rig { Bridle, Kind, Rig }
import ./show { Show }

// Returns no text at all if every bridle was refused.
pub fn cut_sheet(rig: Rig, show: Show) -> Text {
  var sections = List<Text>()
  for at, outcome in show.outcomes {
    if outcome is :hung(built) {
      sections.push(bridle_section(rig.bridles[at], built, rig.stock))
    }
  }

  if not sections.is_empty() { sections.push(pull_list(rig.stock, show.left)) }
  sections.join("\n")
}

fn bridle_section(bridle: Bridle, built: Built, stock: [Kind]) -> Text {
  var rows: List<List<Text>> = [
    ["Beam", "Needed mm", "Built mm", "Tension kg", "Upward kg", "Rating kg", "Pieces"],
  ]
  for at, leg in built.legs {
    force = built.forces[at]
    rows.push([
      bridle.beams[at].name,
      "{leg.needed}",
      "{leg.length}",
      if force.tension == 0 { "(slack) 0" } else { "{force.tension}" },
      "{force.upward}",
      "{leg.rating}",
      pieces(leg, stock),
    ])
  }

  off = geometry.distance(bridle.apex, built.apex)
  "Bridle {bridle.name}: {bridle.load} kg, spread {built.spread.to_fixed(1)} degrees\n"
    + "Apex wanted at {bridle.apex}, hangs at {built.apex}, {off} mm away\n"
    + unicode.format_table(rows, [:left, :right, :right, :right, :right, :right])
}

// Lists a leg's pieces, longest first.
fn pieces(leg: Leg, stock: [Kind]) -> Text {
  var used = List<Int>()
  for at, count in leg.counts {
    if count > 0 { used.push(at) }
  }

  used.sort_by(at => -stock[at].length)
  used.map(at => "{leg.counts[at]} x {stock[at].name}").join(" + ")
}

fn pull_list(stock: [Kind], left: [Int]) -> Text {
  var rows: List<List<Text>> = [["Piece", "Length mm", "Used", "Left"]]
  for at, kind in stock {
    used = kind.count - left[at]
    if used > 0 {
      rows.push([kind.name, "{kind.length}", "{used}", "{left[at]}"])
    }
  }

  "Pull from stock\n" + unicode.format_table(rows, [:left, :right, :right, :right])
}
