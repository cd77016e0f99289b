// Reads a cut sheet back from its text, as a rigger would, and judges what it says.
import ../placement_model
import ../rig { Beam, Bridle, Kind, Point, Rig, Spot }
import ../show
import ./written { RigFile }

data Pieces { count: Int, name: Text }

pub data LegLine {
  beam: Text,
  needed: Int,
  length: Int,
  tension: Int,
  upward: Int,
  rating: Int,
  pieces: List<Pieces>,
}

pub data Section {
  name: Text,
  load: Int,
  spread: F64,
  wanted: Point,
  hangs: Point,
  away: Int,
  legs: List<LegLine>,
}

data StockLine { name: Text, length: Int, used: Int, left: Int }

data BeamLine { bridle: Text, along: Int, down: Int, sideways: Int, at: Point }

pub data BeamSection { heading: Text, lines: List<BeamLine> }

pub data Page { sections: List<Section>, beams: List<BeamSection>, stock: List<StockLine> }

// Panics if the text has anything that doesn't belong on a sheet.
pub fn read(text: Str) -> Page {
  if text.is_empty() { return Page { sections: [], beams: [], stock: [] } }

  blocks = text.split_text("\n\n").list()
  pull_list = blocks[blocks.size - 1].lines()
  expect pull_list[0] == "Pull from stock"
  bridles = blocks.count(block => block.starts_with("Bridle "))
  Page {
    sections: blocks[..bridles].map(block => read_section(block.lines())),
    beams: blocks[bridles..blocks.size - 1].map(block => read_beam(block.lines())),
    stock: pull_list[2..].map(line => read_stock_line(line)),
  }
}

fn read_section(lines: [Str]) -> Section {
  ["Bridle", name, load, "kg,", "spread", spread, "degrees"] =
    lines[0].words().list() else panic("not a heading: {lines[0]}")
  ["Apex", "wanted", "at", x, y, z, "hangs", "at", to_x, to_y, to_z, away, "mm", "away"] =
    lines[1].words().list() else panic("not an apex: {lines[1]}")
  Section {
    name: name.trim_suffix(":"),
    load: number(load),
    spread: spread.to_float() else panic("not an angle: {spread}"),
    wanted: Point { x: number(x), y: number(y), z: number(z) },
    hangs: Point { x: number(to_x), y: number(to_y), z: number(to_z) },
    away: number(away),
    legs: lines[3..].map(line => read_leg(line)),
  }
}

fn read_leg(line: Str) -> LegLine {
  words = line.words().filter(word => word != "(slack)")
  expect line.contains("(slack)") == (words[3] == "0")
  var pieces = List<Pieces>()
  for term in words[6..].split_where(word => word == "+") {
    [count, "x", name] = term else panic("not a list of pieces: {line}")
    pieces.push(Pieces { count: number(count), name })
  }

  LegLine {
    beam: words[0],
    needed: number(words[1]),
    length: number(words[2]),
    tension: number(words[3]),
    upward: number(words[4]),
    rating: number(words[5]),
    pieces,
  }
}

fn read_beam(lines: [Str]) -> BeamSection {
  BeamSection { heading: lines[0], lines: lines[2..].map(line => read_beam_line(line)) }
}

fn read_beam_line(line: Str) -> BeamLine {
  [bridle, along, down, sideways, x, y, z] = line.words().list() else panic("not a leg: {line}")
  at = Point { x: number(x), y: number(y), z: number(z) }
  BeamLine { bridle, along: number(along), down: number(down), sideways: number(sideways), at }
}

fn read_stock_line(line: Str) -> StockLine {
  [name, length, used, left] = line.words().list() else panic("not a kind of stock: {line}")
  StockLine { name, length: number(length), used: number(used), left: number(left) }
}

fn number(word: Str) -> Int {
  word.trim_suffix(",").to_int() else panic("not a number: {word}")
}

// This uses only the page and the rig file, and none of the program's own code.
pub fn expect_to_keep_rules(page: Page, file: RigFile) {
  rig = file.rig
  var used = Map<Text, Int>()
  for section in page.sections {
    bridle = rig.bridles.first_where(it => it.name == section.name) else panic("no such bridle")
    expect section.load == bridle.load and section.wanted == bridle.apex
    expect section.legs.map(leg => leg.beam[..]) == bridle.spots.map(spot => spot.name())
    expect section.legs.sum(leg => leg.upward) == bridle.load
    expect F64(section.away) == distance(section.wanted, section.hangs).round()
    expect section.away <= (rig.apex_tolerance else max(25, 2 * rig.tolerance))
    expect (section.spread - degrees(section.hangs, bridle.spots)).abs() < 0.2
    expect max(degrees(section.wanted, bridle.spots), degrees(section.hangs, bridle.spots)) <= 120.0

    for at, leg in section.legs {
      expect F64(leg.needed) == distance(bridle.apex, bridle.spots[at].at).round()
      expect_good_pieces(leg, rig)
      expect leg.rating * section.legs.size >= section.load
      if section.legs.size == 3 { expect leg.tension <= section.load }
      for pieces in leg.pieces { used.get_or_insert(pieces.name, 0) += pieces.count }
    }
  }

  expect_beams_to_match_legs(page, file)
  expect page.stock.all(line => line.left >= 0)
  expect page.stock == rig.stock.filter_map(kind => {
    count = try used.get(kind.name)
    StockLine { name: kind.name, length: kind.length, used: count, left: kind.count - count }
  })
}

// Works out each beam's section from the bridles on the page.
fn expect_beams_to_match_legs(page: Page, file: RigFile) {
  var listed = page.beams[..]
  for beam in file.rig.beams {
    var legs = List<(Section, LegLine, Point)>()
    for section in page.sections {
      for at, leg in section.legs {
        if file.beam_for(leg.beam) != beam { continue }
        beams = section.legs.map(it => beam_or_point(it.beam, file))
        legs.push((section, leg, placement_model.spots(section.wanted, beams)[at]))
      }
    }

    if legs.is_empty() or (beam.from == beam.to and beam.rating is none) { continue }

    total = legs.sum(((_, leg, _)) => leg.upward)
    expect total <= (beam.rating else total)
    rated = if beam.rating is some(rating) { ", rated {rating} kg" } else { "" }
    expect listed[0].heading == "Beam {beam.name}: {total} kg down{rated}"
    expect listed[0].lines.size == legs.size
    legs.sort_by(((_, _, at)) => distance(beam.from, at).round())
    for row, (section, leg, at) in legs {
      line = listed[0].lines[row]
      expect (line.bridle, line.down, line.at) == (section.name, leg.upward, at)
      expect F64(line.along) == distance(beam.from, at).round()

      // The page's apex is rounded to a millimeter, and both forces are rounded up.
      lean =
        distance(Point { ..at, z: section.hangs.z }, section.hangs) / distance(at, section.hangs)
      error = 1.0 + F64(leg.tension) / F64(leg.length)
      expect (F64(line.sideways) - F64(leg.tension) * lean).abs() <= error
    }

    listed = listed[1..]
  }

  expect listed.is_empty()
}

// A bridle uses a named spot as it would a point there.
fn beam_or_point(name: Str, file: RigFile) -> Beam {
  spot = file.named_spot(name) else return file.beam_for(name)
  at = placement_model.named_spot(spot.beam, spot.along)
  Beam { name, from: at, to: at }
}

fn expect_good_pieces(leg: LegLine, rig: Rig) {
  var length = 0, ratings = List<Int>()
  for pieces in leg.pieces {
    kind = rig.stock.first_where(it => it.name == pieces.name) else panic("no such kind")
    expect pieces.count > 0
    length += pieces.count * kind.length
    ratings.push(kind.rating)
  }

  expect length == leg.length and (length - leg.needed).abs() <= rig.tolerance
  expect ratings.min() == leg.rating and 0 <= leg.tension <= leg.rating
}

// The page has the plan's bridles in order, each with the plan's apex and forces.
pub fn expect_to_match_plan(page: Page, rig: Rig) {
  var sections = page.sections[..]
  for at, outcome in show.plan_show(rig).outcomes {
    :hung(built) = outcome else continue
    expect sections[0].name == rig.bridles[at].name and sections[0].hangs == built.apex
    expect sections[0].legs.map(leg => (leg.tension, leg.upward))
      == built.forces.map(force => (force.tension, force.upward))
    sections = sections[1..]
  }

  expect sections.is_empty()
}

fn distance(a: Point, b: Point) -> F64 {
  F64((a.x - b.x).pow(2) + (a.y - b.y).pow(2) + (a.z - b.z).pow(2)).sqrt()
}

// Returns the widest angle between two legs, by the law of cosines.
pub fn degrees(apex: Point, spots: [Spot]) -> F64 {
  var widest = 0.0
  for index, a in spots {
    for b in spots[..index] {
      (p, q, r) = (distance(apex, a.at), distance(apex, b.at), distance(a.at, b.at))
      widest = max(widest, ((p * p + q * q - r * r) / (2.0 * p * q)).acos().to_degrees())
    }
  }

  widest
}
