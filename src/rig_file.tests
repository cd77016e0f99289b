import ./fixtures { point, spot_at }

const sample = """
  # A comment
  tolerance 25

  stock steel length 3000 count 4 rating 2000  # and another
  beam A at 0 0 20000
  beam B at 6000 -5 20000
  bridle M1 at 3000 0 16000 load 1000 from B A
  """

test "reads each kind of line, with either line ending" {
  a = spot_at("A", point(0, 0, 20000))
  b = spot_at("B", point(6000, -5, 20000))
  apex = Point { x: 3000, y: 0, z: 16000 }
  expect parse(sample.replace("\n", each("\n", "\r\n"))) == Rig {
    tolerance: 25,
    stock: [Kind { name: "steel", length: 3000, count: 4, rating: 2000 }],
    beams: [a.beam, b.beam],
    bridles: [Bridle { name: "M1", apex, load: 1000, spots: [b, a] }],
  }
}

test "reads a straight beam, and finds a leg's spot on it" {
  rig = parse("{sample}\nbeam S from 0 1 2 to 10 1 22\nbridle M2 at 4 0 -9 load 1 from S")
  spot = rig.bridles[1].spots[0]
  expect spot.beam == Beam { name: "S", from: point(0, 1, 2), to: point(10, 1, 22) }
  expect spot.at == point(4, 1, 10)
}

test "the apex tolerance is optional, and may be on any line" {
  expect parse(sample).apex_tolerance is none
  millimeters = each(0, 60, 1_000_000)
  line = "apex-tolerance {millimeters}"
  rig = parse(each("{line}\n{sample}", "{sample}\n{line}"))
  expect rig == Rig { ..parse(sample), apex_tolerance: millimeters }
}

// Returns what's wrong with `line`, when it comes after the sample or some other lines.
fn complaint(line: Str, after: Str = sample) -> Text {
  _ = parse("{after}\n{line}") catch e {
    expect e.line == after.lines().size + 1
    return e.message
  }

  "nothing"
}

test "refuses a line in the wrong form" {
  expect complaint(each("truss T", "apex 5", "apex_tolerance 5"))
    == "a line begins with tolerance, apex-tolerance, stock, beam or bridle"
  expect complaint("apex-tolerance") == "expected: apex-tolerance MM"
  expect complaint("beam C at 1 2")
    == "expected: beam NAME at X Y Z [rating KG], or beam NAME from X Y Z to X Y Z [rating KG], or beam NAME on BEAM at MM"
  expect complaint("stock s count 1 length 1 rating 1")
    == "expected: stock NAME length MM count N rating KG"
  expect complaint("beam C\u{1b} at 1 2 3") == "a name can't have a control character"
}

test "either kind of beam may end with a rating" {
  beam = each("beam C at 1 2 3", "beam C from 1 2 3 to 4 5 6")
  for (ending, rating) in [("", none), ("rating 1", 1), ("rating 1000000", 1_000_000)] {
    rig = parse("{sample}\n{beam} {ending}\nbridle M2 at 0 0 0 load 1 from C")
    expect rig.bridles[1].spots[0].beam.rating == rating
  }

  for word in ["0", "1000001", "1.5"] {
    expect complaint("{beam} rating {word}")
      == "a rating is a whole number from 1 to 1000000, not {word}"
  }

  for ending in ["rating", "5", "load 5", "rating 5 6"] {
    expect complaint("{beam} {ending}") == "expected: {Statement.beam.form}"
  }
}

test "a straight beam's ends have to be apart, seen from above" {
  expect complaint("beam C from 1 2 3 to 1 2 {each(3, 9000)}")
    == "seen from above, the ends of beam C are in one spot"
  expect complaint("beam C from 1 2 3 to {each("2 2", "1 3")} 3") == "nothing"
}

test "refuses a number that isn't whole or is out of range" {
  expect complaint("beam C at -500000 500000 0") == "nothing"
  expect complaint("beam C at 0 500001 0")
    == "a coordinate is a whole number from -500000 to 500000, not 500001"
  expect complaint("stock s length 1.5 count 1 rating 1")
    == "a length is a whole number from 1 to 1000000, not 1.5"
  expect complaint("stock s length 1 count -1 rating 1")
    == "a count is a whole number from 0 to 1000000, not -1"
  expect complaint("stock s length 1 count 0 rating 0")
    == "a rating is a whole number from 1 to 1000000, not 0"
  expect complaint("bridle M2 at 0 0 0 load 0 from A B")
    == "a load is a whole number from 1 to 1000000, not 0"
  word = each("-1", "1000001", "2.5")
  expect complaint("apex-tolerance {word}")
    == "the apex tolerance is a whole number from 0 to 1000000, not {word}"
}

test "refuses anything that's defined twice" {
  expect complaint("tolerance 25") == "the tolerance is given twice"
  expect complaint("stock steel length 1 count 1 rating 1") == "stock steel is defined twice"
  expect complaint(each("beam A at 1 2 3", "beam A from 1 2 3 to 4 5 6"))
    == "beam A is defined twice"
  expect complaint("bridle M1 at 0 0 0 load 1 from A B") == "bridle M1 is defined twice"
  expect parse("apex-tolerance 0\n{sample}\napex-tolerance 0") fails Mistake {
    line: 9,
    message: "the apex tolerance is given twice",
  }
}

test "a bridle needs one, two or three different beams" {
  expect complaint("bridle M2 at 0 0 0 load 1 from A") == "nothing"
  expect complaint("bridle M2 at 0 0 0 load 1 from") == "a bridle has one, two or three legs"
  expect complaint("bridle M2 at 0 0 0 load 1 from A A") == "two legs go to beam A"
  expect complaint("bridle M2 at 0 0 0 load 1 from A C") == "no line above defines beam C"
  expect parse(
    "{sample}\nbeam C at 1 1 1\nbeam D at 2 2 2\nbridle M at 0 0 0 load 1 from A B C D"
  ) fails Mistake { line: 10, message: "a bridle has one, two or three legs" }
}

// It's 9000 mm long, or 7211 mm as seen from above.
const rafter = "beam R from 0 0 20000 to 6000 -4000 25385"

const with_spot = "{sample}\n{rafter}\nbeam P on R at 10"

test "a named spot is its distance along the slope, and isn't one of the rig's beams" {
  (along, at) = each(
    (0, point(0, 0, 20_000)),
    (900, point(600, -400, 20_539)),
    (9000, point(6000, -4000, 25_385)),
  )
  rig = parse("{sample}\n{rafter}\nbeam P on R at {along}\nbridle M2 at 7 7 7 load 1 from P")
  spot = rig.bridles[1].spots[0]
  expect spot.name() == "P" and spot.at == at and spot.beam == rig.beams[2]
  expect rig.beams.map(beam => beam.name) == ["A", "B", "R"]
}

test "a named spot has to be between its beam's ends, with nothing after its distance" {
  for word in ["-1", "9001", "1.5", "99999999999999999999"] {
    expect complaint("beam Q on R at {word}", after: with_spot)
      == "a distance along beam R is a whole number from 0 to 9000, not {word}"
  }

  for ending in ["", "at", "5", "at 5 6", "at 5 rating 100"] {
    expect complaint("beam Q on R {ending}", after: with_spot) == "expected: {Statement.beam.form}"
  }
}

test "a named spot has to be on a straight beam that's defined above" {
  for name in ["A", "P"] {
    expect complaint("beam Q on {name} at 0", after: with_spot)
      == "a spot has to be on a straight beam, and {name} isn't one"
  }

  expect complaint("beam Q on Q at 0", after: with_spot) == "no line above defines beam Q"
}

test "a named spot's name is a beam's name" {
  for name in ["A", "R", "P"] {
    line = each("on R at 5", "at 1 2 3", "from 1 2 3 to 4 5 6")
    expect complaint("beam {name} {line}", after: with_spot) == "beam {name} is defined twice"
  }

  expect complaint("beam Q\u{1b} on R at 5", after: with_spot)
    == "a name can't have a control character"
}

test "a bridle may name spots and their beam, but no name twice" {
  bridle = "bridle M2 at 0 0 0 load 1 from"
  expect parse("{with_spot}\nbeam Q on R at 10\n{bridle} P R Q") succeeds
  expect complaint("{bridle} P R P", after: with_spot) == "two legs go to beam P"
  expect complaint("{bridle} R P R", after: with_spot) == "two legs go to beam R"
}

test "the words of a beam's line are free to be names" {
  beams = "beam on from 0 0 9 to 8 0 9\nbeam at on on at 3\nbeam from at 1 2 3"
  rig = parse("{sample}\n{beams}\nbridle M2 at 5 0 0 load 1 from on at from")
  expect rig.bridles[1].spots.map(spot => spot.at.x) == [5, 3, 1]
}

// A # that's put in after white space cuts the line there. Anywhere else it would change a word.
test "a # never drops part of a word, on any line, and a comment may hold anything" {
  text = "{sample}\napex-tolerance\t30\n{rafter} rating 900 \nbeam P on R at 10\n"
  comment = each("#", "##", "#lb", "# 2000# a#b")
  for at in 0..text.size {
    (before, after) = (text[..at], text[at..])
    rest = after[after.find_or_end('\n')..]
    commented = "{before}{comment}{rest}"
    line = before.cut_last('\n').1 else before
    if line.is_empty() or line.ends_with(" ") or line.ends_with("\t") or line.has('#') {
      expect read_or_none(commented) == read_or_none("{before}{rest}")
    } else {
      expect parse(commented) fails Mistake { line: some(number), message }
        and number == before.count("\n") + 1
        and message.contains("kilograms")
    }
  }
}

fn read_or_none(text: Str) -> Rig? {
  parse(text) catch _ { none }
}

test "a file needs a tolerance and a bridle, in UTF-8" {
  expect parse("") fails Mistake { line: none, message: "the file needs a line like: tolerance MM" }
  expect parse("tolerance 0") fails Mistake { line: none, .. }
  expect parse([0xff]) fails Mistake { line: none, message: "the file isn't UTF-8 text" }
}

test "a damaged file is read or refused, with no panic" (position: u16, new_byte: u8?) {
  var input = copy sample.bytes
  index = Int(position) % input.size
  if new_byte is some(byte) { input[index] = byte } else { input.truncate(index) }
  _ = parse(input) catch _ {}
}
