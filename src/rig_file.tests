import ./fixtures { point, spot_at }

const sample = """
  # A comment
  tolerance 25

  stock steel length 3000 count 4 rating 2000  # and another
  beam A at 0 0 20000
  beam B at 6000 -5 20000
  bridle M1 at 3000 0 16000 load 1000 from B A
  """

test "reads each kind of line, with either line ending" {
  a = spot_at("A", point(0, 0, 20000))
  b = spot_at("B", point(6000, -5, 20000))
  apex = Point { x: 3000, y: 0, z: 16000 }
  expect parse(sample.replace("\n", each("\n", "\r\n"))) == Rig {
    tolerance: 25,
    stock: [Kind { name: "steel", length: 3000, count: 4, rating: 2000 }],
    beams: [a.beam, b.beam],
    bridles: [Bridle { name: "M1", apex, load: 1000, spots: [b, a] }],
  }
}

test "reads a straight beam, and finds a leg's spot on it" {
  rig = parse("{sample}\nbeam S from 0 1 2 to 10 1 22\nbridle M2 at 4 0 -9 load 1 from S")
  spot = rig.bridles[1].spots[0]
  expect spot.beam == Beam { name: "S", from: point(0, 1, 2), to: point(10, 1, 22) }
  expect spot.at == point(4, 1, 10)
}

test "the apex tolerance is optional, and may be on any line" {
  expect parse(sample).apex_tolerance is none
  millimeters = each(0, 60, 1_000_000)
  line = "apex-tolerance {millimeters}"
  rig = parse(each("{line}\n{sample}", "{sample}\n{line}"))
  expect rig == Rig { ..parse(sample), apex_tolerance: millimeters }
}

// Returns what's wrong with the sample once `line` is added to it.
fn complaint(line: Str) -> Text {
  _ = parse("{sample}\n{line}") catch e {
    expect e.line == 8
    return e.message
  }

  "nothing"
}

test "refuses a line in the wrong form" {
  expect complaint(each("truss T", "apex 5", "apex_tolerance 5"))
    == "a line begins with tolerance, apex-tolerance, stock, beam or bridle"
  expect complaint("apex-tolerance") == "expected: apex-tolerance MM"
  expect complaint("beam C at 1 2")
    == "expected: beam NAME at X Y Z [rating KG], or beam NAME from X Y Z to X Y Z [rating KG]"
  expect complaint("stock s count 1 length 1 rating 1")
    == "expected: stock NAME length MM count N rating KG"
  expect complaint("beam C\u{1b} at 1 2 3") == "a name can't have a control character"
}

test "either kind of beam may end with a rating" {
  beam = each("beam C at 1 2 3", "beam C from 1 2 3 to 4 5 6")
  for (ending, rating) in [("", none), ("rating 1", 1), ("rating 1000000", 1_000_000)] {
    rig = parse("{sample}\n{beam} {ending}\nbridle M2 at 0 0 0 load 1 from C")
    expect rig.bridles[1].spots[0].beam.rating == rating
  }

  for word in ["0", "1000001", "1.5"] {
    expect complaint("{beam} rating {word}")
      == "a rating is a whole number from 1 to 1000000, not {word}"
  }

  for ending in ["rating", "5", "load 5", "rating 5 6"] {
    expect complaint("{beam} {ending}") == "expected: {Statement.beam.form}"
  }
}

test "a straight beam's ends have to be apart, seen from above" {
  expect complaint("beam C from 1 2 3 to 1 2 {each(3, 9000)}")
    == "seen from above, the ends of beam C are in one spot"
  expect complaint("beam C from 1 2 3 to {each("2 2", "1 3")} 3") == "nothing"
}

test "refuses a number that isn't whole or is out of range" {
  expect complaint("beam C at -500000 500000 0") == "nothing"
  expect complaint("beam C at 0 500001 0")
    == "a coordinate is a whole number from -500000 to 500000, not 500001"
  expect complaint("stock s length 1.5 count 1 rating 1")
    == "a length is a whole number from 1 to 1000000, not 1.5"
  expect complaint("stock s length 1 count -1 rating 1")
    == "a count is a whole number from 0 to 1000000, not -1"
  expect complaint("stock s length 1 count 0 rating 0")
    == "a rating is a whole number from 1 to 1000000, not 0"
  expect complaint("bridle M2 at 0 0 0 load 0 from A B")
    == "a load is a whole number from 1 to 1000000, not 0"
  word = each("-1", "1000001", "2.5")
  expect complaint("apex-tolerance {word}")
    == "the apex tolerance is a whole number from 0 to 1000000, not {word}"
}

test "refuses anything that's defined twice" {
  expect complaint("tolerance 25") == "the tolerance is given twice"
  expect complaint("stock steel length 1 count 1 rating 1") == "stock steel is defined twice"
  expect complaint(each("beam A at 1 2 3", "beam A from 1 2 3 to 4 5 6"))
    == "beam A is defined twice"
  expect complaint("bridle M1 at 0 0 0 load 1 from A B") == "bridle M1 is defined twice"
  expect parse("apex-tolerance 0\n{sample}\napex-tolerance 0") fails Mistake {
    line: 9,
    message: "the apex tolerance is given twice",
  }
}

test "a bridle needs one, two or three different beams" {
  expect complaint("bridle M2 at 0 0 0 load 1 from A") == "nothing"
  expect complaint("bridle M2 at 0 0 0 load 1 from") == "a bridle has one, two or three legs"
  expect complaint("bridle M2 at 0 0 0 load 1 from A A") == "two legs go to beam A"
  expect complaint("bridle M2 at 0 0 0 load 1 from A C") == "no line above defines beam C"
  expect parse(
    "{sample}\nbeam C at 1 1 1\nbeam D at 2 2 2\nbridle M at 0 0 0 load 1 from A B C D"
  ) fails Mistake { line: 10, message: "a bridle has one, two or three legs" }
}

test "a file needs a tolerance and a bridle, in UTF-8" {
  expect parse("") fails Mistake { line: none, message: "the file needs a line like: tolerance MM" }
  expect parse("tolerance 0") fails Mistake { line: none, .. }
  expect parse([0xff]) fails Mistake { line: none, message: "the file isn't UTF-8 text" }
}

test "a damaged file is read or refused, with no panic" (position: u16, new_byte: u8?) {
  var input = copy sample.bytes
  index = Int(position) % input.size
  if new_byte is some(byte) { input[index] = byte } else { input.truncate(index) }
  _ = parse(input) catch _ {}
}
