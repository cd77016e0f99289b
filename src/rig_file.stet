// Reads a rig file, which has one statement on each line. README.md describes it.
import ./placement { Target }
import ./rig { Beam, Bridle, Kind, Point, Rig, Site, Tolerance, Weight, max_amount, max_reach }

// `line` is none if the mistake is in the file as a whole.
pub data Mistake { line: Int?, message: Text }

type BadLine { message: Text }

table Statement  | form: Str {
  tolerance      | "tolerance MM"
  apex_tolerance | "apex-tolerance MM"
  stock          | "stock NAME length MM count N rating KG"
  beam           | "beam NAME at X Y Z [rating KG], or beam NAME from X Y Z to X Y Z [rating KG], or beam NAME on BEAM at MM"
  bridle         | "bridle NAME at X Y Z load KG from BEAM [BEAM [BEAM]]"
}

// What the lines so far have said.
type Draft {
  tolerance: Tolerance? = none,
  apex_tolerance: Tolerance? = none,
  stock: Map<Text, Kind> = Map(),
  targets: Map<Text, Target> = Map(),
  bridles: Map<Text, Bridle> = Map(),
}

pub fn parse(bytes: [u8]) -> Rig {
  text = bytes.utf8() else fail Mistake { line: none, message: "the file isn't UTF-8 text" }
  var draft = Draft {}
  for index, line in text.lines() {
    draft.add(words_before_comment(line)) catch e {
      fail Mistake { line: index + 1, message: e.message }
    }
  }

  tolerance = draft.tolerance else fail missing(:tolerance)
  if draft.bridles.is_empty() { fail missing(:bridle) }
  Rig {
    tolerance,
    apex_tolerance: draft.apex_tolerance,
    stock: draft.stock.values(),
    beams: draft.targets.filter_map((_, target) => if target is :beam(beam) { beam } else { none }),
    bridles: draft.bridles.values(),
  }
}

// Riggers write 2000# for 2000 pounds, so a comment can't begin inside a word.
fn words_before_comment(line: Str) -> List<Str> {
  var words = List<Str>()
  for word in line.words() {
    if word.starts_with("#") { break }
    if word.has('#') {
      fail BadLine {
        message: "a # can't touch the word before it: weights are in kilograms, and a comment needs a space before it",
      }
    }

    words.push(word)
  }

  words
}

fn missing(statement: Statement) -> Mistake {
  Mistake { line: none, message: "the file needs a line like: {statement.form}" }
}

fn Draft.add(edit self, words: [Str]) {
  match words {
    [] => {}
    ["tolerance", millimeters] => {
      if @tolerance is not none { fail BadLine { message: "the tolerance is given twice" } }
      @tolerance = number("the tolerance", millimeters, 0, max_amount)
    }
    ["apex-tolerance", millimeters] => {
      if @apex_tolerance is not none {
        fail BadLine { message: "the apex tolerance is given twice" }
      }

      @apex_tolerance = number("the apex tolerance", millimeters, 0, max_amount)
    }
    ["stock", name, "length", length, "count", count, "rating", rating] => {
      check_name(:stock, name, is_taken: @stock.has(name))
      @stock[name] = Kind {
        name,
        length: number("a length", length, 1, max_amount),
        count: number("a count", count, 0, max_amount),
        rating: number("a rating", rating, 1, max_amount),
      }
    }
    ["beam", name, "at", x, y, z, ..] => {
      check_name(:beam, name, is_taken: @targets.has(name))
      at = site(x, y, z)
      @targets[name] = :beam(Beam { name, from: at, to: at, rating: beam_rating(words[6..]) })
    }
    ["beam", name, "from", x, y, z, "to", to_x, to_y, to_z, ..] => {
      check_name(:beam, name, is_taken: @targets.has(name))
      (from, to) = (site(x, y, z), site(to_x, to_y, to_z))
      if from.x == to.x and from.y == to.y {
        fail BadLine { message: "seen from above, the ends of beam {name} are in one spot" }
      }

      @targets[name] = :beam(Beam { name, from, to, rating: beam_rating(words[10..]) })
    }
    ["beam", name, "on", beam_name, "at", millimeters] => {
      check_name(:beam, name, is_taken: @targets.has(name))
      beam = @find_straight_beam(beam_name)
      along = number("a distance along beam {beam_name}", millimeters, 0, placement.length_of(beam))
      @targets[name] = :spot(placement.named_spot(name, beam, along))
    }
    ["bridle", name, "at", x, y, z, "load", load, "from", ..] => {
      check_name(:bridle, name, is_taken: @bridles.has(name))
      apex = site(x, y, z)
      @bridles[name] = Bridle {
        name,
        apex,
        load: number("a load", load, 1, max_amount),
        spots: placement.find_spots(apex, @find_targets(words[9..])),
      }
    }
    [first, ..] => {
      statement = Statement.all.first_where(it => it.form.words().first() == first)
        else fail BadLine {
          message: "a line begins with tolerance, apex-tolerance, stock, beam or bridle",
        }

      fail wrong_form(statement)
    }
  }
}

fn wrong_form(statement: Statement) -> BadLine { BadLine { message: "expected: {statement.form}" } }

// Reads the words that are left at the end of a beam's line.
fn beam_rating(words: [Str]) -> Weight? {
  match words {
    [] => none
    ["rating", rating] => number("a rating", rating, 1, max_amount)
    else => fail wrong_form(:beam)
  }
}

fn Draft.find_targets(self, names: [Str]) -> List<Target> {
  var targets = List<Target>()
  for name in names {
    target = @find_target(name)
    if targets.has(target) { fail BadLine { message: "two legs go to beam {name}" } }
    targets.push(target)
  }

  if not (1 <= targets.size <= 3) {
    fail BadLine { message: "a bridle has one, two or three legs" }
  }

  targets
}

fn Draft.find_target(self, name: Str) -> read Target {
  @targets.get(name) else fail BadLine { message: "no line above defines beam {name}" }
}

fn Draft.find_straight_beam(self, name: Str) -> Beam {
  if @find_target(name) is :beam(beam) and beam.is_straight() { return beam }
  fail BadLine { message: "a spot has to be on a straight beam, and {name} isn't one" }
}

fn check_name(statement: Statement, name: Str, is_taken: Bool) {
  if name.char_list().any(char => char.is_unsafe_to_print()) {
    fail BadLine { message: "a name can't have a control character" }
  }

  if is_taken {
    fail BadLine { message: "{statement.name} {name} is defined twice" }
  }
}

fn site(x: Str, y: Str, z: Str) -> Site {
  Point { x: coordinate(x), y: coordinate(y), z: coordinate(z) }
}

fn coordinate(word: Str) -> Int { number("a coordinate", word, -max_reach, max_reach) }

fn number(what: Str, word: Str, low: Int, high: Int) -> Int {
  claim if succeeds { low <= result <= high }

  if word.to_int() is some(value) and low <= value <= high { return value }
  fail BadLine { message: "{what} is a whole number from {low} to {high}, not {word}" }
}
