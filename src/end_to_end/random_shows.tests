// Runs random shows, and reads each sheet back.
import random
import server/scenarios { run_command }
import ../main { with_tool }
import ../rig { Bridle }
import ./printed { Page }
import ./random_rigs { random_arena, random_rig }
import ./written { RigFile }

data Run { file: RigFile, page: Page, refused: List<Bridle>, stderr: Text }

// Runs 30 shows from `make`, and expects each sheet to keep every rule.
fn run_shows(seed: u64, make: fn(edit random.Rng) -> RigFile) -> List<Run> {
  var rng = random.new(seed)
  List.filled_by(30, _ => run_show(make(edit rng)))
}

fn run_show(file: RigFile) -> Run {
  run = run_command("", input: file.contents())
  page = printed.read(run.stdout)
  printed.expect_to_keep_rules(page, file)
  printed.expect_to_match_plan(page, file.rig)

  // Each bridle is either on the sheet or refused by name, and never both.
  refused = file.rig.bridles.filter(bridle => not page.sections.any(it => it.name == bridle.name))
  expect run.stderr.lines().map(line => "{line.words().get(1) else ""}")
    == refused.map(bridle => bridle.name)
  expect run.exit_code == if refused.is_empty() { 0 } else { 1 }
  Run { file, page, refused, stderr: run.stderr }
}

test "a rigger who builds from the printed sheet keeps every rule" with scenarios {
  set_time_limit(120s)
  with_tool(() => {
    runs = run_shows(7, (edit rng) => RigFile { rig: random_rig(edit rng) })
    refused = runs.flat_map(run => run.refused)
    expect runs.sum(run => run.page.sections.size) > 250
    expect refused.count(bridle => printed.degrees(bridle.apex, bridle.spots) > 120.0) > 30
  })
}

test "a show on whole beams keeps each within its rating, and lists its legs" with scenarios {
  set_time_limit(120s)
  with_tool(() => {
    runs = run_shows(17, (edit rng) => random_arena(edit rng))
    rows = runs.sum(run => run.page.beams.sum(beam => beam.lines.size))
    dead_hangs = runs.sum(run => run.page.sections.count(section => section.legs.size == 1))
    expect rows > 300 and dead_hangs > 30 and overloads_in(runs) > 30
  })
}

test "a show with named spots keeps each beam within its rating, and lists its legs"
    with scenarios {
  set_time_limit(120s)
  with_tool(() => {
    runs = run_shows(19, (edit rng) => random_arena(edit rng, has_named_spots: true))
    var named_legs = 0, sharing = 0
    for run in runs {
      for section in run.page.sections {
        named_legs += section.legs.count(leg => run.file.named_spot(leg.beam) is not none)
        beams = Set.of(section.legs.map(leg => run.file.beam_for(leg.beam)))
        if beams.size < section.legs.size { sharing += 1 }
      }
    }

    expect named_legs > 150 and sharing > 30 and overloads_in(runs) > 30
  })
}

fn overloads_in(runs: [Run]) -> Int { runs.sum(run => run.stderr.count("overload")) }
