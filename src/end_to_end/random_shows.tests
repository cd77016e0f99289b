// Runs random shows, and reads each sheet back.
import random
import server/scenarios { run_command }
import ../main { with_tool }
import ./printed
import ./random_rigs { random_arena, random_rig, rig_text }

test "a rigger who builds from the printed sheet keeps every rule" with scenarios {
  set_time_limit(120s)
  with_tool(() => {
    var rng = random.new(7), hung = 0, too_wide = 0
    for _ in 0..30 {
      rig = random_rig(edit rng)
      run = run_command("", input: rig_text(rig))
      page = printed.read(run.stdout)
      printed.expect_to_keep_rules(page, rig)
      printed.expect_to_match_plan(page, rig)

      // Each bridle is either on the sheet or refused by name, and never both.
      refused = rig.bridles.filter(bridle => not page.sections.any(it => it.name == bridle.name))
      expect run.stderr.lines().map(line => "{line.words().get(1) else ""}")
        == refused.map(bridle => bridle.name)
      expect run.exit_code == if refused.is_empty() { 0 } else { 1 }
      hung += page.sections.size
      too_wide += refused.count(bridle => printed.degrees(bridle.apex, bridle.spots) > 120.0)
    }

    expect hung > 250 and too_wide > 30
  })
}

test "a show on whole beams keeps each within its rating, and lists its legs" with scenarios {
  set_time_limit(120s)
  with_tool(() => {
    var rng = random.new(17), rows = 0, dead_hangs = 0, overloads = 0
    for _ in 0..30 {
      rig = random_arena(edit rng)
      run = run_command("", input: rig_text(rig))
      page = printed.read(run.stdout)
      printed.expect_to_keep_rules(page, rig)
      printed.expect_to_match_plan(page, rig)
      rows += page.beams.sum(beam => beam.lines.size)
      dead_hangs += page.sections.count(section => section.legs.size == 1)
      overloads += run.stderr.count("overload")
    }

    expect rows > 300 and dead_hangs > 30 and overloads > 30
  })
}

test "a show with named spots keeps each beam within its rating, and lists its legs"
    with scenarios {
  set_time_limit(120s)
  with_tool(() => {
    var rng = random.new(19), named_legs = 0, sharing = 0, overloads = 0
    for _ in 0..30 {
      rig = random_arena(edit rng, has_named_spots: true)
      run = run_command("", input: rig_text(rig))
      page = printed.read(run.stdout)
      printed.expect_to_keep_rules(page, rig)
      printed.expect_to_match_plan(page, rig)
      for section in page.sections {
        named_legs += section.legs.count(leg => leg.beam.has('@'))
        if Set.of(section.legs.map(leg => leg.beam.cut('@').0)).size < section.legs.size {
          sharing += 1
        }
      }

      overloads += run.stderr.count("overload")
    }

    expect named_legs > 150 and sharing > 30 and overloads > 30
  })
}
