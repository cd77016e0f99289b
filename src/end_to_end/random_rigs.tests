// Makes random shows.
import random
import ../fixtures { point, random_bridle, spot_at }
import ../placement { Target }
import ../rig { Beam, Bridle, Kind, Point, Rig, Tolerance, Weight }
import ./written { NamedSpot, RigFile }

// Every name is different, and the stock is in no order, with two kinds of one length.
pub fn random_rig(edit rng: random.Rng) -> Rig {
  var lengths: List<Int> = [6096, 3048, 1524, 762, 610, 610, 95, 33]
  rng.shuffle(edit lengths)
  stock = List.filled_by(lengths.size, at => Kind {
    name: ["steel-{at}", "鋼索{at}", "{at}"][at % 3],
    length: lengths[at],
    count: rng.below([20, 200][rng.below(2)]),
    rating: 1000 + rng.below(2000),
  })

  bridles = List.filled_by(25, at => {
    bridle = random_bridle(edit rng)
    spots = bridle.spots.map(spot => spot_at("{spot.beam.name}{at}", spot.at))

    // An apex that's close under its beams is usually too wide.
    apex = point(rng.below(5), -rng.below(5), if at % 5 == 0 { spots[1].at.z - 500 } else { -7 })
    Bridle { name: "M{at}", apex, load: bridle.load, spots }
  })

  apex_tolerance: Tolerance? = if rng.below(3) == 0 { rng.below(200) } else { none }
  beams = bridles.flat_map(bridle => bridle.spots.map(spot => spot.beam))
  Rig { tolerance: [10, 50, 400][rng.below(3)], apex_tolerance, stock, beams, bridles }
}

// Returns a named spot near `y` on a beam of `random_arena`, and adds it to `spots` if it's new.
fn target_near(beam: Beam, y: Int, edit spots: List<NamedSpot>) -> Target {
  if not beam.is_straight() { return :beam(beam) }

  along = min((y - beam.from.y).abs(), placement.length_of(beam))
  at = spots.find_where(spot => spot.beam == beam and spot.along == along) else spots.size
  if at == spots.size { spots.push(NamedSpot { name: "S{at}", beam, along }) }
  :spot(placement.named_spot(spots[at].name, beam, along))
}

// Names a spot in place of some of the beams, or spots on either side of the apex on the first.
fn name_spots(
  beams: [Beam],
  apex: Point,
  edit spots: List<NamedSpot>,
  edit rng: random.Rng,
) -> List<Target> {
  var targets = beams.map(beam => match rng.below(2) {
    0 => Target.beam(beam)
    else => target_near(beam, apex.y, edit spots)
  })

  if targets.size < 3 and rng.below(2) == 0 {
    if rng.below(4) > 0 {
      targets[0] = target_near(beams[0], apex.y - 1000 - rng.below(2000), edit spots)
    }

    targets.push_unique(target_near(beams[0], apex.y + 1000 + rng.below(2000), edit spots))
  }

  targets
}

// The bridles share a few beams, which are listed in no order. Some slope, and some are points.
pub fn random_arena(edit rng: random.Rng, has_named_spots: Bool = false) -> RigFile {
  var beams = List.filled_by(6, at => {
    from = point(5000 * at - 12_000, -9000, 9000)
    to = point(from.x + 1000 * rng.below(2), 9000, 9000 + 1500 * rng.below(2))
    rating: Weight? = if rng.below(3) == 0 { none } else { 1 + rng.below(4000) }
    ends = [(from, to), (to, from), (from, to), (from, from)][rng.below(4)]
    Beam { name: "B{at}", from: ends.0, to: ends.1, rating }
  })

  var named_spots = List<NamedSpot>()
  bridles = List.filled_by(25, at => {
    first = rng.below(4)
    var named = copy beams[first..first + 1 + rng.below(3)]
    x = named[0].from.x + if named.size == 1 { 0 } else { rng.below(5000) }
    apex = point(x, 3000 * rng.below(7) - 9000, rng.below(3000))
    rng.shuffle(edit named)
    targets = if has_named_spots {
      name_spots(named, apex, edit named_spots, edit rng)
    } else {
      named.map(beam => Target.beam(beam))
    }

    Bridle {
      name: "M{at}",
      apex,
      load: 1 + rng.below(1500),
      spots: placement.find_spots(apex, targets),
    }
  })

  rng.shuffle(edit beams)
  RigFile { rig: Rig { ..random_rig(edit rng), beams, bridles }, named_spots }
}
