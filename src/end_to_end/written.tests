// A show as a rigger writes it. printed.tests is the other end, and reads the sheet back.
import ../rig { Beam, Rig }

// It's `along` millimeters from its beam's first end.
pub data NamedSpot { name: Text, beam: Beam, along: Int }

// A Rig has only the coordinates of its named spots, so their distances are kept beside it.
pub data RigFile { rig: Rig, named_spots: List<NamedSpot> = [] }

pub fn RigFile.named_spot(self, name: Str) -> NamedSpot? {
  @named_spots.first_where(spot => spot.name == name)
}

// Returns the beam that has this name, or that has a spot with it.
pub fn RigFile.beam_for(self, name: Str) -> Beam {
  if @named_spot(name) is some(spot) { return spot.beam }
  @rig.beams.first_where(beam => beam.name == name) else panic("no such beam")
}

pub fn RigFile.contents(self) -> Text {
  var text = "tolerance {@rig.tolerance}\n"
  for kind in @rig.stock {
    text.add("stock {kind.name} length {kind.length} count {kind.count} rating {kind.rating}\n")
  }

  for beam in @rig.beams {
    place = if beam.from == beam.to { "at {beam.from}" } else { "from {beam.from} to {beam.to}" }
    rated = if beam.rating is some(rating) { " rating {rating}" } else { "" }
    text.add("beam {beam.name} {place}{rated}\n")
  }

  for spot in @named_spots {
    text.add("beam {spot.name} on {spot.beam.name} at {spot.along}\n")
  }

  for bridle in @rig.bridles {
    from = bridle.spots.map(spot => spot.name()).join(" ")
    text.add("bridle {bridle.name} at {bridle.apex} load {bridle.load} from {from}\n")
  }

  if @rig.apex_tolerance is some(limit) { text.add("apex-tolerance {limit}\n") }
  text
}
