// What the beams carry, which is the upward pulls of their legs, added up.
import ./forces { Force }
import ./refusal { Overload }
import ./rig { Beam, Spot }

pub data Loads { by_beam: Map<Beam, Int> = Map() }

pub fn Loads.on(self, beam: Beam) -> Int { @by_beam.get(beam) else 0 }

// What one bridle's legs put on a beam.
pub spec fn pull_on(beam: Beam, spots: [Spot], pulls: [Force]) -> Int {
  range_list(0, spots.size).sum(leg => {
    if spots[leg].beam == beam { pulls.get(leg)?.upward else 0 } else { 0 }
  })
}

pub spec fn can_carry(beam: Beam, total: Int) -> Bool {
  if beam.rating is some(rating) { total <= rating } else { true }
}

// Whether each of a bridle's beams can carry its pull, on top of what it already does.
pub spec fn Loads.has_room_for(self, spots: [Spot], pulls: [Force]) -> Bool {
  every spot in spots {
    can_carry(spot.beam, @on(spot.beam) + pull_on(spot.beam, spots, pulls))
  }
}

// Whether these pulls would cause just this overload.
pub spec fn Loads.would_have(self, overload: Overload, spots: [Spot], pulls: [Force]) -> Bool {
  spots.get(overload.leg) is some(spot)
    and spot.beam.rating == overload.rating
    and overload.total == @on(spot.beam) + pull_on(spot.beam, spots, pulls)
    and overload.total > overload.rating
}

// Returns the first of a bridle's beams that its pulls would take past its rating.
pub fn Loads.find_overload(self, spots: [Spot], pulls: [Force]) -> Overload? {
  require pulls.size == spots.size
  claim if result is some(overload) {
    @would_have(overload, spots, pulls)
  } else {
    @has_room_for(spots, pulls)
  }

  for leg, spot in spots {
    rating = spot.beam.rating else continue
    var total = @on(spot.beam)
    for at, other in spots {
      if other.beam == spot.beam { total += pulls[at].upward }
    }

    if total > rating { return Overload { leg, total, rating } }
  }

  none
}

pub fn Loads.add(edit self, spots: [Spot], pulls: [Force]) {
  require pulls.size == spots.size
  claim every beam: Beam {
    @on(beam) == (old self).on(beam) + pull_on(beam, spots, pulls)
  }

  for leg, spot in spots { @by_beam.get_or_insert(spot.beam, 0) += pulls[leg].upward }
}
