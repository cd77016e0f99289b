// Lets last_resort.stet treat a dead hang as two legs, by giving it a stand-in for the second. That
// has no length, so it takes no pieces. It needs the same rating as the real leg, since a lower one
// would fill the search's tables with pieces that are too weak to use.
import ./forces { Force }
import ./makeup { Need }
import ./split { LegLengths, Ratings }

pub data NeedPair { first: Need, second: Need, has_stand_in: Bool }

pub spec fn NeedPair.is_for(self, needs: [Need]) -> Bool {
  match needs {
    [only] => @has_stand_in
      and @first == only
      and @second == Need { ..only, length: 0, shortest: 0, longest: 0 }
    [first, second] => not @has_stand_in and @first == first and @second == second
    else => false
  }
}

pub fn NeedPair.new(needs: [Need]) -> NeedPair {
  proved require 1 <= needs.size <= 2
  claim result.is_for(needs)

  if needs is [first, second] { return NeedPair { first, second, has_stand_in: false } }

  stand_in = Need { ..needs[0], length: 0, shortest: 0, longest: 0 }
  NeedPair { first: needs[0], second: stand_in, has_stand_in: true }
}

// Takes a value for each of the two legs, and returns those of the bridle's own.
pub fn NeedPair.for_real_legs<T>(self, take first: T, take second: T) -> List<T> {
  if @has_stand_in { [first] } else { [first, second] }
}

pub fn NeedPair.longest(self) -> LegLengths {
  LegLengths { first: @first.longest, second: @second.longest }
}

pub fn NeedPair.drawn_ratings(self) -> Ratings {
  Ratings { first: @first.least_rating(), second: @second.least_rating() }
}

// Returns what the legs have to be rated for, if the bridle's own carry `pulls` as built.
pub fn NeedPair.built_ratings(self, pulls: [Force]) -> Ratings {
  second_pull = if @has_stand_in { pulls[0] } else { pulls[1] }
  Ratings {
    first: max(@first.least_rating(), pulls[0].tension),
    second: max(@second.least_rating(), second_pull.tension),
  }
}
