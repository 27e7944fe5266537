// The road that the truck has to treat. Meters are numbered from 0, at the start of the route.
import json { Json }

pub const max_route_m = 1_000_000
pub const max_stretches = 10_000

// A distance along the route, which is also the number of the meter that begins there. The code
// calls one `at`, and a reply calls it `meter`.
pub type Position = Int where 0 <= it <= max_route_m
pub type Distance = Int where 1 <= it <= max_route_m
pub type StretchNumber = Int where 1 <= it <= max_stretches
pub type Width = Int where 1 <= it <= 5_000
pub type SpreadRate = Int where 1 <= it <= 1_000
pub type Name = Text where 1 <= it.size <= 120

// One entry of a route's file.
pub data Stretch is Json {
  name: Name,
  length_m: Distance,
  width_cm: Width,
  salt_g_per_m2: SpreadRate,
}

// The grams of salt that each meter of this stretch needs. Part of a gram counts as a whole one.
pub fn Stretch.need_g(self) -> Int {
  claim 100 * (result - 1) < @width_cm * @salt_g_per_m2 <= 100 * result

  (@width_cm * @salt_g_per_m2).ceil_div(100)
}

// A stretch in its place on the route. It has the meters from `start` up to, but not including,
// `end`.
pub data Leg { stretch: Stretch, start: Position, end: Position }
  where end == start + stretch.length_m

pub type Route { pub readonly legs: List<Leg>, pub readonly length_m: Position }
  claim 1 <= @legs.size <= max_stretches

  // The legs cover the route from end to end, and no two share a meter.
  claim @legs[0].start == 0 and @legs[@legs.size - 1].end == @length_m
  claim every i in 1..@legs.size { @legs[i - 1].end == @legs[i].start }
  claim every i in 0..@legs.size {
    @legs[i].end <= @length_m and every j in 0..i { @legs[j].end <= @legs[i].start }
  }

pub type InvalidRoute = empty | too_many_stretches | too_long

pub InvalidRoute is Shown {
  fn text(self) -> LogLine {
    match self {
      :empty => "the route has no stretches"
      :too_many_stretches => "the route has more than {max_stretches} stretches"
      :too_long => "the route is longer than {max_route_m} m"
    }
  }
}

pub fn Route.new(stretches: [Stretch]) -> Route fails InvalidRoute {
  claim if succeeds {
    result.legs.size == stretches.size
      and every i in 0..stretches.size { result.legs[i].stretch == stretches[i] }
  }

  if stretches.is_empty() { fail :empty }
  if stretches.size > max_stretches { fail :too_many_stretches }

  var legs = List<Leg>(), start: Position = 0
  for stretch in stretches {
    end = Position.of(start + stretch.length_m) else fail :too_long
    legs.push(Leg { stretch, start, end })
    start = end
  }

  Route { legs, length_m: start }
}

// Returns the index of the leg that a meter belongs to.
pub fn Route.index_at(self, at: Position) -> Size {
  require at < @length_m
  claim result < @legs.size and @legs[result].start <= at < @legs[result].end

  @legs.partition_point(leg => leg.end <= at)
}
