// Decides when a retiring route counts as withdrawn. Routes flap, so one reading isn't enough.
import ./roa { Route }

// What the routes files held, or why one couldn't be used.
pub type Contents = listed(List<Route>) | faulty(Text)

// `at` is when the reading ended.
pub data Reading { contents: Contents, at: MonotonicTime, took: Elapsed }

pub type Elapsed = Duration where it >= 0s

// `missing_for` has how much time has counted for each retiring route that's missing.
pub type Settling {
  pub readonly retiring: List<Route>,
  pub readonly settle: Duration,
  pub readonly max_interval: Duration,  // the most that the time between two readings counts for
  missing_for: Map<Route, Duration>,
  latest_at: MonotonicTime,
  pub readonly readings: ProofOnly<List<Reading>>,
}
  claim @readings.size > 0 and @readings[@readings.size - 1].at == @latest_at
  claim every route, length in @missing_for {
    is_missing_for(@readings, route, length, @max_interval)
  }

pub fn Settling.new(
  retiring: [Route],
  settle: Duration,
  max_interval: Duration,
  first: Reading,
) -> Settling {
  claim result.retiring == retiring
    and result.settle == settle
    and result.max_interval == max_interval
  claim result.readings == [first]

  Settling {
    retiring: copy retiring,
    settle,
    max_interval,
    missing_for: still_missing(retiring, Map(), 0s, first),
    latest_at: first.at,
    readings: proof_only([first]),
  }
}

pub fn Settling.record(edit self, reading: Reading) {
  claim @retiring == old @retiring and @settle == old @settle and @max_interval == old @max_interval
  claim @readings == old @readings + [reading]

  // A route can come and go while it isn't being read, so a long pause counts for no more than a
  // usual one. Nor does the reading's own time count, since it may have read a file at its start.
  pause = reading.at - @latest_at - reading.took

  // The type's claim still holds, since each missing route's time begins now or grows by the pause.
  proof one_more_reading(@readings, reading, @max_interval)
  @missing_for = still_missing(@retiring, @missing_for, min(pause, @max_interval), reading)
  @latest_at = reading.at
  @readings = proof_only(@readings + [reading])
}

// A faulty reading says nothing of what's announced, so every route has to begin again.
fn still_missing(
  retiring: [Route],
  earlier: Map<Route, Duration>,
  added: Duration,
  reading: Reading,
) -> Map<Route, Duration> {
  claim every route, length in result {
    reading.lacks(route)
      and length == if earlier.get(route) is some(had) { had + added } else { 0s }
  }

  var missing_for = Map<Route, Duration>()
  if reading.contents is :listed(routes) {
    listed = Set.of(routes)
    for route in retiring {
      if listed.has(route) { continue }
      missing_for[route] = if earlier.get(route) is some(had) { had + added } else { 0s }
    }
  }

  missing_for
}

// Whether it was withdrawn as of the latest reading. Time that has passed since doesn't count.
pub fn Settling.is_withdrawn(self, route: Route) -> Bool {
  claim if result { has_settled(@readings, route, @settle, @max_interval) }

  @missing_for.get(route) is some(length) and length >= @settle
}

// A reading lacked the route, and so has every one since. It ended `settle` or more before the
// latest did, and the time between them that counts comes to `settle` too.
pub spec fn has_settled(
  readings: [Reading],
  route: Route,
  settle: Duration,
  max_interval: Duration,
) -> Bool {
  any first in 0..readings.size {
    readings[readings.size - 1].at - readings[first].at >= settle
      and time_counted(readings[first..], max_interval) >= settle
      and every i in first..readings.size { readings[i].lacks(route) }
  }
}

// Adds up the time from the end of each reading to the start of the next, but at most
// `max_interval` of each.
spec fn time_counted(readings: [Reading], max_interval: Duration) -> Duration {
  claim if readings.last() is some(latest) { result <= latest.at - readings[0].at }

  if readings.size < 2 { return 0s }

  (earlier, latest) = (readings[readings.size - 2], readings[readings.size - 1])
  time_counted(readings[..readings.size - 1], max_interval)
    + min(latest.at - earlier.at - latest.took, max_interval)
}

spec fn is_missing_for(
  readings: [Reading],
  route: Route,
  length: Duration,
  max_interval: Duration,
) -> Bool {
  any first in 0..readings.size {
    time_counted(readings[first..], max_interval) == length
      and every i in first..readings.size { readings[i].lacks(route) }
  }
}

// A reading that lacks a route begins its time at 0s, or adds one interval to it.
proof fn one_more_reading(readings: [Reading], next: Reading, max_interval: Duration) {
  require readings.size > 0

  spec added = min(next.at - readings[readings.size - 1].at - next.took, max_interval)
  claim every route: Route {
    if next.lacks(route) { is_missing_for(readings + [next], route, 0s, max_interval) }
  } by {
    // The route's time begins at the new reading.
    prove time_counted((readings + [next])[readings.size..], max_interval) == 0s
  }

  claim every route: Route {
    every length: Duration {
      if next.lacks(route) and is_missing_for(readings, route, length, max_interval) {
        is_missing_for(readings + [next], route, length + added, max_interval)
      }
    }
  }

  // Wherever a route's time began, it grows by the same interval.
  prove every first in 0..readings.size {
    time_counted((readings + [next])[first..], max_interval)
      == time_counted(readings[first..], max_interval) + added
  }
}

spec fn Reading.lacks(self, route: Route) -> Bool {
  @contents is :listed(routes) and not routes.has(route)
}
