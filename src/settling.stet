// Decides when a retiring route counts as withdrawn. Routes flap, so one reading isn't enough.
import ./roa { Route }

// What the routes files held, or why one couldn't be used.
pub type Contents = listed(List<Route>) | faulty(Text)

// How long a reading went on after its first file had been read. With one file, that's 0s.
pub type Lag = Duration where it >= 0s

// `at` is when the reading ended. Settling counts from there, and up to `lag` before the end of the
// latest, so that a slow file can't make a route seem gone for longer.
pub data Reading { contents: Contents, at: MonotonicTime, took: Elapsed = 0s, lag: Lag = 0s }

pub type Elapsed = Duration where it >= 0s

pub type Settling {
  pub readonly retiring: List<Route>,
  pub readonly settle: Duration,
  pub readonly poll: Duration,  // the usual time between readings
  missing_since: Map<Route, MonotonicTime>,
  latest_at: MonotonicTime,
  latest_lag: Lag,
  pub readonly readings: ProofOnly<List<Reading>>,
}
  claim @readings.size > 0 and @readings[@readings.size - 1].at == @latest_at
  claim @readings.size > 0 and @readings[@readings.size - 1].lag == @latest_lag
  claim every route, since in @missing_since { is_missing_since(@readings, route, since) }

pub fn Settling.new(
  retiring: [Route],
  settle: Duration,
  poll: Duration,
  first: Reading,
) -> Settling {
  claim result.retiring == retiring and result.settle == settle and result.poll == poll
  claim result.readings == [first]

  Settling {
    retiring: copy retiring,
    settle,
    poll,
    missing_since: still_missing(retiring, Map(), first),
    latest_at: first.at,
    latest_lag: first.lag,
    readings: proof_only([first]),
  }
}

pub fn Settling.record(edit self, reading: Reading) {
  claim @retiring == old @retiring and @settle == old @settle and @poll == old @poll
  claim @readings == old @readings + [reading]

  @missing_since = still_missing(@retiring, @missing_since, reading)
  @latest_at = reading.at
  @latest_lag = reading.lag
  @readings = proof_only(@readings + [reading])
}

// A faulty reading says nothing of what's announced, so every route has to begin again.
fn still_missing(
  retiring: [Route],
  earlier: Map<Route, MonotonicTime>,
  reading: Reading,
) -> Map<Route, MonotonicTime> {
  claim every route, since in result {
    reading.lacks(route) and since == (earlier.get(route) else reading.at)
  }

  var missing_since = Map<Route, MonotonicTime>()
  if reading.contents is :listed(routes) {
    listed = Set.of(routes)
    for route in retiring {
      if not listed.has(route) { missing_since[route] = earlier.get(route) else reading.at }
    }
  }

  missing_since
}

// Whether it was withdrawn as of the latest reading. Time that has passed since doesn't count.
pub fn Settling.is_withdrawn(self, route: Route) -> Bool {
  claim if result { has_settled(@readings, route, @settle, @poll) }

  @missing_since.get(route) is some(since) and @latest_at - since >= @settle + @latest_lag
}

// A reading lacked the route, and so has every one since. It ended `settle` or more before the
// latest had read its first file, and the time between them that counts comes to `settle` too.
pub spec fn has_settled(
  readings: [Reading],
  route: Route,
  settle: Duration,
  poll: Duration,
) -> Bool {
  any first in 0..readings.size {
    latest = readings[readings.size - 1]
    latest.at - readings[first].at >= settle + latest.lag
      and time_counted(readings[first..], poll) >= settle
      and every i in first..readings.size { readings[i].lacks(route) }
  }
}

// Adds up the time from the end of each reading to the start of the next, but at most `poll` of
// each.
spec fn time_counted(readings: [Reading], poll: Duration) -> Duration {
  if readings.size < 2 { return 0s }

  (earlier, latest) = (readings[readings.size - 2], readings[readings.size - 1])
  time_counted(readings[..readings.size - 1], poll)
    + min(latest.at - earlier.at - latest.took, poll)
}

spec fn is_missing_since(readings: [Reading], route: Route, since: MonotonicTime) -> Bool {
  any first in 0..readings.size {
    readings[first].at == since and every i in first..readings.size { readings[i].lacks(route) }
  }
}

spec fn Reading.lacks(self, route: Route) -> Bool {
  @contents is :listed(routes) and not routes.has(route)
}
