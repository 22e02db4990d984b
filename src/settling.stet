// Decides when a retiring route counts as withdrawn. Routes flap, so one reading isn't enough.
import ./roa { Route }

// What the routes file held, or why it couldn't be used.
pub type Contents = listed(List<Route>) | faulty(Text)

// `at` is when the reading ended, so that a slow one can't make a route seem gone for longer.
pub data Reading { contents: Contents, at: MonotonicTime }

pub type Settling {
  pub readonly retiring: List<Route>,
  pub readonly settle: Duration,
  missing_since: Map<Route, MonotonicTime>,
  latest_at: MonotonicTime,
}

pub fn Settling.new(retiring: [Route], settle: Duration, first: Reading) -> Settling {
  var settling = Settling {
    retiring: copy retiring,
    settle,
    missing_since: Map(),
    latest_at: first.at,
  }

  settling.record(first)
  settling
}

// A faulty reading says nothing of what's announced, so every route has to begin again.
pub fn Settling.record(edit self, reading: Reading) {
  var missing_since = Map<Route, MonotonicTime>()
  if reading.contents is :listed(routes) {
    listed = Set.of(routes)
    for route in @retiring {
      if not listed.has(route) {
        missing_since[route] = @missing_since.get(route) else reading.at
      }
    }
  }

  @missing_since = missing_since
  @latest_at = reading.at
}

// Whether it was withdrawn as of the latest reading. Time that has passed since doesn't count.
pub fn Settling.is_withdrawn(self, route: Route) -> Bool {
  @missing_since.get(route) is some(since) and @latest_at - since >= @settle
}
