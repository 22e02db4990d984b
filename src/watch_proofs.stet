// The terms that claims about watching the routes files use.
part of watch

// The latest reading is a good one, was finished in time, and lists no route that the step drops
// unless that's allowed. Each retiring route that it drops has settled as withdrawn.
pub spec fn Watch.permits(
  self,
  held: [Roa],
  step: Step,
  latest: Reading,
  readings: [Reading],
) -> Bool {
  latest.contents is :listed(listed) and latest.took <= @timeout and every route: Route {
    if plan.drops(held, step, route) {
      (not listed.has(route) or @allowed.has(route))
        and (not @settling.retiring.has(route)
          or settling.has_settled(readings, route, @settling.settle, @settling.max_interval))
    }
  }
}

// The readings that it began with, and all that have been taken since.
pub spec fn Watch.all_readings(self) -> [Reading] {
  @settling.readings + take_reading.calls.filter_map(call => call.result)
}

// It has the options of `earlier`, and has recorded every reading since.
pub spec fn Watch.follows(self, earlier: Watch) -> Bool {
  @allowed == earlier.allowed
    and @poll == earlier.poll
    and @timeout == earlier.timeout
    and @settling.retiring == earlier.settling.retiring
    and @settling.settle == earlier.settling.settle
    and @settling.max_interval == earlier.settling.max_interval
    and @settling.readings == earlier.all_readings()
}
