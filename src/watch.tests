import ./samples

// Removing the loose authorization drops every /24 in the block.
fn held() -> List<Roa> { samples.roas(["10.0.0.0/16-24 AS1", "10.0.0.0/16 AS1"]) }
fn removal() -> Step { :remove(held()[0]) }
fn part(number: Int) -> Route { samples.routes(["10.0.{number}.0/24 AS1"])[0] }
fn listing(numbers: [Int]) -> Contents { :listed(numbers.map(number => part(number))) }

with RouteSource = samples.ScriptedRoutes { script: [] }

// Parts 1 and 2 are retiring, and part 3 may be dropped.
fn new_watch(poll: Duration = 10s) -> Watch {
  samples.watch_for([part(1), part(2)], 25s, [part(3)], poll)
}

fn events_of(edit watch: Watch, step: Step) -> List<Event> {
  var events = List<Event>()
  cleared = watch.wait_until_clear(step, held(), event => events.push(event))
  expect (cleared is :after_waiting) == events.has(:ended)
  events
}

test "a step waits until each of its routes has settled, and a flap or a fault begins that again" {
  setback = each(listing([1]), listing([2]), Contents.faulty("it's empty"))
  RouteSource.script = [listing([1, 2]), listing([2]), listing([]), setback, listing([3])]
  var watch = new_watch()

  warnings: List<Event> = if setback is :faulty(why) { [:failed_reading(why)] } else { [] }
  expect events_of(edit watch, removal())
    == [Event.began(:retiring([part(1), part(2)]))] + warnings + [Event.ended]
  times = RouteSource.times
  expect times.size == 8 and 70s <= times[7] - times[0] < 71s
  expect events_of(edit watch, removal()).is_empty() and RouteSource.times.size == 9
}

test "a step that drops nothing waits for a good reading, and no longer" {
  RouteSource.script = [:faulty("a"), :faulty("b"), listing([1, 2, 4])]
  var watch = new_watch()

  expect events_of(edit watch, :remove(held()[1]))
    == [:failed_reading("a"), :began(:faulty("a")), :failed_reading("b"), :ended]
}

test "a step's wait begins with all of its retiring routes, even if a file is at fault" {
  RouteSource.script = [:faulty("a"), listing([])]
  var watch = new_watch()

  expect events_of(edit watch, removal())
    == [:failed_reading("a"), :began(:retiring([part(1), part(2)])), :ended]
}

test "a route that no option names stops the step, even during its wait" {
  polls = each(0, 2)
  RouteSource.script = List.filled(polls, listing([1])) + [listing([1, 3, 4])]
  var watch = new_watch()

  expect events_of(edit watch, removal()) fails Reason(reason) and reason == :would_drop([part(4)])
  expect RouteSource.times.size == polls + 1
}

test "a step gives up on time however seldom it polls, and says what it was waiting on" {
  (contents, obstacle) = each(
    (listing([2]), Obstacle.retiring([part(2)])),
    (Contents.faulty("it's empty"), Obstacle.faulty("it's empty")),
  )
  RouteSource.script = [contents]
  var watch = new_watch(poll: each(7s, 1h))
  start = Clock.monotonic()

  expect events_of(edit watch, removal()) fails Reason(reason) and reason == :gave_up(5m, obstacle)
  expect 5m <= Clock.monotonic() - start < 5m + 1s
}

test "one step's waits add up, without the time between them or another step's" {
  RouteSource.script = List.filled(20, Contents.faulty("a"))
    + [listing([])]
    + List.filled(17, listing([1]))
    + List.filled(4, listing([]))
    + [listing([1])]
  var watch = new_watch()
  expect events_of(edit watch, :remove(held()[1])).has(:ended)
  expect events_of(edit watch, removal()).has(:ended)  // That took 200s.
  _ = tasks.sleep(1h)

  start = Clock.monotonic()
  expect events_of(edit watch, removal()) fails :gave_up(_, _)
  expect 99s < Clock.monotonic() - start < 101s
}

// Takes its time whatever the limit, as parsing a huge file does, and lists nothing.
data SlowRoutes { delays: List<Duration> }

SlowRoutes is RouteSource {
  fn read(edit self) -> RouteSource.read {
    if @delays.size > 0 {
      delay = @delays.remove(0)
      _ = tasks.uncanceled(forever, () => tasks.sleep(delay))
    }

    :found(listing([]))
  }
}

test "a reading that outlasts the timeout fails even if it's finished, and settling begins again" {
  (delay, is_late) = each((29_900ms, false), (30_100ms, true))
  var watch = new_watch()
  with RouteSource = SlowRoutes { delays: List.filled(4, 0s) + [delay] } {
    expect events_of(edit watch, removal()).has(:ended)

    expected: List<Event> = if is_late {
      [
        :failed_reading("it wasn't read in time (see --timeout)"),
        :began(:retiring([part(1), part(2)])),
        :ended,
      ]
    } else {
      []
    }

    expect events_of(edit watch, removal()) == expected
  }
}

test "a reading that's cut short by the timeout names the file that it was waiting for" {
  RouteSource.script = [listing([])]
  RouteSource.read.answer_next(:interrupted("west"))
  var watch = new_watch()

  why = "west: it wasn't read in time (see --timeout)"
  expect events_of(edit watch, :remove(held()[1]))
    == [:failed_reading(why), :began(:faulty(why)), :ended]
}
