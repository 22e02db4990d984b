// Reads the routes files during a push, and holds a step back while it would drop a route.
part watch_proofs

import tasks
import ./plan { Step }
import ./roa { Roa, Route }
import ./settling { Contents, Reading, Settling }
import ./stopping { Obstacle, Reason }

pub port RoutesFile {
  // `interrupted` names the file that was being waited for when a time limit or a signal came.
  read() within forever -> found(Contents) | interrupted(file: Text)
}

// `allowed` has the routes that may be dropped even while they're announced. `timeout` is how long
// a reading may take. `waited` has how long each step has waited on the file, in all.
pub data Watch {
  settling: Settling,
  allowed: List<Route>,
  timeout: Duration,
  give_up: Duration,
  waited: Map<Step, Duration> = Map(),
}

pub type Event = began(Obstacle) | failed_reading(Text) | ended

// Reads the files, and returns false if the step can be made to `held` right away. Otherwise it
// waits until the step could be, and returns true. Fails with a Reason.
pub fn Watch.holds_back(edit self, step: Step, held: [Roa], notify: fn(Event)) -> Bool {
  claim if succeeds { @follows(old self) } except [notify]
  claim if succeeds and not result {
    last take_reading returned reading and @permits(held, step, reading, @settling.readings)
  } except [notify]

  claim if succeeds and not result { sleep_between_readings never called } except [notify]

  due = step.dropped_routes(held, @settling.retiring)
  start = Clock.monotonic() - (@waited.get(step) else 0s)
  var obstacle = @find_obstacle(step, held, due, notify) else return false

  // A step that drops retiring routes is said to wait for them all, even if a file is at fault too.
  notify(:began(if due.is_empty() { obstacle } else { :retiring(due) }))
  loop {
    invariant @follows(old self)

    left = @give_up - (Clock.monotonic() - start)
    if left <= 0s { fail Reason.gave_up(@give_up, obstacle) }
    sleep_between_readings(min(@settling.poll, left))
    obstacle = @find_obstacle(step, held, due, notify) else break
  }

  @waited[step] = Clock.monotonic() - start
  notify(:ended)
  true
}

// Takes a reading. `due` has the retiring routes that the step drops.
fn Watch.find_obstacle(
  edit self,
  step: Step,
  held: [Roa],
  due: [Route],
  notify: fn(Event),
) -> Obstacle? {
  reading = take_reading(min(@timeout, @give_up))
  @settling.record(reading)
  match reading.contents {
    :faulty(why) => {
      notify(:failed_reading(why))
      :faulty(why)
    }
    :listed(routes) => {
      unnamed = step.dropped_routes(held, routes)
        .filter(route => not due.has(route) and not @allowed.has(route))
      if unnamed.size > 0 { fail Reason.would_drop(unnamed) }

      // A route that's listed is never withdrawn, so this covers those too.
      lingering = due.filter(route => not @settling.is_withdrawn(route))
      if lingering.is_empty() { none } else { :retiring(lingering) }
    }
  }
}

// A reading fails unless it's finished within the limit, since what it read first is old by then.
fn take_reading(limit: Duration) -> Reading {
  // A good one is what the files held, within the limit. Its time isn't from before they were read.
  claim if succeeds and result.contents is :listed(_) {
    last RoutesFile.read returned :found(contents)
      and contents == result.contents
      and result.took <= limit
  }

  claim if succeeds {
    RoutesFile.read.calls.size == 1
      and after RoutesFile.read returned _ {
        any Clock.monotonic returned at { at == result.at }
      }
  }

  // The clock was read before the files too, and the time that it took goes back that far.
  claim before RoutesFile.read { Clock.monotonic returned _ }
  claim if succeeds {
    every Clock.monotonic returned earlier { result.at - earlier <= result.took }
  }

  start = Clock.monotonic()
  answer = tasks.limit_waits(limit, () => RoutesFile.read())
  if tasks.is_canceled() { fail Reason.canceled }

  at = Clock.monotonic()
  took = at - start
  too_slow = "it wasn't read in time (see --timeout)"
  contents: Contents = match take answer {
    // The limit only ends a wait, and not slow parsing or time while the push is suspended.
    :found(:listed(_)) if took > limit => :faulty(too_slow)
    :found(found) => found

    // The push wasn't canceled, so it was the limit.
    :interrupted(file) => :faulty("{file}: {too_slow}")
    :timed_out | :canceled | :malformed => :faulty("reading the routes file didn't finish")
  }

  Reading { contents, at, took }
}

fn sleep_between_readings(length: Duration) {
  if tasks.sleep(length) is not :woke { fail Reason.canceled }
}
