// Reads the routes files during a push, and holds a step back while it would drop a route.
part watch_proofs

import tasks
import ./plan { Step }
import ./roa { Roa, Route }
import ./settling { Contents, Reading, Settling }
import ./stopping { Obstacle, Reason }

pub port RouteSource {
  // `interrupted` names the file that was being waited for when a time limit or a signal came.
  read() within forever -> found(Contents) | interrupted(file: Text)
}

pub data Watch {
  settling: Settling,
  allowed: List<Route>,  // the routes that may be dropped even while they're announced
  poll: Duration,  // how long to sleep between readings
  timeout: Duration,  // how long a reading may take
  give_up: Duration,  // how long one step may wait, in all
  waited: Map<Step, Duration> = Map(),  // how long each step has waited so far
}

pub type Event = began(Obstacle) | failed_reading(Text) | ended

// When the routes let a step be made. After a wait, whatever else was checked for it is out of
// date.
pub type Cleared = at_once | after_waiting

// Reads the routes files until they let the step be made to `held`, or fails with a Reason.
pub fn Watch.wait_until_clear(edit self, step: Step, held: [Roa], notify: fn(Event)) -> Cleared {
  claim if succeeds { @follows(old self) } except [notify]
  claim if succeeds and result is :at_once {
    last take_reading returned reading and @permits(held, step, reading, @settling.readings)
  } except [notify]

  claim if succeeds and result is :at_once { sleep_between_readings never called } except [notify]

  due = step.dropped_routes(held, @settling.retiring)

  // A step waits again if a route is back by the time of its write. Its waits share one limit, or
  // a route that keeps flapping could hold the push for ever.
  waited_before = @waited.get(step) else 0s
  start = Clock.monotonic()
  var obstacle = @find_obstacle(step, held, due, notify) else return :at_once

  // A step that drops retiring routes is said to wait for them all, even if a file is at fault too.
  notify(:began(if due.is_empty() { obstacle } else { :retiring(due) }))
  loop {
    invariant @follows(old self)

    left = @give_up - waited_before - (Clock.monotonic() - start)
    if left <= 0s { fail Reason.gave_up(@give_up, obstacle) }
    sleep_between_readings(min(@poll, left))
    obstacle = @find_obstacle(step, held, due, notify) else break
  }

  @waited[step] = waited_before + (Clock.monotonic() - start)
  notify(:ended)
  :after_waiting
}

// Takes a reading, and returns what still holds the step back. `due` has the retiring routes that
// the step drops.
fn Watch.find_obstacle(
  edit self,
  step: Step,
  held: [Roa],
  due: [Route],
  notify: fn(Event),
) -> Obstacle? {
  // A single file that hangs shouldn't hold a step for longer than its whole wait may last.
  reading = take_reading(min(@timeout, @give_up))
  @settling.record(reading)
  match reading.contents {
    :faulty(why) => {
      notify(:failed_reading(why))
      :faulty(why)
    }
    :listed(routes) => {
      unnamed = step.dropped_routes(held, routes)
        .filter(route => not due.has(route) and not @allowed.has(route))
      if unnamed.size > 0 { fail Reason.would_drop(unnamed) }

      // A route that's listed is never withdrawn, so this covers those too.
      lingering = due.filter(route => not @settling.is_withdrawn(route))
      if lingering.is_empty() { none } else { :retiring(lingering) }
    }
  }
}

// A reading fails unless it's finished within the limit, since what it read first is old by then.
fn take_reading(limit: Duration) -> Reading {
  // A good one is what the files held, within the limit. Its time isn't from before they were read.
  claim if succeeds and result.contents is :listed(_) {
    last RouteSource.read returned :found(contents)
      and contents == result.contents
      and result.took <= limit
  }

  claim if succeeds {
    RouteSource.read.calls.size == 1
      and after RouteSource.read returned _ {
        any Clock.monotonic returned at { at == result.at }
      }
  }

  // The clock was read before the files too, and the time that it took goes back that far.
  claim before RouteSource.read { Clock.monotonic returned _ }
  claim if succeeds {
    every Clock.monotonic returned earlier { result.at - earlier <= result.took }
  }

  start = Clock.monotonic()
  answer = tasks.limit_waits(limit, () => RouteSource.read())
  if tasks.is_canceled() { fail Reason.canceled }

  at = Clock.monotonic()
  took = at - start
  too_slow = "it wasn't read in time (see --timeout)"
  contents: Contents = match take answer {
    // The limit only ends a wait, and not slow parsing or time while the push is suspended.
    :found(:listed(_)) if took > limit => :faulty(too_slow)
    :found(found) => found

    // The push wasn't canceled, so it was the limit.
    :interrupted(file) => :faulty("{file}: {too_slow}")
    :timed_out | :canceled | :malformed => :faulty("reading the routes file didn't finish")
  }

  Reading { contents, at, took }
}

fn sleep_between_readings(length: Duration) {
  if tasks.sleep(length) is not :woke { fail Reason.canceled }
}
