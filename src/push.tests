import sim
import ./samples
import ./settling { Contents }
import ./state { Waits }
import ./watch { RouteSource }

// `delays` says how long each write takes to arrive, and `answers` what the first writes get.
shared type FakeRegistry {
  held: List<Roa>,
  delays: List<Duration> = [],
  answers: List<Registry.write> = [],
  arrivals: List<MonotonicTime> = [],
}

FakeRegistry is Registry {
  fn list(self) -> Registry.list { :listed(@held) }

  fn write(edit self, step: Step) -> Registry.write {
    count = @arrivals.size
    @arrivals.push(Clock.monotonic() + (@delays.get(count) else 0s))
    if @delays.get(count) is some(delay) { Sim.delay(delay.ms()) }

    answer = @answers.get(count) else :done(none)
    if answer is :done(_) { step.apply(edit @held) }
    answer
  }
}

// Two routes get tighter authorizations.
fn current() -> List<Roa> { samples.roas(["10.0.0.0/16-24 AS1", "2001:db8::/32-48 AS1"]) }
fn target() -> List<Roa> { samples.roas(["10.0.0.0/16 AS1", "2001:db8::/32 AS1"]) }
fn routes() -> List<roa.Route> { samples.routes(["10.0.0.0/16 AS1", "2001:db8::/32 AS1"]) }

const pace = Pace { writes: 2, window: 1m, timeout: 30s }

with Registry = FakeRegistry { held: current() }, Waits = samples.NoWaitFile {}
with RouteSource = samples.ScriptedRoutes { script: [] }

fn push_from(held: [Roa]) {
  run(plan.make(held, target(), routes()), pace, none, none, (_, _) => {})
}

fn keeps_limit(arrivals: [MonotonicTime]) -> Bool {
  arrivals.all(start => arrivals.count(other => start <= other <= start + 1m) <= 2)
}

test "each covering addition is written before the removal that it protects" {
  push_from(current())

  expect Set.of(Registry.held) == Set.of(target()) and Registry.write.calls.size == 4
  expect RouteSource.read never called
  expect before Registry.write(step) {
    if step is :remove(loose) {
      any Registry.write(earlier) returned answer {
        answer is :done(_) and earlier is :add(tight) and tight.prefix == loose.prefix
      }
    }
  }
}

test "nothing is written after a write that fails" {
  steps_done = each(0..4)
  (answer, reason) = each(
    (Registry.write.rejected("no"), Reason.rejected("no")),
    (Registry.write.in_doubt("lost"), Reason.in_doubt("lost")),
  )
  Registry.answers = List.filled(steps_done, Registry.write.done(none)) + [answer]

  expect push_from(current()) fails Stop { steps_done: done, reason: why }
    and done == steps_done
    and why == reason
  expect Registry.write.calls.size == steps_done + 1
}

test "a write whose call breaks is in doubt" {
  Registry.write.answer_next(:malformed)

  expect push_from(current()) fails Stop { steps_done: 0, reason: :in_doubt(_) }
  expect Registry.write.calls.size == 1
}

test "a busy registry gets the same write again, after its wait" {
  Registry.answers = [:done(none), :busy(48h), :busy(none), :busy(0s)]
  push_from(current())

  (times, calls) = (Registry.arrivals, Registry.write.calls)
  expect times[2] - times[1] >= 48h and times[3] - times[2] >= 1m and keeps_limit(times)
  expect calls.size == 7 and calls[1..5].all(call => call.args.step == calls[1].args.step)
  expect Waits.save.calls.map(call => call.args.wait.left) == [48h, 1m, 0s]
}

type DelayMs = Int where 0 <= it <= 30_000

test "the limit holds however late the writes arrive" (delays: [DelayMs; 4]) {
  Registry.delays = delays.map(ms => 1ms * ms)
  push_from(current())

  expect Registry.arrivals.size == 4 and keeps_limit(Registry.arrivals)
}

test "the limit holds over runs that follow each other at once" {
  Registry.answers = [:done(none), :rejected("no"), :rejected("no"), :in_doubt("lost")]
  for _ in 0..3 { expect push_from(copy Registry.held) fails Stop { .. } }
  push_from(copy Registry.held)

  expect Registry.arrivals.size == 7 and keeps_limit(Registry.arrivals)
}

test "a push takes little longer than the limit makes it" {
  start = Clock.monotonic()
  push_from(current())

  expect Clock.monotonic() - start < pace.timeout + 2m + 1s
}

test "a write that was acknowledged but not made stops the push" {
  Registry.write.answer_next(:done(none))

  expect push_from(current()) fails Stop { steps_done: 1, reason: :missing(_) }
  expect Registry.write.calls.size == 1
}

test "someone else's change stops the push, and is noticed after the last step too" {
  changed_after = each(1..=4)
  expect run(plan.make(current(), target(), routes()), pace, none, none, (number, progress) => {
    if number == changed_after and progress is :done(_) {
      Registry.held.push(Roa.parse("11.0.0.0/8 AS2"))
    }
  }) fails Stop { reason: :unexpected(_), .. }

  expect Registry.write.calls.size == changed_after
}

test "nothing is written to a registry that can't be read" {
  Registry.list.answer_next(each(:unavailable("down"), :malformed))

  expect push_from(current()) fails Stop { steps_done: 0, reason: :unreadable(_) }
  expect Registry.write never called
}

// ## Retiring routes

// Each of the two removals drops one of these.
fn retiring() -> List<Route> { samples.routes(["10.0.1.0/24 AS1", "2001:db8:1::/48 AS1"]) }

fn push_retiring() {
  planned = plan.choose(current(), target(), routes(), retiring())
  run(planned, pace, none, samples.watch_for(retiring(), 2m), (_, _) => {})
}

test "routes that go together settle together, and only after the additions" {
  RouteSource.script = List.filled(3, Contents.listed(retiring())) + [Contents.listed(routes())]
  push_retiring()

  (writes, gone_at) = (Registry.arrivals, RouteSource.times[3])
  expect writes[1] < gone_at and 2m <= writes[2] - gone_at < 2m + 1s
  expect writes[3] - writes[2] < 31s and keeps_limit(writes)
  expect Set.of(Registry.held) == Set.of(target())

  // The registry is checked once for each write, once after the wait and once at the end.
  expect Registry.list.calls.size == 6
  expect before Registry.write(_) {
    after Registry.list() returned _ { RouteSource.read called }
  }
}

test "a route that's back when a write is sent again has to settle again" {
  RouteSource.script =
    List.filled(14, Contents.listed([])) + [Contents.listed(retiring()), Contents.listed([])]
  Registry.answers = [:done(none), :done(none), :busy(1h)]
  push_retiring()

  (writes, back_at) = (Registry.arrivals, RouteSource.times[14])
  expect back_at - writes[2] >= 1h and writes[3] - back_at >= 2m + 10s
}

test "a reading whose call breaks isn't taken for an empty one" {
  RouteSource.script = [:listed([])]
  for _ in 0..31 { RouteSource.read.answer_next(:malformed) }

  expect push_retiring() fails Stop { steps_done: 0, reason: :gave_up(_, :faulty(_)) }
  expect Registry.write never called
}
