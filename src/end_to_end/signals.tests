// Stopping a push with a signal.
import server/scenarios {
  FakeResponse, HostProcess, Peers, becomes_true, run_command, start_command, wait,
}
import ../main {
  FakeRegistry, announce, asks_for_wait, holds_target, moment, move_command, pause_before, poll,
  push_command, settle, start_move, timeout, with_tool, write_time,
}

with scenarios, Peers = FakeRegistry {}

test "an interrupted push says how far it got, and can be finished" {
  with_tool(() => {
    steps_done = each(0..4)
    process = start_command(push_command)
    wait(pause_before(steps_done + 1))
    process.signal(each(:int, :term, :hup))

    expect process.wait_for_exit(moment) == 3 and Peers.writes.size == steps_done
    expect process.stderr().contains("after {steps_done} of 4 steps: the push was interrupted\n")
    expect run_command(push_command).exit_code == 0 and holds_target() and Peers.writes.size == 4
  })
}

// Presses Ctrl-C while the first write waits for this response.
fn interrupt_write(response: FakeResponse) -> HostProcess {
  Peers.script = [response]
  process = start_command(push_command)
  expect becomes_true(2m, () => Peers.writes.size == 1)
  process.signal(:int)
  process
}

test "Ctrl-C during a write waits for its answer, and reports it" {
  with_tool(() => {
    (delay_ms, exit_code, message) = each(
      (29_000, 3, "stopped after 1 of 4 steps: the push was interrupted"),
      (40_000, 4, "stopped after 0 of 4 steps: step 1 may or may not have been made"),
    )
    process = interrupt_write(FakeResponse { delay_ms })
    expect process.wait_for_exit(timeout + moment) == exit_code
      and process.stderr().contains(message)
    expect Peers.writes.size == 1
  })
}

test "a wait that's asked for after Ctrl-C holds the next push back" {
  with_tool(() => {
    process = interrupt_write(FakeResponse { ..asks_for_wait("600"), delay_ms: 20_000 })
    expect process.wait_for_exit(20s + moment) == 3
    expect run_command(push_command).exit_code == 0 and Peers.writes[1] - Peers.writes[0] >= 620s
  })
}

test "a second Ctrl-C ends a push at once" {
  with_tool(() => {
    process = interrupt_write(FakeResponse { delay_ms: 29_000 })
    wait(moment)
    process.signal(:int)
    expect process.wait_for_exit(moment) == 130
  })
}

test "Ctrl-C during a read isn't blamed on the registry" {
  with_tool(() => {
    Peers.read_error = FakeResponse { delay_ms: 20_000 }
    (options, delay, message) = each(
      ("", moment, "roa-publisher: the push was interrupted before its first step\n"),
      (
        "--current current",
        write_time(1) + moment,
        "stopped after 0 of 4 steps: the push was interrupted\n",
      ),
    )
    process = start_command("{push_command} {options}")
    wait(delay)
    process.signal(:int)

    expect process.wait_for_exit(moment) == 3 and process.stderr().contains(message)
    expect Peers.writes.is_empty()
  })
}

test "a signal stops a waiting push, and a second push waits though the route is gone" {
  with_tool(() => {
    process = start_move("--poll 1h")
    announce([])
    process.signal(each(:int, :term, :hup))
    expect process.wait_for_exit(moment) == 3
    expect process.stderr().contains("after 3 of 4 steps: the push was interrupted\n")

    // Its first reading counts, and so does one --poll of its first pause.
    settled_after = write_time(1) + settle - poll
    start = Clock.monotonic()
    expect run_command(move_command()).exit_code == 0 and holds_target()
    expect settled_after <= Peers.writes[3] - start < settled_after + moment
  })
}

type Seconds = u8
type ReplyKind = made | too_many | unavailable | forbidden | broken
data ScriptedReply { kind: ReplyKind, retry_after: Seconds, delay_ms: u16 } where delay_ms < 29_000

test "however pushes are interrupted, no write breaks the limit or comes during a wait" (
  replies: [ScriptedReply; 5],
  run_times: [Seconds; 4],
) {
  with_tool(() => {
    Peers.script = replies.map(reply => FakeResponse {
      ..asks_for_wait("{reply.retry_after}", [200, 429, 503, 403, 500][Int(reply.kind)]),
      delay_ms: reply.delay_ms,
    })

    for run_time in run_times {
      process = start_command(push_command)
      wait(1s * run_time + 500ms)
      if process.exit_code() is none { process.signal(:int) }
      expect process.wait_for_exit(timeout) is some(0 | 3 | 4)
    }

    for index, reply in replies {
      if Peers.writes.get(index + 1) is some(next) {
        expect next - Peers.writes[index] >= 1ms * reply.delay_ms + 1s * reply.retry_after
      }
    }

    Peers.script = []
    expect run_command(push_command).exit_code == 0 and holds_target()
  })
}
