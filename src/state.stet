// What a user's runs share: a folder, and in it the pushes' lock and the end of any wait that the
// registry asked for.
import io
import settings
import tasks
import time
import ./exit { Failure }

fn folder() -> Path {
  path = settings.path("XDG_STATE_HOME/roa-publisher")
    else settings.path("HOME/.local/state/roa-publisher")
    else fail settings.invalid("HOME", "it isn't set")
  io.make_private_folders(path)
  path
}

// Two pushes at once would each keep the limit, but break it together.
pub fn lock_out_other_pushes() -> io.Lock {
  io.lock("{folder()}/push.lock", wait: 0s) catch e {
    fail match e {
      io.Error { reason: :busy, .. } => Failure {
        problem: :stopped,
        message: "another push is running",
      }
      else => Failure { problem: :bad_input, message: "can't lock out other pushes: {e}" }
    }
  }
}

fn wait_file() -> Path { "{folder()}/wait-until" }

// A wait that the registry asked for, and how much was `left` when this run learned of it. If it
// learned that from a file, and not from the registry, `found_in` names the file.
pub data Wait { left: Duration, end: Moment, found_in: Text? = none }

// Tells every run not to write until `length` has passed.
pub fn save_wait(length: Duration) -> Wait {
  wait = Wait { left: length, end: Clock.now() + length }

  // A cancel mustn't stop this, since that's just when another run will need it.
  _ = tasks.uncanceled(forever, () => Waits.save(wait))
  wait
}

pub data UnknownWait { why: Text }

pub UnknownWait is Shown {
  fn text(self) -> Text { "can't tell whether a wait is owed: {@why}" }
}

// Returns the saved wait unless it's over, or fails with UnknownWait.
pub fn wait_left() -> Wait? {
  match Waits.left() {
    :known(left) => left
    :unknown(why) => fail UnknownWait { why }
    :timed_out | :canceled | :malformed => fail UnknownWait { why: "the call was interrupted" }
  }
}

pub port Waits {
  save(wait: Wait) within forever -> over
  left() within forever -> known(Wait?) | unknown(Text)
}

default Waits = WaitFile {}

type WaitFile {}

WaitFile is Waits {
  // If the file can't be saved, the run goes on. It still keeps the wait, which a rerun wouldn't.
  fn save(self, wait: Wait) -> Waits.save {
    io.update(wait_file(), saved => {
      latest = max(wait.end, parse_end(saved else "") else wait.end)
      "{time.format(latest)}\n".into_bytes()
    }) catch e {
      io.print_error("roa-publisher: a later push won't know of this wait: {e}")
    }

    :over
  }

  fn left(self) -> Waits.left {
    wait = read_wait() catch e { return :unknown("{e}") }
    :known(wait)
  }
}

data Damaged { file: Text }

Damaged is Shown {
  fn text(self) -> Text {
    "{@file} doesn't hold a time, so remove it once any wait is over"
  }
}

fn read_wait() -> Wait? {
  file = wait_file()
  saved = io.read(file) catch io.Error { reason: :missing, .. } { return none }
  end = parse_end(saved) else fail Damaged { file: file.display() }
  left = end - Clock.now()
  if left > 0s { Wait { left, end, found_in: file.display() } } else { none }
}

fn parse_end(saved: [u8]) -> Moment? { time.parse(saved.trim()) }
