// What a user's runs share: a folder, and in it the end of any wait that the registry asked for.
import io
import settings
import tasks
import time

pub fn folder() -> Path {
  path = settings.path("XDG_STATE_HOME/roa-publisher")
    else settings.path("HOME/.local/state/roa-publisher")
    else fail settings.invalid("HOME", "it isn't set")
  io.make_private_folders(path)
  path
}

fn wait_file() -> Path { "{folder()}/wait-until" }

// Tells every run not to write until `wait` has passed.
pub fn save_wait(wait: Duration) {
  // A cancel mustn't stop this, since that's just when another run will need it.
  _ = tasks.uncanceled(forever, () => Waits.save(wait))
}

pub data UnknownWait { why: Text }

pub UnknownWait is Shown {
  fn text(self) -> Text { "can't tell whether a wait is owed: {@why}" }
}

// Returns what's left of the waits that were saved, or fails with UnknownWait.
pub fn wait_left() -> Duration {
  match Waits.left() {
    :known(left) => left
    :unknown(why) => fail UnknownWait { why }
    :timed_out | :canceled | :malformed => fail UnknownWait { why: "the call was interrupted" }
  }
}

pub port Waits {
  save(wait: Duration) within forever -> over
  left() within forever -> known(Duration) | unknown(Text)
}

default Waits = WaitFile {}

type WaitFile {}

WaitFile is Waits {
  // If the file can't be saved, the run goes on. It still keeps the wait, which a rerun wouldn't.
  fn save(self, wait: Duration) -> Waits.save {
    end = Clock.now() + wait
    io.update(wait_file(), saved => {
      latest = max(end, parse_end(saved else "") else end)
      "{time.format(latest)}\n".into_bytes()
    }) catch e {
      io.print_error("roa-publisher: a later push won't know of this wait: {e}")
    }

    :over
  }

  fn left(self) -> Waits.left {
    end = read_end() catch e { return :unknown("{e}") }
    :known(if end is some(at) { max(at - Clock.now(), 0s) } else { 0s })
  }
}

data Damaged { file: Text }

Damaged is Shown {
  fn text(self) -> Text {
    "{@file} doesn't hold a time, so remove it once any wait is over"
  }
}

fn read_end() -> Moment? {
  file = wait_file()
  saved = io.read(file) catch io.Error { reason: :missing, .. } { return none }
  parse_end(saved) else fail Damaged { file: file.display() }
}

fn parse_end(saved: [u8]) -> Moment? { time.parse(saved.trim()) }
