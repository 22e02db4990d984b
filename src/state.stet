// What a user's runs share: a folder, and in it the end of any wait that the registry asked for.
import io
import settings
import tasks
import time

pub fn folder() -> Path {
  path = settings.path("XDG_STATE_HOME/roa-publisher")
    else settings.path("HOME/.local/state/roa-publisher")
    else fail settings.invalid("HOME", "it isn't set")
  io.make_private_folders(path)
  path
}

fn wait_file() -> Path { "{folder()}/wait-until" }

// Tells later runs not to write until `wait` has passed.
pub fn save_wait(wait: Duration) {
  // A cancel mustn't stop this, since that's just when another run will need it.
  _ = tasks.uncanceled(forever, () => Waits.save(wait))
}

pub port Waits {
  save(wait: Duration) within forever -> over
}

default Waits = WaitFile {}

type WaitFile {}

// If the file can't be saved, the run goes on. It still keeps the wait, which a rerun wouldn't.
WaitFile is Waits {
  fn save(self, wait: Duration) -> Waits.save {
    end = Clock.now() + wait
    io.update(wait_file(), saved => {
      latest = max(end, parse_end(saved else "") else end)
      "{time.format(latest)}\n".into_bytes()
    }) catch e {
      io.print_error("roa-publisher: a later push won't know of this wait: {e}")
    }

    :over
  }
}

pub data Damaged { file: Text }

pub Damaged is Shown {
  fn text(self) -> Text {
    "{@file} doesn't hold a time, so remove it once any wait is over"
  }
}

// Returns what's left of the waits that were saved. It fails if that can't be known.
pub fn wait_left() -> Duration {
  file = wait_file()
  saved = io.read(file) catch io.Error { reason: :missing, .. } { return 0s }
  end = parse_end(saved) else fail Damaged { file: file.display() }
  max(end - Clock.now(), 0s)
}

fn parse_end(saved: [u8]) -> Moment? { time.parse(saved.trim()) }
