// Why a push stops. A push and its watch on the routes both fail with these reasons.
import ./roa { Roa, Route }
import ./state

// Why a push ended early, after `steps_done` steps. Only `in_doubt` may have made the next one too.
pub data Stop { steps_done: Size, reason: Reason }

pub type Reason =
  | rejected(Text)
  | in_doubt(Text)
  | unreadable(Text)
  | unknown_wait(state.UnknownWait)
  | unexpected(Roa)  // The registry has this, and the plan supposes that it doesn't.
  | missing(Roa)
  | would_drop(List<Route>)  // These have appeared in the routes files, and no option names them.
  | gave_up(Duration, Obstacle)
  | canceled

// What a step waits on: the withdrawal of retiring routes, or a routes file that can't be used.
pub type Obstacle = retiring(List<Route>) | faulty(Text)
