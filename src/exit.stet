// How a command fails, and the exit code that it then ends with.
import io

pub table Problem | exit_code: u8 {
  refused         | 1
  bad_input       | 2
  stopped         | 3
  in_doubt        | 4
}

pub data Failure { problem: Problem, message: Text }

// Does the work, reports any failure, and returns the exit code.
pub fn code_of(work: fn() fails Failure) -> u8 {
  work() catch failure {
    io.print_error("roa-publisher: {failure.message}")
    return failure.problem.exit_code
  }

  0
}
