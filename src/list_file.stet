// Reads a file that has an authorization or a route on each line.
import cli
import cores
import io
import ./roa

// Why a file can't be used. The first three hold a message that names it.
pub type Fault =
  | unreadable(Text)
  | malformed(Text)  // It was read, and has something that isn't an entry, so it isn't empty.
  | empty(Text)
  | interrupted(file: Text)  // Only the caller knows whether that was a time limit or a signal.

pub fn Fault.message(self) -> Text {
  match self {
    :unreadable(message) | :malformed(message) | :empty(message) => message
    :interrupted(file) => "{file}: reading it was interrupted"
  }
}

// What Unicode counts as the end of a line, apart from LF and CR LF.
const other_line_ends: [Str] = ["\r", "\u{b}", "\u{c}", "\u{85}", "\u{2028}", "\u{2029}"]

// Returns the file's entries, or fails with a Fault. A # begins a comment.
pub fn read_list<T: Owned>(file: cli.File, parse: fn(Str) -> T fails roa.Mistake) -> List<T> {
  // Once its text has been read, a file can only fail for what's in it.
  claim if fails Fault(fault) and fault is not :malformed(_) { read_text never returned _ }

  // No line is left out, and nothing is made up.
  claim if succeeds {
    any io.read_text(path, _) returned text {
      path == file.path() and is_parsed(result, text.trim_prefix("\u{feff}").lines(), parse)
    }
  }

  text = read_text(file)
  var entries = List<T>()
  lines = text.trim_prefix("\u{feff}").lines()
  for index, line in lines {
    invariant is_parsed(entries, lines[..index], parse)

    // An editor may show several lines here, and a comment would hide all that come after it.
    if other_line_ends.any(end => line.trim().contains(end)) {
      fail mistake_at(file, index, "a line has to end with LF or CR LF")
    }

    (entry, _) = line.cut('#')
    if entry.is_blank() { continue }
    parsed = parse(entry) catch mistake { fail mistake_at(file, index, mistake.message) }
    entries.push(parsed)
  }

  entries
}

fn read_text(file: cli.File) -> Text {
  // A mount that hangs would otherwise hold up the whole program, and ignore its time limits.
  cores.without_blocking(() => io.read_text(file.path())) catch e {
    fail match e {
      io.Error(error) if error.reason is :not_utf8 => Fault.malformed(error.unquoted())
      io.Error(error) => Fault.unreadable(error.unquoted())
      cores.Interrupted(_) => Fault.interrupted(file.text())
    }
  }
}

fn mistake_at(file: cli.File, line_index: Size, why: Str) -> Fault {
  :malformed("{file.text()}:{line_index + 1}: {why}")
}

// For a file that needs entries, unless the operator gives `flag`.
pub fn no_entries_in(file: cli.File, flag: Str) -> Fault {
  :empty("{file.text()} has no entries. If that's intended, add {flag}.")
}

// `entries` has what `parse` makes of each line that's more than a comment, in order.
spec fn is_parsed<T: Exact>(
  entries: [T],
  lines: [Str],
  parse: fn(Str) -> T fails roa.Mistake,
) -> Bool {
  wanted = lines.filter(line => not line.cut('#').0.is_blank())
  entries.size == wanted.size
    and every i, line in wanted { parse(line.cut('#').0) returns entry and entry == entries[i] }
}
