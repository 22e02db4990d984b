// How a file is read, and how a mistake in one is reported.
import server/scenarios { CommandResult, Peers, run_command, write_file }
import ../main {
  FakeRegistry, all_files, allow_empty, export, plan_command, plan_for, routes_file, routes_options,
  with_tool,
}

with scenarios, Peers = FakeRegistry {}

test "a mistake in the input is reported with its place" {
  with_tool(() => {
    expect run_command("{plan_command} --allow-drop 10.0.0.0/8").exit_code == 2
    expect run_command("plan --current gone --target target --routes routes")
      == CommandResult { exit_code: 2, stderr: "roa-publisher: gone: no such file or folder\n" }

    write_file("routes", "# Routes\n\n10.0.0.0/8 AS0\n")
    expect run_command(plan_command) == CommandResult {
      exit_code: 2,
      stderr: "roa-publisher: routes:3: AS0 can't announce a route\n",
    }
  })
}

test "a maximum length that's too long for its family is reported with its place" {
  with_tool(() => {
    one = "198.51.100.0/24 AS64500\n"
    stderr = "roa-publisher: current:2: "
      + "the maximum length must be from the prefix's length to 32, or to 128 for IPv6\n"
    expect plan_for("{one}192.0.2.0/24-33 AS64500\n", one, [one])
      == CommandResult { exit_code: 2, stderr }
  })
}

test "the first routes file that's unreadable or has a bad line is named, or else an empty one" {
  with_tool(() => {
    (no_as, stray_bit) = ("# exported at noon\n2001:db8:1::/48 64501\n", "203.0.113.1/24 AS64502\n")
    (contents, message) = each<(List<Str?>, Str)>(
      ([routes_file, no_as, stray_bit], "east:2: expected an origin"),
      ([routes_file, none], "east: no such file"),
      ([none, no_as], "routes: no such file"),
      ([stray_bit, none], "routes:1: expected a prefix"),
      (["", no_as], "east:2: expected an origin"),
      (["# export failed\n", "198.51.100.0/24 AS64500\n\n203.0.113.0/24 AS0\n"], "east:3: AS0"),
      (["", routes_file, none], "west: no such file"),
      ([routes_file, "", ""], "east has no entries"),
    )
    for at, text in contents { export(all_files[at], text?.bytes) }

    command = each("plan --target target", "push --target target --limit 2")
    run = run_command("{command} {routes_options(all_files[..contents.size])}")
    expect run.exit_code == 2 and run.stdout == "" and Peers.respond never called
    expect run.stderr.starts_with("roa-publisher: {message}") and run.stderr.lines().size == 1
  })
}

test "a file whose lines end with CR alone isn't taken for one long comment" {
  with_tool(() => {
    file = each("current", "target", "routes")
    write_file(file, "# {each("Ours", "exported at noon")}\r198.51.100.0/24 AS64500\r")
    expect run_command(plan_command) == CommandResult {
      exit_code: 2,
      stderr: "roa-publisher: {file}:1: a line has to end with LF or CR LF\n",
    }
  })
}

// Everything that Unicode counts as the end of a line.
table LineEnd         | text: Str {
  lf                  | "\n"
  cr_lf               | "\r\n"
  cr                  | "\r"
  vertical_tab        | "\u{b}"
  form_feed           | "\u{c}"
  next_line           | "\u{85}"
  line_separator      | "\u{2028}"
  paragraph_separator | "\u{2029}"
}

data DrawnLine { has_entry: Bool, has_comment: Bool, end: LineEnd }

test "however its lines end, a file is read in full or not at all" (lines: [DrawnLine; 3]) {
  var text = "", shown = ""
  for index, line in lines {
    if line.has_entry {
      text.add("{index}.0.0.0/8 AS1")
      shown.add("  {index}.0.0.0/8 AS1: valid at 0\n")
    }

    if line.has_comment { text.add(" # Zürich") }
    text.add(line.end.text)
  }

  with_tool(() => {
    write_file("drawn", text)
    run = run_command("plan --current drawn --target drawn --routes drawn {allow_empty}")
    if run.exit_code == 0 {
      expect (run.stdout.cut_text("at each step:\n").1 else "") == shown
    } else {
      expect run.exit_code == 2 and lines.any(line => line.end is not :lf | :cr_lf)
    }
  })
}
