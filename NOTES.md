# Notes

## Open questions about the spec

None.

## Rules that must always hold

1. Routes are rated as routers rate them: valid, invalid or unknown.
2. A route that is valid before and after the change is valid at every step.
3. No route that routers accept today is dropped at any step, whichever routes file lists it, unless
   I said that it may be.
4. A plan is refused only if no order is safe. The refusal names the route, and never one that's
   invalid already or that no change touches.
5. A plan makes exactly the changes that lead to my target set.
6. Writes go out in the plan's order, and none follows one that failed.
7. Writes never exceed the registry's limit in any window, or come during a wait that it asked for,
   in this run or an earlier one, even if it asked in its answer to a successful write.
8. A target or routes file with no entry leads to no plan and no write, unless I allowed that file to
   be empty. One that empties during a push never makes a route count as withdrawn.
9. With `--retire`, each write follows a reading of the routes files that didn't outlast `--timeout`,
   and drops no route that any of them lists in it, unless `--allow-drop` names it. Without
   `--retire`, the routes are read once, and nothing waits for a route.
10. No write drops a retiring route until it has been missing from every routes file, in every
    reading, for `--settle`. No interval between readings counts toward that for more than `--poll`.

## Other rules

- A listed route is protected even if it's unknown before or after the change. A plan is refused if
  every order drops a protected route, or if the target set itself makes one invalid.
- The containing prefix has to be the shorter one, or as long, as in RFC 6811, so a /24 doesn't
  contain the /16 around it. IPv4 and IPv6 prefixes never contain each other.
- The registry's API is the one in README.md. It takes one change for each write, has no quota on
  authorizations, and can hold two at once that differ only in maximum length.
- Without `--retire`, a route that's first announced during a push is protected only by rule 2.
- The lock and the saved wait are one for each user and machine, and cover all registries.
- A route that's invalid under the current set is shown, but isn't protected.
- A route may go from valid to unknown, since routers still accept it.
- A route's origin can't be AS0. An authorization's can, and then it matches no route.
- A prefix with bits set after its length is an error, and repeated lines count once.
- If both the target and a routes file are empty and neither may be, the message names the target.
- Of several routes files, a message or a warning names the first that can't be read or has a bad
  line. If there's none, it names the first that's empty and may not be.
- Of the options that take a value, only `--routes`, `--allow-drop` and `--retire` may be given more
  than once, and repeating another is an error. Repeating a flag, or a route, changes nothing.
- A routes file whose name is repeated is read once, so it may be a pipe. One that's given by two
  different names is read by each.
- The steps don't depend on the order of the input's lines, or of the routes files.
- After a 429, or a 503 with Retry-After, the same write is sent again, however often that happens.
  It waits for Retry-After, or for one window if there's none.
- After a 2xx with Retry-After, the step is done, and the next write waits. After the last step, the
  push saves the wait, checks the registry and ends without waiting it out.
- The end of each of those waits, and of a Retry-After on any other error, even a read's, is saved
  as a date and time. No push writes before it, even one that's under way or is for another
  registry. If it can't be saved, the run warns and goes on. If it can't be read, a push exits with
  2 at its start, or stops with 3 later.
- Retry-After on a successful read is ignored, and a read's 429 without one is only retried.
- A Retry-After that's a date is counted from the response's Date, or from the tool's own clock if
  that gives a longer wait or there's no Date.
- No other write is sent twice in a run. A read is tried up to four times, and doesn't count toward
  the limit. It waits for an error's Retry-After, for up to 24 hours in all, and reports that wait
  even if it then gives up.
- Every wait's length is shown in whole seconds, rounded up.
- The limit is kept on the assumption that a write reaches the registry within `--timeout` or never,
  and that nobody else uses the same allowance.
- No run can keep a wait whose answer was lost or broke off within its headers, and a later push
  can't keep one that came just as the tool was killed. Setting the clock forward shortens a wait
  that another run saved.
- A write that an earlier run left in doubt may land after the next push has shown its plan. That
  counts as someone else's change, so the push stops with 3 before it writes, and has to be run again.
- A user can run one push at a time, and a second exits with 3 before it reads its files. The lock
  is in `$XDG_STATE_HOME/roa-publisher`, or else in `~/.local/state/roa-publisher`.
- The plan goes to standard output, and progress to standard error. If the plan can't be shown,
  nothing is written.
- Routers fetch authorizations some time after they're published. The tool orders the writes, and
  doesn't wait for that, even with `--retire`.
- If no plan protects the retiring routes, the plan is that of `--allow-drop`, with the additions
  that are safe for them moved to the front. One of those that has to follow another is put off
  until the others have been tried. The remaining steps keep their order.
- `keep` lines come just before the first `wait` line, in the order of the `--retire` options, whether
  or not a routes file lists the route. They change no step or wait.
- A routes file has had entries once a push has read anything in it but blanks and comments, even a
  bad line or bytes that aren't UTF-8, and even if that reading failed. Being missing, unreadable or
  hung doesn't count. Files are told apart by the names that `--routes` gives.
- A retiring route isn't an entry of a routes file, so an empty file still needs its flag.
- A reading takes the routes files one after another, and fails as a whole if one can't be used.
  The interval that counts toward settling runs from the end of one reading to the start of the next.
  A change to a file that has been read is seen by the next reading.
- The reading that the plan was made from counts toward settling. The files aren't read during a
  pause for the limit or for the registry, or after the last write.
- Before a write, a push pauses, checks the registry, reads the routes files and looks for a saved
  wait, in that order. After a wait on the files, it begins again with the registry.
- A new route that the next write would drop stops the push at the first good reading that lists it,
  even during a wait. One that only a later write would drop doesn't stop it yet.
- `--give-up` counts all of one step's waits on the files together, and none of its other pauses. The
  files are read once more when that time is up, and that reading may take `--timeout` more.
- A reading after the plan's own has `--timeout`, or `--give-up` if that's shorter, for all of its
  files and for parsing them. Time while the push is suspended counts. The warning names the file
  that was being waited for, if one was.
- `--poll`, `--settle` and `--give-up` are options of `push` alone, as `--window` is. A malformed
  length is an error even without `--retire`.
