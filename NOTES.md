# Notes

## Open questions about the spec

None.

## Rules that must always hold

1. Routes are rated as routers rate them: valid, invalid or unknown.
2. A route that is valid before and after the change is valid at every step.
3. No route that routers accept today is dropped at any step, whichever routes file lists it, unless
   I said that it may be.
4. A plan is refused only if no order is safe. The refusal names the route, and never one that's
   invalid already or that no change touches.
5. A plan makes exactly the changes that lead to my target set.
6. Writes go out in the plan's order, and none follows one that failed.
7. Writes never exceed the registry's limit in any window, or come during a wait that it asked for,
   in this run or an earlier one, even if it asked in its answer to a successful write.
8. A target or routes file with no entry leads to no plan and no write, unless I allowed that file
   to be empty. One that empties during a push never makes a route count as withdrawn.
9. With `--retire`, each write follows a reading of the routes files that didn't outlast
   `--timeout`, and drops no route that any of them lists in it, unless `--allow-drop` names it.
   Without `--retire`, the routes are read once, and nothing waits for a route.
10. No write drops a retiring route until it has been missing from every routes file, in every
    reading, for `--settle`. No interval between readings counts toward that for more than `--poll`.

## Other rules

### Options and files

- Of the options that take a value, only `--routes`, `--allow-drop` and `--retire` may be given more
  than once, and repeating another is an error. Repeating a flag, or a route, changes nothing.
- `--poll`, `--settle` and `--give-up` are options of `push` alone, as `--window` is. A malformed
  length is an error even without `--retire`, but `--give-up` is only compared with `--settle` with
  it.
- Naming a route with both `--retire` and `--allow-drop` is an error.
- Lines end with LF or CR LF, and any other line end is an error. So is a prefix with bits set after
  its length. Repeated lines count once.
- A route's origin can't be AS0. An authorization's can, and then it matches no route.
- Routes files are read in the options' order, and told apart by the names that `--routes` gives.
  One whose name is repeated is read once, so it may be a pipe.
- Each routes file has to have an entry, even if the others do, and a retiring route doesn't count
  as one. That's checked before the registry is asked. An empty `--current` needs no flag.
- A message or a warning names the target before any routes file. Of those, it names the first that
  can't be read or has a bad line, or else the first that's empty and may not be.

### Plans

- The containing prefix has to be the shorter one, or as long, as in RFC 6811, so a /24 doesn't
  contain the /16 around it. IPv4 and IPv6 prefixes never contain each other.
- A listed route is protected even if it's unknown before or after the change, and it may go from
  valid to unknown. One that's invalid under the current set is shown, but nothing is done to spare
  it.
- A refusal lists under "The target set would drop" just the protected routes that are accepted now
  and invalid under the target. A route under "Every order" is unknown before or after the change,
  and something that's added or removed covers it without matching it.
- A route is shown once, where it first appears. The steps don't depend on the order of the input's
  lines, or of the routes files.
- A retiring route counts as announced even if no file lists it, but never causes a refusal. If some
  order protects the retiring routes, that's the plan.
- Otherwise the plan is that of `--allow-drop`, with the additions that are safe for them moved to
  the front. One of those that has to follow another is put off until the others have been tried.
  The remaining steps keep their order.
- A `keep` line names the last addition after the first wait that covers its route, with the route
  accepted up to and including that step. The lines come just before the first `wait` line, in the
  order of the `--retire` options.

### Pushes

- The registry takes one change for each write, has no quota on authorizations, and can hold two at
  once that differ only in maximum length. Nobody else uses the same allowance of writes.
- The plan goes to standard output, and progress to standard error. If the plan can't be shown,
  nothing is written.
- A second push with the same state folder exits with 3 before it reads its files.
- A push with no steps still waits for `--timeout`, and then checks the registry.
- Before a write, a push pauses, checks the registry, reads the routes files if it has `--retire`,
  and looks for a saved wait, in that order. After a wait on the files, it begins again with the
  registry.
- A write that an earlier run left in doubt may land after the next push has shown its plan. That
  counts as someone else's change, so the push stops with 3 before it writes, and has to be run
  again.
- Ctrl-C, SIGTERM or SIGHUP stops a push with 3, once any write that's under way has its answer or
  has timed out. It ends `plan` at once.

### The registry's waits

- After a 429, or a 503 with Retry-After, the same write is sent again, however often that happens.
  It waits for Retry-After, or for one window if there's none. No other write is sent twice in a
  run.
- After a 2xx with Retry-After, the step is done, and the next write waits. After the last step, the
  push saves the wait, checks the registry and ends without waiting it out.
- The end of each of those waits, and of a Retry-After on any other error, even a read's in `plan`,
  is saved as a date and time. It holds back a push that's under way too. If it can't be saved, the
  run warns and goes on. If it can't be read, a push exits with 2 at its start, or stops with 3
  later.
- A read is tried up to four times, and doesn't count toward the limit. It waits for an error's
  Retry-After, for up to 24 hours in all, and reports that wait even if it then gives up.
- Retry-After on a successful read is ignored, and a read's 429 without one is only retried.
- A Retry-After that's a date is counted from the response's Date, or from the tool's own clock if
  that gives a longer wait or there's no Date.
- Every wait's length is shown in whole seconds, rounded up. Before one that the registry asked for,
  the tool also gives its end in UTC, rounded up, and names the file if another run saved it.

### Waiting on the routes, with `--retire`

- A reading takes the routes files one after another, and fails as a whole if one can't be used.
  Even a write that drops nothing waits for a good one.
- A reading after the plan's own has `--timeout`, or `--give-up` if that's shorter, for all of its
  files and for parsing them. Time while the push is suspended counts. The warning names the file
  that was being waited for, if one was.
- `--allow-empty-routes` excuses only a file in which this push has never read anything but blanks
  and comments. A bad line or bytes that aren't UTF-8 count as something, even if that reading
  failed. Being missing, unreadable or hung doesn't.
- Settling counts the time from the end of one reading to the start of the next, beginning with the
  reading that the plan was made from. The files aren't read during a pause for the limit or for the
  registry, or after the last write. A pause doesn't make settling begin again.
- A new route that the next write would drop stops the push with 3 at the first good reading that
  lists it, even during a wait. One that only a later write would drop doesn't stop it yet.
- `--give-up` counts all of one step's waits on the files together, and none of its other pauses.
  The files are read once more when that time is up.
