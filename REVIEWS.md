# Reviews

## 2027-01-07, at 91838c2

### What I tried

- 3,000 random plans from one to four `--routes`, with `--retire` and `--allow-drop`, against a search
  of every order. Refusals, waits and states all agreed. Each plan was the same as from one joined
  file, and had the same steps with the files reversed.
- File names that are repeated, linked, not UTF-8 or nearly alike; pipes, folders and empty files; a
  byte-order mark and CR LF; /0, /128, IPv4-mapped prefixes, AS0 and malformed numbers.
- Pushes to a local registry that redirects, fails, stalls, cuts its answers short or asks for huge
  waits. Two pushes at once, signals, and a kill followed by a rerun.
- Moves in which a route changes files, comes back or is new, and in which a file is replaced,
  relinked, emptied, cut short or hangs.
- Size: 20,000 routes with 40,000 steps took 7 s, a million routes with 400 steps took 13 s, and 3,000
  files took 0.2 s.

### Bugs

Both begin with a registry that holds `198.51.100.0/24-24 AS64500`, and with this:

    echo '198.51.100.0/24 AS64501' > target
    echo '198.51.100.0/24 AS64500' > east
    echo '203.0.113.0/24 AS64500' > west
    move() {
      tmp/main push --target target --limit 10 --window 1s --timeout 1s --poll 100ms --settle 2s \
        --retire '198.51.100.0/24 AS64500' "$@"
    }

**1. A route that was never withdrawn is dropped, if it came through a pipe and empty files are
allowed.**

- Input: `move --give-up 8s --routes <(cat east) --routes west --allow-empty-routes`, with `east` left
  as it is. `cat east | move --give-up 8s --routes /dev/stdin --allow-empty-routes` does the same.
- Right answer: the old authorization stays. The push could refuse at the start, or stop with 3. The
  only export that it was given lists the route, and no export has said that it's gone (rules 2 and
  14 in NOTES.md). A user could well do this: NOTES.md says that a routes file may be a pipe, and one
  router with no IPv6 routes makes the flag necessary. Without the flag, the push itself suggests it:
  "/dev/fd/63 has no entries. If that's intended, add --allow-empty-routes."
- What it did: two seconds after step 1 it said "has finished waiting on the routes file", sent
  `DELETE /roas/64500/198.51.100.0/24/24` and exited with 0, with no warning. The live route is then
  invalid.

**2. A file that hangs can nearly double `--give-up`, and the message gives the wrong time.** Minor,
since nothing unsafe is written.

- Input: `move --give-up 5s --routes east --routes west`. 4.5 s after "waits for the withdrawal", run
  `mkfifo hung; mv hung west`, which stands in for a mount that hangs.
- Right answer: it stops with 3 about 5 s after the wait began. README.md says that `--give-up` is how
  long one step waits on the file before the push stops. NOTES.md does give a reading that long to
  hang, but even if the two are meant to add up, the message should give the time that passed.
- What it did: it stopped 9.5 s after the wait began, and said "step 2 waited 5s". At the default,
  that would be nearly four hours, reported as two.

### Known gaps, for the owner to decide

README.md or NOTES.md names each of these. I saw each on the built program. The first five can drop a
live route.

1. **`--allow-empty-routes` covers every file.** I gave it for an empty IPv6 file, and then emptied
   `east` during a move, as a failed export would. The retiring route settled and its authorization
   was removed, with no warning. Should the flag name a file? This is NOTES.md's open question.
2. **A write can follow a stale reading if a file hangs.** While `west` hung for 5 s, the retiring
   route came back in `east`, which had been read. When `west` answered, the authorization was removed
   at once, with exit 0. The registry's reading goes stale in the same way: I removed the new
   authorization during a hang, and the push still removed the old one, and only then stopped with 3.
   A hang may last for `--give-up`, and nothing is printed during it. Should a slow reading make the
   push read everything again?
3. **A pause counts toward `--settle`, though nothing is read during it.** With `--settle 4s` and writes
   5 s apart, the route was in the file for 4.5 of the last 5 s. It was missing at each reading, so its
   authorization went half a second after it last left. At the default `--settle`, a low limit or a
   Retry-After of five minutes allows the same. Should only time spent polling count?
4. **A file that's cut short is believed.** Cutting the last line to `198.51.100.0/24 AS645` made the
   retiring route count as withdrawn.
5. **Without `--retire`, a route that's announced during the push isn't seen.** I added a /24 to the file
   before the first write. The push tightened the maximum length over it, and exited with 0.
6. **The lock is for one state folder.** Two pushes with different `XDG_STATE_HOME` ran side by side.
   In my run the second saw the first's write and stopped with 3, but that depends on timing.
7. **A wait is lost if its answer breaks off within the headers.** After a 429 that ended just past
   `Retry-After: 60`, the write was sent again one `--window` later, which was 1 s.

Also seen: one 500, or one 200 that's cut short, on a read of the registry ends a push with 3. NOTES.md
says that a read is tried up to four times, and one that timed out was tried again. The stop is safe,
but a long push has to be started again by hand.

## 2027-01-07, at 6f78c56

A second look at the same code, where the review above didn't go. Its two bugs are still open.

### What I tried

- 400 random pushes and moves from two routes files, each rerun until it ended, with 429s, 500s, 403s,
  lost answers and kills. The registry judged each of the 1,994 writes. None dropped a live or
  unsettled route, broke the limit or came during a wait. One plan was refused, and the other 399
  reached the target.
- 1,500 random plans with one `--routes`, against a build of 8896a39, from before it could be repeated.
  The output and the exit codes were the same.
- Lists from the registry with fields that are missing, null, repeated or extra. Retry-After as a
  fraction, twice, after a 103, and before a body that stalls. HTTP/1.0, idle connections that close,
  and a 429, 502 or 503 on every other read of a 40-step push.
- A routes file whose folder is replaced or relinked during a move, and very long names. A state
  folder that's linked, relative, unset or removed. A full or closed standard output or error.
- Signals during planning, parsing and a read's wait, `nohup`, and a push that's suspended.
- Eight shapes of change with 20,000 routes, which took 3 to 14 s, in line with README.md.

### Bugs

**1. Switching all the retiring routes at once, as README.md says that you can, may cut off a prefix
for the whole of `--settle`.**

- Input: the registry holds `10.0.1.0/24-24 AS64500`. Two routes move to AS64501, and only one of
  them has an authorization today:

      echo '10.0.0.0/16-24 AS64501' > target
      printf '10.0.1.0/24 AS64500\n10.0.2.0/24 AS64500\n' > routes
      tmp/main push --target target --routes routes --limit 10 --window 1s --timeout 1s \
        --poll 100ms --settle 4s --give-up 20s \
        --retire '10.0.1.0/24 AS64500' --retire '10.0.2.0/24 AS64500'

  At the first "waits for the withdrawal", change both lines of `routes` to AS64501.
- Right answer: the operator isn't led into an outage. README.md says that "every addition that's safe
  for them comes before the first wait, so you can switch them all at once". Here that isn't safe.
  10.0.2.0/24 has to be switched first, and 10.0.1.0/24 only after step 1. README.md does explain a
  `wait` before an addition, but not that it takes away that promise.
- What it did: it waited before step 1, with nothing published. After the switch, the only route for
  10.0.1.0/24 was invalid for 4 s, which is five minutes at the default. The push read that route at
  every poll, gave no warning and exited with 0. The steps are in the order that NOTES.md gives, and
  no write dropped a route, so every claim holds.

**2. A signal is ignored during a long planning, and then the push doesn't exit with 3.** Minor, since
nothing is written.

- Input: `big` has a million different /24s, one on each line with an origin. `current` has its first
  5,000 lines, and `target` its first 5,001. Run
  `tmp/main push --current current --target target --routes big --limit 5`, and after 3 s send one
  SIGINT or SIGTERM.
- Right answer: it stops promptly with 3. README.md says that it does, once any write that's under way
  has its answer, and none was.
- What it did: it went on in silence for 35 s, printed "stopped: the grace period after a signal ran
  out", and was ended by the signal.

### Known gaps, for the owner to decide

These go on from the seven above, and I saw each on the built program. The first two can drop a live
route.

8. **A write that lands later than `--timeout` can drop a route, and not just break the limit.** The
   registry held `198.51.0.0/16-16` and `198.51.100.0/24-28`, and I tightened the second to `-24`. The
   DELETE got a 504, so the push exited with 4, but the registry carried it out 3 s later, with
   `--timeout 1s`. I rolled back at once, by pushing the old set. That removed `-24`, said "The registry
   holds the target set" and exited with 0. Then the late DELETE left the /24 invalid. Should the
   message for exit 4 warn against pushing another target until that step's fate is known?
9. **Time while the push is suspended counts toward `--settle`,** as a pause does in gap 3, though
   README.md doesn't name this case. I stopped a waiting push with SIGSTOP for 4 s, with `--settle 4s`.
   The retiring route was in the file all that time, and left just before SIGCONT. Its authorization
   was removed at once.
10. **A target that's cut short at a line's end is believed.** With one line of six left, the push
    removed the other five authorizations and exited with 0. Their routes became unknown, so they're
    still accepted, but are no longer guarded against a wrong origin.
11. **A full routing table takes minutes to plan, even for one step.** With the million routes of bug 2,
    one addition took 87 s with 5,000 authorizations, and five minutes with 20,000. It matters if a
    router exports every route that it passes on, and not only the operator's own.
12. **`--allow-drop` can cost more than it has to.** A refusal named three routes where giving up one
    would do, and didn't say which. And a route that's named is dropped even if another order would
    keep it. With no authorization covering `10.0.0.0/24 AS4`, the plan added `10.0.0.0/20-20 AS3`
    before `10.0.0.0/17-24 AS4`, so that route was invalid for a step.
