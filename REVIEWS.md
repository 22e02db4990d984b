# Reviews

## 2027-01-07, at 91838c2

### What I tried

- 3,000 random plans from one to four `--routes`, with `--retire` and `--allow-drop`, against a search
  of every order. Refusals, waits and states all agreed. Each plan was the same as from one joined
  file, and had the same steps with the files reversed.
- File names that are repeated, linked, not UTF-8 or nearly alike; pipes, folders and empty files; a
  byte-order mark and CR LF; /0, /128, IPv4-mapped prefixes, AS0 and malformed numbers.
- Pushes to a local registry that redirects, fails, stalls, cuts its answers short or asks for huge
  waits. Two pushes at once, signals, and a kill followed by a rerun.
- Moves in which a route changes files, comes back or is new, and in which a file is replaced,
  relinked, emptied, cut short or hangs.
- Size: 20,000 routes with 40,000 steps took 7 s, a million routes with 400 steps took 13 s, and 3,000
  files took 0.2 s.

### Bugs

Both begin with a registry that holds `198.51.100.0/24-24 AS64500`, and with this:

    echo '198.51.100.0/24 AS64501' > target
    echo '198.51.100.0/24 AS64500' > east
    echo '203.0.113.0/24 AS64500' > west
    move() {
      tmp/main push --target target --limit 10 --window 1s --timeout 1s --poll 100ms --settle 2s \
        --retire '198.51.100.0/24 AS64500' "$@"
    }

**1. A route that was never withdrawn is dropped, if it came through a pipe and empty files are
allowed.**

- Input: `move --give-up 8s --routes <(cat east) --routes west --allow-empty-routes`, with `east` left
  as it is. `cat east | move --give-up 8s --routes /dev/stdin --allow-empty-routes` does the same.
- Right answer: the old authorization stays. The push could refuse at the start, or stop with 3. The
  only export that it was given lists the route, and no export has said that it's gone (rules 2 and
  14 in NOTES.md). A user could well do this: NOTES.md says that a routes file may be a pipe, and one
  router with no IPv6 routes makes the flag necessary. Without the flag, the push itself suggests it:
  "/dev/fd/63 has no entries. If that's intended, add --allow-empty-routes."
- What it did: two seconds after step 1 it said "has finished waiting on the routes file", sent
  `DELETE /roas/64500/198.51.100.0/24/24` and exited with 0, with no warning. The live route is then
  invalid.

**2. A file that hangs can nearly double `--give-up`, and the message gives the wrong time.** Minor,
since nothing unsafe is written.

- Input: `move --give-up 5s --routes east --routes west`. 4.5 s after "waits for the withdrawal", run
  `mkfifo hung; mv hung west`, which stands in for a mount that hangs.
- Right answer: it stops with 3 about 5 s after the wait began. README.md says that `--give-up` is how
  long one step waits on the file before the push stops. NOTES.md does give a reading that long to
  hang, but even if the two are meant to add up, the message should give the time that passed.
- What it did: it stopped 9.5 s after the wait began, and said "step 2 waited 5s". At the default,
  that would be nearly four hours, reported as two.

### Known gaps, for the owner to decide

README.md or NOTES.md names each of these. I saw each on the built program. The first five can drop a
live route.

1. **`--allow-empty-routes` covers every file.** I gave it for an empty IPv6 file, and then emptied
   `east` during a move, as a failed export would. The retiring route settled and its authorization
   was removed, with no warning. Should the flag name a file? This is NOTES.md's open question.
2. **A write can follow a stale reading if a file hangs.** While `west` hung for 5 s, the retiring
   route came back in `east`, which had been read. When `west` answered, the authorization was removed
   at once, with exit 0. The registry's reading goes stale in the same way: I removed the new
   authorization during a hang, and the push still removed the old one, and only then stopped with 3.
   A hang may last for `--give-up`, and nothing is printed during it. Should a slow reading make the
   push read everything again?
3. **A pause counts toward `--settle`, though nothing is read during it.** With `--settle 4s` and writes
   5 s apart, the route was in the file for 4.5 of the last 5 s. It was missing at each reading, so its
   authorization went half a second after it last left. At the default `--settle`, a low limit or a
   Retry-After of five minutes allows the same. Should only time spent polling count?
4. **A file that's cut short is believed.** Cutting the last line to `198.51.100.0/24 AS645` made the
   retiring route count as withdrawn.
5. **Without `--retire`, a route that's announced during the push isn't seen.** I added a /24 to the file
   before the first write. The push tightened the maximum length over it, and exited with 0.
6. **The lock is for one state folder.** Two pushes with different `XDG_STATE_HOME` ran side by side.
   In my run the second saw the first's write and stopped with 3, but that depends on timing.
7. **A wait is lost if its answer breaks off within the headers.** After a 429 that ended just past
   `Retry-After: 60`, the write was sent again one `--window` later, which was 1 s.

Also seen: one 500, or one 200 that's cut short, on a read of the registry ends a push with 3. NOTES.md
says that a read is tried up to four times, and one that timed out was tried again. The stop is safe,
but a long push has to be started again by hand.
