# roa-publisher

Changes a network's route origin authorizations (ROAs) in an order that drops no announced route.
It shows the plan, and pushes it to a registry within the registry's write limit. If no order is
safe, it refuses and names the routes.

Build it with `stet release -o out/roa-publisher`, and keep the files in out/ together.

## Planning

A file has one authorization or route on each line, and `#` begins a comment. Lines end with LF or
CR LF. In an authorization, `-28` is the maximum length, which is the prefix's own if it's left out.

    printf '198.51.100.0/24-28 AS64500\n' > current.txt
    printf '198.51.100.0/24 AS64500\n2001:db8::/32 AS64500\n2001:db8:1::/48 AS64501\n' > target.txt
    cp target.txt routes.txt
    out/roa-publisher plan --current current.txt --target target.txt --routes routes.txt

That prints:

    Steps:
      0: the current authorizations
      1: add 2001:db8:1::/48-48 AS64501
      2: add 2001:db8::/32-32 AS64500
      3: add 198.51.100.0/24-24 AS64500
      4: remove 198.51.100.0/24-28 AS64500
    Routes, at each step:
      198.51.100.0/24 AS64500: valid at 0-4
      2001:db8::/32 AS64500: unknown at 0-1, valid at 2-4
      2001:db8:1::/48 AS64501: unknown at 0, valid at 1-4

Without `--current`, it asks the registry. To let a route become invalid while it's still announced,
add `--allow-drop '198.51.100.0/24 AS64500'`. For one that you'll withdraw, see "Moving a prefix".

If your routes are in several files, such as one for each router, repeat `--routes`:

    head -n 1 routes.txt > east.txt
    tail -n 2 routes.txt > west.txt
    out/roa-publisher plan --current current.txt --target target.txt \
      --routes east.txt --routes west.txt

That prints the same plan, and `push` takes them too. A route is announced if any of the files lists
it, and is shown once, where it first appears. The steps don't depend on the files' order.

A target or routes file with no entries looks like a failed export, so `plan` and `push` exit with 2
before they ask the registry anything. If it's meant to be empty, add `--allow-empty-target` or
`--allow-empty-routes`. Each routes file is checked, even if the others have entries, and the flag
lets any of them be empty. **So if you give it for one file, it hides another's export that has
already failed.** An empty `--current` needs no flag. A file that was cut short can't be detected, so
check that your export succeeded.

## Pushing

With `REGISTRY_URL` and `REGISTRY_TOKEN` set, this shows the plan and then carries it out:

    out/roa-publisher push --target target.txt --routes routes.txt --limit 5 --window 1m

Writes are spaced evenly, here 12 seconds apart. The first also waits for `--timeout` (30s), in case
an earlier run has just written, and so does a push that has no steps. Before each write and after
the last, the tool reads the registry, and stops unless it holds what the plan supposes. It also
stops at the first write that fails. Every step is a safe place to stop, so to go on, push again
without `--current`.

Ctrl-C, SIGTERM or SIGHUP stops a push with 3, once any write that's under way has its answer or has
timed out.

If the registry asks any run for a wait, in its answer to a write or with a read's error, no push
writes until it's over. Its end is saved in `wait-until`, in `$XDG_STATE_HOME/roa-publisher` or else
`~/.local/state/roa-publisher`, so a wait that comes with the last step is left to the next push. If
the registry asked for too long by mistake, stop the push, remove that file and push again.

Before it takes a wait that the registry asked for, the tool gives its length and its end in UTC on
standard error, both rounded up to the second. If another run saved the wait, it names the file too.

There are two limits to keep in mind:

- Without `--retire`, each routes file is read once, however long the push takes. A route that's
  first announced during the push is then only kept safe if it's valid both before and after the
  change.
- The lock that keeps a second push out, and the saved wait, are one for each user and machine, for
  all registries. Pushes by another user or from another machine can break the limit or a wait, and
  one's write can fall between the other's reading and its write.

| Exit code | Meaning |
|-|-|
| 0 | The plan was shown, or the registry holds the target set |
| 1 | The plan was refused, and nothing was written |
| 2 | An option, a file or a setting is wrong, and nothing was written |
| 3 | It stopped, and says why and after how many steps |
| 4 | The same, but one more step may have been made |
| 128 + a signal's number | It was ended at once, as by a second Ctrl-C (130) or by the first in `plan`. A push may have made one more step than it reported |

The registry gets the token as a bearer token, and has this API. The address is percent-encoded.

| Request | Meaning |
|-|-|
| `GET /roas` | Lists them all: `{"roas": [{"prefix": "192.0.2.0/24", "max_length": 24, "asn": 64500}]}` |
| `PUT /roas/ASN/ADDRESS/LENGTH/MAX_LENGTH` | Adds one. A 2xx means that it's listed from now on |
| `DELETE /roas/ASN/ADDRESS/LENGTH/MAX_LENGTH` | Removes one |

## Moving a prefix

Say that 198.51.100.0/24 moves from AS64500 to AS64501, and your exporter keeps routes.txt up to
date. Put the new authorization in target.txt in place of the old, and name the old route:

    out/roa-publisher push --target target.txt --routes routes.txt --limit 5 \
      --retire '198.51.100.0/24 AS64500'

It shows this plan, as `plan` would:

    Steps:
      0: the current authorizations
      1: add 198.51.100.0/24-24 AS64501
      wait until 198.51.100.0/24 AS64500 is withdrawn
      2: remove 198.51.100.0/24-24 AS64500
    Routes, at each step:
      198.51.100.0/24 AS64500: valid at 0-1, invalid at 2

It publishes the new authorization, and waits:

    Step 1 of 2 waits 43s for the registry's limit.
    Step 1 of 2 is done: add 198.51.100.0/24-24 AS64501
    Step 2 of 2 waits for the withdrawal of 198.51.100.0/24 AS64500.

**Give routers time to fetch the new authorization before you switch.** The tool can't see when they
have, and until then they drop the new route. Then announce the prefix from AS64501, and withdraw it
from AS64500. Once the old route has been missing from routes.txt for five minutes, the push goes on:

    Step 2 of 2 has finished waiting on the routes file.
    Step 2 of 2 is done: remove 198.51.100.0/24-24 AS64500
    The registry holds the target set.

**The tool believes the file.** It never asks a router, so a route that your exporter leaves out
counts as withdrawn, and it can't tell that a file is out of date or was cut short. Have the exporter
write a new file and rename it into place.

| Option | Default | Meaning |
|-|-|-|
| `--poll` | 10s | How often the file is read during a wait, and the most that the time between two readings counts toward `--settle` |
| `--settle` | 5m | How long a retiring route has to be missing from every reading |
| `--give-up` | 2h | How long one step waits on the file before the push stops with 3. It has to be longer than `--settle`, and should leave time for routers to fetch and for you to switch |

- `--retire` can be repeated. If some order protects the retiring routes like any other, that's the
  plan. Otherwise every addition that's safe for them comes before the first wait. A `wait` line
  before an addition means that the addition itself would drop the old route.
- At the first wait, you can switch every retiring route that has no `keep` line. **Hold back one that
  has,** until the step that it names is done and routers have fetched it, since the new route may be
  invalid before that. Here 10.0.2.0/24 is switched first, and 10.0.1.0/24 only after step 1:

      0: the current authorizations
      keep 10.0.1.0/24 AS64500 announced until after step 1
      wait until 10.0.2.0/24 AS64500 is withdrawn
      1: add 10.0.0.0/16-24 AS64501
      wait until 10.0.1.0/24 AS64500 is withdrawn
      2: remove 10.0.1.0/24-24 AS64500

  `keep` lines are advice, and a push doesn't check that you follow them. They suppose that the prefix
  stays the same. If the new route has another, find the step that authorizes it yourself.
- A retiring route counts as announced even if the file lacks it. So after a stop, run the same
  command again, and it waits again.
- With any `--retire`, the file is read again before every write. If that write would drop a route
  that has appeared, and that no option names, the push stops with 3.
- If a file is unreadable, has a bad line or is empty, the push warns, names that file and waits for
  a good reading, and every route's settling begins again. Any reading after the plan's own fails in
  the same way if it isn't finished within `--timeout`, so allow enough for all the files together.
- `--allow-empty-routes` only excuses a file that has been empty every time this push read it. If a
  file is meant to have gone empty, stop the push, and push again with the flag. A shell's pipe is
  empty once it has been read, so a push with `--retire` can't go on from one.
- With several `--routes`, each reading takes in all of the files, one after another. A retiring
  route that leaves one file but is still in another isn't withdrawn.
- A pause, such as one for the limit, counts toward `--settle` for one `--poll` at most, and doesn't
  make it begin again. The time that the readings themselves take doesn't count, so with slow files,
  leave room for it in `--give-up`.

## What's proved

A route is *accepted* if it's valid or unknown, and *dropped* if it goes from accepted to invalid.
It's *protected* if a routes file lists it when the plan is made, and neither `--allow-drop` nor
`--retire` names it.

Of a plan:

- One prefix contains another exactly when they're of the same family, the first is no longer than
  the second, and their bits agree up to the first's length. A route is rated valid, invalid or
  unknown exactly as SPEC.md says.
- The routes files are read in the options' order, and a name that's repeated is read once. No line
  is skipped, unless it's blank or a comment. The plan lists each route once, where it first appears.
- If the target or any routes file has no entries, and the flag for that kind wasn't given, the
  registry isn't asked and no plan is made.
- A protected route that's accepted now is accepted at every step, whichever file lists it. A route
  that's valid before and after is valid at every step, even if no file lists it.
- A plan adds what only the target has and removes what only the current set has, once each, and has
  no other step. It has each route's true state at each step.
- When a plan is refused, every order of the changes would drop one of the routes that it names. It
  never names a route that's invalid already, or that no change touches.
- The routes under "The target set would drop" are exactly the protected ones that are accepted now
  and invalid under the target.
- A route is listed under "Every order" only if it's protected, it's unknown before or after the
  change, and some authorization that's added or removed covers it without matching it. That may
  still be more routes than have to be dropped.
- A plan is never refused for a retiring route's sake. It drops one only if no order keeps all the
  retiring and protected routes, and only after every addition that can be made while keeping them.
- A step's `wait` lines name exactly the retiring routes that it drops.
- A route's `keep` line names the last addition that covers it after a given wait, with the route
  accepted at every step up to and including that addition. It has none if there's no such addition.

Of a push:

- It pushes the plan that it showed, and writes nothing if that was refused or couldn't be printed.
  `plan` writes nothing.
- Each write is the plan's first step that isn't done, and none follows a write that failed. A push
  succeeds only if every step was acknowledged. If it stops, it has the true count of those that were.
- A write is at most one HTTP request, a PUT to add or a DELETE to remove, and it's acknowledged only
  by a 2xx. Every other request is a GET.
- Before each write, and after any pause for it, the registry was read and held just what the plan
  supposes. If it still does, the write drops no protected route. A push succeeds only if a last
  reading showed the target set.
- Within a run, each write comes more than `--window` divided by `--limit` after the answer to the
  one before. Writes that arrive that far apart never exceed the limit in any window.
- If a write's answer asks for a wait, even with a success, the run writes nothing until it's over,
  and tries to save it for other runs. Just before each write, it looked for a saved wait and found
  none left.
- A push waits for `--timeout` before it checks the registry against its plan, even if it has no
  steps. Its first write waits for that plus the time between two writes.
- With `--retire`, all of the routes files are read before each write, after the registry is. Each
  could be used, that reading took no longer than `--timeout`, and the write drops no route in it,
  unless `--allow-drop` names it.
- A reading isn't good if a file is empty that the push remembers as having had entries. It
  remembers every file in which it read an entry or a bad line, and forgets none.
- No write drops a retiring route unless it was missing from two good readings at least `--settle`
  apart, one of them the latest, and every reading between them was good and lacked it too. The
  intervals between those readings add up to `--settle`, even with each one cut to `--poll`.
- Without `--retire`, the routes are read no more than once.

These proofs speak of what the tool read, and not of what happens between its readings:

- A route, or someone else's change to the registry, can arrive between the last reading and the
  write. That time is usually short. But with `--retire`, what the routes files held can be as old as
  `--timeout` when their reading ends, and what the registry held can be twice that, since it was read
  first. The write can then take another `--timeout` to arrive. In between, the push only checks the
  step and looks for a saved wait, and nothing limits a delay there, as when it's suspended just then
  or its own state folder hangs.
- A retiring route can come and go unseen between two readings, and its settling then goes on. The
  files aren't read during a pause for the limit or for the registry, however long that is.

## What's only tested

- Reading the command line, parsing a line, refusing odd line ends, and that `--allow-empty-target`
  and `--allow-empty-routes` let an empty file through.
- That what the plan's reading remembered of the files is handed on to the push's own readings.
- Printing. The proofs cover the steps, states, waits and refusals that are worked out, and not the
  text that shows them, or which file a message names.
- That `keep` lines count from the first wait and come just before it, and that switching when they
  say leaves a prefix reachable.
- That the steps don't depend on the files' order, and anything else about the order of the steps
  that isn't given above.
- That a push goes on once a retiring route has settled, that a pause doesn't make settling begin
  again, and that a file that hangs is given up on.
- Saving a wait, and finding it again.
- That the limit and the registry's waits hold from one run to the next, with late writes, failures,
  kills, a power cut and runs that overlap. NOTES.md has what that assumes.
- That a read waits when it's asked to, and that a push ends, and is no slower than its limit.
- How often it polls, `--give-up`, the checks on the options, and that a new route stops a push with 3.
- Stopping at a signal, the lock, the exit codes and the messages, such as those that explain waits.
- The requests' paths, reading the registry's list and Retry-After, and which errors mean a wait.

Planning takes time in proportion to routes times authorizations: 4 to 10 seconds for 20,000 of each.
It can take twice as long with `--retire`.
