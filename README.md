# roa-publisher

roa-publisher changes a network's route origin authorizations without cutting off any route that
the network announces.

An *authorization* (a ROA) says that one autonomous system may announce a prefix, or any part of it
up to a maximum length. Routers rate each announced route against the published authorizations. A
route is *valid* if one of them matches it, *invalid* if some cover its prefix but none matches, and
*unknown* if none covers it. Routers accept valid and unknown routes, and *drop* invalid ones.

A registry takes only a few changes a minute, so routers see the states in between, and the order
matters. If you authorize your own /32 before your customer's /48 inside it, the customer's route is
dropped until the second write. This tool finds an order that drops no route, shows it, and pushes
it within the registry's limit. If no order is safe, it refuses and names the routes.

Build it with `stet release -o out/roa-publisher`, and keep the files in out/ together. The examples
below follow on from each other, in one shell at the top of the project.

## Planning

You give it the current authorizations, the target set, and the routes that you announce. A file has
one entry on each line, and `#` begins a comment. In an authorization, `-28` is the maximum length,
which is the prefix's own length if you leave it out.

```sh
printf '198.51.100.0/24-28 AS64500\n' > current.txt
printf '198.51.100.0/24 AS64500\n2001:db8::/32 AS64500\n2001:db8:1::/48 AS64501\n' > target.txt
cp target.txt routes.txt
out/roa-publisher plan --current current.txt --target target.txt --routes routes.txt
```

```text
Steps:
  0: the current authorizations
  1: add 2001:db8:1::/48-48 AS64501
  2: add 2001:db8::/32-32 AS64500
  3: add 198.51.100.0/24-24 AS64500
  4: remove 198.51.100.0/24-28 AS64500
Routes, at each step:
  198.51.100.0/24 AS64500: valid at 0-4
  2001:db8::/32 AS64500: unknown at 0-1, valid at 2-4
  2001:db8:1::/48 AS64501: unknown at 0, valid at 1-4
```

- If you leave out `--current`, the tool asks the registry.
- If your routes are in several files, such as one for each router, repeat `--routes`.
- To let a route be dropped, name it, as in `--allow-drop '198.51.100.0/24 AS64500'`.
- An empty target or routes file looks like a failed export, so it's an error. If it's meant to be
  empty, add `--allow-empty-target` or `--allow-empty-routes`.

## Pushing

`REGISTRY_URL` and `REGISTRY_TOKEN` say where the registry is. To try a push, start this practice
registry, which holds the same authorization as current.txt. Stop it later with `kill $registry`.

```sh
PORT=8642 python3 test/fake_registry.py 2> /dev/null & registry=$!
export REGISTRY_URL=http://127.0.0.1:8642 REGISTRY_TOKEN=practice
```

`push` shows the same plan and then carries it out, here with at most five writes a minute:

```sh
out/roa-publisher push --target target.txt --routes routes.txt --limit 5 --window 1m
```

```text
Step 1 of 4 waits 43s for the registry's limit.
Step 1 of 4 is done: add 2001:db8:1::/48-48 AS64501
Step 2 of 4 is done: add 2001:db8::/32-32 AS64500
Step 3 of 4 is done: add 198.51.100.0/24-24 AS64500
Step 4 of 4 is done: remove 198.51.100.0/24-28 AS64500
The registry holds the target set.
```

The writes are spaced evenly. The first also waits for `--timeout` (30s), in case an earlier run has
just written. The push stops if a write fails, if the registry doesn't hold what the plan supposes,
or if you press Ctrl-C. Every step is a safe place to stop, so to go on, push again without
`--current`.

If the registry asks for a wait, no push writes until it's over. The wait is saved in the file
`wait-until`, in the state folder, which is `$XDG_STATE_HOME/roa-publisher` or else
`~/.local/state/roa-publisher`. To cancel a wait that was a mistake, stop the push and remove that
file.

| Exit code | Meaning |
|-|-|
| 0 | The plan was shown, or the registry holds the target set. |
| 1 | The plan was refused, and nothing was written. |
| 2 | An option, a file or a setting is wrong, and nothing was written. |
| 3 | It stopped, and says why and after how many steps. |
| 4 | It stopped, and one more step than it reported may have been made. |
| 128 + a signal's number | It was ended at once, as by a second Ctrl-C. One more step may have been made. |

A real registry needs this API. It gets the token as a bearer token, and the address
percent-encoded.

| Request | Meaning |
|-|-|
| `GET /roas` | It lists them all, as `{"roas": [{"prefix": "192.0.2.0/24", "max_length": 24, "asn": 64500}]}`. |
| `PUT /roas/ASN/ADDRESS/LENGTH/MAX_LENGTH` | It adds one. A 2xx means that it's listed from now on. |
| `DELETE /roas/ASN/ADDRESS/LENGTH/MAX_LENGTH` | It removes one. |

## Moving a prefix

Say that 198.51.100.0/24 now moves from AS64500 to AS64501. The old authorization has to stay until
the old route is withdrawn. Put the new authorization in the target in place of the old one, and
name the old route with `--retire`:

```sh
printf '198.51.100.0/24 AS64501\n2001:db8::/32 AS64500\n2001:db8:1::/48 AS64501\n' > target.txt
printf '198.51.100.0/24 AS64500\n2001:db8::/32 AS64500\n2001:db8:1::/48 AS64501\n' > routes.txt
out/roa-publisher push --target target.txt --routes routes.txt --limit 5 \
  --retire '198.51.100.0/24 AS64500' --settle 30s &
```

The push publishes the new authorization, and then waits:

```text
Steps:
  0: the current authorizations
  1: add 198.51.100.0/24-24 AS64501
  wait until 198.51.100.0/24 AS64500 is withdrawn
  2: remove 198.51.100.0/24-24 AS64500
Routes, at each step:
  198.51.100.0/24 AS64500: valid at 0-1, invalid at 2
  2001:db8::/32 AS64500: valid at 0-2
  2001:db8:1::/48 AS64501: valid at 0-2
Step 1 of 2 waits 43s for the registry's limit.
Step 1 of 2 is done: add 198.51.100.0/24-24 AS64501
Step 2 of 2 waits for the withdrawal of 198.51.100.0/24 AS64500.
```

**Give routers time to fetch the new authorization,** and then switch the announcement to AS64501.
Your exporter should keep routes.txt up to date, by renaming a new file into place:

```sh
cp target.txt routes.new && mv routes.new routes.txt
```

Once the old route has been missing for `--settle`, the push goes on:

```text
Step 2 of 2 has finished waiting on the routes file.
Step 2 of 2 is done: remove 198.51.100.0/24-24 AS64500
The registry holds the target set.
```

| Option | Default | Meaning |
|-|-|-|
| `--poll` | 10s | The routes files are read this often during a wait. |
| `--settle` | 5m | A retiring route has to be missing from all of them for this long. |
| `--give-up` | 2h | The push stops with 3 once a step has waited this long. It has to be longer than `--settle`. |

With `--retire`, the routes are read again before every write, and the push stops if that write
would drop a route that has newly appeared. If a file is unreadable, has a bad line or has gone
empty, the push warns and waits, and settling begins again. After a stop, run the same command
again.

You can retire several routes at once, and switch them all at the first wait, except for any that
has a `keep` line. **Keep that one announced** until the step that it names is done and routers have
fetched it. Here you switch 10.0.2.0/24 first, and 10.0.1.0/24 only after step 1:

```sh
printf '10.0.1.0/24 AS64500\n' > current.txt
printf '10.0.0.0/16-24 AS64501\n' > target.txt
printf '10.0.1.0/24 AS64500\n10.0.2.0/24 AS64500\n' > routes.txt
out/roa-publisher plan --current current.txt --target target.txt --routes routes.txt \
  --retire '10.0.1.0/24 AS64500' --retire '10.0.2.0/24 AS64500'
```

```text
Steps:
  0: the current authorizations
  keep 10.0.1.0/24 AS64500 announced until after step 1
  wait until 10.0.2.0/24 AS64500 is withdrawn
  1: add 10.0.0.0/16-24 AS64501
  wait until 10.0.1.0/24 AS64500 is withdrawn
  2: remove 10.0.1.0/24-24 AS64500
Routes, at each step:
  10.0.1.0/24 AS64500: valid at 0-1, invalid at 2
  10.0.2.0/24 AS64500: unknown at 0, invalid at 1-2
```

[NOTES.md](NOTES.md) has the finer rules.

## Limits

These can cost you a route:

- **The tool believes your files.** It never asks a router, and can't tell that a file is out of
  date or was cut short. A route that's left out counts as withdrawn, and an authorization that's
  left out of the target is removed.
- **`--allow-empty-routes` covers every routes file,** so if you give it for one, it hides another's
  export that has already failed.
- **A write that lands later than `--timeout`** can break the registry's limit, and can drop a route
  if you pushed another target after exit 4. Find out what became of that step first.
- **A route that `--allow-drop` names may be dropped** even where another order would spare it. A
  refusal may also name more routes than you have to give up.
- **It can't see when routers have fetched an authorization,** and doesn't wait for that. Nor does
  it check that you follow `keep` lines, which suppose that the new route has the same prefix.
- **Without `--retire`, the routes are read only once.** A route that's first announced during the
  push is only kept safe if it's valid both before and after the change.
- **It sees nothing between its readings.** A retiring route can come and go unseen, above all in a
  long pause for the limit or the registry. A new route, or someone else's change to the registry,
  can arrive just before a write. With `--retire`, the files' reading can be one `--timeout` old by
  then, and the registry's two, or older if the push is suspended or its state folder hangs. The
  write can take another `--timeout` to arrive.
- **The lock and the saved wait belong to one state folder,** and cover all registries. A push with
  another folder, as from another user or machine, can break the limit or a wait, or write between
  this push's check and its write.

These are the other limits:

- One 500 on a read of the registry stops a push with 3, and so does a list that's cut short. A 429,
  502, 503 or 504, or a timeout, is tried again.
- A wait that the registry asked for is lost if its answer is lost or breaks off within the headers,
  or if the tool is killed just then. Setting the clock forward shortens a saved wait.
- A step can overrun `--give-up` by one `--timeout`, and the message still gives `--give-up`.
- With `--retire`, all the routes files together have to be read within `--timeout`, and that time
  doesn't count toward `--settle`. A shell's pipe can't be read again, so a move can't use one.
- A signal isn't heeded during planning. If planning outlasts the grace period, which is `--timeout`
  plus 5s, the push ends by the signal, and not with 3.
- Planning takes time in proportion to routes times authorizations, and up to twice that with
  `--retire`. It takes 4 to 10 seconds for 20,000 of each, and over a minute for a million routes
  with 5,000 authorizations.

## What's proved, and what's only tested

A route is *protected* if a routes file lists it when the plan is made, and neither `--allow-drop`
nor `--retire` names it. These are the main things that are proved. They speak of what the tool
read, so the limits above still apply.

- Prefixes are compared and routes are rated exactly as [SPEC.md](SPEC.md) says.
- No entry of a file is skipped. An empty target or routes file leads to no plan without its flag.
- A plan makes just the changes that lead to the target, and has each route's true state at each
  step.
- No step drops a protected route that's accepted now. A route that's valid before and after stays
  valid, even if no file lists it.
- A plan is refused only if every order would drop one of the protected routes that it names. It
  never names one that's invalid already, or that no change touches.
- A plan drops a retiring route only if no order keeps all the retiring and protected routes, and
  only after every addition that does keep them. A step's waits are just the retiring routes that it
  drops.
- A push writes the steps of the plan that it showed, in order, and none after one that failed. It
  succeeds only if the registry was then seen to hold the target set. `plan` writes nothing.
- Before each write, the registry was seen to hold what the plan supposes.
- Within a run, writes are far enough apart to keep the limit. None comes during a wait that an
  earlier write's answer asked for, or without a check that found no saved wait left.
- With `--retire`, each write follows a good reading of all the routes files, made within
  `--timeout`. It drops no route in that reading, unless `--allow-drop` names it. It drops no
  retiring route until every reading has lacked it for `--settle`, with each interval counted for at
  most `--poll`.
- A reading isn't good if a file is empty in which the push remembers having seen entries.

These things are only tested, mostly on a simulated machine with a fake registry:

- Parsing options, lines and the registry's answers is tested, and so are the requests' paths, the
  printed text and the exit codes.
- Tests show that the limit and the registry's waits hold from one run to the next, through kills,
  power cuts and runs that overlap. That includes the lock, and saving a wait and finding it again.
- Tests show that a push ends, polls, gives up and stops at a signal, and that it rereads the plan's
  own files, remembering which of them had entries.
- Tests show that following `keep` lines leaves a prefix reachable, and that the order of the input
  moves no step.

`stet prove --list-claims` gives the exact claims. The tests of whole commands are in
src/end_to_end/, with a file for each subject, and the scripts in test/ try the built program.
