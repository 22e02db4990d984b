# roa-publisher

Changes a network's route origin authorizations (ROAs) in an order that drops no announced route.
It shows the plan, and pushes it to a registry within the registry's write limit. If no order is
safe, it refuses and names the routes.

Build it with `stet release -o out/roa-publisher`, and keep the files in out/ together.

## Planning

A file has one authorization or route on each line, and `#` begins a comment. In an authorization,
`-28` is the maximum length, which is the prefix's own if it's left out.

    printf '198.51.100.0/24-28 AS64500\n' > current.txt
    printf '198.51.100.0/24 AS64500\n2001:db8::/32 AS64500\n2001:db8:1::/48 AS64501\n' > target.txt
    cp target.txt routes.txt
    out/roa-publisher plan --current current.txt --target target.txt --routes routes.txt

That prints:

    Steps:
      0: the current authorizations
      1: add 2001:db8:1::/48-48 AS64501
      2: add 2001:db8::/32-32 AS64500
      3: add 198.51.100.0/24-24 AS64500
      4: remove 198.51.100.0/24-28 AS64500
    Routes, at each step:
      198.51.100.0/24 AS64500: valid at 0-4
      2001:db8::/32 AS64500: unknown at 0-1, valid at 2-4
      2001:db8:1::/48 AS64501: unknown at 0, valid at 1-4

Without `--current`, it asks the registry. To let a route become invalid, such as the old origin of
a prefix that moves, add `--allow-drop '198.51.100.0/24 AS64500'`.

## Pushing

With `REGISTRY_URL` and `REGISTRY_TOKEN` set, this shows the plan and then carries it out:

    out/roa-publisher push --target target.txt --routes routes.txt --limit 5 --window 1m

Writes are spaced evenly, here 12 seconds apart. The first also waits for `--timeout` (30s), in case
an earlier run has just written. Before each write and after the last, the tool reads the registry,
and stops unless it holds what the plan supposes. It also stops at the first write that fails. Every
step is a safe place to stop, so to go on, push again without `--current`.

Ctrl-C, SIGTERM or SIGHUP stops a push with 3, once any write that's under way has its answer or has
timed out. If the registry asked for a wait, the next push waits out the rest of it. Its end is saved
in `wait-until`, in `$XDG_STATE_HOME/roa-publisher` or else `~/.local/state/roa-publisher`. Remove
that file if the registry asked for too long by mistake.

| Exit code | Meaning |
|-|-|
| 0 | The plan was shown, or the registry holds the target set |
| 1 | The plan was refused, and nothing was written |
| 2 | An option, a file or a setting is wrong, and nothing was written |
| 3 | It stopped, and says why and after how many steps |
| 4 | The same, but one more step may have been made |
| 128 + a signal's number | It was ended at once, as by a second Ctrl-C (130) or by the first in `plan`. A push may have made one more step than it reported |

The registry gets the token as a bearer token, and has this API. The address is percent-encoded.

| Request | Meaning |
|-|-|
| `GET /roas` | Lists them all: `{"roas": [{"prefix": "192.0.2.0/24", "max_length": 24, "asn": 64500}]}` |
| `PUT /roas/ASN/ADDRESS/LENGTH/MAX_LENGTH` | Adds one. A 2xx means that it's listed from now on |
| `DELETE /roas/ASN/ADDRESS/LENGTH/MAX_LENGTH` | Removes one |

## What's proved

- One prefix contains another exactly when they're of the same family, it's no longer, and their
  bits agree up to its length. A route is rated valid, invalid or unknown exactly as SPEC.md says.
- At every step of a plan, a route that's valid before and after is valid, whether or not it's on
  the list. No route that the planner is asked to protect becomes invalid.
- A plan ends at exactly the target set, and the states worked out for each step are the true ones.
- When a plan is refused, every order of the changes would drop one of the routes that it names.
- Each write is the plan's first step that isn't done, and none follows a write that failed. A push
  succeeds only if every step was acknowledged. `plan` makes no such writes.

## What's only tested

- That writes keep the limit and the registry's waits. The gap is proved long enough, but waiting
  for it is tested, with late writes, failures, kills and runs that follow or overlap each other.
- Reading the files, applying `--allow-drop`, printing the plan, and that it has no needless step.
- The HTTP requests, what each answer is taken to mean, and noticing someone else's change.

Planning takes time in proportion to routes times authorizations: about 4 seconds for 20,000 of each.
