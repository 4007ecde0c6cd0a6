# Pallet stack validation service
This HTTP service checks how a pallet is stacked before it leaves the warehouse. A loader sends a *plan*,
which gives each box's size, position and weight, and the load that it can bear. The service checks that
each box has enough support, doesn't reach too far past the pallet's edge, isn't crushed, and doesn't
overlap another. It *seals* a plan that passes, and names the boxes at fault in one that doesn't. A sealed
plan can't change until a supervisor reopens it. Supervisors also set the limits.

A sealed pallet can still be unsafe, so read [what a seal doesn't promise](#what-a-seal-doesnt-promise).

## Running it
These commands build the service, and start it with a loader named Lee and a supervisor named Sue:

    stet build
    export LOADER_TOKENS=lee:[REDACTED]
    export SUPERVISOR_TOKENS=sue:[REDACTED]
    tmp/main

Each variable is a comma-separated list of `name:token` pairs. Use random tokens, and restart to change
them. It won't start if one is under 16 bytes. It listens on `HOST` and `PORT` (127.0.0.1:8080), and keeps
its data in the folder `DATA` (data/). If it's called by a host name, list that in `HOSTS`.

The data only grows, since every revision and every refusal is kept for good. Data from an older
build opens as it is, but take a backup first, since that build may not open it afterward.

## Trying it
Run these in a second terminal, with bash, curl and jq. Sue sets the limits, and Lee tries to seal a plan
in which a box of 12 kg sits on one that can bear 10 kg:

    lee='Authorization: Bearer [REDACTED]'
    sue='Authorization: Bearer [REDACTED]'
    curl -X PUT 127.0.0.1:8080/limits -H "$sue" --json '{"min_support_percent": 70, "max_overhang_mm": 20}'

    stack='{"reference": "order 17", "pallet": {"length_mm": 1200, "width_mm": 800}, "layers": [
      {"boxes": [{"id": "eggs", "x_mm": 0, "y_mm": 0, "length_mm": 400, "width_mm": 300,
                  "height_mm": 200, "weight_g": 5000, "max_load_g": 10000}]},
      {"boxes": [{"id": "tins", "x_mm": 100, "y_mm": 0, "length_mm": 400, "width_mm": 300,
                  "height_mm": 150, "weight_g": 12000, "max_load_g": 80000}]}]}'
    plan=127.0.0.1:8080/plans/$(curl -s 127.0.0.1:8080/plans -H "$lee" --json "$stack" | jq -r .id)
    curl -X POST $plan/seal -H "$lee"

So the seal is refused, with 422:

    {"error": "unsafe_stack", "message": "the plan has 1 box at fault", "revision": 1,
     "limits": {"min_support_percent": 70, "max_overhang_mm": 20, "height_tolerance_mm": 0},
     "at_fault": [{"id": "eggs", "layer": 1, "faults": ["crush"], "bottom_mm": 0,
                   "support_percent": 100, "gap_mm": 0, "overhang_mm": 0, "load_g": 12000,
                   "max_load_g": 10000}]}

With lighter tins it's sealed, and stays so until Sue reopens it:

    curl -X PUT $plan -H "$lee" --json "${stack/12000/9000}"
    curl -X POST $plan/seal -H "$lee"
    curl $plan/reopen -H "$sue" --json '{"reason": "a box is torn"}'
    curl $plan/history -H "$lee"

## What a seal doesn't promise
A seal says that each box, as it was described, met the limits that were in force at that moment.

- **Tipping isn't checked,** at any support limit. A box that has enough support passes even if its centre
  is over thin air, and so does a leaning column of such boxes.
- **Nothing checks a pallet's total weight or height.**
- **The height tolerance can clear a tall, weak box's crush fault.** The tolerance lets a box count as
  resting on those that are a little below it. Say that a quarter of a 10 kg box lies on one that can bear
  3 kg, and the rest is over one that's 3 mm shorter. At a tolerance of 0 the tall box gets all 10 kg, and
  is at fault. At 3 mm it gets 2.5 kg and passes, though it really bears everything until it gives way.
- **The tolerance can show full support for a box that rests on a thin edge.** Say that 10 mm of a 400 mm
  box lies on one box, and the rest is over one that's 50 mm shorter. At a tolerance of 49 mm its support
  is 2%. At 50 mm it's 100%, which meets any limit, and only its `gap_mm` of 50 gives that away.
- **The loader's figures are taken on trust.** A seal is only as good as the sizes, weights, ratings and
  customer limits in its revision. A loader can drop a customer's limits on purpose by revising the plan.
- **A sealed plan may fail under today's limits.** Changing the limits doesn't reopen or flag it.

## The API
| Request | What it does |
|-|-|
| `POST /plans` | Stores a stack as a new, open plan |
| `PUT /plans/:id` | Replaces an open plan's stack, as its next revision |
| `GET /plans` | Lists plans, newest first. Add `?status=open` or `?status=sealed` for just those |
| `GET /plans/:id` | Shows a plan, with its seal and its stack |
| `GET /plans/:id/check` | Shows every box's figures and faults under today's limits and its customer's, and changes nothing |
| `POST /plans/:id/seal` | Checks the plan and seals it, or answers 422 with the `revision` and the boxes at fault |
| `POST /plans/:id/reopen` | Reopens a sealed plan, given a `reason`. Supervisors only |
| `GET /plans/:id/history` | Lists who `created`, `revised`, was `refused`, `sealed` and `reopened`, and when |
| `GET /plans/:id/revisions/:n` | Shows the stack as it was in that revision |
| `GET /limits`, `GET /limits/history` | Show the warehouse's limits, and who has set them |
| `PUT /limits` | Sets one or more of the warehouse's limits, keeps the rest, and shows all three. Supervisors only |
| `GET /healthz` | Answers while the server is up, and needs no token |

- Lengths are whole millimetres and weights whole grams. Layers go from the bottom up. `x_mm` and `y_mm`
  place a box's corner from the pallet's, along its length and width, and may be negative.
- Add `?revision=N` to a plan's `PUT`, seal or reopening to be sure of acting on the revision that you saw.
  Any other name in their query gets a 400, and so does a seal's body unless it's empty or `{}`.
- An error is `{"error": CODE, "message": …}`. A 409's code is usually `sealed`, `not_sealed`,
  `stale_revision`, `customer_limits_missing` or `key_reused`, and a 400 names the bad `field`.
- A list is `{"items": […], "next": …}`. Pass `next` as `?from=` until it's null. `?limit=` is up to 200.
- A write that's repeated within a day with the same `Idempotency-Key` header is done only once, and gets
  its first reply. But a seal or a reopening gets that only while the plan has the revision, status and seal
  that it had then, and for a 422, is judged by the same limits. Otherwise it gets 409 `key_reused`, and has
  to be sent under a new key.

## How a plan is judged
The warehouse has three limits. `min_support_percent` is how much of a box's base has to rest on something,
and `max_overhang_mm` is how far a box may reach past the pallet's edge. `height_tolerance_mm` allows for
real cartons, which differ a little in height. It starts at 0, and can be up to 50. A box also rests on
those that are no more than that below its base. They support it and share its weight, so a short, weak
box may be crushed where it would otherwise carry nothing.

A plan can carry its customer's limits for support and overhang. It's then judged by the stricter of
each and the warehouse's. A customer's limit never loosens the warehouse's, since any loader can enter one.

- A stack may have `customer_limits` beside its `reference`, such as `{"max_overhang_mm": 5}`. It takes
  `min_support_percent` (1 to 100), `max_overhang_mm` (0 to 10,000), both or neither, and is shown with its
  revision as it was given. One that's sent replaces the old one whole, so `{}` drops the limits. While
  the plan has a customer limit, a `PUT` without `customer_limits` gets 409 `customer_limits_missing`.
- The `limits` of a check, a refusal and a seal are the three figures that the plan was judged by.
- A box's `faults` are any of `support`, `overhang`, `crush` and `overlap`, which means that it takes up
  the same space as another in its layer, or lies on or under one, with a gap of no more than the
  tolerance. `overlaps` then names one such box.
- Each part of a box's base *touches* the highest box of an earlier layer under it, if the gap is no more
  than the tolerance. Support and loads both go by that. `gap_mm` is the widest gap to a box that it
  touches, or 0, so it shows where a plan relies on the tolerance.
- `support_percent` is the share of a box's base that rests on something, rounded down. A part that's on
  several overlapping boxes counts once.
- `load_g` is a box's true load, which is what dividing by contact area gives with no rounding, rounded
  up to a gram. It exceeds `max_load_g` just when there's a `crush` fault. **An excess of less than a
  milligram may be let pass,** and left out of `load_g`. A milligram or more never is.

## What's proved, and what's tested
**The check is proved right,** for every stack that can be stored, at every tolerance:
- It always finishes, and gives each box just the figures and faults that are defined above, apart from
  that one milligram. A stack passes just when no box has a fault.
- Weight is divided by contact area, and none is lost, counted twice or passed across too wide a gap.
- In a stack that passes, each box rests on the deck or on another box, and no two take up the same space.
  Above the first layer, a box is held up by just the boxes that it lies on, within the tolerance, and it
  passes its weight to them.

**The stored data is proved to keep these rules,** whichever route changes it. They're about changes, so
they say nothing of records that were saved before a rule was added.
- A plan is sealed only if it passes under both the warehouse's limits at that moment and its own
  revision's customer limits. It then doesn't change until it's reopened.
- Only a caller with a supervisor's rights reopens a plan or sets the warehouse's limits.
- A revision can't drop a customer's limits by leaving out `customer_limits`.
- Each change is recorded, with who made it, when, and what really happened. A recorded refusal has every
  box at fault and no other. No record or revision is ever changed or removed.

**Each action is proved to do its job,** once its request has been read and let in:
- Sealing an open plan seals it if it passes. Otherwise it records a refusal, and the reply is a 422 with
  what was recorded. A check gives the same figures and verdict.
- Revising an open plan saves the new stack, and reopening a sealed one opens it, unless a rule here forbids it.
- A change that names a revision is turned away unless that's the current one.

**These are only tested:**
- Each route reads its request as it was sent, refuses a bad one, and runs the right action.
- A token gives its owner's rights and no more, and a short one stops the server from starting.
- Setting one of the warehouse's limits keeps the others.
- Replies other than a refusal have the right JSON, and pages are in order and leave nothing out.
- A repeat is done only once, and a seal or a reopening gets its first reply just while that's still true.
- Nothing that was acknowledged is lost in a race, a crash or a disk fault, and older builds' data opens
  and reads the same.
- The largest plans fit the server's limits. The slowest in the tests is checked in about 0.1 s at a
  tolerance of 0, and in a few seconds at 50 mm, where a contrived plan has taken over 5 s. Other writes
  wait while a seal is checked.

The proofs trust the library's store, sign-in and HTTP. Only the check is proved never to fail, and any
request can still be stopped by a busy server, a full disk, a limit on time or memory, or damaged data.

To run the proofs and the tests, use `stet prove --thorough` and `stet test --thorough --scripts`. NOTES.md
has the remaining rules, and AGENTS.md says how to work on the code.
