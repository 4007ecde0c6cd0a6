# Pallet stack validation service
An HTTP service that checks how a pallet is stacked, for support, overhang and crush load. It seals a
plan that passes, and names the boxes at fault in one that doesn't. Only a supervisor can reopen a
sealed plan. NOTES.md has the finer rules.

**Tipping isn't checked,** at any support limit. A box that has enough support passes even if its centre
is over thin air, and so does a leaning column of such boxes.

Real cartons differ a little in height, so supervisors can set a **height tolerance** of up to 50 mm. A box
then also rests on those that are no more than that below its base. They support it and share its weight,
so a short, weak box may be crushed where it used to carry nothing. The tolerance starts at 0.

A plan can carry its **customer's limits** for support and overhang. It's then judged by the stricter of
each and the warehouse's. A customer's limit never loosens the warehouse's, since any loader can enter one.

## Running it
    stet build
    export LOADER_TOKENS=lee:[REDACTED]
    export SUPERVISOR_TOKENS=sue:[REDACTED]
    tmp/main

Each variable is a comma-separated list of `name:token` pairs. Use random tokens of 16 bytes or more,
and restart to change them. It listens on `HOST` and `PORT` (127.0.0.1:8080), and keeps its data in the
folder `DATA` (data/). If it's called by a host name, list that in `HOSTS`.

The data only grows, since every revision and every refusal is kept for good. Data from an older
build opens as it is, but take a backup first, since that build may not open it afterward.

## Trying it
Here a box of 12 kg sits on one that can bear 10 kg:

    lee='Authorization: Bearer [REDACTED]'
    sue='Authorization: Bearer [REDACTED]'
    curl -X PUT 127.0.0.1:8080/limits -H "$sue" --json '{"min_support_percent": 70, "max_overhang_mm": 20}'

    stack='{"reference": "order 17", "pallet": {"length_mm": 1200, "width_mm": 800}, "layers": [
      {"boxes": [{"id": "eggs", "x_mm": 0, "y_mm": 0, "length_mm": 400, "width_mm": 300,
                  "height_mm": 200, "weight_g": 5000, "max_load_g": 10000}]},
      {"boxes": [{"id": "tins", "x_mm": 100, "y_mm": 0, "length_mm": 400, "width_mm": 300,
                  "height_mm": 150, "weight_g": 12000, "max_load_g": 80000}]}]}'
    plan=127.0.0.1:8080/plans/$(curl -s 127.0.0.1:8080/plans -H "$lee" --json "$stack" | jq -r .id)
    curl -X POST $plan/seal -H "$lee"

So the seal is refused, with 422:

    {"error": "unsafe_stack", "message": "the plan has 1 box at fault",
     "limits": {"min_support_percent": 70, "max_overhang_mm": 20, "height_tolerance_mm": 0},
     "at_fault": [{"id": "eggs", "layer": 1, "faults": ["crush"], "bottom_mm": 0,
                   "support_percent": 100, "gap_mm": 0, "overhang_mm": 0, "load_g": 12000,
                   "max_load_g": 10000}]}

With lighter tins it's sealed, and stays so until Sue reopens it:

    curl -X PUT $plan -H "$lee" --json "${stack/12000/9000}"
    curl -X POST $plan/seal -H "$lee"
    curl $plan/reopen -H "$sue" --json '{"reason": "a box is torn"}'
    curl $plan/history -H "$lee"

## The API
| Request | What it does |
|-|-|
| `POST /plans` | Stores a stack as a new, open plan |
| `PUT /plans/:id` | Replaces an open plan's stack, as its next revision |
| `GET /plans` | Lists plans, newest first. Add `?status=open` or `?status=sealed` for just those |
| `GET /plans/:id` | Shows a plan, with its seal and its stack |
| `GET /plans/:id/check` | Shows every box's figures and faults under today's limits and its customer's, and changes nothing |
| `POST /plans/:id/seal` | Checks the plan and seals it, or answers 422 with the boxes at fault |
| `POST /plans/:id/reopen` | Reopens a sealed plan, given a `reason`. Supervisors only |
| `GET /plans/:id/history` | Lists who `created`, `revised`, was `refused`, `sealed` and `reopened`, and when |
| `GET /plans/:id/revisions/:n` | Shows the stack as it was in that revision |
| `GET /limits`, `GET /limits/history` | Show the warehouse's limits, and who has set them |
| `PUT /limits` | Sets the warehouse's limits. `height_tolerance_mm` may be left out, to keep it. Supervisors only |
| `GET /healthz` | Answers while the server is up, and needs no token |

- Lengths are whole millimetres and weights whole grams. Layers go from the bottom up. `x_mm` and `y_mm`
  place a box's corner from the pallet's, along its length and width, and may be negative.
- A stack may have `customer_limits` beside its `reference`, such as `{"max_overhang_mm": 5}`. It takes
  `min_support_percent` (1 to 100), `max_overhang_mm` (0 to 10,000), both or neither, and is shown with its
  revision as it was given. A revision that leaves it out has none, so send it again with each `PUT`.
- The `limits` of a check, a refusal and a seal are the three figures that the plan was judged by.
- A box's `faults` are any of `support`, `overhang`, `crush` and `overlap`, which means that it takes up
  the same space as another in its layer, or lies on or under one, with a gap of no more than the
  tolerance. `overlaps` then names one such box.
- Each part of a box's base *touches* the highest box of an earlier layer under it, if the gap is no more
  than the tolerance. Support and loads both go by that. `gap_mm` is the widest gap to a box that it
  touches, or 0, so it shows where a plan relies on the tolerance.
- `support_percent` is the share of a box's base that rests on something, rounded down. A part that's on
  several overlapping boxes counts once.
- `load_g` is a box's true load, which is what dividing by contact area gives with no rounding, rounded
  up to a gram. It exceeds `max_load_g` just when there's a `crush` fault. **An excess of less than a
  milligram may be let pass,** and left out of `load_g`. A milligram or more never is.
- Add `?revision=N` to a plan's `PUT`, seal or reopening to be sure of acting on the revision that you saw.
- An error is `{"error": CODE, "message": …}`. A 409's code is usually `sealed`, `not_sealed` or
  `stale_revision`, and a 400 names the bad `field`.
- A list is `{"items": […], "next": …}`. Pass `next` as `?from=` until it's null. `?limit=` is up to 200.
- A write that's repeated within a day with the same `Idempotency-Key` header is done only once.

## What's proved, and what's tested
**Proved of the check,** for every stack that can be stored, at every tolerance:
- It always finishes, and no load or other figure overflows.
- Every box is checked, at the height where it would come to rest on the earlier layers.
- A box gets a `support`, `overhang` or `overlap` fault just when it breaks that rule, and a stack passes
  just when no box has a fault.
- A box that can bear its true load never gets a `crush` fault, and one that's over by a milligram or
  more always does. `load_g` is the true load rounded up, with the same allowance.
- A box's `layer`, `bottom_mm`, `support_percent`, `gap_mm` and `overhang_mm` are its true ones, and
  `overlaps` is the first box of its layer that it really overlaps. A figure is past its limit just when
  the box has that fault.
- The area of contact between two boxes is the number of square millimetres at which they touch. No weight
  is passed across a gap that's wider than the tolerance, and `gap_mm` is never more than it.
- Above the first layer, support is the share of the base that touches at least one box of an earlier
  layer, with each square millimetre counted once, even where boxes overlap. It's never over 100%.
- The load that's worked out for a box is what the boxes on it pass down. Each divides its weight and
  its load by contact area, to within a picogram a share, and exactly the stack's weight reaches the bottom.
- In a stack that passes, under any limits, every box rests on the deck or on another box, no two take up
  the same space, and a box that lies on another always passes weight to it.
- In a stack that passes, a box above the first layer is held up by just the area through which it passes
  weight down. It touches another just where it's above that box, within the tolerance, with no box of any
  layer between them.
- At a tolerance of 0, a box touches just the boxes of earlier layers that are level with its base, and
  all of each that's under it, as it did before there was a tolerance.
- A plan's limits are the warehouse's, with each that its customer gives in its place if that's stricter.
  The tolerance is always the warehouse's, and with no customer limits so are all three.
- In a stack that passes under its plan's limits, no box breaks a limit that the customer gave, and the
  stack passes under the warehouse's limits too.

Where boxes overlap, the "true" load is what dividing by the whole contact with each of them gives.

**Proved of every route,** including any that's added later:
- A plan is sealed only if its stack passes under its limits, and the seal records those. They come from
  the warehouse's at that moment and its own revision's customer limits, so no other plan affects them.
- A sealed plan doesn't change until it's reopened. Only a supervisor reopens one or sets the warehouse's limits.
- Each change to a plan or the limits is recorded. No record or revision is ever changed or removed.
- Each record has who acted and when, and an event's action and revision are what really happened to
  the plan. A seal has the same person, time and limits as its event.
- A refusal is recorded only for a stack that fails under its plan's limits. It has those limits, and every
  box at fault and no other, with the check's figures.

All but the last are also checked before each change is saved. They're about changes, so they say
nothing of records that were saved before a rule was added.

**Proved of what today's routes do with the data:**
- A request to seal an open plan seals it if it passes, and otherwise records a refusal. One to revise an
  open plan saves the stack that it's given, and one to reopen a sealed plan opens it and records the
  reason. Nothing but a stale `?revision=` turns any of them away, and that always does. So a reopening
  that names a revision never opens a different one.
- The JSON of a refusal has just the limits and the boxes that were recorded, and its status becomes 422.
- A check shows the revision, the limits, the figures and the verdict that a seal would go by.
- Each entry of a plan's history shows one of that plan's events, with a refusal's boxes and figures.
- A caller has the name and role of the list that their token was found in.

**Where the proofs stop.** They trust the library's store, sign-in and HTTP. Only the check is proved
never to fail. Any request can still be stopped by a full disk, a limit on time or memory, or a panic,
as when damaged data lacks a plan's stack.

**Only tested:**
- That each route is wired to the right code, and passes it what the request said.
- That a stack with a repeated id is refused, and that tokens are read from the right settings and let in.
- That a history's pages are in order and leave nothing out, the JSON of any reply but a refusal, and what
  the other replies show.
- That nothing acknowledged is lost in a race, a crash or a disk fault, and a repeat is done only once.
- That a request which leaves out the tolerance keeps it, and that older builds' data opens and reads the same.
- That bad customer limits get a 400, that good ones are shown as they were given, and that a stack without
  any shows no such field.
- That the largest and heaviest plans fit the server's limits. At a tolerance of 0, one with no overlap is
  checked in about 20 ms, and the slowest that we could make with overlaps in about 100 ms. At 50 mm those
  times are about 250 ms and 1.5 s. Other writes wait while a seal is checked.
