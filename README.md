# Pallet stack validation service
An HTTP service that checks how a pallet is stacked, for support, overhang and crush load. It seals a
plan that passes, and names the boxes at fault in one that doesn't. Only a supervisor can reopen a
sealed plan. NOTES.md has the finer rules.

**Tipping isn't checked,** at any support limit. A box that has enough support passes even if its centre
is over thin air, and so does a leaning column of such boxes.

Real cartons differ a little in height, so supervisors can set a **height tolerance** of up to 50 mm. A box
then also rests on those that are no more than that below its base. They support it and share its weight,
so a short, weak box may be crushed where it used to carry nothing. The tolerance starts at 0.

A plan can carry its **customer's limits** for support and overhang. It's then judged by the stricter of
each and the warehouse's. A customer's limit never loosens the warehouse's, since any loader can enter one.

## Running it
    stet build
    export LOADER_TOKENS=lee:[REDACTED]
    export SUPERVISOR_TOKENS=sue:[REDACTED]
    tmp/main

Each variable is a comma-separated list of `name:token` pairs. Use random tokens, and restart to change
them. It won't start if one is under 16 bytes. It listens on `HOST` and `PORT` (127.0.0.1:8080), and keeps
its data in the folder `DATA` (data/). If it's called by a host name, list that in `HOSTS`.

The data only grows, since every revision and every refusal is kept for good. Data from an older
build opens as it is, but take a backup first, since that build may not open it afterward.

## Trying it
Here a box of 12 kg sits on one that can bear 10 kg:

    lee='Authorization: Bearer [REDACTED]'
    sue='Authorization: Bearer [REDACTED]'
    curl -X PUT 127.0.0.1:8080/limits -H "$sue" --json '{"min_support_percent": 70, "max_overhang_mm": 20}'

    stack='{"reference": "order 17", "pallet": {"length_mm": 1200, "width_mm": 800}, "layers": [
      {"boxes": [{"id": "eggs", "x_mm": 0, "y_mm": 0, "length_mm": 400, "width_mm": 300,
                  "height_mm": 200, "weight_g": 5000, "max_load_g": 10000}]},
      {"boxes": [{"id": "tins", "x_mm": 100, "y_mm": 0, "length_mm": 400, "width_mm": 300,
                  "height_mm": 150, "weight_g": 12000, "max_load_g": 80000}]}]}'
    plan=127.0.0.1:8080/plans/$(curl -s 127.0.0.1:8080/plans -H "$lee" --json "$stack" | jq -r .id)
    curl -X POST $plan/seal -H "$lee"

So the seal is refused, with 422:

    {"error": "unsafe_stack", "message": "the plan has 1 box at fault", "revision": 1,
     "limits": {"min_support_percent": 70, "max_overhang_mm": 20, "height_tolerance_mm": 0},
     "at_fault": [{"id": "eggs", "layer": 1, "faults": ["crush"], "bottom_mm": 0,
                   "support_percent": 100, "gap_mm": 0, "overhang_mm": 0, "load_g": 12000,
                   "max_load_g": 10000}]}

With lighter tins it's sealed, and stays so until Sue reopens it:

    curl -X PUT $plan -H "$lee" --json "${stack/12000/9000}"
    curl -X POST $plan/seal -H "$lee"
    curl $plan/reopen -H "$sue" --json '{"reason": "a box is torn"}'
    curl $plan/history -H "$lee"

## The API
| Request | What it does |
|-|-|
| `POST /plans` | Stores a stack as a new, open plan |
| `PUT /plans/:id` | Replaces an open plan's stack, as its next revision |
| `GET /plans` | Lists plans, newest first. Add `?status=open` or `?status=sealed` for just those |
| `GET /plans/:id` | Shows a plan, with its seal and its stack |
| `GET /plans/:id/check` | Shows every box's figures and faults under today's limits and its customer's, and changes nothing |
| `POST /plans/:id/seal` | Checks the plan and seals it, or answers 422 with the `revision` and the boxes at fault |
| `POST /plans/:id/reopen` | Reopens a sealed plan, given a `reason`. Supervisors only |
| `GET /plans/:id/history` | Lists who `created`, `revised`, was `refused`, `sealed` and `reopened`, and when |
| `GET /plans/:id/revisions/:n` | Shows the stack as it was in that revision |
| `GET /limits`, `GET /limits/history` | Show the warehouse's limits, and who has set them |
| `PUT /limits` | Sets one or more of the warehouse's limits, keeps the rest, and shows all three. Supervisors only |
| `GET /healthz` | Answers while the server is up, and needs no token |

- Lengths are whole millimetres and weights whole grams. Layers go from the bottom up. `x_mm` and `y_mm`
  place a box's corner from the pallet's, along its length and width, and may be negative.
- A stack may have `customer_limits` beside its `reference`, such as `{"max_overhang_mm": 5}`. It takes
  `min_support_percent` (1 to 100), `max_overhang_mm` (0 to 10,000), both or neither, and is shown with its
  revision as it was given. One that's sent replaces the old one whole, so `{}` drops the limits. While
  the plan has a customer limit, a `PUT` without `customer_limits` gets 409 `customer_limits_missing`.
- The `limits` of a check, a refusal and a seal are the three figures that the plan was judged by.
- A box's `faults` are any of `support`, `overhang`, `crush` and `overlap`, which means that it takes up
  the same space as another in its layer, or lies on or under one, with a gap of no more than the
  tolerance. `overlaps` then names one such box.
- Each part of a box's base *touches* the highest box of an earlier layer under it, if the gap is no more
  than the tolerance. Support and loads both go by that. `gap_mm` is the widest gap to a box that it
  touches, or 0, so it shows where a plan relies on the tolerance.
- `support_percent` is the share of a box's base that rests on something, rounded down. A part that's on
  several overlapping boxes counts once.
- `load_g` is a box's true load, which is what dividing by contact area gives with no rounding, rounded
  up to a gram. It exceeds `max_load_g` just when there's a `crush` fault. **An excess of less than a
  milligram may be let pass,** and left out of `load_g`. A milligram or more never is.
- Add `?revision=N` to a plan's `PUT`, seal or reopening to be sure of acting on the revision that you saw.
  Any other name in their query gets a 400, and so does a seal's body unless it's empty or `{}`.
- An error is `{"error": CODE, "message": …}`. A 409's code is usually `sealed`, `not_sealed`,
  `stale_revision`, `customer_limits_missing` or `key_reused`, and a 400 names the bad `field`.
- A list is `{"items": […], "next": …}`. Pass `next` as `?from=` until it's null. `?limit=` is up to 200.
- A write that's repeated within a day with the same `Idempotency-Key` header is done only once, and gets
  its first reply. But a seal or a reopening gets that only while the plan has the revision, status and seal
  that it had then, and for a 422, is judged by the same limits. Otherwise it gets 409 `key_reused`, and has
  to be sent under a new key.

## What's proved, and what's tested
**Proved of the check,** for every stack that can be stored, at every tolerance:
- It always finishes, and no figure overflows.
- Every box is checked, at the height where it would come to rest on the earlier layers.
- A box gets a `support`, `overhang` or `overlap` fault if it breaks that rule, and never otherwise.
- A box that can bear its true load never gets a `crush` fault. One that's over by a milligram or more
  always does.
- A stack passes if no box has a fault, and never otherwise.
- Each box's figures are right, as "The API" defines them, and `overlaps` names the first box of its layer
  that it overlaps. The figures agree with the faults, so a fault is never shown beside a figure that's
  within its limit, or the other way round.
- Support counts each square millimetre of a base once, even where boxes overlap. It's never over 100%.
- Each box divides its weight and its load among the boxes that it touches, by contact area, to within a
  picogram a share. None is lost or counted twice. Where those boxes overlap, each one's whole contact counts.
- No weight is passed across a gap that's wider than the tolerance. At a tolerance of 0, a box touches only
  the boxes of earlier layers that are level with its base, and touches them wherever they're under it.
- A plan's support and overhang limits are each the stricter of its customer's and the warehouse's. Where
  the customer gives none, it's the warehouse's. The tolerance is always the warehouse's.

**Proved of a stack that passes:**
- Every box rests on the deck or on another box, and no two take up the same space.
- A box touches every box that's directly under it within the tolerance, and none through another box.
- Above the first layer, the area that supports a box is the area through which it passes weight down.
- It meets the warehouse's limits, and any customer limits in that revision. Those of an earlier revision
  don't count, so a loader can drop them on purpose by revising the plan.

**Proved of the stored data,** whichever route changes it, including any that's added later:
- A plan is sealed only if its stack passes under its limits, and the seal records those. They come from
  the warehouse's limits at that moment and from the plan's own revision, so no other plan affects them.
- A revision that gives a customer limit is never followed by one that leaves out `customer_limits`.
- A sealed plan doesn't change until it's reopened.
- Only a caller with a supervisor's rights reopens a plan or sets the warehouse's limits. That a loader's
  token doesn't give those rights is only tested.
- Each change to a plan or the limits is recorded, with who made it, when, and what really happened.
  A seal has the same person, time and limits as its entry in the history.
- No record or revision is ever changed or removed.
- A refusal is recorded only for a stack that fails under its plan's limits. It has those limits, and every
  box at fault and no other, with the check's figures.

All but the last are also checked before each change is saved. They're about changes, so they say
nothing of records that were saved before a rule was added.

**Proved of each action,** once its request has been read and let in:
- Sealing an open plan seals it if it passes, and otherwise records a refusal. The reply to a refusal
  is a 422, with the plan's revision, and the limits and the boxes that were recorded.
- Revising an open plan saves the new stack, unless the plan has a customer limit and the stack leaves out
  `customer_limits`. Reopening a sealed plan opens it and records the reason.
- Each of those three is turned away if it names a revision that isn't the current one. So one that
  names a revision never acts on another.
- A check goes by the same revision and limits as a seal would, and has the same figures and verdict.
- Each entry of a plan's history is one of that plan's own records, with a refusal's boxes and figures.
- A signed-in caller's name and role come from the same list of tokens.

**Where the proofs stop.** They trust the library's store, sign-in and HTTP. Only the check is proved
never to fail. Any request can still be stopped by a busy server, a full disk, a limit on time or memory,
or damaged data. And a seal is only as good as the sizes, weights and ratings that the loader entered.

**Only tested:**
- That each route runs the right action on what the request said. So it's only tested that the boxes, the
  customer limits and the warehouse's limits that are stored are the ones that were sent, and that
  `?revision=` is read as it was sent.
- That bad customer limits, repeated ids, unknown names in a change's query and a seal's bad body get a 400.
- That a request which leaves out one of the warehouse's limits keeps it.
- That a repeated seal or reopening gets its first reply just while that's still true.
- That tokens are read from the right settings, a good one is let in, and a short one stops the start.
- What the replies show, beyond what's listed above, and the JSON of any reply but a refusal. That includes
  how customer limits are shown, and that a history's pages are in order and leave nothing out.
- That nothing acknowledged is lost in a race, a crash or a disk fault, and a repeat is done only once.
- That older builds' data opens and reads the same.
- That the largest and heaviest plans fit the server's limits. At a tolerance of 0, one with no overlap is
  checked in about 20 ms, and the slowest that's tested with overlaps in about 100 ms. At 50 mm those times
  are about 250 ms and 1.5 s, though a review made a plan that took over 5 s on a slower machine. Other
  writes wait while a seal is checked.
