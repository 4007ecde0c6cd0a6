# Pallet stack validation service
An HTTP service that checks how a pallet is stacked, for support, overhang and crush load. It seals a
plan that passes, and names the boxes at fault in one that doesn't. Only a supervisor can reopen a
sealed plan. NOTES.md has the finer rules.

**Tipping isn't checked.** A box that has enough support passes even if its centre is over thin air.

## Running it
    stet build
    export LOADER_TOKENS=lee:[REDACTED]
    export SUPERVISOR_TOKENS=sue:[REDACTED]
    tmp/main

Each variable is a comma-separated list of `name:token` pairs. Use random tokens of 16 bytes or more,
and restart to change them. It listens on `HOST` and `PORT` (127.0.0.1:8080), and keeps its data in the
folder `DATA` (data/). If it's called by a host name, list that in `HOSTS`.

## Trying it
Here a box of 12 kg sits on one that can bear 10 kg:

    lee='Authorization: Bearer [REDACTED]'
    sue='Authorization: Bearer [REDACTED]'
    curl -X PUT 127.0.0.1:8080/limits -H "$sue" --json '{"min_support_percent": 70, "max_overhang_mm": 20}'

    stack='{"reference": "order 17", "pallet": {"length_mm": 1200, "width_mm": 800}, "layers": [
      {"boxes": [{"id": "eggs", "x_mm": 0, "y_mm": 0, "length_mm": 400, "width_mm": 300,
                  "height_mm": 200, "weight_g": 5000, "max_load_g": 10000}]},
      {"boxes": [{"id": "tins", "x_mm": 100, "y_mm": 0, "length_mm": 400, "width_mm": 300,
                  "height_mm": 150, "weight_g": 12000, "max_load_g": 80000}]}]}'
    plan=127.0.0.1:8080/plans/$(curl -s 127.0.0.1:8080/plans -H "$lee" --json "$stack" | jq -r .id)
    curl -X POST $plan/seal -H "$lee"

So the seal is refused, with 422:

    {"error": "unsafe_stack", "message": "the plan has 1 box at fault",
     "limits": {"min_support_percent": 70, "max_overhang_mm": 20},
     "at_fault": [{"id": "eggs", "layer": 1, "faults": ["crush"], "bottom_mm": 0,
                   "support_percent": 100, "overhang_mm": 0, "load_g": 12000, "max_load_g": 10000}]}

With lighter tins it's sealed, and stays so until Sue reopens it:

    curl -X PUT $plan -H "$lee" --json "${stack/12000/9000}"
    curl -X POST $plan/seal -H "$lee"
    curl $plan/reopen -H "$sue" --json '{"reason": "a box is torn"}'
    curl $plan/history -H "$lee"

## The API
| Request | What it does |
|-|-|
| `POST /plans` | Stores a stack as a new, open plan |
| `PUT /plans/:id` | Replaces an open plan's stack, as its next revision |
| `GET /plans` | Lists plans, newest first. Add `?status=open` or `?status=sealed` for just those |
| `GET /plans/:id` | Shows a plan, with its seal and its stack |
| `GET /plans/:id/check` | Shows every box's figures and faults under today's limits, and changes nothing |
| `POST /plans/:id/seal` | Checks the plan and seals it, or answers 422 with the boxes at fault |
| `POST /plans/:id/reopen` | Reopens a sealed plan, given a `reason`. Supervisors only |
| `GET /plans/:id/history` | Lists who `created`, `revised`, was `refused`, `sealed` and `reopened`, and when |
| `GET /plans/:id/revisions/:n` | Shows the stack as it was in that revision |
| `GET /limits`, `GET /limits/history` | Show the limits, and who has set them |
| `PUT /limits` | Sets both limits. Supervisors only |
| `GET /healthz` | Answers while the server is up, and needs no token |

- Lengths are whole millimetres and weights whole grams. Layers go from the bottom up. `x_mm` and `y_mm`
  place a box's corner from the pallet's, along its length and width, and may be negative.
- A box's `faults` are any of `support`, `overhang`, `crush` and `overlap`, which means that it takes up
  the same space as another in its layer. `overlaps` then names one such box.
- `load_g` is a box's true load, which is what dividing by contact area gives with no rounding, rounded
  up to a gram. It exceeds `max_load_g` just when there's a `crush` fault. **An excess of less than a
  milligram may be let pass,** and left out of `load_g`. A milligram or more never is.
- Add `?revision=N` to a plan's `PUT` or seal to be sure of acting on the revision that you saw.
- An error is `{"error": CODE, "message": …}`. A 409's code is usually `sealed`, `not_sealed` or
  `stale_revision`, and a 400 names the bad `field`.
- A list is `{"items": […], "next": …}`. Pass `next` as `?from=` until it's null. `?limit=` is up to 200.
- A write that's repeated within a day with the same `Idempotency-Key` header is done only once.

## What's proved, and what's tested
**Proved,** for every stack:
- Every box is checked, at the height where it would come to rest on the earlier layers.
- A box gets a `support`, `overhang` or `overlap` fault just when it breaks that rule, and a stack passes
  just when no box has a fault.
- A box that can bear its true load never gets a `crush` fault, and one that's over by a milligram or
  more always does. `load_g` is the true load rounded up, with the same allowance, and exceeds
  `max_load_g` just when there's that fault.
- The load that's worked out for a box is what the boxes on it pass down. Each divides its weight and
  its load by contact area, to within a picogram a share, and exactly the stack's weight reaches the bottom.

**Proved of every route,** and checked again before each change is saved. These trust the library's
store and sign-in:
- A plan is sealed only if its stack passes under the limits in force.
- A sealed plan doesn't change until it's reopened. Only a supervisor reopens one or sets the limits.
- Each change to a plan or the limits is recorded with who made it and when. No record or revision is
  ever changed or removed.

**Only tested:** that a token gets the right role; that a plan which passes does get sealed; that
requests are read, and replies and history entries filled in, correctly, including the boxes and figures
that they show; and that nothing acknowledged is lost in a race, a crash or a disk fault. The proofs
don't rule out an overflow, which would fail the request and save nothing. The largest and heaviest
plans are tested for that, and each is checked in about 15 ms.
