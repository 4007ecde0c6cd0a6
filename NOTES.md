# Notes

## Open questions about the spec
There are none.

## What must always hold
1. A pallet is sealed only if every box is supported enough, overhangs no more than is allowed, and
   can bear the weight on it. It has to meet the warehouse's limits at that moment, and any of its
   customer's. A box whose true load is a milligram or more too much is always at fault.
2. Weight is passed down by contact area, and none of it is lost or counted twice, at any tolerance.
   In a pallet that passes, a box is held up just where it passes weight down, never across a gap wider
   than the tolerance, and never through another box.
3. A pallet that's refused has every box at fault named, and no other, each with its true figures, even
   where boxes overlap. So a box that can bear its true load is never blamed for crush, and a plan that
   passes is never refused.
4. A sealed plan doesn't change until it's reopened, and then it has to pass again.
5. A change to a plan whose query or body names a revision never acts on another.
6. A seal or a reopening, repeated or not, never reports a status or a refusal that's no longer true of
   the plan.
7. Only a supervisor reopens a plan or sets the warehouse's limits.
8. A limit is changed or dropped only by a request that says so.
9. A plan's customer limits affect no other plan.
10. Every change and every refused seal is recorded, with who made it and when. The record says what
    really happened, and is never rewritten.

## Other rules
### People
- There's one warehouse. Everyone who's signed in sees every plan, and may revise or seal any open one.
  A supervisor can do all that a loader can.
- A name or a token that's listed as both a loader's and a supervisor's stops the server from starting.
- A token's 16 bytes are counted in UTF-8, without its name.

### Plans
- A plan has 1 to 1,000 boxes with different ids, and no empty layer. Sizes are 1 to 10,000 mm, and
  positions are within 10,000 mm of the corner. A box weighs 1 g to 10 t, and can bear 0 to 1,000 t.
- An id or a reference has up to 64 characters, and a reason for reopening up to 500. Those are characters
  and not bytes, and none of the three can be blank. References needn't be unique.
- An unsafe plan can be stored. It's checked only when someone asks for a check or a seal.
- Plans are never deleted.

### The check
- A box is lowered until it meets the highest box beneath it from any earlier layer, so uneven columns
  each stack up at their own height. The height tolerance doesn't change where it comes to rest.
- A thin pad hides what's under it. Where overlapping boxes tie for highest, a box touches them all, and
  its weight is divided by its whole contact with each.
- A box may reach out over a lower one of its own layer, if the gap between them is more than the
  tolerance. Otherwise both get `overlap`, and it has to be listed in a later layer. Either way it gets
  no support from that box, and passes it no weight.
- Only the first layer stands on the pallet, which counts as a solid deck. A later box with no box
  beneath it has no support, and the part of a first-layer box that's past the edge has none either.
- Overhang is measured from the pallet's edge for every layer, on the side where it's greatest.
- A box passes all of its weight to the boxes that it touches, even if part of it rests on nothing.
  Its own weight doesn't count toward its load, and the size of a gap doesn't affect a share.
- A box that's exactly at a limit passes.

### Limits
- The warehouse's support limit is 1 to 100%, and starts at 100%. Its overhang limit is 0 to 10,000 mm,
  and starts at 0. A request that sets the limits gets 400 if it gives none, or a null.
- In `customer_limits`, a null or any other field, even the height tolerance, is a bad value.
- A customer's limit that's laxer than the warehouse's still has to be sent again or dropped. Nobody can
  approve laxer terms.

### Revisions and repeats
- A request that finds a plan in the wrong state gets `sealed` or `not_sealed`, whichever revision it names.
  `stale_revision` comes next, and then `customer_limits_missing`.
- `?revision=` names a revision and not a seal. If a plan is reopened and sealed again without being
  revised, the same number still reopens it.
- A seal or a reopening uses up its key only if it gets a 200 or a 422. Otherwise its repeat is a new
  request, so a reopening that got `not_sealed` will open a plan that has been sealed since.
- A repeat goes by how the plan stands now, and not by what happened in between. So a key that got
  `key_reused` gets its first 422 again if the limits are put back.
- A seal's body may have any content type.

### The history
- Each refused seal is in the history, however often it's asked for, but a repeat under the same key
  isn't. A stored refusal is shown as it was written, even if a check would give other figures today.
- Limits that were saved before there was a tolerance show it as 0, and the boxes of the refusals from
  then show `gap_mm` 0.
