# Notes

## Open questions about the spec
**Should a seal or a reopening that was turned away use up its key?** For now only a 200 or a 422 does. One
that got a 400, a 404, `sealed`, `not_sealed` or `stale_revision` did nothing, so its repeat is a new request.
Its reply is then true, but it can act: a reopening that got `not_sealed` will open a plan that has been
sealed since, unless it names another revision.

## What must always hold
1. A pallet is sealed only if every box is supported enough, overhangs no more than is allowed, and
   can bear the weight on it, by the warehouse's limits at that moment. A box's true load is what dividing
   by contact area gives with no rounding, and one that's over by a milligram or more is always at fault.
2. Weight is passed down by contact area, and none of it is lost or counted twice, at any tolerance.
3. A pallet that's refused has every box at fault named, and no other, each with its true figures, even
   where boxes overlap. So a box that can bear its true load is never blamed for crush, and a plan that
   passes is never refused.
4. A sealed plan doesn't change until it's reopened, and then it has to pass again. A reopening that
   names a revision never opens a different one.
5. Only a supervisor reopens a plan or sets the warehouse's limits.
6. Every change and every refused seal is recorded, with who made it and when. The record says what
   really happened, and is never rewritten.
7. In a pallet that passes, a box is held up just where it passes weight down, never across a gap wider
   than the tolerance, and never through another box.
8. At a tolerance of 0, every verdict and figure is what it was before there was a tolerance.
9. A pallet that breaks one of its customer's limits is never sealed.
10. A plan's customer limits affect no other plan, and a plan without any gets the verdict and the figures
    that it did before there were customer limits.
11. A seal or a reopening, repeated or not, never reports a status or a refusal that's no longer true of
    the plan.
12. A limit is changed or dropped only by a request that says so.
13. A change to a plan whose query or body names a revision never acts on another.

## Other rules
- There's one warehouse. Everyone who's signed in sees every plan, and may revise or seal any open one.
  A supervisor can do all that a loader can.
- A name or a token that's listed as both a loader's and a supervisor's stops the server from starting.
- A box is lowered until it meets the highest box beneath it from any earlier layer, so uneven columns
  each stack up at their own height. The height tolerance doesn't change where it comes to rest.
- Each part of a box's base touches the highest box of an earlier layer under that part, if that box's
  top is no more than the tolerance below the base. So a thin pad hides what's under it. Where
  overlapping boxes tie for highest, it touches them all.
- A box may reach out over a lower one of its own layer, if the gap between them is more than the
  tolerance. Otherwise it lies on that box, so both get `overlap`, and it has to be listed in a later
  layer. It gets no support from that box, and passes it no weight.
- Only the first layer stands on the pallet, which counts as a solid deck. A later box with no box
  beneath it has no support, and the part of a first-layer box that's past the edge has none either.
- Overhang is measured from the pallet's edge for every layer, on the side where it's greatest.
- A box passes all of its weight to the boxes that it touches, even if part of it rests on nothing.
  Its own weight doesn't count toward its load, and the size of a gap doesn't affect a share.
- A box that's exactly at a limit passes. Support is shown rounded down.
- Above the first layer, a box's support is the share of its base that touches at least one box of an
  earlier layer. Each part counts once, so it's never over 100%. Its weight is still divided by its whole
  contact with each box, even where those overlap.
- A box's `gap_mm` is the widest gap between its base and a box that it touches, or 0 if there's none.
- The support limit is 1 to 100%, the overhang limit 0 to 10,000 mm, and the height tolerance 0 to 50 mm.
  They start at 100%, 0 mm and 0 mm. A request that sets the limits gets 400 if it gives none, or a null.
- A stack's `customer_limits` may give a support limit, an overhang limit, both or neither, in the same
  ranges. A null or any other field, even the height tolerance, is a bad value.
- A plan is judged by the stricter of its customer's limit and the warehouse's, for support and overhang
  separately, at the moment of the check or the seal. Those are the `limits` that are shown and recorded.
  Nobody can approve laxer terms.
- `customer_limits` belongs to a revision, and is shown as it was given, even if it's `{}`. Any loader can
  change or drop it by revising an open plan. A limit that's laxer than the warehouse's still has to be
  sent again or dropped. `sealed` and `stale_revision` come before `customer_limits_missing`.
- Changing the limits doesn't reopen or flag a sealed pallet. Its seal shows the limits that it passed under.
- Limits that were saved before there was a tolerance show it as 0, and the boxes of the refusals from
  then show `gap_mm` 0.
- At any tolerance, the largest plans are answered within about five seconds.
- A plan has 1 to 1,000 boxes with different ids, and no empty layer. An id or a reference has up to 64
  characters, and references needn't be unique. Sizes are 1 to 10,000 mm, and positions are within
  10,000 mm of the corner. A box weighs 1 g to 10 t, and can bear 0 to 1,000 t.
- An unsafe plan can be stored. It's checked only when someone asks for a check or a seal.
- Each refused seal is in the history, with its limits and the boxes at fault, however often it's
  asked for, but a repeat under the same key isn't, and nor is a mere check. A stored refusal is shown as
  it was written, even if a check would give other figures today.
- Reopening needs a reason, of up to 500 characters. Plans are never deleted.
- A request that finds a plan in the wrong state gets `sealed` or `not_sealed`, whichever revision it names.
- `?revision=` names a revision and not a seal. If a plan is reopened and sealed again without being
  revised, the same number still reopens it.
- A repeat goes by how the plan stands now, and not by what happened in between. So a key that got
  `key_reused` gets its first 422 again if the limits are put back.
- A seal's body may have any content type. A token's 16 bytes are counted in UTF-8, without its name.
