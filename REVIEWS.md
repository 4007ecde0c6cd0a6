# Reviews

## 2027-01-06, at 33d5b18: no bug found
Tried on the built server:
- 4,000 random plans against a separate model with exact fractions, at tolerances of 0 to 50 mm, with and
  without overlaps and customer limits. Every check, seal, refusal, history entry and list agreed.
- Bad, doubled and misspelled fields, odd Unicode in ids, and bad cursors and revisions. Strangers, and
  loaders on supervisors' routes. Repeats under an `Idempotency-Key`, also after a restart.
- Twelve callers revising, sealing and reopening three plans, through five stops and kills. Nothing that
  was acknowledged was lost, and every history was in a possible order.
- Data files cut short, altered, removed, replaced while in use, reached through a link and opened by a
  second server. It either had all the data, or refused to start or to answer.
- Plans of 1,000 boxes that were built to be slow, and a history of 210 refusals of 1,000 boxes each.

### For the owner to decide
None of these breaks the spec, but each could hurt a user. All were seen, worst first. A box is (x, y,
length, width) on a 1200 by 800 pallet, and the limits are 70%, 20 mm and 0 mm unless others are given.

1. **A column that would fall over is sealed.** Five like boxes of 400 by 400, one to a layer, are at
   x = 0, 120, 240, 360 and 480. Each has 70% support or more, but the upper four have their centre 100 mm
   past the edge of the lowest. README.md says that tipping isn't checked. Should it be?
2. **A customer's limits are easily lost.** A box at (-10, 0, 400, 400) is refused under its customer's
   `max_overhang_mm` of 5. Another loader sends the same stack without `customer_limits`, and it's then
   sealed at 20 mm. There's no warning, and the history calls that step just `revised`. The ticket asks for
   this, but a client that doesn't know the field will do it by accident. Should dropping or loosening a
   customer's limit have to be explicit, or need a supervisor?
3. **The tolerance can clear a crush fault.** A box at (0, 0, 100, 400) is 200 high and can bear 3 kg. One
   at (100, 0, 300, 400) is 197 high, and 10 kg lies on (0, 0, 400, 400). With a support limit of 20%, the
   tall box is refused for its 10 kg. At a tolerance of 3 mm it's given only a quarter, and the plan is
   sealed, though really it bears everything until it has given way by 3 mm. README.md warns only of the
   danger to the short box. Is that acceptable for rigid goods?
4. **A seal ignores a revision that's named in the wrong way.** On a plan at revision 2, `POST …/seal` with
   the body `{"revision": 1}`, or with `?rev=1`, seals revision 2. A reopening with `revision` in its body
   gets 400. Should a seal refuse a body, and should unknown query names be refused?
5. **A late reopening can break a new seal.** Seal revision 1, reopen it and seal it again. A second
   `reopen?revision=1` opens the new seal, as NOTES.md says. Should a reopening be able to name a seal?
6. **One loader can hold up everyone's writes.** At a tolerance of 50 mm, a contrived plan with 250
   overlapping boxes of 51 heights, under 15 layers of 50 overlapping sheets, takes 4.7 to 5.8 s to check.
   That's nearly twice the slowest plan in test/run.py, and at the edge of NOTES.md's "about five seconds".
   With six seals of a similar plan sent at once, the sixth got 503 and a one-box seal waited 30 s. Reads
   weren't held up, and at 3 mm the plan takes 0.3 s. Does that matter among trusted staff?

A customer's laxer limit has no effect, as NOTES.md's open question says. That errs on the safe side.
