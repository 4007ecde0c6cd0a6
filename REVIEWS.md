# Reviews
The owner has answered questions 1 to 12 below. 2, 4, 7, 11 and 12 are fixed, and the rest stay as built.

## 2027-01-06, at 33d5b18: no bug found
Tried on the built server:
- 4,000 random plans against a separate model with exact fractions, at tolerances of 0 to 50 mm, with and
  without overlaps and customer limits. Every check, seal, refusal, history entry and list agreed.
- Bad, doubled and misspelled fields, odd Unicode in ids, and bad cursors and revisions. Strangers, and
  loaders on supervisors' routes. Repeats under an `Idempotency-Key`, also after a restart.
- Twelve callers revising, sealing and reopening three plans, through five stops and kills. Nothing that
  was acknowledged was lost, and every history was in a possible order.
- Data files cut short, altered, removed, replaced while in use, reached through a link and opened by a
  second server. It either had all the data, or refused to start or to answer.
- Plans of 1,000 boxes that were built to be slow, and a history of 210 refusals of 1,000 boxes each.

### For the owner to decide
None of these breaks the spec, but each could hurt a user. All were seen, worst first. A box is (x, y,
length, width) on a 1200 by 800 pallet, and the limits are 70%, 20 mm and 0 mm unless others are given.

1. **A column that would fall over is sealed.** Five like boxes of 400 by 400, one to a layer, are at
   x = 0, 120, 240, 360 and 480. Each has 70% support or more, but the upper four have their centre 100 mm
   past the edge of the lowest. README.md says that tipping isn't checked. Should it be?
2. **A customer's limits are easily lost.** A box at (-10, 0, 400, 400) is refused under its customer's
   `max_overhang_mm` of 5. Another loader sends the same stack without `customer_limits`, and it's then
   sealed at 20 mm. There's no warning, and the history calls that step just `revised`. The ticket asks for
   this, but a client that doesn't know the field will do it by accident. Should dropping or loosening a
   customer's limit have to be explicit, or need a supervisor?
3. **The tolerance can clear a crush fault.** A box at (0, 0, 100, 400) is 200 high and can bear 3 kg. One
   at (100, 0, 300, 400) is 197 high, and 10 kg lies on (0, 0, 400, 400). With a support limit of 20%, the
   tall box is refused for its 10 kg. At a tolerance of 3 mm it's given only a quarter, and the plan is
   sealed, though really it bears everything until it has given way by 3 mm. README.md warns only of the
   danger to the short box. Is that acceptable for rigid goods?
4. **A seal ignores a revision that's named in the wrong way.** On a plan at revision 2, `POST …/seal` with
   the body `{"revision": 1}`, or with `?rev=1`, seals revision 2. A reopening with `revision` in its body
   gets 400. Should a seal refuse a body, and should unknown query names be refused?
5. **A late reopening can break a new seal.** Seal revision 1, reopen it and seal it again. A second
   `reopen?revision=1` opens the new seal, as NOTES.md says. Should a reopening be able to name a seal?
6. **One loader can hold up everyone's writes.** At a tolerance of 50 mm, a contrived plan with 250
   overlapping boxes of 51 heights, under 15 layers of 50 overlapping sheets, takes 4.7 to 5.8 s to check.
   That's nearly twice the slowest plan in test/run.py, and at the edge of NOTES.md's "about five seconds".
   With six seals of a similar plan sent at once, the sixth got 503 and a one-box seal waited 30 s. Reads
   weren't held up, and at 3 mm the plan takes 0.3 s. Does that matter among trusted staff?

A customer's laxer limit has no effect, as NOTES.md's open question says. That errs on the safe side.

## 2027-01-06, second review, at 48973a1: no bug found
This one looked where the first didn't. Tried on the built server:
- Upgrades. The first build (41900ae) wrote 1,500 plans, and 158e4cb, 9cb655f and today's each opened the
  data and added more. Every record and repeated reply read the same, but for the new fields that show 0.
  Today's build was also killed at eight moments of its first start, and lost nothing. Once a plan has
  customer limits, an older build refuses to start, and so doesn't drop them.
- 200,000 plans, a history of 100,000 entries and 10,000 changes of the limits. Writes stayed quick, and a
  restart took 0.6 s. Pages left nothing out, even while plans were being added, sealed and reopened.
- Disk writes that fail and then work again, and memory limits of 128 to 512 MB. Requests got 503 or 507,
  and the history had just the refusals that were acknowledged.
- A hang-up, new limits and a stop during slow seals, and 24 slow checks at once. Each retry was recorded once.
- One `Idempotency-Key` from two loaders, on two plans, from twelve callers at once, on a refusal of 900 KB,
  and from a supervisor who has since become a loader. Odd lists of tokens, odd numbers and headers, an
  upload that's cut short, 2 MB of junk, and one list's cursor given to another.
- 600 ordinary pallets, each also turned, mirrored and listed in another order, with the same figures every
  time. README.md's example works as it's written.

Not tried: setting the clock back, and a build from `stet release`.

### For the owner to decide
The six above are still open. These don't break the spec either. All were seen, worst first, and boxes and
limits are given as above.

7. **A reused key answers "sealed" for a plan that's open and unsafe.** Seal a plan with
   `Idempotency-Key: order-17`, reopen it, and revise it to have a box at (-100, 0, 400, 400). The same seal
   request then gets its first reply again: 200, `sealed`, revision 1. Only that number and an
   `x-already-done` header give it away, so a client that makes its key from the order would ship the pallet.
   Likewise a mended plan gets its old 422, which has neither the header nor a revision. With `?revision=2`
   the seal gets 409 instead. Should README.md ask for a new key for each seal, or a seal need `?revision=`?
8. **A loader can seal a second plan for an order that's sealed.** "order 17" is sealed with a customer's
   `max_overhang_mm` of 5. Another loader posts a new plan with that reference, no customer limits and a box
   at (-10, 0, 400, 400), and seals it. Both are listed as sealed, and no supervisor was involved. NOTES.md
   allows it, and the list can't be searched by reference. Does a reference name one pallet?
9. **A box on a thin edge shows full support.** The limits are 100%, 0 mm and 50 mm. A box at (0, 0, 10, 400)
   is 250 high, and one at (10, 0, 390, 400) is 200 high. A third on (0, 0, 400, 400) really rests on 2.5% of
   its base, but shows 100% with `gap_mm` 50, and is sealed. So a customer's support limit means less as the
   warehouse's tolerance grows. Should some of the support have to be true contact?
10. **Pallets that were sealed under mistaken limits are hard to find.** With the overhang limit mistyped as
    200, a box at (-100, 0, 400, 400) is sealed. Once that's put back to 20, its check fails but it stays
    sealed, as NOTES.md says, and nothing flags it. Should the list show the seals that would fail today?
11. **One supervisor can undo another's limit without knowing.** Sue raises support from 70 to 90. Sam, who
    read the limits earlier, changes the overhang to 10 and has to send support too, so it goes back to 70.
    Only the history shows it. Should `PUT /limits` be able to name the limits that it saw?
12. **A guessable token is accepted.** With `SUPERVISOR_TOKENS=sue:1` the server only logs a warning, and
    `Bearer 1` sets the limits. 5,000 wrong tokens in a row each got a plain 401. Should it refuse to start?
