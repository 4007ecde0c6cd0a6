# Notes

## Open questions about the spec
- **Should stricter limits reopen pallets that are already sealed?** Here they don't, since the spec
  lets only a supervisor reopen one. A seal shows the limits that it passed under.
- **How near in height must two boxes be to share a load?** Here they must be level to the
  millimetre, so a box that's 1 mm shorter than its neighbour carries none of a box across both.
  Real cardboard gives a little, and the owner may want a tolerance.
- **Should tipping be checked?** The spec names only support, overhang and crush load. With a support
  limit of 50% or less, a box can pass although its centre is over thin air.
- **What are the limits before a supervisor sets any?** Here they're the strictest: 100% support
  and no overhang.

## What must always hold
1. A pallet is sealed only if every box is supported enough, overhangs no more than is allowed, and
   can bear the weight on it, by the limits in force at that moment.
2. Weight is passed down by contact area, and none of it is lost or counted twice.
3. A pallet that's refused has every box at fault named, and no other.
4. A sealed plan doesn't change until it's reopened, and then it has to pass again.
5. Only a supervisor reopens a plan or sets the limits.
6. Every change is recorded with who made it and when, and the record is never rewritten.
