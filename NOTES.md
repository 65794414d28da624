# Notes

## Open questions about the spec
Each has an answer for now. Where one answer was safer for the families, that's the one chosen.

1. **Does a successor inherit permissions, as well as restrictions?** The spec names only
   restrictions. Each community has to say which it wants: permissions carry on, or they lapse.
2. **If a passage has several custodians, is one's permission enough?** No. All have to agree, and
   one vacant place among them closes the passage.
3. **What about a stretch that's in no passage?** It's closed, since nobody has agreed to its use.
4. **Is a copy recalled for a closure that's only temporary?** Yes, for as long as the closure
   lasts. If it's still out when its stretch opens again, it leaves the list.

## Rules that must always hold
1. Nothing of ours is used unless we agreed to that purpose. Where passages overlap, the custodians
   of each have agreed.
2. Our passage stays closed while its custodianship is vacant or disputed, and while we mourn or
   have closed it for a time.
3. What an earlier custodian restricted stays restricted until the new one chooses otherwise.
4. Every second of a recording is in exactly one stretch, open or closed.
5. Every copy that's out and holds something closed is on the recall list, and no other copy is.
6. For everything that's closed there's somebody to ask, and it's never someone who has died or one
   side of a dispute.
