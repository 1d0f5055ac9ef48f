# Notes

## Open questions about the spec
- **What is the service's API?** The spec gives none, so README.md describes the one that this
  program assumes. The rules below depend on the service keeping the promises that are listed there.
- **Does a typed entry count on top of the devices' steps for the same time?** The service adds
  everything up, so a walk that was both typed and recorded would count twice. For now the typed
  entry wins, and nothing is uploaded for its stretch. So one that spans a whole day stands for
  that whole day. An entry that another app uploaded is treated in the same way.
- **Does a preferred device that recorded 0 steps beat another that recorded some?** For now it
  does, as that's what "preferred" says. It hides a walk if a watch reports zeros from its charger.

## Rules that must always hold
1. No moment is ever covered by two uploaded entries, even halfway through a repair, after a lost
   reply or a crash, or when two runs start at once.
2. The pieces of a divided interval add up to its original whole step count.
3. Entries that the customer typed in are never altered.
4. Each stretch gets its steps from the most preferred device that recorded it.
5. An uploaded entry that is still right is neither deleted nor sent again.
6. The daily totals that are printed are what the service holds.
