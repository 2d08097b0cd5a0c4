# Notes

## Open questions about the spec
- **What is the "difference" between two keys?** It could be how many cuts differ, or how far one
  cut differs. A plan can ask for either or both: `min-difference 2 by 3` means at least 2 cuts
  that each differ by at least 3 depths. A sum of the depth differences can't be asked for.
- **When does a key open a door?** We take an ordinary pin tumbler, pinned for the door's own key
  and for every master above it. It also opens for any mix of those keys' cuts. Worn keys,
  sidebars and doors that two tenants share aren't described, so they aren't modeled.
- **Must the depths in one pin stack be a minimum apart?** The spec limits only neighboring cuts and
  whole keys, so a lock may have to accept depths 1 and 2 in one stack. Some locks can't take a pin
  that thin, so the locksmith's list shows each stack.
- **Is it enough not to reissue a retired key?** We assume that a retired key may still be in
  someone's pocket. So a new key also keeps the minimum difference from it, and a new door doesn't
  open for it.
- **What if the keys that are already out break the rules?** The plan is refused, with the line at
  fault. If it's only that a retired key opens a door that's in use, there's a warning instead.

## Rules that must always hold
1. No key opens a door outside its own group.
2. A retired key is never issued again, and opens no new door.
3. Every key can be cut: it has the right number of cuts, each in range, with no step too steep.
4. Any two keys differ by at least the minimum.
5. A key has its masters' cuts in the positions that they share.
6. A count of candidates is exact, and is never passed off as the number of keys that fit together.
7. What's reserved for a tenant stays theirs, and no key is handed out without being recorded.

## Other rules
- Every master is treated as having a lock of its own, since a key that opened it would open every
  door below it.
- A sub-master shares all the positions that its own master does, whether or not its line says so.
- A candidate is counted only for the lowest branch that it fits, and a new key is never put inside
  another master's branch. A door that's already in the file may lie there.
- A new tenant's branch holds no existing key, apart from the masters above it.
- `reserve` gives a tenant a whole floor only if `--shares` asks for that.
- `reserve` gives up on a size of branch on a floor after 200 in a row were too small. When it
  fails, it says that the tenants can't fit only if there are too few candidates.
- Issuing under a reserved master issues that master too, and any reserved master above it.
- If a key is retired that's too close to a reserved key, or opens its lock, the plan is refused
  until the reserved line is deleted.
- A retired key has to have the right number of cuts, but needn't meet the other cutting limits.
- Keys are chosen in order of depth, so the same plan always gives the same keys, and neighbors look
  alike. Flat or easily guessed keys aren't avoided. To skip one, list it as retired.
- New doors are named MASTER.1, MASTER.2 and so on, with the lowest numbers that are free.
- A plan needs at least two depths, and is refused if it has 2^63 or more possible rows of cuts.
