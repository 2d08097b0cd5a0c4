# Notes

## Open questions about the spec
- **What is the "difference" between two keys?** It could be how many cuts differ, or how far one
  cut differs. A plan can ask for either or both: `min-difference 2 by 3` means at least 2 cuts
  that each differ by at least 3 depths. A sum of the depth differences can't be asked for.
- **When does a key open a door?** We take an ordinary pin tumbler, pinned for the door's own key
  and for every master above it. It also opens for any mix of those keys' cuts. Worn keys,
  sidebars and doors that two tenants share aren't described, so they aren't modeled.
- **Is it enough not to reissue a retired key?** We assume that a retired key may still be in
  someone's pocket. So a new key also keeps the minimum difference from it, and a new door doesn't
  open for it.
- **What if the keys that are already out break the rules?** The plan is refused, with the line at
  fault. If it's only that a retired key opens a door that's in use, there's a warning instead.

## Rules that must always hold
1. No key opens a door outside its own group.
2. A retired key is never issued again, and opens no new door.
3. Every key can be cut: it has the right number of cuts, each in range, with no step too steep.
4. Any two keys differ by at least the minimum.
5. A key has its masters' cuts in the positions that they share.
6. A count of candidates is exact, and is never passed off as the number of keys that fit together.
7. What's reserved for a tenant stays theirs, and no key is handed out without being recorded.
