# Notes

## Open questions about the spec
**Should rule 10 also hold when several floors are filled together?** With the order of layouts that
was asked for, it holds for one floor alone. But a floor whose own layouts have no more may get room
in them again from a neighbor's new keys, and by then a followed branch may have cut across it. On
this plan, `reserve --tenants 22 --keys 8` finds room for 21, with 8 on F1. If no layout were
followed, 33 would fit, with 14 on F1.

    cuts 6
    depths 0-9
    max-step 7
    min-difference 2
    master B 876169
    floor F1 392427 under B shares 1 2
    tenant T 394392 under F1 shares 3 5
    floor F2 367437 under B shares 1 2

Of 3,000 random plans with two such close floors, following cost the floor itself tenants on 2, and
its neighbor on about 140. It gained the building tenants on 1,303. It would cost none if no floor
followed until every floor's own layouts were full, but then tenants would no longer go to the floor
with the fewest. So the order is kept as it was asked for.

## Rules that must always hold
1. No key opens a door outside its own group.
2. A retired key is never issued again, and opens no new door.
3. Every key can be cut: it has the right number of cuts, each in range, with no step too steep.
4. Any two keys differ by at least the minimum.
5. A key has its masters' cuts in the positions that they share.
6. A count of candidates is exact, and is never passed off as the number of keys that fit together.
7. What's reserved for a tenant stays theirs, though a rekey may give it other cuts. No key is handed
   out without being recorded.
8. Keys that `count` says fit together can all be issued, in any order. README.md gives the terms.
9. `reserve` does all that was asked or nothing.
10. A floor only follows its masters' layouts once a whole round of its own finds nothing, so
    following them never costs it a tenant. See the open question for floors that are filled together.
11. While every floor has room, tenants who need the same number of keys are spread alike, whether
    they're reserved in one command or one at a time.
12. Once the locks in a rekey's list are repinned, no key that it retired opens any lock in the plan,
    and no retired key opens a listed lock.
13. A rekey's list is complete. Every other issued key and lock stays as it was, and every master
    still opens its doors.
14. A rekey is recorded whole before it's printed, or changes nothing. Every tenant keeps as many
    keys, apart from a reserved door that's used up to replace a lost one.
15. With `--to`, the lost key gets exactly the cuts that were given, or nothing changes. All the rules
    above hold for those cuts too.
16. Every printed lock that accepts the lowest depth in every position gets a warning, and no other
    does.
17. If `reserve` finds room for only some tenants, that many can be reserved, and then the same
    options find room for no more.

## Other rules
- The difference between two keys is a number of cuts that each differ by enough depths. A sum of
  the depth differences can't be asked for.
- A lock is an ordinary pin tumbler. Sidebars and doors that two tenants share aren't modeled.
- A retired key may still be in someone's pocket, so a new key keeps the minimum difference from it.
  That goes for cuts from `--to` too, and for the keys that the same rekey retires.
- A plan whose existing keys break the rules is refused, with the line at fault. If it's only that a
  retired key opens a door that's in use, there's a warning instead.
- Among branches with equally many doors, the one on the earlier line of the plan has the next turn.
- Past its allowance, a branch takes whatever fits beside the keys that `count` found for it. If
  that's too few, it searches afresh without them. A refusal gives the larger of the two numbers.
- Every master is treated as having a lock of its own, since a key that opened it would open every
  door below it.
- A sub-master shares all the positions that its own master does, whether or not its line says so.
- A candidate is counted only for the lowest branch that it fits, and a search never puts a new key
  inside another master's branch. A door that's already in the file may lie there, and so may the door
  that takes its cuts in a rekey. A master's new key may lie in the branch of a master below it.
- `--to` may put a door inside another master's branch, even a reserved tenant's, or move a branch
  over somebody else's door, since a plan's file may have either. There's no warning.
- If `--to` can't be used for several reasons, only one is given.
- A new tenant's branch holds no existing key, apart from the masters above it. It may hold a
  retired key, and so may a branch that a rekey has shifted.
- `reserve` gives a tenant a whole floor only if `--shares` asks for that.
- The tenants of one `reserve` may get branches of different sizes and positions, even on one floor.
- A floor only follows the masters that were in the plan when the `reserve` began, or last
  started afresh.
- When `reserve` fails, it says that the tenants can't fit only if there are too few candidates.
- A repeated option takes its last value, apart from `--under`, `--lost` and `--to`.
- Issuing under a reserved master issues that master too, and any reserved master above it. A rekey
  doesn't.
- In a rekey, the keys below a master include the reserved ones. So a reserved master below it rules
  out step 2, and no retired key may open a reserved key's lock.
- A door's refusal never points to a master that's only reserved, since that can't be rekeyed, or to a
  master further up.
- A rekey warns about the plan as it found it, even if it goes on to mend that lock.
- Each lock that a blank may open has a warning line of its own, in the list's order, after the
  warnings about retired keys. A master's lock counts too. A reserved key's has none until it's issued.
- When a rekey uses up a reserved door, that line's comment goes with it.
- If a key is retired that's too close to a reserved key, or opens its lock, the plan is refused
  until the reserved line is deleted.
- A retired key has to have the right number of cuts, but needn't meet the other cutting limits.
- Keys are chosen in order of depth, so the same plan always gives the same keys, and neighbors look
  alike. Flat or easily guessed keys aren't avoided. To skip one, list it as retired.
- New doors are named MASTER.1, MASTER.2 and so on, with the lowest numbers that are free.
- Lines end in LF or CR LF. Any other line break within a line is refused, since a comment before it
  would hide what follows.
- A plan needs at least two depths, and is refused if it has 2^63 or more possible rows of cuts.
