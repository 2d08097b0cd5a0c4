# Notes

## Rules that must always hold
1. No key opens a door outside its own group, and every master opens its own doors.
2. A retired key is never issued again. Every new key keeps the minimum difference from it, and it
   opens no new lock and none that a rekey lists. Once those are repinned, a key that the rekey
   retired opens no lock in the plan at all.
3. Every key can be cut: it has the right number of cuts, each in range, with no step too steep.
4. Any two keys differ by at least the minimum.
5. A key has its masters' cuts in the positions that they share.
6. A count of candidates is exact, and is never passed off as the number of keys that fit together.
7. Keys that `count` says fit together can all be issued, in any order, on README.md's terms.
8. What's issued or reserved for a tenant stays theirs. A rekey may give it other cuts, but the
   tenant keeps as many keys, apart from a reserved door that's used up to replace a lost one.
9. `reserve`, `issue` and `rekey` do all that was asked or change nothing. A change is recorded whole
   before it's printed, so no key is handed out without being recorded.
10. A floor only follows its masters' layouts once a whole round of its own finds nothing. So
    following them never costs a tenant to a floor that's filled alone.
11. While every floor has room, tenants who need the same number of keys are spread alike, whether
    they're reserved in one command or one at a time.
12. If `reserve` finds room for only some tenants, that many can be reserved, and then the same
    options find room for no more.
13. A rekey's list is complete. Every other issued key and lock stays as it was.
14. With `--to`, the lost key gets exactly the cuts that were given, or nothing changes.
15. Every printed lock that accepts the lowest depth in every position gets a warning, and no other
    does.

## Other rules

### Keys and locks
- A lock is an ordinary pin tumbler. Sidebars and doors that two tenants share aren't modeled.
- Every master is treated as having a lock of its own, since a key that opened it would open every
  door below it.
- A sub-master shares all the positions that its own master does, whether or not its line says so.
- Keys are chosen in order of depth, so the same plan always gives the same keys, and neighbors look
  alike. Flat or easily guessed keys aren't avoided. To skip one, list it as retired.
- New doors are named MASTER.1, MASTER.2 and so on, with the lowest numbers that are free.

### The plan file and the command line
- A plan whose keys break the rules is refused, with the line at fault. That includes a reserved key
  that's too close to a retired one, or whose lock a retired key opens.
- A door in the file may lie inside another master's branch.
- A retired key has to have the right number of cuts, but needn't meet the other cutting limits.
- Lines end in LF or CR LF. Any other line break within a line is refused, since a comment before it
  would hide what follows.
- A plan needs at least two depths, and is refused if it has 2^63 or more possible rows of cuts.
- A repeated option takes its last value, apart from `--under`, `--lost` and `--to`.

### Counting and issuing
- A candidate is counted only for the lowest branch that it fits.
- Among branches with equally many doors, the one on the earlier line of the plan has the next turn.
- Past its allowance, a branch takes whatever fits beside the keys that `count` found for it. If
  that's too few, it searches afresh without them. A refusal gives the larger of the two numbers.

### Reserving
- A new tenant's branch may hold a retired key, and so may a branch that a rekey has moved.
- `reserve` gives a tenant a whole floor only if `--shares` asks for that.
- A floor only follows the masters that were in the plan when the `reserve` began, or last
  started afresh.
- When `reserve` fails, it says that the tenants can't fit only if there are too few candidates.

### Rekeying
- The keys below a master include the reserved ones. So a reserved master below it rules out step 2,
  and no retired key may open a reserved key's lock.
- A master's new key may lie in the branch of a master below it.
- When a lost door uses up a reserved one, it takes those cuts even if they lie inside another
  master's branch, and that line's comment goes with the line.
- A door's refusal never points to a master that's only reserved, since that can't be rekeyed, or to a
  master further up.
- `--to` may move a branch over somebody else's door, with no warning.
- If `--to` can't be used for several reasons, only one is given.

### Warnings
- A rekey warns about the plan as it found it, even if it goes on to mend that lock.
- Each lock that a blank may open has a warning line of its own, in the list's order, after the
  warnings about retired keys. A master's lock counts too.
