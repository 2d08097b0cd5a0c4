# Reviews

## 2027-01-09, after `rekey --to`

**No bug found.**

### What was tried
- 8,000 random plans and about 99,000 commands through the built program, against a model written
  for this review. It checked the plan's rules after each change, the printed lists, the retired
  lines and that `--to` takes just the rows that work. On the smaller plans it also checked the
  candidate counts, the promise of a count, and the cuts of a master's rekey in steps 1 and 3. The
  files had CR LF, byte-order marks, no last newline, and keys named `under`, `reserved` or `11`.
- Two rekeys, then a whole allowance of 5,072 keys in random batches, then more rekeys of that plan.
- Malformed and repeated `--to`, and the largest numbers that `reserve` and `issue` take.
- 24 commands at once, some through a symbolic link; a plan replaced during an `issue`; a plan on a
  pipe; and output that's full or closed.
- Times on 340 plans of 6 to 12 cuts, and on one with 1,500 tenants. Only `count` took over 25 s, on
  five plans with 12 cuts. One of them, with `min-difference 3 by 2` and about 670 keys, took 133 s.

### Gaps for the owner to decide
Each was seen on the example plan. README.md or NOTES.md allows for them, but they could hurt a user.

1. **A plan that loses its last lines gives out a lost key again, with no warning.** Run
   `issue --under Acme --keys 1` and `rekey --lost Acme.2`, and drop the file's last line. The next
   `issue` under Acme gives the lost 574810. The program's own saves don't cut a file short, but a bad
   copy could. Two hard links to one plan likewise both issue 574810.
2. **A blank key is issued.** `issue --under Building --keys 1` gives 000000, so an uncut blank may
   open that door.
3. **A key can be one depth from opening its neighbor's door,** even with `min-difference 1 by 2`.
   `issue --under Acme --keys 2` gives 574810, and a second lock that accepts
   `3/5 5/7 2/4 6/8 1/4 1/2`. That lock also needs a pin that's one depth thick.
4. **`--all` may leave every new key one cut from the old one.** `rekey --lost Floor-1 --all` only
   changes each key's first cut from 5 to 0, so whoever left with the keys could guess them all.
5. **A retired key that opens a door in use only gets a warning.** Add `retired 352663`, which opens
   Acme.1. `list` and `rekey --lost Floor-2 --dry-run` warn, and exit with 0.
6. **Retiring a door by hand forgets its lock.** Replace Acme.1's line with `retired 574863`. The
   next door is named Acme.1 again, and `--to 574861` is accepted for it, which opens the old lock.
7. **`--to` can take another branch's room, with no warning.** Run `rekey --lost Acme --to 576299`,
   `issue --under Floor-1 --keys 1` and `rekey --lost Floor-1.1 --to 576227`. The floor's door is now
   inside Acme's branch, whose Compatible falls from 17 to 15.
8. **A branch that takes its whole allowance has no room for a lost key.** After
   `issue --under Acme --keys 18`, `rekey --lost Acme.1` exits with 1. `count` keeps nothing back.
