# Reviews

The owner has since ruled on the second review's bug, and on gaps 2, 9, 10, 11 and 12. README.md has
what holds now. The other gaps stay as they are.

## 2027-01-09, after `rekey --to`

**No bug found.**

### What was tried
- 8,000 random plans and about 99,000 commands through the built program, against a model written
  for this review. It checked the plan's rules after each change, the printed lists, the retired
  lines and that `--to` takes just the rows that work. On the smaller plans it also checked the
  candidate counts, the promise of a count, and the cuts of a master's rekey in steps 1 and 3. The
  files had CR LF, byte-order marks, no last newline, and keys named `under`, `reserved` or `11`.
- Two rekeys, then a whole allowance of 5,072 keys in random batches, then more rekeys of that plan.
- Malformed and repeated `--to`, and the largest numbers that `reserve` and `issue` take.
- 24 commands at once, some through a symbolic link; a plan replaced during an `issue`; a plan on a
  pipe; and output that's full or closed.
- Times on 340 plans of 6 to 12 cuts, and on one with 1,500 tenants. Only `count` took over 25 s, on
  five plans with 12 cuts. One of them, with `min-difference 3 by 2` and about 670 keys, took 133 s.

### Gaps for the owner to decide
Each was seen on the example plan. README.md or NOTES.md allows for them, but they could hurt a user.

1. **A plan that loses its last lines gives out a lost key again, with no warning.** Run
   `issue --under Acme --keys 1` and `rekey --lost Acme.2`, and drop the file's last line. The next
   `issue` under Acme gives the lost 574810. The program's own saves don't cut a file short, but a bad
   copy could. Two hard links to one plan likewise both issue 574810.
2. **A blank key is issued.** `issue --under Building --keys 1` gives 000000, so an uncut blank may
   open that door.
3. **A key can be one depth from opening its neighbor's door,** even with `min-difference 1 by 2`.
   `issue --under Acme --keys 2` gives 574810, and a second lock that accepts
   `3/5 5/7 2/4 6/8 1/4 1/2`. That lock also needs a pin that's one depth thick.
4. **`--all` may leave every new key one cut from the old one.** `rekey --lost Floor-1 --all` only
   changes each key's first cut from 5 to 0, so whoever left with the keys could guess them all.
5. **A retired key that opens a door in use only gets a warning.** Add `retired 352663`, which opens
   Acme.1. `list` and `rekey --lost Floor-2 --dry-run` warn, and exit with 0.
6. **Retiring a door by hand forgets its lock.** Replace Acme.1's line with `retired 574863`. The
   next door is named Acme.1 again, and `--to 574861` is accepted for it, which opens the old lock.
7. **`--to` can take another branch's room, with no warning.** Run `rekey --lost Acme --to 576299`,
   `issue --under Floor-1 --keys 1` and `rekey --lost Floor-1.1 --to 576227`. The floor's door is now
   inside Acme's branch, whose Compatible falls from 17 to 15.
8. **A branch that takes its whole allowance has no room for a lost key.** After
   `issue --under Acme --keys 18`, `rekey --lost Acme.1` exits with 1. `count` keeps nothing back.

## 2027-01-09, a second review, mostly of `reserve`

**One small bug found.** It turns tenants away, and puts no key at risk.

### Bug: following a master's layout can cost a floor tenants

    cuts 6
    depths 0-9
    max-step 7
    min-difference 2
    master B 258576
    floor F 667881 under B shares 1 2
    tenant T 663247 under F shares 3 6

**Input.** `reserve PLAN --tenants 12 --keys 8`

**The right answer** is to reserve all 12. Rule 10 in NOTES.md says that following its masters'
layouts never costs a floor a tenant, and F's own layouts hold 15. To see that, reserve 7 tenants with
`--shares 3,4`, then 3 with `--shares 3`, then 5 more with `--shares 3,4`, all with `--keys 8`.

**The program** exits with 1, and says "found room for 11 of the 12 tenants". With `--tenants 11` it
gives the same first ten as above. The eleventh follows T's layout, as `663**2`, and then no more fit.

README.md's order of layouts gives this very answer, so it and rule 10 can't both stand. Following
cost tenants on 25 of 60,333 random plans with one floor and one tenant, and this was the worst by
proportion. They were compared with a scratch build that has only a floor's own layouts.

### What was tried
- 1,670 random plans of 4 to 18 cuts, with about 47,000 runs of `reserve`, `issue` and `rekey` among
  edits by hand: lines added, deleted, retired, or changed between reserved and issued. That checked
  which floor each tenant gets, that a refusal's number can be had, that a dry run of `reserve`
  agrees with the real one, and that a rekey shuts out the keys that it retires.
- Every branch's Candidates in those plans, against a count of every row, on up to 2 million rows.
- Tenants reserved in one command, in batches and one at a time, with 0 to 100 keys each.
- Ctrl-C and other signals during an `issue`, a save that hits a size limit, a plan with mode 600,
  a closed standard error, and odd file names.
- Huge and zero settings, odd spaces and names, UTF-16, a plan given twice in one file, and malformed
  `--name` and `--shares`.
- Times on 30 buildings of 6 to 8 cuts, with 3 or 30 floors and up to 300 tenants. The slowest command
  took 16 s, to reserve 20,000 keys.

### More gaps for the owner to decide
README.md or NOTES.md allows for these too. They go on from the eight above.

9. **`reserve` can find no room on an empty floor that has plenty,** since it gives up after 200 small
   branches. On the plan below, `reserve --shares 4,5,6,7` fits 5,000 tenants with `--keys 7`, but
   none with `--keys 8`, and says "Another layout might fit more". Yet twenty tenants with that very
   layout were written in by hand and issued 8 keys each, such as
   `tenant T 5723333 under Floor-1 shares 4 5 6 7`. README.md doesn't mention the limit.

       cuts 7
       depths 0-9
       max-step 7
       min-difference 1
       master Building 3526415
       floor Floor-1 5726415 under Building shares 1 2

10. **A floor that `reserve` calls full may have room straight afterwards.** On the plan below, with
    `--keys 8`, `--tenants 7` finds room for only 6. But `--tenants 6` and then `--tenants 3` both
    succeed, and the last three all go to F2. That happened on about 1 in 100 random two-floor plans.

        cuts 6
        depths 0-9
        max-step 7
        min-difference 3
        master B 311763
        floor F1 424533 under B shares 1 2
        floor F2 415852 under B shares 1 2

11. **Tenants who fit in a dry run may not fit as they sign.** On the example plan with `max-step 6`
    and `min-difference 2`, a dry run has room for 65 tenants with 8 keys each, but one at a time only
    63 fit. README.md only says that one at a time may fit more.
12. **`reserve` may leave a tenant no room for a lost key,** as in gap 8, but without anyone asking
    for a whole allowance. On the example plan, `reserve --tenants 20 --keys 4` leaves all twenty with
    no candidates. After `issue --under Tenant-1 --keys 4`, `rekey --lost Tenant-1.1` exits with 1.
