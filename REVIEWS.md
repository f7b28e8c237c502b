# Reviews

## 2027-01-08, of commit 29bbd03

### Bug: a backup that's made while a change runs can give a wrong count, and exit with 0

    tmp/main s init $(cat examples/catalog.options) $(seq -f o%g 3000)
    tmp/main s load examples/catalog.rules    # 4 minutes, and `pages` is then 134 MB
    tmp/main s save r
    for i in $(seq 1000); do tmp/main s restore r; tmp/main s rule 'x0 excludes x1'; done &
    rm -rf b; cp -r s b && tmp/main b count   # repeat this while the loop runs

The store only ever has two counts, which begin 235327379102 and 212420263717. A copy should give one of
them, or exit with 4. Of 488 copies for which `cp` succeeded, **58 printed some other count and exited with
0**, such as 538172229801… and 311113763678…, and **11 panicked** (101). None of those 69 had a log. The
store that was copied stayed sound, and in an earlier run `check` refused each copy with a wrong count.

It depends on timing. Stores of 12 MB and less gave no wrong count in about 3,000 copies. For a panic
without a race, make README.md's scooter store and `save spring`. Then join the first 2 pages of `pages` from
before `rule 'bell excludes heated_grips'` to the rest from after it, and run `count`.

Nothing promises in so many words that a store in use can be copied. But nothing warns against it, NOTES.md
says only to "copy the folder as a whole", and README.md offers a backup as the way to recover. It's the
harm that rule 7 is there to stop: pages that are partly old and partly new give an answer.

### For the owner to decide
Each of these was seen. The first three aren't plain from README.md, and the rest are known.
1. **Options that no rule mentions can turn a load of a second into minutes.** The catalog loads in 0.7 s. With
   1,000 more options it takes 10 s, and with 3,000, as above, 252 s. That's the limit that the ticket chose,
   which grows with every option that's declared. After `auto 2000`, the last one takes 1.5 s.
2. **`reorder` is slow with many options, however small the diagram.** With the one rule `o1 requires o2`, so
   2 nodes, it takes 11 s with 10,000 options, and hadn't ended after 100 s with 100,000. Readers wait for it.
3. **A backup that's copied over `pages` during a `reorder` is silently undone,** wholly or in part. Both
   exit with 0, `count` then answers for the rules from before, and in some runs `check` finds damage.
4. **`--at` doesn't know a new name,** though the rename ticket says that `--with` does (NOTES.md's open
   question). After `rename battery_large battery_medium` and `declare battery_large`, `--at spring` refuses
   `--with battery_medium`, and takes `--with battery_large` to mean the old battery, with no warning.
5. **A log that's left behind can lose or bring back a change.** A disk error in the checkpoint of
   `rule 'not color_red'` leaves a log, and it exits with 0. If that log then loses its last byte, or is
   deleted, the rule is gone and `check` says ok. If a backup from just before the rule is copied over
   `pages` to undo it, the rule stays.
6. **An older program's half-updated store that has lost its log gives a count of 0,** and exits with 0. That
   happened in 12 of 31 tries at killing c1870c3. The owner has left this to `check`.
7. **A longer item that's listed twice is taken off sale.** `one_of(red and seat, blue, red and seat)` is
   accepted, and no model then has both red and seat.
8. **`reorder --trace | { read line; models s count; }` never ends.**

### Tried, and found right
- About 1,300 random stores of up to 12 options, with 40 changes each, against truth tables. They had renames,
  references, `auto` settings, caches as small as 1 page, names like keywords and names longer than a page.
  Most began with one of three older builds. About 6,000 changes met a real kill, EIO or ENOSPC at a system
  call. Each was whole or absent, and `check` passed after it.
- 90 renames, declares and saves at once. Odd names, flags and numbers of arguments. Closed and full outputs.
- Stores and rule files behind links, a store inside another, a folder that has someone else's `log`, and
  UTF-16 rules. `pages` cut short at each half page, `pages` replaced by `mv` in a pass, and the log removed
  in a pass. None gave a wrong answer.
- A `one_of` of 100,000 options, a million rules, a chain of 5,000, and nesting of 499, 500 and 100,000.

Power cuts weren't tried.
