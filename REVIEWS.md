# Reviews

## 2027-01-08, of commit 29bbd03

### Bug: a backup that's made while a change runs can give a wrong count, and exit with 0

    tmp/main s init $(cat examples/catalog.options) $(seq -f o%g 3000)
    tmp/main s load examples/catalog.rules    # 4 minutes, and `pages` is then 134 MB
    tmp/main s save r
    for i in $(seq 1000); do tmp/main s restore r; tmp/main s rule 'x0 excludes x1'; done &
    rm -rf b; cp -r s b && tmp/main b count   # repeat this while the loop runs

The store only ever has two counts, which begin 235327379102 and 212420263717. A copy should give one of
them, or exit with 4. Of 488 copies for which `cp` succeeded, **58 printed some other count and exited with
0**, such as 538172229801… and 311113763678…, and **11 panicked** (101). None of those 69 had a log. The
store that was copied stayed sound, and in an earlier run `check` refused each copy with a wrong count.

It depends on timing. Stores of 12 MB and less gave no wrong count in about 3,000 copies. For a panic
without a race, make README.md's scooter store and `save spring`. Then join the first 2 pages of `pages` from
before `rule 'bell excludes heated_grips'` to the rest from after it, and run `count`.

Nothing promises in so many words that a store in use can be copied. But nothing warns against it, NOTES.md
says only to "copy the folder as a whole", and README.md offers a backup as the way to recover. It's the
harm that rule 7 is there to stop: pages that are partly old and partly new give an answer.

### For the owner to decide
Each of these was seen. The first three aren't plain from README.md, and the rest are known.
1. **Options that no rule mentions can turn a load of a second into minutes.** The catalog loads in 0.7 s. With
   1,000 more options it takes 10 s, and with 3,000, as above, 252 s. That's the limit that the ticket chose,
   which grows with every option that's declared. After `auto 2000`, the last one takes 1.5 s.
2. **`reorder` is slow with many options, however small the diagram.** With the one rule `o1 requires o2`, so
   2 nodes, it takes 11 s with 10,000 options, and hadn't ended after 100 s with 100,000. Readers wait for it.
3. **A backup that's copied over `pages` during a `reorder` is silently undone,** wholly or in part. Both
   exit with 0, `count` then answers for the rules from before, and in some runs `check` finds damage.
4. **`--at` doesn't know a new name,** though the rename ticket says that `--with` does (NOTES.md's open
   question). After `rename battery_large battery_medium` and `declare battery_large`, `--at spring` refuses
   `--with battery_medium`, and takes `--with battery_large` to mean the old battery, with no warning.
5. **A log that's left behind can lose or bring back a change.** A disk error in the checkpoint of
   `rule 'not color_red'` leaves a log, and it exits with 0. If that log then loses its last byte, or is
   deleted, the rule is gone and `check` says ok. If a backup from just before the rule is copied over
   `pages` to undo it, the rule stays.
6. **An older program's half-updated store that has lost its log gives a count of 0,** and exits with 0. That
   happened in 12 of 31 tries at killing c1870c3. The owner has left this to `check`.
7. **A longer item that's listed twice is taken off sale.** `one_of(red and seat, blue, red and seat)` is
   accepted, and no model then has both red and seat.
8. **`reorder --trace | { read line; models s count; }` never ends.**

### Tried, and found right
- About 1,300 random stores of up to 12 options, with 40 changes each, against truth tables. They had renames,
  references, `auto` settings, caches as small as 1 page, names like keywords and names longer than a page.
  Most began with one of three older builds. About 6,000 changes met a real kill, EIO or ENOSPC at a system
  call. Each was whole or absent, and `check` passed after it.
- 90 renames, declares and saves at once. Odd names, flags and numbers of arguments. Closed and full outputs.
- Stores and rule files behind links, a store inside another, a folder that has someone else's `log`, and
  UTF-16 rules. `pages` cut short at each half page, `pages` replaced by `mv` in a pass, and the log removed
  in a pass. None gave a wrong answer.
- A `one_of` of 100,000 options, a million rules, a chain of 5,000, and nesting of 499, 500 and 100,000.

Power cuts weren't tried.

## 2027-01-08, of commit 6c5760c

The code is the same as above, so that bug and those gaps are still open. This review looked elsewhere.

### Bug: a few steady readers keep every change out for as long as they run

    tmp/main s init $(seq -f a%g 19) $(seq -f b%g 19)
    tmp/main s auto off
    seq 19 | sed 's/.*/a& iff b&/' | tmp/main s load -    # 1.6 million nodes, as in README.md
    for i in 1 2 3 4; do timeout 120 sh -c 'while :; do tmp/main s choices >/dev/null; done' & done
    sleep 1; time tmp/main s rule 'not a1'

The rule takes 0.4 s alone and each `choices` about 0.3 s, so it should be in within a second or two. NOTES.md
says that a change waits for "its turn", and README.md that commands "act as if they took turns".

**It took 119 s, and got in only when the readers stopped.** In a longer run it hadn't got in after 5 minutes,
while about 3,000 readers that began after it were answered from the old rules. So a maker can't take an option
off sale while the shop is busy. After 10 s it prints "end the run that has it", though no one run does, with
advice about WASI. Nothing is lost or damaged.

It depends on how much the readers overlap. On 4 cores, with each reader in a loop, a small change waited:

| Nodes | Readers | Wait |
|-|-|-|
| 1,572,861 | 2 | 1 to 8 s |
| 1,572,861 | 3 | over 40 s, in 4 tries of 4 |
| 98,301 | 4 | 0.3 s |
| 98,301 | 8 | over 30 s, in 3 tries of 3 |
| 1,035, with 378 options | 32 | 11 s |
| 1,035, with 378 options | 64 | 1 s in one try, and over 60 s in another |

### For the owner to decide
1. **A catalog of twice the ticket's size hadn't loaded after 9 minutes,** and readers wait for a load. It had
   779 options, each in some rule, and 450 rules like those of examples/catalog.rules, in 150 families. After
   `auto 2000` it took 135 s, so that's only a partial cure for gap 1 above. With each accessory declared beside
   its family it took 0.1 s. README.md says "You needn't guess a good order".
2. **`reorder` took 208 s on a catalog of 378 options and 1,035 nodes,** nearly all of it in the system or waiting
   for the disk. README.md warns of the syncs. A whole `load` of that catalog, with three such passes, took 35 s.
3. **The log doesn't get the permissions of `pages`.** After `chmod 600 s/pages`, a killed `reorder` leaves a
   log with mode 644, which holds copies of pages. So only the folder's permissions keep a store private.
4. **`reorder --trace` into a file or a pipe is up to about 100 swaps behind the store,** so after a kill its last
   line isn't the last swap. On a terminal it keeps up.

### Tried, and found right
- Power cuts, replayed from the built program's system calls, which lost or tore any writes and changes of name
  that weren't yet synced. There were about 13,600 cuts in 1,670 random changes of every kind but `load`, and 13,900
  more in the recoveries, with caches from 1 page up. Each change was whole or absent, no reported change or swap
  was lost, and `check` passed. No real machine lost its power.
- About 8,700 damaged stores, with a bit flipped, a page zeroed, copied, exchanged or removed, or the end cut or
  added to, in `pages` or in a killed `reorder`'s log. Each query gave the right answer, or exited with 4.
- SIGINT, SIGTERM and SIGHUP in `load`, in `reorder`, and while waiting for input.
- 12.6 million nodes, in a file that's 9 times the cache, through `save`, `rule`, `swap`, `drop` and `check`. The
  exact count of a million options. 3,000 references through a rename of every option and a pass.
- Empty and repeated flags, odd numbers for `auto`, a store with no options, and paths with `..` after a link,
  a dangling link, or bytes that aren't UTF-8. `load` of a pipe, a folder, a closed input and the store itself.
