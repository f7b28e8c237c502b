# Notes

## Open questions
None.

## What must always hold
1. Reordering never changes which combinations are allowed, or their exact count.
2. A saved reference gives the same answers until it's dropped, whatever else is done. So it keeps the
   names that it was saved with.
3. A completed reordering pass keeps the smallest arrangement that it tried.
4. After any kill, no two nodes are duplicates and every reference count is right.
5. A change, or one swap of `reorder`, happens wholly or not at all. After any kill, power cut or disk error,
   a store whose folder was left alone opens, is sound, and has every change that was reported.
6. Counts are exact, and a choice is listed as open only if a valid model has it each way.
7. Without its log, a store that this program half-updated never gives an answer or takes a change.
8. A refused rule or file leaves the allowed combinations as they were.
9. Whatever `auto` is set to, the same rules are accepted, and every count and choice is the same, also
   for references.
10. After a refusal, a kill or a disk error, a command's rules, order and mark are all as before it, or
    all as it would have left them. Only `reorder` may stop between the two, with the mark as it was.
11. Unless `auto` is off, adding rules never leaves more nodes than the "next pass above" that `auto`
    then prints.
12. A rename leaves the current rules allowing the same models, with NEW in place of OLD.
13. No two options ever have the same name.
14. After a kill or a disk error, a rename has happened wholly or not at all.
15. Readers that keep arriving can't keep a change out.
16. A copy of a store in use never gives an answer from a mixture of versions, even after changes to the copy.

## Other rules
- A name has ASCII letters, digits, `_`, `.` and `-`. It can't begin with `-`, or be a word of the rules.
- A line of rules ends with LF, CR LF or CR. Several on a command line count as lines in error messages.
- A list's items are compared as they're parsed. So `not (not a)` repeats `a`, and `(a) and b` repeats
  `a and b`, but `a and a` doesn't repeat `a`.
- Parentheses may nest 499 deep.
- A rule that leaves no model is refused, since no later rule could undo it.
- `load` adds its rules one at a time, and each can walk the whole diagram. So a long chain of rules is
  far quicker as one rule that joins them with `and`, though no pass is made inside that rule.
- Only the effect of a rule is stored, and not its text. To take one back, restore an earlier reference.
- Options can't be removed, and `save` refuses a name that's taken.
- A renamed option keeps its rules, its place in `choices` and its level, and its old name is free again.
- `rename` refuses an unknown OLD, and then a NEW that can't be a name or is taken, even by OLD. As with
  `declare`, a word such as `-x` is an unknown flag and exits with 2, unless it follows `--`.
- With `--at`, options have just the names that they had when the reference was saved. A later name is
  refused, since another rename could change its answer. `restore` brings back rules, and not names.
- A reference ignores options that are declared after it, so its count never changes. Once it's
  restored, those options are free.
- If no model fits `--with` and `--without`, `count` prints 0 and `choices` exits with 1. Both refuse
  an option that's given both ways.
- An arrangement's size is its number of nodes, for the current rules and all references together.
- In a pass, an option turns back once the diagram has more than doubled. A tie keeps the earlier order.
- An interrupted `reorder` stays at its last swap, which may be larger than where it began. The next pass
  starts from there.
- After each rule that `rule` or `load` adds, the diagram gets one pass if it has more nodes than the
  limit, and more than twice the mark. It makes the swaps that `reorder` would, in the command's one commit.
- The limit is a tenth of the square of the number of options that have a node just then, even in a
  reference, rounded down, or 2,000 if that's more. `auto N` fixes it at 1 to 1000000000, `auto on` goes
  back, and `auto off` stops these passes.
- A completed pass sets the mark to the size that it leaves. A rule or other change that leaves the
  diagram smaller than the mark lowers it to that size, but `auto` keeps it.
- That includes `save`, `declare` and `rename`, which matters only after an interrupted `reorder`. A file
  with no rules in it makes no pass, and keeps the mark.
- The N of `auto N` has only digits, so `+5` and `1,000` exit with 2.
- The store keeps the setting and the mark. In a new store, or an older program's, they're `on` and 0.
- With `--trace`, `rule` and `load` print a line for each pass, once it's committed and the store is free.
- Freed pages and node slots are used again, but the file never gets shorter. It can't pass 64 GiB.
- Readers share a store. A change waits to have it alone, and a pass keeps readers out from start to end.
- A change waits only for other changes, and for the readers that began before it. Later readers and
  changes wait for it, even if it's suspended, but not once it's killed.
- While it waits, a change has an empty file in the folder, such as `.waiting-change-1`. If a kill leaves
  one, the next change removes it.
- A command works on the store that's in STORE when its turn comes, and stays with it if the folder is
  then moved. STORE may be a link, but its two files can't be.
- A change that exits with 3 may still have been made, wholly. One whose commit is safe in the log
  exits with 0 even if the log can't be emptied, and warns of that.
- A log that a killed run leaves is part of the store, so copy the folder as a whole. If the pages
  beside it are of another version, as when a backup is copied over them, every command exits with 4
  and changes nothing. Removing the log then gives the backup. A backup of just the version that the
  log starts from does fit, and gets the killed run's commits.
- A mixed copy is refused only when a command comes to a page of another version. So some commands, even
  changes, may succeed on one that `check` refuses.
- A log gets the permissions and group that `pages` has when the log is made or recovered. A kill just
  then may leave `.log-draft`, which has them too, and which the next change removes.
- An empty `pages` with no log is "no store", as a killed `init` leaves it, so `init` succeeds there.
- A store that an older program left half-updated, and that has lost its log, is left to `check`. Nothing
  marks it, so other commands may answer from it. With its log, it's recovered like any other.
- `init` exits with 4 if the first page is damaged and there's no log to mend it, as other commands do.
- Damage to the end of a log looks like a torn write, so the commits there are left out, unless the
  pages already show them. That, and damage before a commit that can be read, is reported.
