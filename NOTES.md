# Notes

## Open questions
None.

## What must always hold
1. Reordering never changes which combinations are allowed, or their exact count. So whatever `auto` is set
   to, the same rules are accepted, and every count and choice is the same.
2. A saved reference gives the same answers until it's dropped, whatever else is done. So it keeps the
   names that it was saved with.
3. A completed reordering pass keeps the smallest arrangement that it tried.
4. A change happens wholly or not at all, and a refused one not at all. After any kill, power cut or disk
   error, a store whose folder was left alone opens, and has every change that was reported. No two nodes are
   duplicates, every reference count is right, and the rules, names, order and mark are all as before the
   command, or all as it would have left them. Only `reorder` may stop between the two, at a whole swap and
   with the mark as it was.
5. Counts are exact, and a choice is listed as open only if a valid model has it each way.
6. No answer comes from a mixture of versions. That holds for a copy of a store in use, even after changes to
   the copy. A store that this program half-updated gives no answer and takes no change without its log.
7. Unless `auto` is off, adding rules never leaves more nodes than the "next pass above" that `auto`
   then prints.
8. No two options ever have the same name, and a rename leaves the current rules allowing the same models,
   with NEW in place of OLD.
9. Readers that keep arriving can't keep a change out.

## Other rules
These are the ones that neither SPEC.md nor README.md gives.

### Names and rules
- A name has ASCII letters, digits, `_`, `.` and `-`. It can't begin with `-`, or be a word of the rules. On a
  command line, a word such as `-x` is an unknown flag and exits with 2, unless it follows `--`.
- Options can't be removed, and `save` refuses a name that's taken.
- `rename` checks OLD before NEW, and NEW counts as taken even if it's OLD.
- A line of rules ends with LF, CR LF or CR. Several on a command line count as lines in error messages.
- A list's items are compared as they're parsed. So `(a) and b` repeats `a and b`, but `a and a` doesn't
  repeat `a`.
- Parentheses may nest 499 deep.
- `load` adds its rules one at a time, and each can walk the whole diagram. So a long chain of rules is
  far quicker as one rule that joins them with `and`.
- Only the effect of a rule is stored, and not its text. To take one back, restore an earlier reference.

### Questions
- A reference ignores options that are declared after it. Once it's restored, those options are free.
- If no model fits `--with` and `--without`, `count` prints 0 and `choices` exits with 1.
- `choices` lists the options in the order that they were declared, which a rename doesn't change.

### Passes
- An arrangement's size is its number of nodes, for the current rules and all references together.
- In a pass, an option turns back once the diagram has more than doubled. A tie keeps the earlier order.
- An interrupted `reorder` stays at its last swap, which may be larger than where it began. The next pass
  starts from there.
- If that swap is smaller than the mark, the next change lowers the mark, even a `save`, `declare` or `rename`.
  But `auto` keeps it, and so does a file with no rules in it, which makes no pass either.
- A pass that follows a rule makes the swaps that `reorder` would.
- A new store has `auto on` and a mark of 0. The default limit is rounded down.
- The N of `auto N` has only digits, so `+5` and `1,000` exit with 2.

### Taking turns
- A change waits only for other changes, and for the readers that began before it. Later readers and
  changes wait for it, even if it's suspended, but not once it's killed.
- If a kill leaves a waiting change's empty file, such as `.waiting-change-1`, the next change removes it.
- A command works on the store that's in STORE when its turn comes, and stays with it if the folder is
  then moved. STORE may be a link, but `pages` and `log` can't be.

### Files
- Freed pages and node slots are used again, but the file never gets shorter. It can't pass 64 GiB.
- A change that exits with 3 may still have been made, wholly. One whose commit is safe in the log
  exits with 0 even if the log can't be emptied, and warns of that.
- If the pages beside a log are of another version, as when a backup is copied over them, every command exits
  with 4 and changes nothing. Removing the log then gives the backup. A backup of just the version that the
  log starts from does fit, and gets the killed run's commits.
- A mixed copy is refused only when a command comes to a page of another version. So even a change may
  succeed on one that `check` refuses.
- A log gets the permissions and group that `pages` has when the log is made or recovered. A kill just
  then may leave `.log-draft`, which has them too, and which the next change removes.
- An empty `pages` with no log is "no store", as a killed `init` leaves it, so `init` succeeds there. It exits
  with 4 if the first page is damaged and there's no log to mend it.
- Damage to the end of a log looks like a torn write, so the commits there are left out, unless the
  pages already show them. That, and damage before a commit that can be read, is reported.
