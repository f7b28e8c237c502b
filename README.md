# models

`models` keeps track of which combinations of a product's options can be built. A scooter maker, say, lists
its yes-or-no options, and adds rules such as "the large motor needs disc brakes". The program then counts the
valid *models*, which are the combinations that follow every rule, and says which choices a customer still has.

It keeps all of that in a folder, which is called a *store*. Millions of combinations take little room there,
because they're held as a *diagram*: a graph whose *nodes* each ask about one option, and share their identical
branches. The order of the questions decides its size, so the program can reorder them to shrink it.

## Try it

At the top of the project, run `stet build`, which writes the program to tmp/main. Below, the lines that begin
with `$` are commands, and the others are what they print.

    $ tmp/main tmp/demo init small_motor large_motor disc_brakes market_eu
    $ tmp/main tmp/demo rule 'one_of(small_motor, large_motor)'
    $ tmp/main tmp/demo rule 'large_motor requires disc_brakes'
    $ tmp/main tmp/demo rule 'market_eu excludes large_motor'
    $ tmp/main tmp/demo count
    5
    $ tmp/main tmp/demo choices --with market_eu
    small_motor yes
    large_motor no
    disc_brakes open
    market_eu yes

So five scooters can be built. One for the EU must have the small motor, and may have disc brakes or not.

The next example is larger, and reads its rules from a file. It saves what's allowed as a *reference* named
spring, which goes on giving the same answers after the diagram is reordered and the rules change.

    $ tmp/main tmp/scooters init $(cat examples/scooter.options)
    $ tmp/main tmp/scooters load examples/scooter.rules
    $ tmp/main tmp/scooters count
    20229120
    $ tmp/main tmp/scooters save spring
    $ tmp/main tmp/scooters reorder
    1,393 -> 140 nodes after 3,871 swaps
    $ tmp/main tmp/scooters rule 'not color_red'
    $ tmp/main tmp/scooters count
    16183296
    $ tmp/main tmp/scooters count --at spring
    20229120

## Commands

An option's *level* is its place in the order of the questions, and a *swap* exchanges two neighboring levels.
A *pass* tries each option at other levels, and keeps the smallest arrangement that it finds.

| `models STORE …` | What it does |
|-|-|
| `init OPTION...`, `declare OPTION...` | Makes a store in the folder STORE, or adds options to it |
| `rename OLD NEW` | Gives an option another name. It keeps its rules and its level, and OLD is free to be used again |
| `rule RULE...`, `load FILE` | Adds all of the rules or none. A file has one on each line, and `-` is standard input. With `--trace` they print each pass that they made |
| `count`, `choices` | Prints the number of valid models, or each option as `open`, `yes` or `no`. Both take `--with OPTION`, `--without OPTION` and `--at REFERENCE` |
| `save NAME`, `restore NAME`, `drop NAME` | Keeps what's allowed now as a reference, goes back to one, or removes one |
| `references`, `order` | Lists each reference's root node, or each level's option and node count |
| `swap OPTION` | Swaps an option with the one that's asked next |
| `reorder` | Makes one pass, and with `--trace` prints each swap. Another pass may gain more |
| `auto`, `auto on`, `auto off`, `auto N` | Prints or sets when adding a rule makes a pass |
| `check` | Verifies every page, node, hash table and reference count |

The program exits with 1 if it refuses a request, 2 for a wrong command line, 3 if a file can't be read or
written, and 4 if the store is damaged. If its output can't be written it exits with 101, or with 141
for a closed pipe.

Commands that only read can share a store, but a change has it alone, and a pass keeps readers out until it
ends. So **a script mustn't ask the store a question while it reads `reorder --trace`:** the question waits for
the pass, and the pass waits for good once the pipe fills. Into a file or a pipe, that trace can also lag behind
the store, so after a kill its last line may not be the last swap.

## Writing rules

| This rule | Means that every model |
|-|-|
| `not color_red` | lacks red paint |
| `bell or mirror` | has a bell, a mirror or both |
| `motor_750w requires battery_large and disc_brakes` | has both of those if it has that motor |
| `motor_500w excludes battery_small` | lacks at least one of the two |
| `plug_eu iff market_eu` | has both or neither |
| `one_of(battery_small, battery_medium, battery_large)` | has exactly one of them |
| `at_most_one(basket, phone_mount)` | has one of them, or none |

Rules are made of options, parentheses, `one_of(a, b, …)`, `at_most_one(a, b, …)` and these words, from
the tightest to the loosest: `not`, `and`, `or`, and then one of `requires`, `excludes` and `iff`.
`#` begins a comment. A rule that would leave no valid model is refused.

A `one_of` or `at_most_one` is refused if it has the same item twice. Spacing, and parentheses or `not not`
around the whole item, make no difference. **Other spellings aren't caught:**
`one_of(red and seat, blue, seat and red)` is accepted, and no model then has both red and seat.

## Renaming an option

    $ tmp/main tmp/scooters rename motor_750w motor_strong
    $ tmp/main tmp/scooters count --with motor_strong
    331776
    $ tmp/main tmp/scooters count --at spring --with motor_750w
    414720

A reference's answers never change, so **`--at` uses the names that the reference was saved with,** both in
`--with` and `--without` and in what `choices` prints. It refuses a later name. `restore` brings back a
reference's rules, and leaves the names as they are now.

## Shrinking as the rules come in

With a hundred or so options in use, you needn't guess a good order for them. This catalog declares its
accessories last, and loads in under a second:

    $ tmp/main tmp/catalog init $(cat examples/catalog.options)
    $ tmp/main tmp/catalog load --trace examples/catalog.rules
    line 32: 2,882 -> 389 nodes after 31,205 swaps
    line 38: 2,572 -> 281 nodes after 32,005 swaps
    line 50: 2,097 -> 432 nodes after 33,277 swaps
    line 59: 2,129 -> 810 nodes after 34,504 swaps
    line 68: 2,549 -> 632 nodes after 35,835 swaps
    $ tmp/main tmp/catalog auto
    limit 2,000, next pass above 2,000

**With many hundreds, declare related options side by side.** Passes get slow, and a catalog of 784 options,
all in use, hadn't loaded after 7 minutes.

After each rule, the diagram gets one pass if it has more nodes than the *limit*, and more than twice the
*mark*. The nodes of references count too. No other command makes a pass unasked, and none is made in the
middle of a rule, so **one huge rule can still blow up.**
- The limit is a tenth of the square of the number of options that have a node, as `order` shows them, or
  2,000 if that's more. `auto N` fixes it at 1 to 1000000000, and `auto on` goes back. Use `auto off` to keep
  an order that you made by `swap`. The store keeps that setting.
- The mark is the size that the last completed pass left, or the smallest that a change has left since.
- These passes are part of the command's one change, so a refused rule undoes them too. `--trace` prints
  them only once that's committed and the store is free.

## Backups

Copy the whole folder, and verify the copy:

    $ cp -r tmp/scooters tmp/backup && tmp/main tmp/backup check
    ok: 205 nodes in 65 pages

The store may be in use. If a change runs meanwhile, `cp` may miss a file that has just gone, or `check` may
exit with 4. Then remove that copy and make another. **It isn't a backup until `check` has passed.** On any
copy, each command either exits with 4 or acts on one whole version that the store had, but only `check` reads
all of it.

**Put a backup back only while no command runs,** or it may be undone or damaged. Replace the whole folder:

    $ rm -r tmp/scooters && cp -r tmp/backup tmp/scooters

## Don't delete the log

A store's data is in the file STORE/pages. A change is *committed* once it's safe in STORE/log, and is then
copied over. A run that's killed, or meets a power cut or a disk error, may leave that log behind. It's part of
the store, and the next change recovers it and empties it. **A deleted log can take its commits with it,** even
those that were reported.
- If it was lost while it was being copied to STORE/pages, every command exits with 4 and changes
  nothing. Put that log back, and the store works again with all of its changes. Or else put a backup
  back.
- If it was lost before or after that, commands answer for the whole version that `pages` holds.

## How it works

The names in parentheses are modules in src.

- **Pages** (page, header, page_files, pager, blob). STORE/pages has checksummed pages of 4 KiB, and the
  first is the header. The pager caches the others.
- **The log** (redo_log, recovery). A commit syncs the pages that it changed to STORE/log, and a *checkpoint*
  copies them over. Each commit puts a random *stamp* in the header, which ties a log to the pages that it
  continues. A checkpoint puts a *placeholder* in the header's place until it has copied the other pages, so
  the first page alone says whether the log is needed.
- **Editions** (editions). A page's *edition* is the number of the commit that last wrote it. The header
  leads to a tree that lists every page's, and a page is refused as it's read if the two differ.
- **Turns** (turns). Readers share a lock on `pages`, and a change has it alone. A change that has to wait
  keeps an empty file locked in the folder, and runs that come later wait for that. Readers write nothing.
- **Nodes** (node, unique_table, diagram). A node's id is its position in the file. Each option has a
  hash table in pages, through which identical nodes are shared. A node's *reference count* is the number of
  branches and roots that lead to it, and the node is freed with the last of them.
- **Reordering** (swap, sift, auto). A swap rewrites nodes where they are, so a reference's root keeps its
  id and its meaning. A pass moves each option up and down. `reorder` commits each swap, and a
  pass that follows a rule commits none.
- **Names** (catalog, reference, selection). The catalog has the options' names and the roots. Each reference
  keeps the names that it was saved with, and a selection turns `--at`, `--with` and `--without` into ids.
- **Commands** (main, store, refusal, rule, logic, query, audit). main drives the commands in store. rule and
  logic turn text into nodes, query counts and lists, and audit is `check`.
- **Proofs** (model, and the folder proofs). model describes the diagram for the claims, and src/proofs has
  their lemmas. Neither runs.
- **Tests.** A module's tests are beside it, and a subject that spans modules has a file of its own: backups,
  commits, crashes, lists, lost_log and rename. fixtures, faults and versions hold only helpers. The scripts in
  test/ run the built program. `stet prove` checks the proofs, and `stet test --scripts` runs the tests.

`--cache-pages N` bounds the page cache, which is 64 MiB by default. Beyond that, a command takes
working memory in proportion to the nodes that it visits, and up to 0.2% of the store's size for editions.
On one machine, 1.6 million nodes took 3 s and 156 MB to build and 0.5 s to count, and a pass took 1.2
million nodes down to 57 in 33 s. A pass over n options makes up to about 2n² swaps. `reorder` syncs each,
so it's slow on a disk that syncs slowly.

## Stores from older programs

Every store and log that an older version of this program wrote still opens, and its options can be renamed. One
from before `auto` has the default limit and a mark of 0.

- **There's no going back.** Once this program has changed a store, or recovered its log, a program from before
  editions can't read it, and calls it damaged. That includes every program from before `rename` or `auto`.
- **A copy that was made during a change by a program from before editions may give wrong answers.** Only `check`
  looks for that.
- **A store that was half-updated by a program from before placeholders isn't refused without its log,** so it
  may give wrong answers too, and again only `check` looks for that. With its log, it's recovered like any other.

## What's proved, and what's only tested

It's proved that counts and choices are exact, that adding rules leaves just the models that follow them, and
that reordering never changes which models are allowed. It's also proved that a reference goes on allowing the
same models, under the same names, until it's dropped. Those proofs start from a store that's in good order, and
take on trust that what's written to its pages reads back.

That a change survives a kill, a power cut or a disk error is only tested, though the order of its writes and
syncs is proved. Backups, commands that run at once, `check`, and the reading of rules and command lines are only
tested too. The rest of this section says exactly where each proof stops.

### Proved of the diagram

A store is *sound* if no two nodes are duplicates, every node is in order, in use and in its hash
table, every reference count is just the number of branches and roots that lead to its node, the
running counts of nodes and of options in use are right, and no two options share a name, now or in any
reference.

These hold for each command that succeeds on a sound store:
- It leaves the store sound, and a new store is sound. So is the diagram at each commit of a pass, even
  one that goes on to fail.
- A swap or a pass doesn't change which combinations the current rules or any reference allow. No
  command changes what a reference allows, and only adding rules and `restore` change the current rules.
- `rename` gives OLD's option the name NEW, and changes no other name, no node and no level. It's refused
  just when OLD is unknown, or NEW is taken or isn't a name that `declare` would take.
- No command changes the names that a reference has for its options, and `--at` goes by those names.
- Adding rules leaves just the combinations that were allowed before and follow every one of them, as
  they were parsed. That's so whatever `auto` is set to, and whichever passes are made.
- If `auto` is off, adding rules makes no pass. Otherwise it leaves no more nodes than the "next pass above"
  that `auto` shows afterward. That's no cap on the size, since a pass can raise that number. When passes
  are made is only tested.
- The default limit is as given above, and counts just the options that have a node.
- A completed pass sets the mark to the size that it leaves, and only `auto` changes the setting. `declare`,
  `rename`, `save`, `restore`, `drop` and `swap` lower the mark to the size that they leave, if that's smaller.
- `count` gives the exact number of allowed combinations that fit `--at`, `--with` and `--without`.
  That doesn't depend on the order of the options, so reordering can't change it.
- `choices` finds that an option can be had just when some valid model has it, and can be left out just when
  some valid model lacks it.
- Each hash table acts as a map, through any inserts, removals and resizes.

Those proofs have these gaps:
- They stop at the pages. They take it on trust that a node or a hash table's slot reads back as it was last
  written, that a new table is empty, and that a new node gets a slot that isn't in use (see `Pager.suppose`).
- They start from a sound store, and don't show that the next run opens the one that was committed. Only
  `check` looks at a whole store, and it isn't proved. Other commands may give a wrong answer from an unsound
  one, such as a copy that was made during an older program's change.
- Apart from `rename`, they don't say which requests succeed. It's only tested that good ones do, and that
  `count` and `choices` refuse an unknown name, or an option that's given both ways, and don't ignore it.
- A hash table refuses a duplicate or a missing entry as damage. That's checked on every call, and it's only
  tested that a sound store never comes to that.

### Proved of the files

These proofs are mostly about the order of the steps. That the right pages are written, and so that a change
survives a crash, is only tested.
- A change succeeds, and `reorder` goes on from a swap, only after a commit to the log, with a write and
  then a sync.
- A checkpoint removes the log only after a sync that follows all of its writes. The run never uses
  that log again, even if the removal fails.
- A checkpoint changes no later page until it has written a placeholder over the first and synced it,
  unless it empties the whole file. It writes the first page only when all its earlier writes are synced.
  That a store with a placeholder and no log is refused is only tested.
- `reorder` commits each swap by itself, and empties the log only between swaps. After each swap, the
  commits in the log are no larger than the cache.
- Adding rules, with all of its passes, neither commits nor empties the log before the command's one
  commit. `--trace` prints those passes only after that commit.
- Apart from the header, the pager reads pages only through the code that compares their editions. That this
  refuses every mixture is only tested.
- Opening a store takes its lock before it looks at the log, and a reader never runs recovery.
- In an open store, a reference keeps its root's id until that reference is dropped.
- A node or a hash table's entry decodes as it was encoded, and encoding it changes no other part of
  its page.

### Checked on every call

The program tests these as it runs, and it's proved that a command can't succeed otherwise:
- A completed pass ends no larger than it began, or than any arrangement that it tried.
- A rule is refused if the diagram comes out as a plain "no". That this catches every rule that leaves no
  valid model is only tested.

### Only tested

- A pass tries other arrangements, and finds smaller ones.
- A fixed limit, just what mark a rule or `auto` leaves, that a pass is made unasked just when
  one is due, and that the same rules are accepted whatever the setting. A plain model checks the size, the
  mark and the limit after each command, and a load is compared with the same rules and `reorder` by hand.
- What the diagram's proofs take on trust: the page cache, the allocation of pages and slots, and saving
  and loading the names, levels, setting and mark. The cache is compared with a plain map.
- Parsing the command line and the rules, and printing the answers. Whole commands are compared with
  truth tables of 6 and of 20 options.
- A list that repeats an item is refused, and a refused rule or file changes nothing.
- Which words can be names, and that rules, `swap`, `order` and `reorder --trace` use an option's new name.
  The names and counts of the current rules and of references are compared with plain lists.
- Declaring more options leaves a reference's count and choices as they were.
- After a kill, a power cut or a disk error, each change is whole or absent, and the store is sound.
  - Each kind of change meets simulated faults on a small store, and so do rules that start a pass.
    `declare`, `rename`, `rule`, `save`, `drop` and `swap` also meet a sample of them on one whose names,
    levels and hash tables span pages, and `reorder` on one whose names and hash tables do.
  - A small `reorder` meets a power cut and a disk error at every write, including those of its
    checkpoints, and loses no swap that it reported.
  - Commits and checkpoints meet a disk error at every write, and then another, or a power cut, at
    every later one.
  - A script kills the real program in passes of both kinds, and in each kind of change but `init`. It
    fails unless enough of its kills land while there's a log.
- Pages that have lost their log are all of one version, or else are refused, and work again with it.
  That's tried after a disk error or a power cut at every write of a change and then of its recovery,
  with every command after a simulated kill at each file operation, and on the real program.
- All that can be read of a copy is of one version, also after changes to it. That's tried on drawn copies of a
  small store's history, with torn pages, older stores and older logs, and on the real program.
- `check` finds what's wrong with a store. It's tried on each kind of fault, and on a change to each
  number in every node and hash table entry of one diagram.
- Commands that run at once act as if they took turns. No reader overtakes a waiting change, and a killed
  change holds nobody up. That's tried on drawn schedules, and on the real program.
- A log isn't used with pages that it doesn't continue, and a change is made to just one store if the
  folder is replaced while it runs.
- At no write of a change or a recovery does a new file let in anyone whom `pages` keeps out.
