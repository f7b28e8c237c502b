# models

A storage engine for the allowed combinations of a product's yes-or-no options. It keeps them on disk
as a binary decision diagram, and can add rules, count the valid models exactly, list the choices that
are still open, and shrink the diagram by reordering its questions.

## Try it

    stet build
    tmp/main tmp/scooters init $(cat examples/scooter.options)
    tmp/main tmp/scooters load examples/scooter.rules
    tmp/main tmp/scooters count                      # 20229120
    tmp/main tmp/scooters choices --with motor_750w  # market_eu no, market_us yes, seat open, ...
    tmp/main tmp/scooters save spring
    tmp/main tmp/scooters reorder                    # 1,393 -> 140 nodes after 3,871 swaps
    tmp/main tmp/scooters rule 'not color_red'
    tmp/main tmp/scooters count                      # 16183296
    tmp/main tmp/scooters count --at spring          # 20229120
    tmp/main tmp/scooters check

| `models STORE …` | What it does |
|-|-|
| `init OPTION...`, `declare OPTION...` | Makes a store in the folder STORE, or adds options to it |
| `rule RULE...`, `load FILE` | Adds all of the rules or none. A file has one on each line, and `-` is standard input |
| `count`, `choices` | Prints the number of valid models, or each option as `open`, `yes` or `no`. Both take `--with OPTION`, `--without OPTION` and `--at REFERENCE` |
| `save NAME`, `restore NAME`, `drop NAME` | Keeps what's allowed now as a reference, goes back to one, or removes one |
| `references`, `order` | Lists each reference's root node, or each level's option and node count |
| `swap OPTION` | Swaps an option with the one that's asked next |
| `reorder` | Makes one reordering pass, and with `--trace` prints each swap. Another pass may gain more |
| `check` | Verifies every page, node, hash table and reference count |

It exits with 1 if it refuses a request, 2 for a wrong command line, 3 if a file can't be read or
written, and 4 if the store is damaged.

Rules are made of options, parentheses, `one_of(a, b, …)`, `at_most_one(a, b, …)` and these words, from
the tightest to the loosest: `not`, `and`, `or`, and then one of `requires`, `excludes` and `iff`.
`#` begins a comment.

## How it works

- **Pages** (page, redo_log, page_files, pager, blob). STORE/pages has checksummed pages of 4 KiB.
  A commit syncs the pages that it changed to STORE/log, and a checkpoint copies them over.
- **Nodes** (node, unique_table, diagram). A node's id is its position in the file. Each option has a
  hash table in pages, through which identical nodes are shared. A node goes with its last reference.
- **Reordering** (swap, sift). A swap rewrites nodes where they are, so a reference's root keeps its
  id and its meaning. A pass moves each option up and down, with a commit for each swap.
- **The rest.** rule and logic turn text into nodes, query counts and lists, audit is `check`, and
  store is the engine's interface, which main drives.

`--cache-pages N` bounds the page cache, which is 64 MiB by default. Beyond that, a command takes
working memory in proportion to the nodes that it visits. On one machine, 1.6 million nodes took 3 s
and 156 MB to build and 0.5 s to count, and a pass took 1.2 million nodes down to 57 in 33 s. A pass
over n options makes up to about 2n² swaps and syncs each, so it's slow on a disk that syncs slowly.

## What's proved, and what isn't

Proved:
- A commit to the log succeeds only after a write and then a sync. A checkpoint removes the log only
  after a sync that follows all of its writes. A pass commits each swap by itself.
- Opening a store takes its lock before it looks at the log, and a reader never runs recovery.
- In an open store, a reference keeps its root's id until that reference is dropped.
- When a swap regroups one node's four grandchildren, the same two answers still lead to the same one.
- The shortcuts that are taken in combining two rules give the right answer.
- A node reads back from its page as it was written, and writing it changes no other part of the page.

Checked on every call, with a proof that it can't succeed otherwise:
- A completed pass ends no larger than it began, or than any arrangement that it tried.
- A rule isn't accepted if it leaves the diagram that forbids everything.

Only tested:
- Rules, counts and choices are right, and whole swaps and passes change no answer, for the current
  rules or a saved reference. These are compared with truth tables of 6 and of 20 options.
- After a kill, a power cut or a disk error, each change is whole or absent, no two nodes are
  duplicates and every reference count is right. Those faults are simulated, and a script also kills the
  real program. `check` verifies the nodes and counts of any store.
- Commands that run at once act as if they took turns.
