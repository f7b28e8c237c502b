// models STORE COMMAND
import cli
import io
import scan
import system
import ./auto
import ./diagram { Diagram }
import ./editions { Editions }
import ./header { StoreFull }
import ./node
import ./page { Damaged }
import ./page_files { Access, OpenError, PageFiles }
import ./pager { CachePages, Pager }
import ./query { Choice }
import ./refusal { Refusal }
import ./selection { Selection }
import ./sift
import ./store { Store }
import ./unique_table { UniqueTable }

// The proofs follow every write of a node, and take nothing on trust but what these read back.
claim never uses node.write_slot except [Diagram.add_node, Diagram.drop_reference, Diagram.put]

claim never uses Pager.suppose except [
  UniqueTable.read,
  UniqueTable.entries_at,
  Diagram.get,
  Diagram.add_node,
]

// No page gets around the check of its edition, but the header that all the others go by.
claim never uses PageFiles.read except [
  header.read,
  Editions.read,
  Editions.commit,
  Editions.sheet_pages,
]

// No other command makes a pass.
claim never uses sift.run_pass except [Store.add_rules, Store.reorder]

// Keeps the allowed combinations of a product's options in the folder STORE.
data Arguments {
  folder: cli.File,
  cache_pages: CachePages = 16384,  // keep at most N pages of 4 KiB in memory
  command: Command,
}

Arguments is cli.Cli { folder as "STORE", command as "COMMAND" }

type Command =
  | init(options: List<Text>)     // make a store with these yes-or-no options
  | declare(options: Names)       // add more options
  | rename(old: Text, new: Text)  // give an option another name
  // add rules, as in 'turbo requires disc_brakes and not market_eu'
  | rule(rules: Rules, Adding)
  | load(file: cli.FileOrDash, Adding)  // add the rule on each line of a file
  | count(Filter)  // print the number of valid models
  | choices(Filter)  // list each option as open, yes or no
  | save(name: Text)  // keep the combinations that are allowed now as a reference
  | restore(name: Text)  // replace the current rules with a reference's
  | drop(name: Text)  // remove a reference
  | references  // list each reference and its root node
  | order  // list the options as they're asked, with their node counts
  | swap(option: Text)  // swap an option with the one that's asked next
  | reorder(Reorder)  // try each option at other levels, and keep the smallest order
  | auto(setting: Text?)  // show or set when rules start a pass: on, off or a limit
  | check  // verify every page, node and reference count

type Names = List<Text> where it.size > 0
type Rules = List<RuleText> where it.size > 0
type RuleText = Text where not it.is_blank(), "can't be blank"

data Filter {
  at: Text?,            // ask about a saved reference, and not the current rules
  having: List<Text>,   // only models that have this option
  lacking: List<Text>,  // only models that lack this option
}

Filter is cli.Cli {
  at as "--at REFERENCE", having as "--with OPTION", lacking as "--without OPTION"
}

fn Filter.selection(self) -> Selection {
  Selection { reference: @at, having: @having, lacking: @lacking }
}

data Adding {
  trace: Bool,  // print each pass that the rules started, once they're committed
}

data Reorder {
  trace: Bool,  // print each swap once it's committed
}

data NoModel {}

// The store that a command works on. It's locked only during `read` or `change`, so commands read
// their input before those, and print their results after.
data Target { folder: Path, cache: CachePages }

fn Target.read<T: Owned, E>(self, ask: fn(edit Store) -> T fails E) -> T {
  var engine = store.open(@folder, :reading, @cache)
  ask(edit engine)
}

fn Target.change<T: Owned, E>(
  self,
  access: Access = :writing,
  work: fn(edit Store) -> T fails E,
) -> T {
  // A change is reported only once it's committed.
  claim if succeeds { Store.commit returned _ }

  var engine = store.open(@folder, access, @cache)
  outcome = work(edit engine) catch e {
    close(engine)
    fail e
  }

  engine.commit()
  close(engine)
  outcome
}

// What was committed is safe in the log, so a failure here isn't the command's.
fn close(take engine: Store) {
  engine.close() catch e {
    Log.line("models: the log is left for the next change to empty: {e}")
  }
}

fn run(target: Target, command: Command) {
  match command {
    :init(options) => target.change(:creating, (edit engine) => engine.declare(options))
    :declare(options) => target.change((edit engine) => engine.declare(options))
    :rename(old_name, new_name) => target.change((edit engine) => engine.rename(old_name, new_name))
    :rule(rules, options) => add_rules(target, rules.join("\n"), options)
    :load(file, options) => {
      // Outside a comment, a rule is all ASCII, so the parser refuses any byte that this replaces.
      text = io.reader_or_stdin(file.path()).read_all().utf8_lossy()
      add_rules(target, text.trim_prefix("\u{feff}"), options)
    }
    :count(filter) =>
      Console.print(target.read((edit engine) => engine.count(filter.selection())).decimal())
    :choices(filter) => {
      choices = target.read((edit engine) => engine.choices(filter.selection()))
        else fail NoModel {}
      for (name, choice) in choices { Console.print("{name} {describe(choice)}") }
    }
    :save(name) => target.change((edit engine) => engine.save(name))
    :restore(name) => target.change((edit engine) => engine.restore(name))
    :drop(name) => target.change((edit engine) => engine.drop(name))
    :references => for (name, root) in target.read((edit engine) => engine.references()) {
      Console.print("{name} {root}")
    }
    :order => for (name, size) in target.read((edit engine) => engine.order()) {
      Console.print("{name} {size}")
    }
    :swap(option) => target.change((edit engine) => engine.swap(option))
    :reorder(options) => reorder(target, options)
    :auto(none) => Console.print(describe_auto(target.read((edit engine) => engine.threshold())))
    :auto(some(word)) => {
      setting = auto.parse_setting(word)
        else fail cli.invalid("models", "auto takes on, off or a number from 1 to 1000000000")
      target.change((edit engine) => engine.set_auto(setting))
    }
    :check => Console.print(target.read((edit engine) => verify(edit engine)))
  }
}

fn add_rules(target: Target, text: Str, options: Adding) {
  // Nothing is printed until the change is committed, and the store is closed.
  claim before Console.print(_) { Target.change returned _ }

  passes = target.change((edit engine) => engine.add_rules(text))
  if options.trace {
    for (line, pass) in passes { Console.print("line {line}: {describe_pass(pass)}") }
  }
}

fn reorder(target: Target, options: Reorder) {
  pass = target.change((edit engine) => engine.reorder((upper, lower, size) => {
    if options.trace { Console.print("{upper} above {lower}: {nodes(size)}") }
  }))

  Console.print(describe_pass(pass))
}

fn describe_pass(pass: store.Pass) -> Text {
  swaps = pass.swaps.with_noun("swap", "swaps")
  "{pass.nodes_before.with_commas()} -> {nodes(pass.nodes_after)} after {swaps}"
}

fn verify(edit engine: Store) -> Text {
  engine.verify()
  "ok: {nodes(engine.node_count())} in {engine.page_count()} pages"
}

fn nodes(count: Int) -> Text { count.with_noun("node", "nodes") }

fn describe(choice: Choice) -> Str {
  if not choice.can_have { "no" } else if choice.can_lack { "open" } else { "yes" }
}

fn describe_auto(threshold: auto.Threshold?) -> Text {
  found = threshold else return "off"
  "limit {found.limit.with_commas()}, next pass above {found.next_pass_above.with_commas()}"
}

// Exit codes. A wrong command line is 2.
const refused: u8 = 1
const file_failed: u8 = 3
const damaged: u8 = 4

fn report(code: u8, message: Str) -> u8 {
  io.report(code, "models: {system.unquoted_line(message)}")
}

fn main() -> u8 {
  arguments = cli.read<Arguments>("models") catch e { return cli.report(e) }
  name = arguments.folder.text()
  target = Target { folder: arguments.folder.path(), cache: arguments.cache_pages }
  run(target, arguments.command) catch e {
    return match e {
      cli.Error(mistake) => cli.report(mistake)
      Refusal(refusal) => report(refused, "{refusal}")
      scan.ParseError(mistake) =>
        report(refused, "line {mistake.line}, column {mistake.column}: {mistake.message}")
      NoModel(_) => report(refused, "no valid model has those choices")
      OpenError(:no_store) => report(refused, "there's no store in {name}")
      OpenError(:store_exists) => report(refused, "there's already a store in {name}")
      StoreFull(_) => report(file_failed, "the store can't grow past 64 GiB")
      io.Error(failure) => report(file_failed, "{failure}")
      Damaged(damage) => report(damaged, "the store is damaged: {damage.what}")
    }
  }

  0
}
