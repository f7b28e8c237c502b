// A root, and the names that it knows its options by. A reference's answers never change, so it
// keeps the names that it was saved with. Throughout, `options` has the names that they have now.
import bytes { Bytes }
import ./node { NodeId, OptionId }
import ./refusal { Refusal }

pub type Reference {
  pub readonly root: NodeId,
  // It covers only the options that had been declared when it was saved.
  pub readonly option_count: Size,
  // The name that an option had then, for each that has been renamed since.
  former_names: Map<OptionId, Text> = Map(),
}

pub Reference is Bytes

// A reference that knows each of its options by its present name.
pub fn Reference.new(root: NodeId, option_count: Size) -> Reference {
  Reference { root, option_count }
}

// Returns what it calls an option, given what that's called now.
pub fn Reference.name_for(self, option: OptionId, present_name: Str) -> Text {
  @former_names.get(option) else present_name
}

// Goes on knowing an option by the name that it's about to lose, unless it has an earlier one.
pub fn Reference.keep_name(edit self, option: OptionId, name: Str) {
  if option < @option_count and not @former_names.has(option) { @former_names[option] = name }
}

pub fn Reference.option_named(self, options: Map<Text, OptionId>, name: Str) -> OptionId {
  claim if is_numbered(options) and @has_sound_names(options) {
    every option: Int {
      (succeeds and result == option) == (@name_of(options, option) == name)
    }
  }

  for option, former in @former_names {
    if former == name { return option }
  }

  option = options.get(name) else fail Refusal.unknown_option(name)
  if option >= @option_count { fail Refusal.later_option(name) }
  if @former_names.get(option) is some(former) { fail Refusal.later_name(name, former) }
  option
}

// Each option has one name, and a map has no name twice.
pub spec fn is_numbered(options: Map<Text, OptionId>) -> Bool {
  every index, entry in options.entry_list() { entry.value == index }
}

// What a reference calls an option.
pub spec fn Reference.name_of(self, options: Map<Text, OptionId>, option: Int) -> Text? {
  if option >= @option_count { return none }
  if OptionId.of(option) is some(id) and @former_names.get(id) is some(former) { return former }
  options.entry_list().get(option)?.key
}

// It has a different name for each of its options, and none for any other.
pub spec fn Reference.has_sound_names(self, options: Map<Text, OptionId>) -> Bool {
  @option_count <= options.size and @names_only_its_own() and every second in 0..@option_count {
    every first in 0..second { @name_of(options, first) != @name_of(options, second) }
  }
}

pub spec fn Reference.names_only_its_own(self) -> Bool {
  every option, _ in @former_names { option < @option_count }
}

// Whether this is an earlier reference after `keep_name`.
pub spec fn Reference.has_kept(self, was: Reference, renamed: OptionId, name: Str) -> Bool {
  @root == was.root and @option_count == was.option_count and every option: OptionId {
    @former_names.get(option)
      == if option == renamed and option < was.option_count and not was.former_names.has(option) {
        some(Text(name))
      } else {
        was.former_names.get(option)
      }
  }
}

pub spec fn Reference.has_present_names(self) -> Bool { @former_names.is_empty() }
