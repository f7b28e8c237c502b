// Turns a query's `--at`, `--with` and `--without` into a root, and an answer for some options.
import ./catalog { Catalog }
import ./node { OptionId }
import ./reference { Reference, is_numbered }
import ./refusal { Refusal }

// Which models a query is about: those of a saved reference, or else of the current rules.
pub data Selection { reference: Text? = none, having: List<Text> = [], lacking: List<Text> = [] }

pub fn Selection.subject(self, listed: Catalog) -> Reference {
  claim if succeeds {
    if @reference is some(name) {
      listed.references.get(name) == result
    } else {
      result.root == listed.current
        and result.option_count == listed.options.size
        and result.has_present_names()
    }
  }

  if @reference is some(name) { listed.reference_named(name) } else { listed.present() }
}

// Returns the answer that a model must have for each option, or none where either will do.
pub fn Selection.picks(self, subject: Reference, options: Map<Text, OptionId>) -> List<Bool?> {
  claim if succeeds { result.size == max(subject.option_count, options.size) }
  claim if succeeds and is_named(subject, options) {
    every option, pick in result {
      if lists(@having, option, subject, options) {
        pick == true
      } else if lists(@lacking, option, subject, options) or option >= subject.option_count {
        pick == false
      } else {
        pick is none
      }
    }
  }

  var picks = List<Bool?>.filled(subject.option_count, none)

  // Its nodes never ask about later options, so fixing those just keeps them out of the count.
  picks.grow_to(options.size, false)
  pick_each(edit picks, @having, true, subject, options)
  pick_each(edit picks, @lacking, false, subject, options)
  picks
}

fn pick_each(
  edit picks: [Bool?],
  names: [Text],
  answer: Bool,
  subject: Reference,
  options: Map<Text, OptionId>,
) {
  claim if succeeds {
    have_picked(picks, old picks, names, answer, subject, options)
  }

  for name in names {
    option = subject.option_named(options, name)
    if picks[option] == (not answer) { fail Refusal.picked_both_ways(name) }
    picks[option] = answer
  }
}

spec fn is_named(subject: Reference, options: Map<Text, OptionId>) -> Bool {
  is_numbered(options) and subject.has_sound_names(options)
}

spec fn lists(
  names: [Text],
  option: Int,
  subject: Reference,
  options: Map<Text, OptionId>,
) -> Bool {
  any name in names { subject.name_of(options, option) == name }
}

// Whether just the named options have been given this answer, and none had the other one.
spec fn have_picked(
  picks: [Bool?],
  was: [Bool?],
  names: [Text],
  answer: Bool,
  subject: Reference,
  options: Map<Text, OptionId>,
) -> Bool {
  picks.size == was.size
    and if is_named(subject, options) {
      every option, pick in picks {
        if lists(names, option, subject, options) {
          pick == answer and was[option] != (not answer)
        } else {
          pick == was[option]
        }
      }
    }
}
