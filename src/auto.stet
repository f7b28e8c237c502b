// Decides when adding a rule is followed by a reordering pass that nobody asked for.

const lowest_default_limit = 2000

pub type FixedLimit = Int where 1 <= it <= 1_000_000_000

pub type Setting = on | off | fixed(FixedLimit)

pub fn parse_setting(word: Str) -> Setting? {
  match word {
    "on" => :on
    "off" => :off
    else => :fixed(try FixedLimit.of(try word.parse_digits(10)))
  }
}

pub data Trigger {
  setting: Setting = :on,
  // The size that the last completed pass left, or the smallest that a change has left since.
  mark: Size = 0,
}

pub data Threshold { limit: Int, next_pass_above: Int }

// It's none if the passes are off. An option is used if it has a node.
pub fn Trigger.threshold(self, used_options: Size) -> Threshold? {
  claim (result is none) == (@setting is :off)

  // A diagram is above the threshold just when it's above both the limit and twice the mark.
  claim if result is some(found) {
    every size: Size {
      (size > found.next_pass_above) == (size > found.limit and size > @mark + @mark)
    }
  }

  limit = match @setting {
    :on => max(used_options * used_options / 10, lowest_default_limit)
    :off => return none
    :fixed(fixed) => fixed
  }

  Threshold { limit, next_pass_above: max(limit, 2 * @mark) }
}

test "the default limit is a tenth of the square of the number of used options, or 2,000" {
  (used_options, limit) =
    each((0, 2000), (141, 2000), (142, 2016), (143, 2044), (10_000, 10_000_000))
  expect Trigger {}.threshold(used_options) == Threshold { limit, next_pass_above: limit }
}
