// Why a store refuses a request, in the user's words.

pub type Refusal =
  | bad_name(Text)
  | option_exists(Text)
  | unknown_option(Text)
  | later_option(Text)
  | later_name(name: Text, former: Text)
  | reference_exists(Text)
  | unknown_reference(Text)
  | picked_both_ways(Text)
  | nothing_below(Text)
  | no_model_left(line: Int)

pub Refusal is Shown {
  fn text(self) -> Text {
    match self {
      :bad_name(name) =>
        "\"{name}\" can't be a name: use letters, digits and _ . - and no word of the rule language"
      :option_exists(name) => "there's already an option named {name}"
      :unknown_option(name) => "no option is named {name}"
      :later_option(name) => "{name} was declared after that reference was saved"
      :later_name(name, former) => "{name} was named {former} when that reference was saved"
      :reference_exists(name) => "there's already a reference named {name}"
      :unknown_reference(name) => "no reference is named {name}"
      :picked_both_ways(name) => "a model can't be both with and without {name}"
      :nothing_below(name) => "{name} is asked last, so there's nothing to swap it with"
      :no_model_left(line) => "line {line}: this rule would leave no valid model"
    }
  }
}
