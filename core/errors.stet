import ./word { max_states }

// The most combinations of states that one call looks at.
pub const max_combinations = 10_000
pub const max_bracket_depth = 100

// Why a heap refused a call. A call that fails has changed nothing.
pub type Error =
  // The link was cut by a collection. `cut_at` is a field, such as "Cons.head", or "a root".
  | poisoned(cut_at: Text)
  // The link was read before the latest collection, which may have moved or freed its object.
  | stale_link
  | removed_root
  // A root was asked to advance along a field that none of its paths begins with.
  | not_permitted(field: Text)
  | not_an_object
  | no_such_field(shape: Text, index: Int)
  | wrong_field_count(shape: Text, expected: Size, given: Size)
  | state_out_of_range(Int)
  | array_item_in_label(shape: Text)
  // Text couldn't be read as paths. `at` counts bytes from 0.
  | bad_text(at: Size, problem: TextProblem)
  // Writing the paths takes a name that fits two shapes, or two fields of its record.
  | ambiguous_name(Text)
  // The result's smallest deterministic automaton has more states than fit in a mask.
  | too_large
  // The answer would take too long to work out.
  | too_complex

pub Error is Shown {
  fn text(self) -> Text {
    match self {
      :poisoned(cut_at) =>
        "followed a poisoned link: a collection cut it at {cut_at}, as no permitted path took it"
      :stale_link => "the link is from before the last collection: read it again from a root"
      :removed_root => "the root has been removed"
      :not_permitted(field) => "none of the root's paths begins with {field}"
      :not_an_object => "the root holds nil or a number, so it has no fields"
      :no_such_field(shape, index) => "{shape} has no field {index}"
      :wrong_field_count(shape, expected, given) =>
        "{shape} has {expected.with_noun("field", "fields")}, but was given {given}"
      :state_out_of_range(state) =>
        "an automaton's states go from 0 to {max_states - 1}, so it can't have a state {state}"
      :array_item_in_label(shape) =>
        "an automaton can't tell the items of the array {shape} apart: use :every_field"
      :bad_text(at, problem) => "can't read the paths at byte {at}: {problem}"
      :ambiguous_name(name) => "can't write the paths: {name} is declared more than once"
      :too_large => "the paths are too large: they need an automaton of over {max_states} states"
      :too_complex => "the paths are too complex: they need more work than {max_combinations} "
        + "combinations of states, or have brackets over {max_bracket_depth} deep"
    }
  }
}

pub type TextProblem =
  | malformed(expected: Text)
  | unknown_shape(Text)
  | unknown_field(Text)
  // The name stands where a rule's or a field's could, and is neither.
  | unknown_rule(Text)
  | rule_defined_twice(Text)
  // The name fits two shapes or two fields of its record, or it's alone and fits any two fields.
  | ambiguous_name(Text)
  | array_item(shape: Text)

pub TextProblem is Shown {
  fn text(self) -> Text {
    match self {
      :malformed(expected) => "expected {expected}"
      :unknown_shape(name) => "no shape is named {name}"
      :unknown_field(name) => "there's no field {name}"
      :unknown_rule(name) => "no rule or field is named {name}"
      :rule_defined_twice(name) => "the rule {name} is defined twice"
      :ambiguous_name(name) => "{name} is declared more than once"
      :array_item(shape) => "the items of the array {shape} can't be told apart: use ? for them all"
    }
  }
}
