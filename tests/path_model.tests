// Whether one path is permitted, straight from the rules in README.md. It builds no automaton, and
// shares no code with the package.
import ./model { Rule, next_states }

pub data Field { kind: Int, index: Int }

// A kind or an index that's none matches any.
pub data Step { kind: Int?, index: Int? }

fn Step.names(self, field: Field) -> Bool {
  (@kind else field.kind) == field.kind and (@index else field.index) == field.index
}

pub type Item = step(Step) | group(List<List<Item>>) | repeated(Item)

pub data Alternative { items: List<Item>, next_rule: Int? }

pub type Recipe =
  | numbered(List<Rule>, states: List<Int>)
  | text(rules: List<List<Alternative>>)
  | either(Recipe, Recipe)
  | through(Step, Recipe)
  | after(Step, Recipe)

// `fields` lists all that there are.
pub fn Recipe.permits(self, path: [Field], fields: [Field]) -> Bool {
  match self {
    :numbered(rules, starts) => {
      var states = starts
      for field in path { states = next_states(rules, states, field.kind, field.index) }
      not states.is_empty()
    }
    :text(rules) => do_rules_permit(rules, path)
    :either(a, b) => a.permits(path, fields) or b.permits(path, fields)
    :through(step, rest) =>
      path.is_empty() or (step.names(path[0]) and rest.permits(path[1..], fields))
    :after(step, whole) =>
      fields.any(first => step.names(first) and whole.permits([first] + path, fields))
  }
}

fn do_rules_permit(rules: [List<Alternative>], path: [Field]) -> Bool {
  var seen = Set<(Int, Int)>(), pending: List<(Int, Int)> = [(0, 0)]
  while pending.pop() is some((rule, start)) {
    if not seen.add((rule, start)) { continue }
    for alternative in rules[rule] {
      for end in sequence_ends(alternative.items, path, start) {
        if end == path.size { return true }
        if alternative.next_rule is some(next) { pending.push((next, end)) }
      }
    }
  }

  false
}

// How far along the path these items can get.
fn sequence_ends(items: [Item], path: [Field], start: Int) -> List<Int> {
  var ends: List<Int> = [start]
  for item in items {
    ends = Set.of(ends.flat_map(at => item_ends(item, path, at))).keys()
  }

  ends
}

fn item_ends(item: Item, path: [Field], start: Int) -> List<Int> {
  // A program may stop anywhere.
  if start == path.size { return [start] }
  match item {
    :step(step) => if step.names(path[start]) { [start + 1] } else { [] }
    :group(alternatives) => alternatives.flat_map(items => sequence_ends(items, path, start))
    :repeated(body) => {
      var ends = Set.of([start])
      for at in start..path.size {
        if ends.has(at) { ends.extend(item_ends(body, path, at)) }
      }

      ends.keys()
    }
  }
}
