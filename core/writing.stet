// Writes paths as the text that reading.stet reads.
import ./automata { Machine, State }
import ./errors { Error }
import ./path_graph { Graph }
import ./reading { name_bytes }
import ./shapes { FieldId, Shape, Shapes }
import ./simulation { Mask }
import ./smallest { smallest_machine }
import ./subsets { Subsets }

// Brief text gives a field by its name alone, if no other field has that name.
pub type Style = full | brief

data FieldEdge { field: FieldId, to: State }

// An alternative in a state's rule.
data Branch { step: Text, to: State }

// Writes a rule for each state of the smallest automaton, apart from one that has no way out.
pub fn write_graph(graph: Graph, style: Style, known: Shapes) -> Text fails Error {
  machine = smallest_machine(graph) else return "nothing"
  if machine.edges.is_empty() { return "()" }
  by_state = branches_by_state(machine, style, known)
  var rule_names = Map<Int, Text>()
  for state, branches in by_state {
    if not branches.is_empty() { rule_names[state] = "s{state}" }
  }

  rules = rule_names.map((state, name) => {
    alternatives = by_state[state].map(branch => branch_text(branch, rule_names))
    "{name} = {alternatives.join(" | ")}"
  })

  rules.join("; ")
}

fn branch_text(branch: Branch, rule_names: Map<Int, Text>) -> Text {
  if rule_names.get(branch.to) is some(next) { return "{branch.step} {next}" }

  // Here a field's bare name would read back as the rule that has it too.
  if rule_names.any((_, name) => name == branch.step) {
    `"` + branch.step + `"`
  } else {
    branch.step
  }
}

fn branches_by_state(machine: Machine, style: Style, known: Shapes) -> List<List<Branch>>
    fails Error {
  var branches = List<List<Branch>>.filled(machine.state_count, [])
  var by_shape = Map<(State, Shape), List<FieldEdge>>()
  for edge in machine.edges {
    if edge.field is some(field) {
      key = (edge.from, known.shape_with(field))
      by_shape.get_or_insert(key, []).push(FieldEdge { field, to: edge.to })
    } else {
      branches[edge.from].push(Branch { step: step_text(none, style, known), to: edge.to })
    }
  }

  covered = covered_states(machine)
  for (state, shape), edges in by_shape {
    branches[state].append(shape_branches(shape, edges, covered, style, known))
  }

  branches
}

// In a smallest automaton, a state simulates just the states whose paths it covers.
fn covered_states(machine: Machine) -> List<Mask> {
  var graph = Graph {}
  graph.add_machine(machine)
  Subsets(graph).simulated
}

// The branches for one state's edges on the fields of one shape.
fn shape_branches(
  shape: Shape,
  edges: [FieldEdge],
  covered: [Mask],
  style: Style,
  known: Shapes,
) -> List<Branch> fails Error {
  if known.shapes_named(known.name(shape)).size > 1 { fail :ambiguous_name(known.name(shape)) }
  var branches = List<Branch>(), rest = copy edges

  // Fields that share a name can still be written as `Shape.?`, if that adds no path to the others.
  shared = (edges.first_where(edge => shares_name(shape, edge.field, known)) else edges[0]).to
  if edges.size == known.layout(shape).field_ids
      and edges.all(edge => ((covered[edge.to] >> shared) & 1) == 1)
      and edges.count(edge => edge.to == shared) > 1 {
    branches.push(Branch { step: every_field_text(shape, known), to: shared })
    rest.retain(edge => edge.to != shared)
  }

  for edge in rest {
    if shares_name(shape, edge.field, known) { fail :ambiguous_name(known.field_names[edge.field]) }
    branches.push(Branch { step: step_text(edge.field, style, known), to: edge.to })
  }

  branches
}

fn shares_name(shape: Shape, field: FieldId, known: Shapes) -> Bool {
  not known.layout(shape).is_array
    and known.fields_named(shape, known.declared_name(shape, field)).size > 1
}

// A field that's none stands for any.
pub fn step_text(field: FieldId?, style: Style, known: Shapes) -> Text {
  id = field else return "?"
  shape = known.shape_with(id)
  if known.layout(shape).is_array { return every_field_text(shape, known) }
  name = known.declared_name(shape, id)
  if style == :brief and known.all_fields_named(name).size == 1 { return quoted(name) }
  "{quoted(known.name(shape))}.{quoted(name)}"
}

fn every_field_text(shape: Shape, known: Shapes) -> Text { "{quoted(known.name(shape))}.?" }

fn quoted(name: Str) -> Text {
  if not name.is_empty() and name.bytes.all(byte => name_bytes.has(byte)) { return name }
  `"` + name.replace(`"`, `""`) + `"`
}
