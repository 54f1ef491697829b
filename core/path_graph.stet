// Paths on their way to an automaton. Unlike a Machine, a graph can have any number of nodes, and
// can skip from one to another without following a field. As in a Machine, every node accepts.
import ./automata { Automata, Machine, Paths, only }
import ./node_set { Node }
import ./shapes { FieldId }

// The ids in start..end, which are one field or all of a shape's.
pub data Fields { start: FieldId, end: FieldId }

pub fn Fields.one(field: FieldId) -> Fields { Fields { start: field, end: field + 1 } }

pub data Arrow { from: Node, to: Node }

// It permits the paths from any of `starts`, and so nothing if there are none.
pub data Graph {
  node_count: Size = 0,
  starts: List<Node> = [],
  // Those under none follow any field.
  steps: Map<Fields?, List<Arrow>> = Map(),
  skips: List<Arrow> = [],
}

pub fn Graph.of(all: Automata, paths: Paths) -> Graph {
  var graph = Graph {}
  graph.starts = graph.add_paths(all, paths)
  graph
}

pub fn Graph.either(all: Automata, a: Paths, b: Paths) -> Graph {
  var graph = Graph.of(all, a)
  more = graph.add_paths(all, b)
  graph.starts.append(more)
  graph
}

// A field that's none stands for any.
pub fn Graph.through(all: Automata, fields: [FieldId?], rest: Paths) -> Graph {
  var graph = Graph.of(all, rest)
  start = graph.add_node()
  for next in replace(edit graph.starts, [start]) {
    for field in fields { graph.add_step(start, field.map(Fields.one), next) }
  }

  graph
}

pub fn Graph.add_node(edit self) -> Node {
  @node_count += 1
  @node_count - 1
}

pub fn Graph.add_step(edit self, from: Node, fields: Fields?, to: Node) {
  @steps.get_or_insert(fields, []).push(Arrow { from, to })
}

pub fn Graph.add_skip(edit self, from: Node, to: Node) { @skips.push(Arrow { from, to }) }

// Adds a node for each state, in order, and returns the first.
pub fn Graph.add_machine(edit self, machine: Machine) -> ignorable Node {
  first = @node_count
  @node_count += machine.state_count
  for edge in machine.edges {
    @add_step(first + edge.from, edge.field.map(Fields.one), first + edge.to)
  }

  first
}

// Copies in the paths' automaton, and returns the nodes where they start.
pub fn Graph.add_paths(edit self, all: Automata, paths: Paths) -> List<Node> {
  machine = all.machines[paths.automaton]
  first = @add_machine(machine)
  var starts = List<Node>()
  for state in 0..machine.state_count {
    if (paths.states & only(state)) != 0 { starts.push(first + state) }
  }

  starts
}
