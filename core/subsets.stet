// Runs a graph deterministically, by tracking the combination of nodes that it may be at.
import bitset { BitSet }
import ./by_node { ByNode }
import ./errors { Error, max_combinations }
import ./node_set { Builder, Node, NodeSet, Pile }
import ./path_graph { Arrow, Fields, Graph }
import ./shapes { FieldId }
import ./simulation { Mask, filled_out, find_simulated }

// Numbers a set of fields that the graph treats alike, so that thousands can be tried as one.
pub type Class = Size

// The fields that the graph doesn't name, including those of shapes that are declared later.
pub const unnamed: Class = 0

// Numbers a combination, in the order that they're met.
pub type Combination = Size

// A step from some node. Steps that join the same pairs of nodes form a group.
data Exit { group: u32, to: u32 }

const any_field_group = 0

// Where each group's steps lead from some nodes, and the groups that lead anywhere. A search fills
// the same one again and again, since making it anew would take far longer than `work` allows for.
pub type Moves { targets: List<Pile> = [], groups: List<Size> = [] }

pub fn Moves.new() -> Moves { Moves {} }

// A long text can make each combination so large, or give it so many moves, that it would take
// minutes and gigabytes to count 10,000. So the work is limited too, to that of 10,000 combinations
// with 10,000 nodes or moves each. Reading an arrow or a word of a set costs 1.
const max_work = max_combinations * max_combinations * node_or_move_cost
const node_or_move_cost = 16

pub type Subsets {
  // The fields of each class, in the order of their lowest. `unnamed` lists none.
  pub readonly classes: List<List<FieldId>> = [[]],
  classes_of_group: List<List<Class>> = [[unnamed]],
  groups_of_class: List<List<Size>> = [[any_field_group]],
  exits: ByNode<Exit>,
  skips: ByNode<u32>,
  // What each node simulates, if the graph is small enough. Any two automata together are.
  pub readonly simulated: List<Mask> = [],
  // The combinations so far, by their nodes before and after any skips.
  arrivals: Map<NodeSet, Combination> = Map(),
  combinations: Map<NodeSet, ()> = Map(),
  work: Int = 0,
  // Empty between calls.
  builder: Builder,
}

pub fn Subsets.new(graph: Graph) -> Subsets {
  var groups = Map<List<Arrow>, Size>(), groups_of_field = Map<FieldId, List<Size>>()
  var exits = List<(Node, Exit)>()
  for label, arrows in graph.steps {
    if label is some(fields) {
      next_group = groups.size + 1
      group = groups.get_or_insert(arrows, next_group)
      if group == next_group { add_exits(edit exits, group, arrows) }
      for field in fields.start..fields.end { groups_of_field.get_or_insert(field, []).push(group) }
    } else {
      add_exits(edit exits, any_field_group, arrows)
    }
  }

  var subsets = Subsets {
    exits: ByNode(graph.node_count, exits),
    skips: ByNode(graph.node_count, graph.skips.map(skip => (skip.from, u32(skip.to)))),
    builder: Builder(graph.node_count),
  }

  subsets.classes_of_group.grow_by(groups.size, [])
  subsets.add_classes(groups_of_field)
  if graph.node_count <= simulation.max_nodes {
    subsets.simulated = find_simulated(subsets.step_table(graph.node_count))
  }

  subsets
}

fn add_exits(edit exits: List<(Node, Exit)>, group: Size, arrows: [Arrow]) {
  for arrow in Set.of(arrows) {
    exits.push((arrow.from, Exit { group: u32(group), to: u32(arrow.to) }))
  }
}

// Fields that are in the same groups form a class.
fn Subsets.add_classes(edit self, groups_of_field: Map<FieldId, List<Size>>) {
  var alike = Map<List<Size>, List<FieldId>>()
  for field in groups_of_field.keys().sorted() {
    alike.get_or_insert(groups_of_field[field], []).push(field)
  }

  for shared, fields in alike {
    for group in shared { @classes_of_group[group].push(@classes.size) }
    @classes.push(fields)
    @groups_of_class.push([any_field_group] + shared)
  }
}

// The classes that lead from each node to each other, after any skips.
fn Subsets.step_table(edit self, node_count: Size) -> List<List<BitSet>> {
  var moves = Moves()
  List.filled_by(node_count, from => {
    var row = List<BitSet>.filled(node_count, BitSet())
    start = @after_skips(NodeSet.of([from]))
    @find_moves(start, edit moves)
    for class in @classes_in(moves) {
      target = @target(moves, class) else panic("a class that's named leads somewhere")
      for to in target.nodes() {
        if class == unnamed { _ = row[to].add_range(0, @classes.size) } else { row[to].add(class) }
      }
    }

    row
  })
}

// The combination that the graph is in once it has got to these nodes.
pub fn Subsets.arrive(edit self, nodes: NodeSet) -> ignorable Combination fails Error {
  if @simulated.is_empty() { return @number(nodes) }
  @number(NodeSet.of_mask(filled_out(nodes.mask(), @simulated)))
}

fn Subsets.number(edit self, nodes: NodeSet) -> Combination fails Error {
  @work += node_or_move_cost + nodes.word_count()
  if @work > max_work { fail :too_complex }
  if @arrivals.get(nodes) is some(known) { return known }
  if @arrivals.size == max_combinations { fail :too_complex }

  reached = @after_skips(nodes)
  @work += reached.nodes().sum(node => node_or_move_cost + @skips.at(node).size)
  combination = @combinations.position_or_insert(reached, ())
  @arrivals[nodes] = combination
  combination
}

pub fn Subsets.count(self) -> Size { @combinations.size }

pub fn Subsets.nodes_of(self, combination: Combination) -> read NodeSet {
  @combinations.key_at(combination)
}

pub fn Subsets.find_moves(edit self, from: NodeSet, edit moves: Moves) {
  moves.targets.grow_to(@classes_of_group.size, Pile())
  for group in moves.groups { moves.targets[group].clear() }
  moves.groups.clear()

  for node in from.nodes() {
    @work += @exits.at(node).size
    for exit in @exits.at(node) {
      if moves.targets[exit.group].is_empty() { moves.groups.push(exit.group) }
      moves.targets[exit.group].add(exit.to)
    }
  }

  // A group's pile is read for each of its classes, but only the words of the result count as work.
  for group in moves.groups { @builder.compact(edit moves.targets[group]) }
}

// The classes that these moves name, in order. Any other leads where `unnamed` does.
pub fn Subsets.classes_in(self, moves: Moves) -> List<Class> {
  var classes = List<Class>()
  for group in moves.groups { classes.extend(@classes_of_group[group]) }
  classes.sort()
  classes.dedup()
  classes
}

// Where a class leads, if anywhere. A list of these for all classes might not fit in memory.
pub fn Subsets.target(edit self, moves: Moves, class: Class) -> NodeSet? {
  for group in @groups_of_class[class] { @builder.add_pile(moves.targets[group]) }
  target = @builder.finish()
  if target.word_count() == 0 { none } else { target }
}

fn Subsets.after_skips(edit self, nodes: NodeSet) -> NodeSet {
  var pending = nodes.nodes()
  @builder.add_all(nodes)
  while pending.pop() is some(node) {
    for next in @skips.at(node) {
      if @builder.add(next) { pending.push(next) }
    }
  }

  @builder.finish()
}
