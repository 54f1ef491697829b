// Whether some paths permit all that others do, by a breadth-first search of both at once.
import ./automata { Automata, Paths }
import ./errors { Error }
import ./node_set { NodeSet }
import ./path_graph { Graph }
import ./shapes { FieldId, Shapes, root_field }
import ./simulation { Mask }
import ./subsets { Class, Combination, Moves, Subsets, unnamed }
import ./writing { step_text }

// A missed path is as short as any, and is for a person to read, as in "Cons.tail Cons.head".
pub type Coverage = covered | missed(path: Text)

// A path, as the visit that it goes on from and its last step.
data Trail { visit: Size, class: Class }

// Where a path leads in each automaton. `narrow` leaves out the nodes that `wide` simulates, and
// those that an earlier visit has compared with it.
data Visit { wide: Combination, narrow: NodeSet, trail: Trail? }

pub fn coverage(all: Automata, wide: Paths, narrow: Paths, known: Shapes) -> Coverage fails Error {
  var graph = Graph {}
  wide_starts = graph.add_paths(all, wide)
  narrow_starts = graph.add_paths(all, narrow)
  if narrow_starts.is_empty() { return :covered }
  if wide_starts.is_empty() { return :missed("()") }

  var subsets = Subsets(graph)
  missed =
    search(edit subsets, NodeSet.of(wide_starts), NodeSet.of(narrow_starts)) else return :covered
  spare = unnamed_field(subsets, known)
  fields = missed.map(class => subsets.classes[class].first() else spare)
  :missed(fields.map(field => step_text(field, :full, known)).join(" "))
}

fn search(edit subsets: Subsets, wide: NodeSet, narrow: NodeSet) -> List<Class>? fails Error {
  var visits: List<Visit> = [Visit { wide: subsets.arrive(wide), narrow, trail: none }]
  var compared = Map<Combination, Mask>(), at = 0
  var wide_moves = Moves(), narrow_moves = Moves()

  // The unnamed class comes last, since it may have no field that a person could look up.
  every_class = List<Class>.filled_by(subsets.classes.size - 1, index => index + 1) + [unnamed]
  while at < visits.size {
    subsets.find_moves(subsets.nodes_of(visits[at].wide), edit wide_moves)
    subsets.find_moves(visits[at].narrow, edit narrow_moves)
    classes = subsets.classes_in(narrow_moves)
    for class in if classes.has(unnamed) { every_class } else { classes } {
      trail = Trail { visit: at, class }
      needed = subsets.target(narrow_moves, class) else continue
      offered = subsets.target(wide_moves, class) else return steps_of(trail, visits)
      next = subsets.arrive(offered)
      edit seen = compared.get_or_insert_by(next, () => subsets.nodes_of(next).mask())
      fresh = needed.mask() & ~seen
      seen |= fresh
      if fresh != 0 {
        visits.push(Visit { wide: next, narrow: NodeSet.of_mask(fresh), trail })
      }
    }

    at += 1
  }

  none
}

fn steps_of(last: Trail, visits: [Visit]) -> List<Class> {
  var classes = List<Class>(), rest: Trail? = last
  while rest is some(trail) {
    classes.push(trail.class)
    rest = visits[trail.visit].trail
  }

  classes.reversed()
}

fn unnamed_field(subsets: Subsets, known: Shapes) -> FieldId? {
  named = Set.of(subsets.classes.flat_map(fields => fields))
  for field in root_field + 1..known.field_names.size {
    if not named.has(field) { return field }
  }

  none
}
