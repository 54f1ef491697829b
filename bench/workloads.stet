// Large heaps that are hard on a collector in different ways.
import livegc { Heap, Link, Paths, Shape, Transition, Value }
import random

pub type Workload =
  | counted_list
  | whole_list
  | only_garbage
  | tree_without_values
  | wide_array
  | shuffled_graph
  | shuffled_useless_graph
  | many_automata

// The objects that a collection should keep, and those that it should free beyond plain tracing.
pub data Expected { kept: Int, extra: Int }

const head = 0
const tail = 1

// Fills a heap with about 2 * size objects.
pub fn build(edit heap: Heap, workload: Workload, size: Size) -> Expected {
  cons = heap.add_record("Cons", ["head", "tail"])
  box = heap.add_record("Box", ["value"])
  match workload {
    :counted_list => {
      spine = heap.add_automaton([Transition(0, :field(cons, tail), 0)])
      _ = heap.add_root(make_list(edit heap, cons, box, size), spine.paths())
      Expected { kept: size, extra: size }
    }
    :whole_list => {
      _ = heap.add_root(make_list(edit heap, cons, box, size), Paths.everything())
      Expected { kept: 2 * size, extra: 0 }
    }
    :only_garbage => {
      _ = make_list(edit heap, cons, box, size)
      Expected { kept: 0, extra: 0 }
    }
    :tree_without_values => {
      node = heap.add_record("Node", ["left", "value", "right"])
      branches = heap.add_automaton([0, 2].map(index => Transition(0, :field(node, index), 0)))
      _ = heap.add_root(make_tree(edit heap, node, box, size), branches.paths())
      Expected { kept: size, extra: size }
    }
    :wide_array => {
      array = heap.allocate_filled(heap.add_array("Vector"), size, :nil)
      for index in 0..size { heap.set(array, index, make_list(edit heap, cons, box, 1)) }
      one_step = heap.add_automaton([Transition(0, :anything, 1)])
      _ = heap.add_root(:link(array), one_step.paths())
      Expected { kept: size + 1, extra: size }
    }
    :shuffled_graph => {
      _ = heap.add_root(make_graph(edit heap, cons, 2 * size), Paths.everything())
      Expected { kept: 2 * size, extra: 0 }
    }
    :shuffled_useless_graph => {
      _ = heap.add_root(make_graph(edit heap, cons, 2 * size), Paths.nothing())
      Expected { kept: 0, extra: 2 * size }
    }
    :many_automata => {
      // Each list of 100 has an automaton of its own, which differs by a shape that's never used.
      for _ in 0..size / 100 {
        unused = Transition(0, :every_field(heap.add_array("Unused")), 1)
        spine = heap.add_automaton([Transition(0, :field(cons, tail), 0), unused])
        _ = heap.add_root(make_list(edit heap, cons, box, 100), spine.paths())
      }

      Expected { kept: size / 100 * 100, extra: size / 100 * 100 }
    }
  }
}

fn make_list(edit heap: Heap, cons: Shape, box: Shape, size: Size) -> Value {
  var list: Value = :nil
  for number in 0..size {
    item = heap.allocate(box, [:number(number)])
    list = :link(heap.allocate(cons, [:link(item), list]))
  }

  list
}

fn make_tree(edit heap: Heap, node: Shape, box: Shape, size: Size) -> Value {
  claim terminates

  if size == 0 { return :nil }

  // allow(deep-input): each level halves the size.
  left = make_tree(edit heap, node, box, size / 2)
  right = make_tree(edit heap, node, box, size - 1 - size / 2)
  value = heap.allocate(box, [:number(size)])
  :link(heap.allocate(node, [left, :link(value), right]))
}

// The tails join all the cells in a random order, and each head leads anywhere.
fn make_graph(edit heap: Heap, cons: Shape, size: Size) -> Value {
  var rng = random.new(1)
  var cells = List<Link>.filled_by(size, _ => heap.allocate(cons, [:nil, :nil]))
  rng.shuffle(edit cells)
  for index, cell in cells {
    heap.set(cell, head, :link(cells[rng.below(size)]))
    heap.set(cell, tail, :link(cells[(index + 1) % size]))
  }

  :link(cells[0])
}
