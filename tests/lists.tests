// A heap with a list of boxed numbers, for other tests to use.
import livegc { Heap, Link, Paths, Root, Shape, Transition, Value }

pub const head = 0
pub const tail = 1
pub const cell_bytes = 24
pub const box_bytes = 16

pub data Lists { cons: Shape, box: Shape, spine: Paths, first_item: Paths, even_items: Paths }

pub fn Lists.new(edit heap: Heap) -> Lists {
  cons = heap.add_record("Cons", ["head", "tail"])
  even_items = heap.add_automaton([
    Transition(0, :field(cons, tail), 1),
    Transition(1, :field(cons, tail), 0),
    Transition(0, :field(cons, head), 2),
  ])

  Lists {
    cons,
    box: heap.add_record("Box", ["value"]),
    spine: heap.add_automaton([Transition(0, :field(cons, tail), 0)]).paths(),
    first_item: heap.add_automaton([Transition(0, :field(cons, head), 1)]).paths(),
    even_items: even_items.paths(),
  }
}

// Makes the list of 0 to size - 1.
pub fn Lists.make(self, edit heap: Heap, size: Int) -> Value {
  var list: Value = :nil
  for number in reverse 0..size {
    item = heap.allocate(@box, [:number(number)])
    list = :link(heap.allocate(@cons, [:link(item), list]))
  }

  list
}

pub fn cell_at(heap: Heap, root: Root, index: Int) -> Link {
  var cell = heap.follow_root(root) else panic("the list is empty")
  for _ in 0..index {
    cell = heap.follow(cell, tail) else panic("the list is too short")
  }

  cell
}

pub fn item_at(heap: Heap, root: Root, index: Int) -> Int {
  box = heap.follow(cell_at(heap, root, index), head) else panic("the item isn't boxed")
  :number(number) = heap.get(box, 0) else panic("the box doesn't hold a number")
  number
}
