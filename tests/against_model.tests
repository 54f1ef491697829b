// Runs random programs on a heap and on the model, and compares them at each collection.
import livegc { Amount, Heap, Label, Link, Paths, Root, Shape, Transition, Value }
import random { Rng }
import ./model { Cell, Model, Object, Rule, Variable, next_states }

// Kinds 0 to 2 are records with that many fields after the id, kind 3 is an array, and kind 4 is a
// record without fields. If an object has a field 0, that holds its id in the model.
const array_kind = 3
const empty_kind = 4

pub type Twins {
  rng: Rng,
  pub heap: Heap,
  shapes: List<Shape>,
  model: Model = Model {},
  // These line up with the model's objects and variables.
  links: Map<Int, Link> = Map(),
  roots: List<Root> = [],
  next_id: Int = 0,
  poisoned_links: List<Link> = [],
  // From before any of the collections so far.
  stale_links: List<Link> = [],
}

pub fn Twins.new(seed: Int) -> Twins {
  var heap = Heap()
  shapes: List<Shape> = [
    heap.add_record("Leaf", ["id"]),
    heap.add_record("Box", ["id", "item"]),
    heap.add_record("Pair", ["id", "left", "right"]),
    heap.add_array("Vector"),
    heap.add_record("Nil", []),
  ]

  Twins { rng: random.new(seed), heap, shapes }
}

fn Twins.random_value(edit self) -> (Cell, Value) {
  if @rng.chance(0.85) and @rng.choice(@links.entry_list()) is some(entry) {
    return (:link(entry.key), :link(entry.value))
  }

  if @rng.chance(0.3) and @rng.choice(@poisoned_links) is some(link) {
    return (:poisoned, :link(link))
  }

  number = Int.wrap(@rng.next()) >> 1
  if @rng.chance(0.5) { (:nil, :nil) } else { (:number(number), :number(number)) }
}

fn Twins.random_transition(edit self, states: [Int]) -> (Rule, Transition) {
  (from, to) = (states[@rng.below(states.size)], states[@rng.below(states.size)])
  kind = 1 + @rng.below(4)
  var rule = Rule { from, kind, index: none, to }, label: Label = :every_field(@shapes[kind])
  if @rng.chance(0.15) {
    rule.kind = none
    label = :anything
  } else if kind < array_kind and @rng.chance(0.8) {
    index = 1 + @rng.below(kind)
    rule.index = index
    label = :field(@shapes[kind], index)
  }

  (rule, Transition(from, label, to))
}

fn Twins.allocate(edit self) {
  (id, kind) = (@next_id, @rng.below(5))
  @next_id += 1
  var cells: List<Cell> = [:number(id)], values: List<Value> = [:number(id)]
  longest = if @rng.chance(0.1) { 150 } else { 4 }
  size = if kind == array_kind { @rng.below(longest) } else { kind }
  for _ in 0..size {
    (cell, value) = @random_value()
    cells.push(cell)
    values.push(value)
  }

  if kind == empty_kind or (kind == array_kind and @rng.chance(0.1)) {
    cells.clear()
    values.clear()
  }

  @model.objects[id] = Object { kind, cells }
  @links[id] = @heap.allocate(@shapes[kind], values)
}

fn Twins.overwrite(edit self) {
  entry = @rng.choice(@links.entry_list()) else return
  for index in 1..@model.object(entry.key).cells.size {
    (cell, value) = @random_value()
    @model.object(entry.key).cells[index] = cell
    @heap.set(entry.value, index, value)
  }
}

// Returns the same paths for the model, as rules and a start state, and for the heap. An automaton
// uses few states, so that its paths are long, but may take up a whole mask.
fn Twins.random_paths(edit self) -> (List<Rule>, Int, Paths) {
  if @rng.chance(0.05) { return ([], 0, Paths.object_only()) }
  if @rng.chance(0.05) {
    return ([Rule { from: 0, kind: none, index: none, to: 0 }], 0, Paths.everything())
  }

  states = [0, 1, @rng.below(if @rng.chance(0.3) { 32 } else { 4 })]
  both = List.filled_by(@rng.below(9), _ => @random_transition(states))
  rules = both.map(pair => pair.0)
  automaton = @heap.add_automaton(both.map(pair => pair.1))
  start = match @rng.below(8) {
    0 => @rng.below(32)
    1 => min(automaton.state_count, 31)
    2..=4 => states[@rng.below(states.size)]
    else => rules.first()?.from else 0
  }

  (rules, start, automaton.paths(start))
}

fn Twins.add_root(edit self) {
  (rules, start, paths) = @random_paths()
  for _ in 0..=@rng.below(2) {
    (cell, value) = @random_value()
    @model.variables.push(Variable { cell, rules, states: [start] })
    @roots.push(@heap.add_root(value, paths))
  }
}

fn Twins.change_root(edit self) {
  if @roots.is_empty() { return }
  at = @rng.below(@roots.size)
  match @rng.below(9) {
    0 | 1 => {
      @model.variables.remove(at)
      @heap.remove_root(@roots.remove(at))
    }
    2 => {
      @model.variables[at].states = []
      @heap.set_paths(@roots[at], Paths.nothing())
    }
    3 => {
      (cell, value) = @random_value()
      @model.variables[at].cell = cell
      @heap.set_root(@roots[at], value)
    }
    4 => {
      (rules, start, paths) = @random_paths()
      @model.variables[at] = Variable { ..@model.variables[at], rules, states: [start] }
      @heap.set_paths(@roots[at], paths)
    }
    else => @advance(at)
  }
}

fn Twins.advance(edit self, at: Int) {
  variable = @model.variables[at]
  :link(id) = variable.cell else return
  object = @model.object(id)
  if object.cells.is_empty() {
    expect @heap.advance(@roots[at], 0) fails :no_such_field(_, 0)
    return
  }

  index = @rng.below(object.cells.size)
  states = next_states(variable.rules, variable.states, object.kind, index)
  if states.is_empty() {
    expect @heap.advance(@roots[at], index) fails :not_permitted(_)
  } else {
    @model.variables[at] = Variable { ..variable, cell: object.cells[index], states }
    @heap.advance(@roots[at], index)
  }
}

fn amount(model: Model, ids: Set<Int>) -> Amount {
  objects = ids.map(id => model.object(id))
  words = objects.sum(object => 1 + Int(object.kind == array_kind) + object.cells.size)
  Amount { objects: objects.size, bytes: 8 * words }
}

pub fn Twins.collect(edit self) {
  before = copy @model
  poisoned = @model.collect()
  kept = Set.of(@model.objects.keys())
  report = @heap.collect()

  expect report.kept == amount(before, kept)
  expect report.freed == amount(before, Set.of(before.objects.keys()).difference(kept))
  expect report.extra == amount(before, before.reachable().difference(kept))
  expect report.poisoned_links == poisoned
  expect @heap.used_bytes() == report.kept.bytes

  @stale_links.extend(@links.values() + @poisoned_links)
  for link in @stale_links { expect @heap.shape_of(link) fails :stale_link }

  @compare_graphs()
  expect Set.of(@links.keys()) == kept and before.reachable().has_all(kept)

  // An object without fields has no id to show that it hasn't been merged with another.
  links = @links.values()
  for link in links { expect links.count(other => @heap.is_same(link, other)) == 1 }
}

// Walks both graphs from their roots, which also finds each survivor's new link.
fn Twins.compare_graphs(edit self) {
  @links.clear()
  @poisoned_links.clear()
  var pending = List<(Cell, Value)>()
  for at, root in @roots {
    pending.push((@model.variables[at].cell, @heap.get_root(root)))
  }

  while pending.pop() is some(pair) {
    match pair {
      (:nil, :nil) => {}
      (:number(expected), :number(found)) => expect found == expected
      (:poisoned, :link(link)) => {
        expect @heap.get(link, 0) fails :poisoned(_)
        @poisoned_links.push(link)
      }
      (:link(id), :link(link)) => if @links.get(id) is some(earlier) {
        expect @heap.is_same(earlier, link)
      } else {
        @links[id] = link
        object = @model.object(id)
        expect @heap.shape_of(link) == @shapes[object.kind]
        expect @heap.field_count(link) == object.cells.size
        for index, cell in object.cells { pending.push((cell, @heap.get(link, index))) }
      }
      else => panic("the heap holds another kind of value where the model has {pair.0}")
    }
  }
}

pub fn Twins.run(edit self, steps: Int) {
  for _ in 0..steps {
    match @rng.below(10) {
      0..=4 => @allocate()
      5..=7 => @overwrite()
      8 => @add_root()
      else => @change_root()
    }
  }
}

test "the heap agrees with the model through several collections" (seed: Int, rounds: [u8; 3]) {
  var twins = Twins(seed)
  for steps in rounds {
    twins.run(steps / 2)
    twins.collect()
  }
}

// These roots share objects, and often need more than one mask between them.
test "the heap agrees with the model when a few objects have many roots" {
  for seed in 0..200 {
    var twins = Twins(seed)
    twins.run(12)
    for _ in 0..8 { twins.add_root() }
    twins.collect()
  }
}

// Lists what a program reads on every path that `advance` lets it take, up to a depth. This doesn't
// ask the model, so it would catch a mistake that the model shares.
fn read_paths(edit heap: Heap, root: Root, depth: Int, edit seen: List<Int?>) {
  value = heap.get_root(root)
  :link(object) = value else {
    seen.push(if value is :number(number) { number } else { none })
    return
  }

  if heap.paths_of(root) == Paths.nothing() { return }
  for index in 0..min(heap.field_count(object), 4) {
    if heap.get(object, index) is :number(number) { seen.push(number) }
    if depth == 0 { continue }
    cursor = heap.add_root(value, heap.paths_of(root))
    heap.advance(cursor, index) catch :not_permitted(_) { heap.set_root(cursor, :nil) }
    read_paths(edit heap, cursor, depth - 1, edit seen)
    heap.remove_root(cursor)
  }
}

test "a program that keeps to its paths can't tell that there was a collection" (seed: Int) {
  var twins = Twins(seed), before = List<Int?>(), after = List<Int?>()
  twins.run(80)
  for root in twins.roots { read_paths(edit twins.heap, root, 4, edit before) }
  twins.heap.collect()
  for root in twins.roots { read_paths(edit twins.heap, root, 4, edit after) }
  expect after == before
}
