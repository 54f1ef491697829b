// Makes random paths in every way that there is, and compares them with the model.
import livegc { Heap, Label, Paths, Root, Shape, Transition }
import random { Rng }
import ./model { Rule }
import ./path_model { Alternative, Field, Item, Recipe, Step }

// Kind 2 is an array, and kind 3 has no fields. Kind 4 is only declared once the paths are made.
const shape_names: List<Text> = ["Cons", "Box", "Vec", "Unit"]

const fields =
  [(0, 0), (0, 1), (1, 0), (2, 0), (4, 0)].map(((kind, index)) => Field { kind, index })

// Most of these can mean something else too: texts have the rules r0 to r2, and written ones s0 on.
const field_names: List<Text> = ["0", "r0", "r1", "s0", "s1", "nothing", "Cons"]

// `names` has the field names of the first two kinds. Box's may be one of Cons's.
type Maker { rng: Rng, heap: Heap, shapes: List<Shape>, names: List<List<Text>> }

fn Maker.new(seed: Int) -> Maker {
  var heap = Heap(), rng = random.new(seed), pool = copy field_names
  rng.shuffle(edit pool)
  (head, tail, value) = (pool[0], pool[1], pool[rng.below(5)])
  shapes: List<Shape> = [
    heap.add_record("Cons", [head, tail]),
    heap.add_record("Box", [value]),
    heap.add_array("Vec"),
    heap.add_record("Unit", []),
  ]

  Maker { rng, heap, shapes, names: [[head, tail], [value]] }
}

fn Maker.full_text(self, field: Field) -> Text {
  match field.kind {
    0 | 1 => "{shape_names[field.kind]}.{@names[field.kind][field.index]}"
    2 => "Vec.?"
    else => "?"
  }
}

// The field's name, if no other field has it.
fn Maker.own_name(self, field: Field) -> Text? {
  name = (try @names.get(field.kind))[field.index]
  if @names.count(names => names.has(name)) == 1 { name } else { none }
}

fn Maker.step(edit self) -> Step {
  match @rng.below(8) {
    0 => Step { kind: none, index: none }
    1 | 2 => Step { kind: @rng.below(4), index: none }
    3 => Step { kind: 1, index: 0 }
    else => Step { kind: 0, index: @rng.below(2) }
  }
}

fn Maker.label(self, step: Step) -> Label {
  kind = step.kind else return :anything
  if step.index is some(index) { :field(@shapes[kind], index) } else { :every_field(@shapes[kind]) }
}

fn Maker.items(edit self, depth: Int) -> List<Item> {
  List.filled_by(@rng.below(4), _ => {
    item: Item = if depth > 0 and @rng.chance(0.3) {
      :group(List.filled_by(1 + @rng.below(3), _ => @items(depth - 1)))
    } else {
      :step(@step())
    }

    if @rng.chance(0.3) { Item.repeated(item) } else { item }
  })
}

fn Maker.sequence_text(edit self, items: [Item]) -> Text {
  if items.is_empty() { "()" } else { items.map(item => @item_text(item)).join(" ") }
}

fn Maker.item_text(edit self, item: Item) -> Text {
  match item {
    :step(Step { kind: some(kind), index: some(index) }) => @field_text(Field { kind, index })
    :step(Step { kind: some(kind), .. }) => "{shape_names[kind]}.?"
    :step(_) => "?"
    :group(alternatives) => "({alternatives.map(items => @sequence_text(items)).join("|")})"
    :repeated(body) => "{@item_text(body)}*"
  }
}

// Any of the ways to spell the field.
fn Maker.field_text(edit self, field: Field) -> Text {
  name = @own_name(field) else return @full_text(field)
  match @rng.below(4) {
    0 => @full_text(field)
    1 => "\"{name}\""
    else => name
  }
}

fn Maker.alternative_text(edit self, alternative: Alternative, rule_count: Int) -> Text {
  var words = alternative.items.map(item => @item_text(item))
  if alternative.next_rule is some(rule) { return "{words.join(" ")} r{rule}" }
  last = words.pop() else return "()"
  is_rule = List.filled_by(rule_count, rule => "r{rule}").has(last)
  words.push(if is_rule { "\"{last}\"" } else { last })
  words.join(" ")
}

fn Maker.from_text(edit self) -> (Recipe, Paths) {
  count = 1 + @rng.below(3)
  var rules = List<List<Alternative>>(), texts = List<Text>()
  for rule in 0..count {
    alternatives = List.filled_by(1 + @rng.below(2), _ => {
      next_rule: Int? = if @rng.chance(0.5) { @rng.below(count) } else { none }
      Alternative { items: @items(2), next_rule }
    })

    spelled = alternatives.map(alternative => @alternative_text(alternative, count))
    texts.push("r{rule} = {spelled.join(" | ")}")
    rules.push(alternatives)
  }

  // A long text takes another route through the package.
  if @rng.chance(0.3) { texts.insert(1, "unused = {"?".repeat(64)}") }
  (:text(rules), @heap.read_paths(texts.join("; ")))
}

fn Maker.numbered(edit self) -> (Recipe, Paths) {
  states = [0, 1, 2, @rng.below(32)]
  var rules = List<Rule>(), transitions = List<Transition>()
  for _ in 0..@rng.below(12) {
    (from, step, to) = (states[@rng.below(4)], @step(), states[@rng.below(4)])
    rules.push(Rule { from, kind: step.kind, index: step.index, to })
    transitions.push(Transition(from, @label(step), to))
  }

  start = states[@rng.below(4)]
  (recipe, paths) = (Recipe.numbered(rules, [start]), @heap.add_automaton(transitions).paths(start))
  field = fields[@rng.below(4)]
  var walker = Walker(self)
  if @rng.chance(0.5) and walker.advance(paths, field) is some(rest) {
    return (:after(Step { kind: field.kind, index: field.index }, recipe), rest)
  }

  (recipe, paths)
}

fn Maker.make(edit self, depth: Int) -> (Recipe, Paths) {
  if depth == 0 or @rng.chance(0.3) {
    return if @rng.chance(0.6) { @from_text() } else { @numbered() }
  }

  (recipe, paths) = @make(depth - 1)
  step = @step()
  label = @label(step)
  match @rng.below(4) {
    0 => (:through(step, recipe), @heap.through(label, paths))
    1 => (:after(step, recipe), @heap.after(label, paths))
    else => {
      other = @make(depth - 1)
      (:either(recipe, other.0), @heap.either(paths, other.1))
    }
  }
}

// Draws again if the paths are too large. Other tests check where that limit lies.
fn Maker.sample(edit self) -> (Recipe, Paths) {
  @make(2) catch :too_large { @sample() }
}

// Finds what paths permit as a program would, by advancing a root.
type Walker { heap: Heap, shapes: List<Shape>, root: Root }

fn Walker.new(maker: Maker) -> Walker {
  var heap = copy maker.heap
  shapes = maker.shapes + [heap.add_record("Later", ["0"])]
  root = heap.add_root(:nil, Paths.nothing())
  Walker { heap, shapes, root }
}

fn Walker.advance(edit self, paths: Paths, field: Field) -> Paths? {
  object = @heap.allocate_filled(@shapes[field.kind], if field.kind == 0 { 2 } else { 1 }, :nil)
  @heap.set_root(@root, :link(object))
  @heap.set_paths(@root, paths)
  @heap.advance(@root, field.index) catch :not_permitted(_) { return none }
  @heap.paths_of(@root)
}

// Every path of up to four steps.
const short_paths = paths_up_to(4)

fn paths_up_to(length: Int) -> List<List<Field>> {
  var paths: List<List<Field>> = [[]]
  if length == 0 { return paths }
  for path in paths_up_to(length - 1) { paths.extend(fields.map(field => path + [field])) }
  paths
}

// Tries every path of four steps, and goes on from each at random.
fn compare_from(path: [Field], rest: Paths, recipe: Recipe, edit walker: Walker, edit rng: Rng) {
  for field in fields {
    (longer, next) = (path + [field], walker.advance(rest, field))
    expect (next is not none) == recipe.permits(longer, fields)
    if next is some(paths) and (longer.size < 4 or rng.chance(0.1)) {
      compare_from(longer, paths, recipe, edit walker, edit rng)
    }
  }
}

test "paths that are read or combined permit just what the model does" (seed: Int) {
  var maker = Maker(seed)
  (recipe, paths) = maker.sample()
  expect (paths != Paths.nothing()) == recipe.permits([], fields)
  var walker = Walker(maker)
  compare_from([], paths, recipe, edit walker, edit maker.rng)
}

test "covers gives a shortest path that the model misses" (seed: Int) {
  var maker = Maker(seed)
  ((wide, wide_paths), (narrow, narrow_paths)) = (maker.sample(), maker.sample())
  var shorter = copy short_paths
  if maker.heap.covers(wide_paths, narrow_paths) is :missed(text) {
    steps = text.words().filter(step => step != "()")
    field_texts = fields.map(field => maker.full_text(field))
    missed = steps.map(step => fields[field_texts.find(step) else panic("{step} isn't a field")])
    expect narrow.permits(missed, fields) and not wide.permits(missed, fields)
    shorter.retain(path => path.size < missed.size)
  }

  expect shorter.all(path => not narrow.permits(path, fields) or wide.permits(path, fields))
}

test "paths that permit the same are equal, and are written the same" (seed: Int) {
  var maker = Maker(seed)
  (a, b) = (maker.sample().1, maker.sample().1)
  edit heap = maker.heap
  back = heap.read_paths(heap.write_paths(a))
  expect heap.covers(a, back) == :covered and heap.covers(back, a) == :covered
  expect back == heap.either(a, Paths.nothing())

  both = heap.either(a, b) catch :too_large { return }
  is_covered = heap.covers(a, b) == :covered
  expect both == heap.either(b, back)
  expect (both == back) == is_covered
  expect (heap.write_paths(both) == heap.write_paths(a)) == is_covered
}

test "brief text is the full text less some records' names, and reads back the same" (seed: Int) {
  var maker = Maker(seed)
  paths = maker.sample().1
  (full, brief) = (maker.heap.write_paths(paths), maker.heap.write_paths_briefly(paths))
  expect maker.heap.read_paths(brief) == maker.heap.either(paths, Paths.nothing())

  words = full.replace(";", " ;").words().map(word => copy word)
  rules = full.split(';').filter_map(rule => rule.words().first())
  expected = List.filled_by(words.size, at => {
    field = fields.first_where(field => maker.full_text(field) == words[at]) else return words[at]
    name = maker.own_name(field) else return words[at]
    is_last = at == words.size - 1 or words[at + 1] is "|" | ";"
    if is_last and rules.has(name) { "\"{name}\"" } else { name }
  })

  expect brief == expected.join(" ").replace(" ;", ";")
}
