// A heap whose collector follows only the field paths that a program may still read, and so frees
// objects that are reachable but useless.

pub module

part laws, paths

import ./core/automata { Automata, permits }
import ./core/collector
import ./core/covering
import ./core/errors
import ./core/moving
import ./core/outcome { is_collected, is_report_on }
import ./core/path_graph { Graph }
import ./core/reach
import ./core/reading { read_graph }
import ./core/report
import ./core/roots { Roots }
import ./core/shapes { Shapes }
import ./core/smallest { smallest_machine }
import ./core/snapshot { Snapshot, grows_valid, stays_valid }
import ./core/walking
import ./core/well_formed
import ./core/word { Address, max_states }
import ./core/writing { write_graph }

pub type Amount = report.Amount
pub type Automaton = automata.Automaton
pub type Coverage = covering.Coverage
pub type Error = errors.Error
pub type Label = automata.Label
pub type Number = word.Number
pub type Paths = automata.Paths
pub type Report = report.Report
pub type Root = roots.Root
pub type Shape = shapes.Shape
pub type State = automata.State
pub type StateCount = automata.StateCount
pub type TextProblem = errors.TextProblem
pub type Transition = automata.Transition

// What a field or a root holds.
pub type Value = nil | number(Number) | link(Link)

// Refers to an object until the next collection. Use it only with the heap that it came from.
//
// A poisoned link is still a Link, so a loop over a list can't mistake it for the list's end. It
// can be loaded and stored, but a call that needs its object fails with :poisoned.
pub type Link { bits: u64, collections: Int }

pub type Heap {
  words: List<u64>,
  // For each word, the address of its object. It takes no memory.
  owners: ProofOnly<List<Int>>,
  shapes: Shapes,
  automata: Automata,
  roots: Roots,
  // Includes the objects that a collection would free.
  pub readonly object_count: Size,
  pub readonly collections: Int,
}
  // Only a collection makes links stale, and nothing makes them fresh again.
  claim every method except [collect] { @collections == old @collections }
  claim every pub method { @owns_all_of(old self) }
  // A shape or an automaton never changes its meaning.
  claim every method {
    (old @shapes.layouts).is_prefix_of(@shapes.layouts)
      and (old @automata.machines).is_prefix_of(@automata.machines)
  }

pub fn Heap.new() -> Heap {
  claim result.is_valid()

  Heap {
    words: [],
    owners: proof_only([]),
    shapes: Shapes(),
    automata: Automata(),
    roots: Roots(),
    object_count: 0,
    collections: 0,
  }
}

// The bytes that all the objects take, including those that a collection would free.
pub fn Heap.used_bytes(self) -> Int { @words.size * word.bytes }

// Declares a kind of object with these fields, numbered from 0. The names are for paths as text,
// and for error messages.
pub fn Heap.add_record(edit self, name: Str, fields: [Str]) -> Shape {
  claim if (old self).is_valid() { @is_valid() } by {
    stays_valid((old self).snapshot(), @snapshot())
  }

  @shapes.add_record(name, fields)
}

// Declares a kind of object that can have any number of fields.
pub fn Heap.add_array(edit self, name: Str) -> Shape {
  claim if (old self).is_valid() { @is_valid() } by {
    stays_valid((old self).snapshot(), @snapshot())
  }

  @shapes.add_array(name)
}

// Declares a state machine for roots to use. Its states can be numbered from 0 to 31. Low numbers
// are faster, since more automata then fit in one trace. It lasts as long as the heap does.
pub fn Heap.add_automaton(edit self, transitions: [Transition]) -> Automaton fails Error {
  claim if succeeds {
    every from: Int, field: Int, to: Int {
      @automata.allows(result.machine_id(), from, field, to)
        == permits(transitions, @shapes, from, field, to)
    }
  }

  claim if succeeds {
    every start: State { @owns_paths(result.paths(start)) }
  }

  claim if (old self).is_valid() { @is_valid() } by {
    stays_valid((old self).snapshot(), @snapshot())
  }

  claim if fails { identical(self, old self) }

  @automata.add(transitions, @shapes)
}

// Makes an object. This never starts a collection, so every link stays valid.
pub fn Heap.allocate(edit self, shape: Shape, fields: [Value]) -> Link fails Error {
  claim if succeeds
      and (old self).is_valid()
      and (every value in fields { (old self).owns_value(value) }) {
    @is_valid() and @owns(result)
  } by {
    grows_valid((old self).snapshot(), @snapshot())
  }

  claim if succeeds { @has_added(result, shape, fields.size, old self) }
  claim every index, value in fields {
    if succeeds and (old self).owns_value(value) { @holds(result, index, value) }
  }

  claim succeeds
    == (@shapes.fits(shape, fields.size) and every value in fields { @can_store(value) })
  claim if fails { identical(self, old self) }

  @check_field_count(shape, fields.size)
  for value in fields { @check_fresh(value) }

  object = @start_object(shape, fields.size)
  for value in fields { @words.push(encode(value)) }
  object
}

// Makes an object whose `size` fields all hold `value`.
pub fn Heap.allocate_filled(edit self, shape: Shape, size: Size, value: Value) -> Link fails Error {
  claim if succeeds and (old self).is_valid() and (old self).owns_value(value) {
    @is_valid() and @owns(result)
  } by {
    grows_valid((old self).snapshot(), @snapshot())
  }

  claim if succeeds { @has_added(result, shape, size, old self) }
  claim every index in 0..size {
    if succeeds and (old self).owns_value(value) { @holds(result, index, value) }
  }

  claim succeeds == (@shapes.fits(shape, size) and @can_store(value))
  claim if fails { identical(self, old self) }

  @check_field_count(shape, size)
  @check_fresh(value)

  object = @start_object(shape, size)
  @words.grow_by(size, encode(value))
  object
}

// Loads a field. If it holds a poisoned link, that's returned, and fails when it's followed.
pub fn Heap.get(self, object: Link, index: Int) -> Value fails Error {
  claim if succeeds and @is_valid() and @owns(object) { @owns_value(result) }
  claim if @is_old(object) { fails :stale_link } else if object.is_poisoned() { fails :poisoned(_) }

  @decode(@words[@position(object, index)])
}

// Returns the object that a field links to, or none if the field holds nil or a number.
pub fn Heap.follow(self, object: Link, index: Int) -> Link? fails Error {
  claim if succeeds and @is_valid() and @owns(object) and result is some(target) { @owns(target) }
  claim if @is_old(object) { fails :stale_link } else if object.is_poisoned() { fails :poisoned(_) }
  claim if @get(object, index) returns :link(link) and link.is_poisoned() { fails :poisoned(_) }
  claim if succeeds and result is some(target) { not target.is_poisoned() }
  claim if @get(object, index) returns value and not is_poison(value) {
    succeeds and is_target_of(result, value)
  }

  @target(@get(object, index))
}

pub fn Heap.set(edit self, object: Link, index: Int, value: Value) fails Error {
  claim if (old self).is_valid() and (old self).owns(object) and (old self).owns_value(value) {
    @is_valid()
  } by {
    stays_valid((old self).snapshot(), @snapshot())
  }

  // It writes the field that it's given, and no other.
  claim if succeeds
      and (old self).is_valid()
      and (old self).owns(object)
      and (old self).owns_value(value) {
    @holds(object, index, value)
  }

  claim identical(self, Heap { ..old self, words: @words }) and @words.size == old @words.size
  claim every at, was in old @words {
    @words[at] == was or at == (old self).snapshot().start(snapshot.target(object.bits)) + index
  }

  claim succeeds == ((old self).get(object, index) succeeds and @can_store(value))
  claim if @is_old(object) { fails :stale_link } else if object.is_poisoned() { fails :poisoned(_) }
  claim if fails { identical(self, old self) }

  at = @position(object, index)
  @check_fresh(value)
  @words[at] = encode(value)
}

pub fn Heap.shape_of(self, object: Link) -> Shape fails Error {
  claim if @is_old(object) { fails :stale_link } else if object.is_poisoned() { fails :poisoned(_) }

  shapes.shape_in(@words[@address(object)])
}

pub fn Heap.field_count(self, object: Link) -> Size fails Error {
  claim if @is_old(object) { fails :stale_link } else if object.is_poisoned() { fails :poisoned(_) }

  fields = @shapes.extent(@words, @address(object))
  fields.end - fields.start
}

// Whether two links lead to one object. That counts as following both, since a poisoned link no
// longer knows where it led.
pub fn Heap.is_same(self, a: Link, b: Link) -> Bool fails Error {
  claim if succeeds {
    result == (snapshot.target(a.bits) == snapshot.target(b.bits))
  }

  claim if @is_old(a) { fails :stale_link } else if a.is_poisoned() { fails :poisoned(_) }
  claim if not @is_old(a) and not a.is_poisoned() {
    if @is_old(b) {
      fails :stale_link
    } else if b.is_poisoned() {
      fails :poisoned(_)
    } else {
      succeeds
    }
  }

  @address(a) == @address(b)
}

pub fn Link.is_poisoned(self) -> Bool { word.is_poison(@bits) }

// Holds a value across collections, along with whatever `paths` can reach from it.
pub fn Heap.add_root(edit self, value: Value, paths: Paths) -> Root fails Error {
  claim if succeeds {
    @changes_only(result, old self) and @paths_of(result) == paths
  }

  claim if succeeds and (old self).owns_value(value) { identical(@get_root(result), value) }
  claim if (old self).is_valid() and (old self).owns_value(value) and (old self).owns_paths(paths) {
    @is_valid()
  } by {
    stays_valid((old self).snapshot(), @snapshot())
  }

  claim if value is :link(link) and @is_old(link) { fails }
  claim if fails { identical(self, old self) }

  @check_fresh(value)
  @roots.add(encode(value), paths)
}

pub fn Heap.remove_root(edit self, root: Root) fails Error {
  claim @changes_only(root, old self)
  claim if succeeds {
    @get_root(root) fails :removed_root and @roots.slots[root.slot_index()].bits == word.nil
  }

  claim if (old self).is_valid() { @is_valid() } by {
    stays_valid((old self).snapshot(), @snapshot())
  }

  claim if fails { identical(self, old self) }

  @roots.remove(root)
}

// Returns a root's value. After a collection, this is where fresh links come from.
pub fn Heap.get_root(self, root: Root) -> Value fails Error {
  claim if succeeds and @is_valid() { @owns_value(result) }

  @decode(@roots.slots[@roots.find(root)].bits)
}

// Returns the object that a root links to, or none if it holds nil or a number.
pub fn Heap.follow_root(self, root: Root) -> Link? fails Error {
  claim if succeeds and @is_valid() and result is some(target) { @owns(target) }
  claim if @get_root(root) returns :link(link) and link.is_poisoned() { fails :poisoned(_) }
  claim if succeeds and result is some(target) { not target.is_poisoned() }
  claim if @get_root(root) returns value and not is_poison(value) {
    succeeds and is_target_of(result, value)
  }

  @target(@get_root(root))
}

// Gives a root another value. Its paths stay as they are.
pub fn Heap.set_root(edit self, root: Root, value: Value) fails Error {
  claim @changes_only(root, old self)
  claim if succeeds { @paths_of(root) == (old self).paths_of(root) }
  claim if succeeds and (old self).owns_value(value) { identical(@get_root(root), value) }
  claim if (old self).is_valid() and (old self).owns_value(value) { @is_valid() } by {
    stays_valid((old self).snapshot(), @snapshot())
  }

  claim if value is :link(link) and @is_old(link) { fails }
  claim if fails { identical(self, old self) }

  at = @roots.find(root)
  @check_fresh(value)
  @roots.slots[at].bits = encode(value)
}

pub fn Heap.paths_of(self, root: Root) -> Paths fails Error {
  claim if succeeds and @is_valid() { @owns_paths(result) }

  @roots.slots[@roots.find(root)].paths
}

// Says what may be followed from a root from now on. Wider paths don't bring back what was freed.
pub fn Heap.set_paths(edit self, root: Root, paths: Paths) fails Error {
  claim @changes_only(root, old self)
  claim if succeeds {
    @paths_of(root) == paths and identical(@get_root(root), (old self).get_root(root))
  }

  claim if (old self).is_valid() and (old self).owns_paths(paths) { @is_valid() } by {
    stays_valid((old self).snapshot(), @snapshot())
  }

  claim if fails { identical(self, old self) }

  at = @roots.find(root)
  @roots.slots[at].paths = paths
}

// Replaces a root's object by one of its fields, and steps the root's automaton along that field.
pub fn Heap.advance(edit self, root: Root, index: Int) fails Error {
  claim @changes_only(root, old self)
  claim if succeeds {
    (old self).follow_root(root) is some(object)
      and identical(@get_root(root), (old self).get(object, index))
  }

  // It succeeds just if the automaton has a transition on that field, and takes all that it has.
  claim if (old self).follow_root(root) returns some(object)
      and (old self).get(object, index) succeeds {
    was = (old self).paths_of(root)
    layout = (old self).snapshot().layout(snapshot.target(object.bits))
    field = layout.first_field + if layout.is_array { 0 } else { index }
    every to in 0..max_states {
      @automata.may_lead(was, field, to) == (succeeds and @paths_of(root).is_in(to))
    }
  }

  claim if succeeds {
    not @paths_of(root).is_empty()
      and @paths_of(root).machine_id() == (old self).paths_of(root).machine_id()
  }

  claim if (old self).is_valid() { @is_valid() } by {
    stays_valid((old self).snapshot(), @snapshot())
  }

  claim if fails { identical(self, old self) }

  object = @follow_root(root) else fail :not_an_object
  at = @position(object, index)
  field = @shapes.extent(@words, @address(object)).field_id(at)
  rest =
    @automata.after(@paths_of(root), field) else fail :not_permitted(@shapes.field_names[field])

  edit slot = @roots.slots[@roots.find(root)]
  slot.bits = @words[at]
  slot.paths = rest
}

// Frees every object that no root's paths can reach, and poisons every link that none can take.
// The survivors move, so each Link from before this call is stale.
pub fn Heap.collect(edit self) -> ignorable Report {
  claim @collections == old @collections + 1
  claim result.kept.bytes == @used_bytes()
  claim result.kept.bytes + result.freed.bytes == (old self).used_bytes()

  // It keeps, frees and poisons just what core/outcome.stet says, and reports that exactly.
  claim if (old self).is_valid() { is_collected((old self).snapshot(), @snapshot()) }
  claim if (old self).is_valid() { is_report_on(result, (old self).snapshot()) }
  claim if (old self).is_valid() { @is_valid() }

  // Nothing survives that plain tracing would free.
  claim if (old self).is_valid() {
    outcome.keeps_only_reachable((old self).snapshot(), @snapshot())
  } by {
    moving.survivors_were_reachable((old self).snapshot(), @snapshot())
  }

  tested claim if (old self).is_well_formed() {
    @is_well_formed() and result.extra.bytes <= result.freed.bytes
  }

  spec before = @snapshot()
  @collections += 1
  done =
    collector.collect(edit @words, edit @roots.slots, @object_count, @shapes, @automata, @owners)
  @object_count = done.kept.objects
  @owners = proof_only(moving.new_owners(before))
  proof if before.is_valid() { moving.collected_heap_is_valid(before, @snapshot()) }
  done
}

// Gives up the room that collections have freed, which is otherwise kept for new objects.
pub fn Heap.release_unused_memory(edit self) {
  claim identical(self, old self)

  @words.shrink_to_fit()
}

fn Heap.target(self, value: Value) -> Link? fails Error {
  :link(link) = value else return none
  _ = @address(link)
  link
}

spec fn Heap.snapshot(self) -> Snapshot {
  Snapshot {
    words: @words,
    owners: @owners,
    roots: @roots.slots,
    object_count: @object_count,
    shapes: @shapes,
    automata: @automata,
  }
}

// A new heap is valid, and it stays so as long as it's only given links and paths that it owns.
pub spec fn Heap.is_valid(self) -> Bool { @snapshot().is_valid() }

// Whether a link could have come from this heap. Each one that does is owned from then on.
pub spec fn Heap.owns(self, link: Link) -> Bool {
  link.collections < @collections
    or (link.collections == @collections
      and (word.is_link(link.bits) or link.is_poisoned())
      and @snapshot().is_value(link.bits))
}

pub spec fn Heap.owns_value(self, value: Value) -> Bool {
  if value is :link(link) { @owns(link) } else { true }
}

pub spec fn Heap.owns_paths(self, paths: Paths) -> Bool { @automata.has_paths(paths) }

pub spec fn Heap.owns_all_of(self, earlier: Heap) -> Bool {
  (every link: Link {
    if earlier.owns(link) { @owns(link) }
  })
    and every paths: Paths {
      if earlier.owns_paths(paths) { @owns_paths(paths) }
    }
}

spec fn Heap.changes_only(self, root: Root, earlier: Heap) -> Bool {
  identical(self, Heap { ..earlier, roots: @roots }) and every index, slot in earlier.roots.slots {
    index == root.slot_index() or @roots.slots.get(index) == slot
  }
}

fn Heap.is_well_formed(self) -> Bool {
  well_formed.is_well_formed(@words, @roots.slots, @object_count, @shapes)
}

fn Heap.is_stale(self, link: Link) -> Bool { link.collections != @collections }

// The claims' own word for a stale link, so that they don't share a slip in `is_stale`.
spec fn Heap.is_old(self, link: Link) -> Bool { link.collections != @collections }

spec fn Heap.can_store(self, value: Value) -> Bool {
  if value is :link(link) { not @is_old(link) } else { true }
}

spec fn Heap.holds(self, object: Link, index: Int, value: Value) -> Bool {
  @get(object, index) returns found and identical(found, value)
}

// The object is a new one with this shape and size, and the earlier objects are as they were.
spec fn Heap.has_added(self, object: Link, shape: Shape, size: Int, earlier: Heap) -> Bool {
  earlier.words.is_prefix_of(@words)
    and snapshot.target(object.bits) == earlier.words.size
    and @shape_of(object) returns found
    and found == shape
    and @field_count(object) returns count
    and count == size
}

spec fn is_poison(value: Value) -> Bool { value is :link(link) and link.is_poisoned() }

spec fn is_target_of(found: Link?, value: Value) -> Bool {
  if found is some(link) { identical(value, :link(link)) } else { value is not :link(_) }
}

// Every use of a link's object comes through here.
fn Heap.address(self, link: Link) -> Address fails Error {
  if @is_stale(link) { fail :stale_link }
  if link.is_poisoned() { fail :poisoned(@shapes.field_names[word.origin(link.bits)]) }
  word.address(link.bits)
}

fn Heap.position(self, object: Link, index: Int) -> Size fails Error {
  fields = @shapes.extent(@words, @address(object))
  if not 0 <= index < fields.end - fields.start {
    fail :no_such_field(@shapes.name(@shape_of(object)), index)
  }

  fields.start + index
}

fn Heap.check_fresh(self, value: Value) fails Error {
  if value is :link(link) and @is_stale(link) { fail :stale_link }
}

fn Heap.check_field_count(self, shape: Shape, count: Size) fails Error {
  layout = @shapes.layout(shape)
  if not layout.is_array and count != layout.field_ids {
    fail :wrong_field_count(@shapes.name(shape), layout.field_ids, count)
  }
}

// Writes what comes before an object's fields. The caller has to add them next.
fn Heap.start_object(edit self, shape: Shape, size: Size) -> Link {
  spec start = @words.size
  object = Link { bits: word.link(@words.size), collections: @collections }
  @words.push(shapes.header_for(shape))
  if @shapes.layout(shape).is_array { @words.push(u64(size)) }
  @owners = proof_only(@owners + range_list(start, @words.size + size).map(_ => start))
  @object_count += 1
  object
}

fn encode(value: Value) -> u64 {
  match value {
    :nil => word.nil
    :number(number) => word.of_number(number)
    :link(link) => link.bits
  }
}

fn Heap.decode(self, bits: u64) -> Value {
  if word.is_number(bits) { return :number(word.number(bits)) }
  if bits == word.nil { :nil } else { :link(Link { bits, collections: @collections }) }
}
