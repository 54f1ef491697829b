# Notes

## Open questions
- **Should a link, root, shape or paths from another heap be refused?** For now they aren't, and the
  rules below suppose that each stays with its own heap. That matters to a runtime with several
  heaps, or one that goes back to a copy. With no error, a foreign link reads or overwrites some other
  object, foreign paths free what's needed, and removing a foreign root can put two roots in one
  slot. A later collection may panic. To refuse them, `Heap.new` could draw a random identity, but
  every importer would have to grant `Random`, or it could take one from its caller. Either changes
  how a heap is made, and neither tells a heap from its copy.
- **Should a heap have a size limit?** For now it has none, so `allocate_filled` with a huge size
  panics for lack of memory. A limit would make that an `Error` that a runtime could pass on.
- **Is loading a poisoned link the same as following it?** Decided: no. `length(append(a, b))` copies
  every head and looks at none, so a poisoned link can be loaded and stored. Any use of the object
  behind it fails.
- **How small is a "small" automaton?** Decided: up to 32 states, so that an object's mask fits in its
  header. A larger one is refused. A heap can have any number of automata.
- **What is "plain reachability" after an earlier collection?** Decided: plain tracing of the heap as
  it is now. An object that was freed early counts once, in the report of the collection that freed it.

## Rules that must always hold
1. Every path that a root permits reads the same values after a collection as before it.
2. An object that several roots share keeps whatever any of them may need.
3. Nothing survives that plain tracing would free, or that no permitted path reaches.
4. A link that no path can take is poisoned, and following it gives a clear error.
5. A link never leads to some other object that has taken its target's place.
6. The report says exactly how much more was freed than plain tracing would have freed.
7. A call that's refused changes nothing.

## Other rules
- An object that a path reaches keeps its shape and all of its numbers and nils. Only links are poisoned.
- A link that no path takes is poisoned even if its target survives by another path.
- A root with `Paths.nothing()` has its own link poisoned, but keeps a number.
- Comparing two links by `is_same` counts as following both.
- Writing over a poisoned link makes the field usable again.
- Between collections, only `advance` holds a program to its paths. `get` and `follow` don't.
- An automaton can't single out one item of an array. `:field` on an array's shape is refused.
- `:every_field` on a record without fields permits nothing, but its states count in `state_count`.
- A start state that no transition mentions keeps just the root's own object.
- Shapes and automata last as long as their heap. Adding the same transitions again, in any order,
  takes no more room.
- A removed root's slot is reused but never released, so a collection takes some time for each root
  that the heap held at its peak.
