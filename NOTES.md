# Notes

## Open questions
None.

## Rules that must always hold
1. Every path that a root permits reads the same values after a collection as before it.
2. An object that several roots share keeps whatever any of them may need.
3. Nothing survives that plain tracing would free, or that no permitted path reaches.
4. A link that no path can take is poisoned, and following it gives a clear error.
5. A link never leads to some other object that has taken its target's place.
6. The report says exactly how much more was freed than plain tracing would have freed.
7. A call that's refused changes nothing.
8. Paths that are read or combined permit exactly what README.md describes, never a path less or more.
9. Writing paths, in full or briefly, and reading them back changes nothing that they permit.
10. Results of reading and combining that permit the same are equal, to each other and to any such
    ready-made paths, and share one automaton. In one heap, paths that permit the same are written the same.
11. No call that reads, combines, compares or writes paths hangs or crashes. Each ends in some seconds,
    beyond the time to read through what it's given, however states are numbered or rules are ordered.
12. A field's name alone permits just what its full step does.
13. Every text that was accepted before fields could go by their own names means what it did.
14. A call on paths that has given a result within ten seconds keeps giving that result. So a slow call
    is mended by making it faster, and not by lowering the limit on work.

They suppose that links, roots, shapes and paths stay with their own heap. That isn't checked, and a
heap has no size limit. The owner has settled both as stated limits.

## Other rules
- "Plain tracing" is of the heap as it is now. An object that was freed early counts once, in the
  report of the collection that freed it.
- An object that a path reaches keeps its shape and all of its numbers and nils. Only links are poisoned.
- A link that no path takes is poisoned even if its target survives by another path.
- A root with `Paths.nothing()` has its own link poisoned, but keeps a number.
- Comparing two links by `is_same` counts as following both.
- Writing over a poisoned link makes the field usable again.
- Between collections, only `advance` holds a program to its paths. `get` and `follow` don't.
- An automaton can't single out one item of an array. `:field` on an array's shape is refused.
- `:every_field` on a record without fields permits nothing, but its states count in `state_count`.
- A start state that no transition mentions keeps just the root's own object.
- Shapes and automata last as long as their heap. Adding the same transitions again, in any order,
  takes no more room.
- A removed root's slot is reused but never released, so a collection takes some time for each root
  that the heap held at its peak.
- `nothing` is special only as the whole text. Elsewhere it's a name like any other.
- A rule's name that ends an alternative outside brackets means the rule, even if a field has that
  name too. Anywhere else, or in quotes, it means the field.
- A field's name alone is a step even if its record's name is declared twice. Such paths can't be written.
- A name alone that fits nothing is an `:unknown_rule` where a rule's name could stand, and otherwise
  an `:unknown_field`. A rule's name that's out of place, and that no field has, is malformed.
- A `;` after the last rule is malformed. `**` means the same as `*`.
- `Cons.head Unit.?` permits `Cons.head` even if Unit has no fields, since a program may stop anywhere.
- A call is also too complex once it has done the work of 10,000 combinations with 10,000 states or
  moves each, which takes a few seconds. Only paths with many thousands of steps can get there.
- White space is ASCII's, and may also stand around a step's dot.
- A rule that the result never uses is still checked.
- A shape's name that's declared twice is ambiguous, even if only one of the two has the field.
- `through` and `after` refuse the labels that a transition would, even when they're given nothing.
- A missed path has a bare `?` only for a field of a shape that's yet to be declared. Its names may be
  ambiguous.
