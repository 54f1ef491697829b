// The calls that work on paths themselves. Each takes any of the heap's paths, however they were
// made. Results that permit the same are equal, and share one automaton.
part of livegc

// Turns text such as "Cons.tail* Cons.head" into paths. README.md has the notation.
pub fn Heap.read_paths(edit self, text: Str) -> Paths fails Error {
  claim if succeeds { @has_gained(result, old self) } else { identical(self, old self) }

  @add_graph(read_graph(text, @shapes))
}

// Returns text that reads back as the same paths, in any heap that declares the same shapes.
pub fn Heap.write_paths(self, paths: Paths) -> Text fails Error {
  write_graph(Graph.of(@automata, paths), :full, @shapes)
}

// The same, but a field goes by its name alone if no other field has it. That's for people to read.
// `write_paths` is better for saving, since a later shape may take the same field name, and in
// another heap the name may be another record's field.
pub fn Heap.write_paths_briefly(self, paths: Paths) -> Text fails Error {
  write_graph(Graph.of(@automata, paths), :brief, @shapes)
}

// Permits just what `a` or `b` does.
pub fn Heap.either(edit self, a: Paths, b: Paths) -> Paths fails Error {
  claim if succeeds { @has_gained(result, old self) } else { identical(self, old self) }

  @add_graph(Graph.either(@automata, a, b))
}

// Permits the object itself, and each of the label's fields followed by each of the paths in
// `rest`.
pub fn Heap.through(edit self, label: Label, rest: Paths) -> Paths fails Error {
  claim if succeeds { @has_gained(result, old self) } else { identical(self, old self) }

  @add_graph(Graph.through(@automata, automata.fields_of(label, @shapes), rest))
}

// Permits what's left of the paths that begin with one of the label's fields, if any does.
pub fn Heap.after(edit self, label: Label, paths: Paths) -> Paths fails Error {
  claim if succeeds { @has_gained(result, old self) } else { identical(self, old self) }

  @add_graph(Graph.of(@automata, @automata.after_label(paths, label, @shapes)))
}

// Whether `wide` permits all that `narrow` does, and if not, a shortest path that it misses.
pub fn Heap.covers(self, wide: Paths, narrow: Paths) -> Coverage fails Error {
  covering.coverage(@automata, wide, narrow, @shapes)
}

fn Heap.add_graph(edit self, graph: Graph) -> Paths fails Error {
  claim if succeeds { @has_gained(result, old self) } else { identical(self, old self) }

  paths = @automata.add_machine(smallest_machine(graph))
  proof if (old self).is_valid() { stays_valid((old self).snapshot(), @snapshot()) }
  paths
}

// The heap owns the paths and is still valid, and nothing but its automata has changed.
spec fn Heap.has_gained(self, paths: Paths, earlier: Heap) -> Bool {
  @owns_paths(paths)
    and (@is_valid() or not earlier.is_valid())
    and identical(self, Heap { ..earlier, automata: @automata })
}
