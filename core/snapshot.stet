// A heap at one moment, as the claims see it. None of this is compiled.
import ./automata { Automata }
import ./roots { Slot }
import ./shapes { Extent, Layout, Shapes }
import ./word

// For each word, `owners` has the address of the object that it's a part of.
pub spec data Snapshot {
  words: List<u64>,
  owners: List<Int>,
  roots: List<Slot>,
  object_count: Int,
  shapes: Shapes,
  automata: Automata,
}

pub spec fn Snapshot.size(self) -> Int { @words.size }

pub spec fn Snapshot.word(self, at: Int) -> u64 { @words.get(at) else 0 }

pub spec fn Snapshot.owner(self, at: Int) -> Int { @owners.get(at) else -1 }

pub spec fn Snapshot.is_object(self, at: Int) -> Bool { 0 <= at < @size() and @owner(at) == at }

pub spec fn Snapshot.layout(self, object: Int) -> Layout {
  @shapes.layouts.get(word.shape(@word(object)))
    else Layout { first_field: 0, field_ids: 0, is_array: false }
}

// An object's fields are the words in start..end.
pub spec fn Snapshot.start(self, object: Int) -> Int {
  if @layout(object).is_array { object + 2 } else { object + 1 }
}

pub spec fn Snapshot.end(self, object: Int) -> Int {
  layout = @layout(object)
  @start(object) + if layout.is_array { Int(@word(object + 1)) } else { layout.field_ids }
}

pub spec fn Snapshot.is_extent(self, object: Int, fields: Extent) -> Bool {
  fields.start == @start(object) and fields.end == @end(object) and fields.layout == @layout(object)
}

pub spec fn Snapshot.is_field(self, at: Int) -> Bool {
  0 <= at < @size() and at >= @start(@owner(at))
}

pub spec fn Snapshot.field_id(self, at: Int) -> Int {
  layout = @layout(@owner(at))
  layout.first_field + if layout.is_array { 0 } else { at - @start(@owner(at)) }
}

pub spec fn Snapshot.holds_link(self, at: Int) -> Bool { @is_field(at) and word.is_link(@word(at)) }

// The address in a link.
pub spec fn target(link: u64) -> Int { Int(link >> 3) }

// What a field or a root may hold between collections.
pub spec fn Snapshot.is_value(self, bits: u64) -> Bool {
  if word.is_link(bits) {
    not word.is_taken(bits) and @is_object(target(bits))
  } else if word.is_poison(bits) {
    target(bits) < @shapes.field_names.size
  } else {
    word.is_number(bits) or bits == word.nil
  }
}

// What the collector takes for granted, and what every call has to leave true.
pub spec fn Snapshot.is_valid(self) -> Bool {
  @has_whole_objects()
    and @has_valid_fields()
    and @has_valid_roots()
    and @object_count == @objects_before(@size())
}

// The words are a row of objects, with no gap or overlap, each of a known shape and with no states.
pub spec fn Snapshot.has_whole_objects(self) -> Bool {
  opaque

  @owners.size == @size()
    and (every at in 0..@size() {
      @is_object(@owner(at)) and @owner(at) <= at < @end(@owner(at))
    })
    and every object in 0..@size() {
      if @is_object(object) { @is_whole(object) }
    }
}

pub spec fn Snapshot.is_whole(self, object: Int) -> Bool {
  word.shape(@word(object)) < @shapes.layouts.size
    and word.states(@word(object)) == 0
    and @end(object) <= @size()
    and every at in object..@end(object) { @owner(at) == object }
}

pub spec fn Snapshot.has_valid_fields(self) -> Bool {
  every at in 0..@size() {
    if @is_field(at) { @is_value(@word(at)) }
  }
}

pub spec fn Snapshot.has_valid_roots(self) -> Bool {
  every root in @roots { @is_value(root.bits) and @automata.has_paths(root.paths) }
}

pub spec fn Snapshot.objects_before(self, end: Int) -> Int {
  count_below(end, at => @is_object(at))
}

// How many of the numbers in 0..end pass a test.
pub spec fn count_below(end: Int, test: fn(Int) -> Bool) -> Int { range_list(0, end).count(test) }

pub proof fn object_is_whole(heap: Snapshot, object: Int) {
  require heap.has_whole_objects(), heap.is_object(object)
  claim heap.is_whole(object)
  claim every at: Int {
    (heap.owner(at) == object) == (object <= at < heap.end(object))
  }
}

pub proof fn word_has_owner(heap: Snapshot, at: Int) {
  require heap.has_whole_objects(), 0 <= at < heap.size()
  claim heap.is_object(heap.owner(at)) and heap.owner(at) <= at < heap.end(heap.owner(at))
  claim if heap.is_field(at) { 0 <= heap.field_id(at) < heap.shapes.field_names.size }
}

// A heap stays valid if its fields and roots are given valid values, and it gains shapes or
// automata.
pub proof fn stays_valid(before: Snapshot, after: Snapshot) {
  require before.is_valid(),
    after.size() == before.size(),
    after.object_count == before.object_count
  require after.owners == before.owners, after.has_valid_roots()
  require before.shapes.layouts.is_prefix_of(after.shapes.layouts)
  require every at in 0..before.size() {
    if before.is_field(at) {
      after.is_value(after.word(at))
    } else {
      after.word(at) == before.word(at)
    }
  }

  claim after.is_valid()

  prove every object in 0..before.size() {
    if before.is_object(object) {
      after.start(object) == before.start(object)
        and after.end(object) == before.end(object)
        and after.is_whole(object)
    }
  } by {
    object_is_whole(before, object)
  }
}

// It also stays valid if an object is added at its end.
pub proof fn grows_valid(before: Snapshot, after: Snapshot) {
  spec added = before.size()

  require before.is_valid(), after.size() > added, after.owners.size == after.size()
  require before.words.is_prefix_of(after.words), before.owners.is_prefix_of(after.owners)
  require identical(after, Snapshot {
    ..before,
    words: after.words,
    owners: after.owners,
    object_count: before.object_count + 1,
  })

  require after.is_whole(added), after.end(added) == after.size()
  require every at in after.start(added)..after.size() { before.is_value(after.word(at)) }

  claim after.is_valid()

  prove every object in 0..added {
    if before.is_object(object) {
      after.start(object) == before.start(object)
        and after.end(object) == before.end(object)
        and after.is_whole(object)
    }
  } by {
    object_is_whole(before, object)
  }

  prove every end in 0..=added { after.objects_before(end) == before.objects_before(end) }
  prove every end in added + 1..=after.size() {
    after.objects_before(end) == before.object_count + 1
  }
}
