// A collection traces the permitted paths, mends the survivors' links, and slides them together.
import ./automata { Automata }
import ./report { Amount, Report }
import ./roots { Slot }
import ./shapes { Shapes, root_field }
import ./snapshot { Snapshot }
import ./survivors { Survivors }
import ./trace { trace_paths }
import ./word { Address }
import ./worklist { Worklist }

pub fn collect(
  edit words: List<u64>,
  edit roots: [Slot],
  object_count: Size,
  shapes: Shapes,
  automata: Automata,
  heap: ProofOnly<Snapshot>,
) -> Report {
  proved require heap.words == words and heap.roots == roots and heap.object_count == object_count
  proved require identical(heap.shapes, shapes) and identical(heap.automata, automata)

  survivors = trace_paths(edit words, roots, shapes, automata, heap)

  var cut_targets = List<Address>()
  mend_roots(edit roots, survivors, edit cut_targets)
  mend_objects(edit words, shapes, survivors, edit cut_targets)
  poisoned_links = cut_targets.size
  extra = measure_useless(edit words, shapes, survivors, cut_targets)

  kept_count = survivors.count()
  size_before = words.size
  survivors.slide(edit words)
  Report {
    kept: Amount.of_words(kept_count, words.size),
    freed: Amount.of_words(object_count - kept_count, size_before - words.size),
    extra,
    poisoned_links,
  }
}

fn mend_roots(edit roots: [Slot], survivors: Survivors, edit cut_targets: List<Address>) {
  for edit root in roots {
    if root.is_followed() {
      root.bits = moved(root.bits, survivors)
    } else if word.is_link(root.bits) {
      cut_targets.push(word.address(root.bits))
      root.bits = word.poison(root_field)
    }
  }
}

// Points each link that was taken at its target's new address, and poisons the rest. That includes
// a link whose target survives by another path, so that a wrong automaton fails every time.
fn mend_objects(
  edit words: [u64],
  shapes: Shapes,
  survivors: Survivors,
  edit cut_targets: List<Address>,
) {
  var cursor = survivors.first()
  spec var done = 0
  while survivors.next(edit cursor, proof_only(done)) is some(address) {
    invariant survivors.is_at(cursor, done)

    spec done = address + 1
    fields = shapes.extent(words, address)
    words[address] = word.with_states(words[address], 0)
    for at in fields.start..fields.end {
      bits = words[at]
      if word.is_taken(bits) {
        words[at] = moved(bits, survivors)
      } else if word.is_link(bits) {
        cut_targets.push(word.address(bits))
        words[at] = word.poison(fields.field_id(at))
      }
    }
  }
}

fn moved(link: u64, survivors: Survivors) -> u64 {
  word.link(survivors.new_position(word.address(link)))
}

// Measures the objects that are reachable but didn't survive. Any route to one leaves the survivors
// for the last time by a link that was just cut, so plain tracing can start at those links' targets
// and stop at any survivor. It marks an object in its header, which is about to be overwritten.
fn measure_useless(
  edit words: [u64],
  shapes: Shapes,
  survivors: Survivors,
  take cut_targets: List<Address>,
) -> Amount {
  var pending = Worklist<Address>.of(cut_targets, 0), objects = 0, size = 0
  while pending.next(words, address => address) is some(address) {
    if survivors.has(address) or word.states(words[address]) != 0 { continue }
    fields = shapes.extent(words, address)
    words[address] = word.with_states(words[address], 1)
    objects += 1
    size += fields.end - address
    for bits in words[fields.start..fields.end] {
      if word.is_link(bits) { pending.push(word.address(bits)) }
    }
  }

  Amount.of_words(objects, size)
}
