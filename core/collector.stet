// A collection traces the permitted paths, mends the survivors' links, and slides them together.
part proofs/mending, proofs/measuring

import ./automata { Automata }
import ./marks { is_garbage_untouched, is_traced, is_traced_word, keeps_just_needed }
import ./outcome {
  are_new_roots, are_new_words, cut_root_count, cuts_before, is_cut, is_cut_root, is_moved_link,
  is_new_root, is_new_word, is_report_on, is_useless, is_useless_amount, needed_before,
  new_position, survives,
}
import ./reach {
  followed_link_joins_needed_objects, is_followed, is_needed, is_reachable, needed_is_reachable,
  reachable_only, root_is_needed, root_is_reachable, target_is_reachable,
}
import ./report { Amount, Report }
import ./roots { Slot }
import ./shapes { Extent, Shapes, root_field }
import ./snapshot { Snapshot, count_below, object_is_whole, target, word_has_owner }
import ./survivors { Survivors }
import ./trace { trace_paths }
import ./word { Address }
import ./worklist { Worklist }

pub fn collect(
  edit words: List<u64>,
  edit roots: [Slot],
  object_count: Size,
  shapes: Shapes,
  automata: Automata,
  owners: ProofOnly<List<Int>>,
) -> Report {
  // Passing this in would take a `proved require`, which every importer would have to prove again.
  spec before = Snapshot {
    words: old words,
    owners,
    roots: old roots,
    object_count,
    shapes,
    automata,
  }

  claim result.kept.bytes == words.size * word.bytes
  claim result.kept.bytes + result.freed.bytes == old words.size * word.bytes
  claim if before.is_valid() {
    are_new_words(before, words) and are_new_roots(before, roots)
  }

  claim if before.is_valid() { is_report_on(result, before) }

  heap: ProofOnly<Snapshot> = proof_only(before)
  survivors = trace_paths(edit words, roots, shapes, automata, heap)

  var cut_targets = List<Address>()
  mend_roots(edit roots, survivors, edit cut_targets, heap)
  mend_objects(edit words, shapes, survivors, edit cut_targets, heap)
  poisoned_links = cut_targets.size
  extra = measure_useless(edit words, shapes, survivors, cut_targets, heap)

  kept_count = survivors.count()
  size_before = words.size
  prove every at, bits in words {
    if heap.is_valid() and survives(heap, at) { is_new_word(heap, at, bits) }
  }

  survivors.slide(edit words)
  proof if heap.is_valid() { survivors_add_up(survivors, heap) }

  Report {
    kept: Amount.of_words(kept_count, words.size),
    freed: Amount.of_words(object_count - kept_count, size_before - words.size),
    extra,
    poisoned_links,
  }
}

fn mend_roots(
  edit roots: [Slot],
  survivors: Survivors,
  edit cut_targets: List<Address>,
  heap: ProofOnly<Snapshot>,
) {
  proved require roots == heap.roots and cut_targets.is_empty()
  spec was_traced = heap.is_valid() and keeps_just_needed(survivors, heap)
  claim every index, was in heap.roots {
    if was_traced { is_new_root(heap, was, roots[index]) }
  }

  claim if was_traced { lists_cuts(cut_targets, heap, 0) }

  for done, edit root in roots {
    invariant every index, was in heap.roots {
      if index >= done {
        roots[index] == was
      } else if was_traced {
        is_new_root(heap, was, roots[index])
      }
    }

    invariant cut_targets.size == heap.roots[..done].count(was => is_cut_root(was))
    invariant every was in heap.roots[..done] {
      if is_cut_root(was) { lists(cut_targets, was.bits) }
    }

    invariant if was_traced { are_reachable(cut_targets, heap) }

    if root.is_followed() {
      root.bits = moved(root.bits, survivors, heap)
    } else if word.is_link(root.bits) {
      proof root_is_reachable(heap, root)
      cut_targets.push(word.address(root.bits))
      root.bits = word.poison(root_field)
    }
  }
}

fn mend_objects(
  edit words: [u64],
  shapes: Shapes,
  survivors: Survivors,
  edit cut_targets: List<Address>,
  heap: ProofOnly<Snapshot>,
) {
  proved require identical(shapes, heap.shapes)
  spec was_traced = heap.is_valid()
    and is_traced(old words, survivors, heap)
    and lists_cuts(old cut_targets, heap, 0)
  claim if was_traced {
    is_mended(words, old words, heap, heap.size()) and lists_cuts(cut_targets, heap, heap.size())
  }

  var cursor = survivors.first()

  // These are just after the latest survivor's header, and just after its last field.
  spec var from = 0, done = 0
  while survivors.next(edit cursor, proof_only(from)) is some(address) {
    invariant survivors.is_at(cursor, from)
    invariant if was_traced {
      from <= done <= heap.size()
        and is_mended(words, old words, heap, done)
        and lists_cuts(cut_targets, heap, done)
    }

    invariant every object in 0..done {
      if was_traced and heap.is_object(object) { object < from and heap.end(object) <= done }
    }

    proof if was_traced {
      object_is_whole(heap, address)
      prove every at in done..address { not survives(heap, at) } by { word_has_owner(heap, at) }
      garbage_needs_no_mending(words, old words, cut_targets, heap, done, address)
    }

    fields = shapes.extent(words, address)
    prove if was_traced { heap.is_extent(address, fields) }
    words[address] = word.with_states(words[address], 0)
    proof if was_traced {
      prove every at in address..fields.start {
        words[at] == heap.word(at) and not heap.holds_link(at)
      }

      prove every at in address..=fields.start {
        cuts_before(heap, at) == cuts_before(heap, address)
      }
    }

    for at in fields.start..fields.end {
      invariant if was_traced {
        is_mended(words, old words, heap, at) and lists_cuts(cut_targets, heap, at)
      }

      prove if was_traced {
        survives(heap, at)
          and fields.id_at(at) == heap.field_id(at)
          and words[at] == (old words)[at]
      }

      mend_field(edit words[at], at, fields, survivors, edit cut_targets, heap)
    }

    spec from = address + 1
    spec done = fields.end
  }

  proof if was_traced {
    prove every at in done..heap.size() { not survives(heap, at) } by { word_has_owner(heap, at) }
    garbage_needs_no_mending(words, old words, cut_targets, heap, done, heap.size())
  }
}

// Points a link that was taken at its target's new address, and poisons any other. That includes
// a link whose target survives by another path, so that a wrong automaton fails every time.
inline fn mend_field(
  edit bits: u64,
  at: Size,
  fields: Extent,
  survivors: Survivors,
  edit cut_targets: List<Address>,
  heap: ProofOnly<Snapshot>,
) {
  spec was_traced = heap.is_valid()
    and keeps_just_needed(survivors, heap)
    and survives(heap, at)
    and heap.is_field(at)
    and fields.id_at(at) == heap.field_id(at)
    and is_traced_word(old bits, heap, at)
    and lists_cuts(old cut_targets, heap, at)
  claim if was_traced {
    is_new_word(heap, at, bits) and lists_cuts(cut_targets, heap, at + 1)
  }

  if word.is_taken(bits) {
    bits = moved(bits, survivors, heap)
  } else if word.is_link(bits) {
    proof if was_traced {
      needed_is_reachable(heap, heap.owner(at))
      target_is_reachable(heap, at)
    }

    cut_targets.push(word.address(bits))
    bits = word.poison(fields.field_id(at))
  }
}

fn moved(link: u64, survivors: Survivors, heap: ProofOnly<Snapshot>) -> u64 {
  claim if keeps_just_needed(survivors, heap) { is_moved_link(heap, link, result) } by {
    rank_is_new_position(survivors, heap, target(link))
  }

  word.link(survivors.new_position(word.address(link)))
}

// Measures the objects that are reachable but didn't survive. Any route to one leaves the survivors
// for the last time by a link that was just cut, so plain tracing can start at those links' targets
// and stop at any survivor. It marks an object in its header, which is about to be overwritten.
fn measure_useless(
  edit words: [u64],
  shapes: Shapes,
  survivors: Survivors,
  take cut_targets: List<Address>,
  heap: ProofOnly<Snapshot>,
) -> Amount {
  proved require identical(shapes, heap.shapes) and words.size == heap.size()
  spec was_mended = heap.is_valid()
    and keeps_just_needed(survivors, heap)
    and lists_cuts(old cut_targets, heap, heap.size())
    and is_garbage_untouched(old words, heap)
  claim if was_mended { is_useless_amount(result, heap) }

  claim if was_mended { has_only_marked_useless(words, old words, heap) }

  var pending = Worklist<Address>.of(cut_targets, 0), objects = 0, size = 0
  proof if was_mended {
    cut_links_are_the_only_loose_ends(words, pending, old cut_targets, heap)
    prove every object: Int { not is_counted(words, heap, object) } by {
      object_is_whole(heap, object)
    }
  }

  while pending.next(address => words.prefetch(address)) is some(address) {
    invariant if was_mended { has_only_marked_useless(words, old words, heap) }
    invariant if was_mended { has_no_loose_ends(words, pending, heap) }
    invariant if was_mended { is_tally(objects, size, words, heap) }
    invariant every object: Address {
      if was_mended and pending.has(object) {
        heap.is_object(object) and is_reachable(heap, object)
      }
    }

    prove if was_mended { survivors.is_kept(address) == is_needed(heap, address) }

    // The header is tested first because it has been prefetched, and the bitmap hasn't.
    if word.states(words[address]) != 0 or survivors.has(address) { continue }

    spec unmarked = words
    fields = shapes.extent(words, address)
    words[address] = word.with_states(words[address], 1)
    proof if was_mended {
      object_is_whole(heap, address)
      prove every at in address + 1..heap.end(address) { words[at] == heap.word(at) }
      prove heap.is_extent(address, fields)
      tallies_one_more(objects, size, unmarked, words, heap, address)
      prove every at in fields.start..fields.end {
        if word.is_link(words[at]) {
          heap.is_object(target(words[at])) and is_reachable(heap, target(words[at]))
        }
      } by {
        target_is_reachable(heap, at)
      }
    }

    objects += 1
    size += fields.end - address
    add_targets(edit pending, words, fields)
  }

  proof if was_mended {
    all_useless_are_counted(words, pending, heap)
    prove every object: Int { is_counted(words, heap, object) == is_useless(heap, object) }
  }

  Amount.of_words(objects, size)
}

inline fn add_targets(edit pending: Worklist<Address>, words: [u64], fields: Extent) {
  claim every object: Address {
    pending.has(object)
      == ((old pending).has(object) or has_link_to(object, words, fields.start, fields.end))
  }

  for bits in words[fields.start..fields.end] {
    if word.is_link(bits) { pending.push(word.address(bits)) }
  }
}
