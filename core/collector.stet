// A collection traces the permitted paths, mends the survivors' links, and slides them together.
import ./automata { Automata }
import ./roots { Slot }
import ./shapes { Shapes, root_field }
import ./survivors { Survivors }
import ./trace { trace_paths }
import ./word

pub fn collect(edit words: List<u64>, edit roots: [Slot], shapes: Shapes, automata: Automata) {
  survivors = trace_paths(edit words, roots, shapes, automata)
  mend_roots(edit roots, survivors)
  mend_objects(edit words, shapes, survivors)
  survivors.slide(edit words)
}

fn mend_roots(edit roots: [Slot], survivors: Survivors) {
  for edit root in roots {
    if root.is_followed() {
      root.bits = moved(root.bits, survivors)
    } else if word.is_link(root.bits) {
      root.bits = word.poison(root_field)
    }
  }
}

// Points each link that was taken at its target's new address, and poisons the rest. That includes
// a link whose target survives by another path, so that a wrong automaton fails every time.
fn mend_objects(edit words: [u64], shapes: Shapes, survivors: Survivors) {
  var next: Size = 0
  while survivors.next_from(next) is some(address) {
    fields = shapes.extent(words, address)
    words[address] = word.with_states(words[address], 0)
    for at in fields.start..fields.end {
      bits = words[at]
      if word.is_taken(bits) {
        words[at] = moved(bits, survivors)
      } else if word.is_link(bits) {
        words[at] = word.poison(fields.field_id(at))
      }
    }

    next = fields.end
  }
}

fn moved(link: u64, survivors: Survivors) -> u64 {
  word.link(survivors.new_position(word.address(link)))
}
