// The values that a program holds outside the heap, each with the paths that it may still follow.
import ./automata { Paths }
import ./errors { Error }
import ./word

// Names a root until it's removed. Use it only with the heap that it came from.
pub type Root { index: Size, generation: Int }

pub Root is Equal

pub spec fn Root.slot_index(self) -> Int { @index }

// The generation counts the roots that have been removed from this slot. A vacant slot holds nil,
// so the collector needn't tell it from a root.
pub data Slot { bits: u64, paths: Paths, generation: Int }

// Whether the program may still use an object through this root.
pub fn Slot.is_followed(self) -> Bool { word.is_link(@bits) and @has_paths() }

// False if the root has `Paths.nothing()`, which doesn't even permit the empty path.
pub fn Slot.has_paths(self) -> Bool { @paths.states != 0 }

pub type Roots { pub slots: List<Slot>, vacant: List<Size> }

pub fn Roots.new() -> Roots { Roots { slots: [], vacant: [] } }

pub fn Roots.add(edit self, bits: u64, paths: Paths) -> Root {
  if @vacant.pop() is some(index) {
    generation = @slots[index].generation
    @slots[index] = Slot { bits, paths, generation }
    return Root { index, generation }
  }

  @slots.push(Slot { bits, paths, generation: 0 })
  Root { index: @slots.size - 1, generation: 0 }
}

// Returns the root's position in `slots`.
pub fn Roots.find(self, root: Root) -> Size fails Error {
  if @slots[root.index].generation != root.generation { fail :removed_root }
  root.index
}

pub fn Roots.remove(edit self, root: Root) fails Error {
  // A generation never comes round again.
  claim if succeeds {
    @slots[root.index].generation > (old @slots)[root.index].generation
  }

  index = @find(root)
  @slots[index] = Slot { bits: word.nil, paths: Paths.nothing(), generation: root.generation + 1 }
  @vacant.push(index)
}
