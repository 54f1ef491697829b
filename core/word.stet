// How the heap's 64-bit words are laid out. A field's low bits say what it holds:
//
//   number  | 63-bit signed number   |1|
//   nil     | 0                    |000|
//   link    | address              |010|
//   taken   | address              |110|   a link that a path takes, only during a collection
//   poison  | origin               |100|
//
// An object starts with a header. Its states are all clear, except during a collection:
//
//   header  | states (32) | shape (32) |

// One bit of a word tells numbers from links, which leaves 63.
pub type Number = Int where -(1 << 62) <= it < 1 << 62

// The position of an object's header among the heap's words.
pub type Address = Size

// A set of automaton states, with a bit for each.
pub type States = u32

pub spec fn has_state(set: States, state: Int) -> Bool { has_bit32(set, state) }

pub const max_states = 32
pub const bytes = 8
pub const nil: u64 = 0

const link_tag: u64 = 0b010
const taken_tag: u64 = 0b110
const poison_tag: u64 = 0b100

pub fn is_number(word: u64) -> Bool { (word & 1) == 1 }

// True of a link whether or not it has been taken.
pub fn is_link(word: u64) -> Bool { (word & 0b11) == link_tag }

pub fn is_taken(word: u64) -> Bool { (word & 0b111) == taken_tag }

pub fn is_poison(word: u64) -> Bool { (word & 0b111) == poison_tag }

// No word can be read as two kinds of value.
claim every word: u64 {
  Int(word == nil) + Int(is_number(word)) + Int(is_link(word)) + Int(is_poison(word)) <= 1
}

pub fn of_number(value: Number) -> u64 {
  claim is_number(result) and number(result) == value

  (u64.wrap(value) <<% 1) | 1
}

pub fn number(word: u64) -> Number { Int.wrap(word) >> 1 }

pub fn link(target: Address) -> u64 {
  claim is_link(result) and not is_taken(result) and address(result) == target

  (u64(target) << 3) | link_tag
}

pub fn taken(word: u64) -> u64 {
  claim if is_link(word) {
    is_link(result) and is_taken(result) and result >> 3 == word >> 3
  }

  word | taken_tag
}

pub fn address(word: u64) -> Address { Int(word >> 3) }

// A poisoned link remembers where it was cut, so that an error can say so wherever it's copied to.
pub fn poison(cut_at: Size) -> u64 {
  claim is_poison(result) and origin(result) == cut_at

  (u64(cut_at) << 3) | poison_tag
}

pub fn origin(word: u64) -> Size { Int(word >> 3) }

pub fn header(shape_id: u32) -> u64 {
  claim shape(result) == shape_id and states(result) == 0

  u64(shape_id)
}

pub fn with_states(word: u64, seen: States) -> u64 {
  claim shape(result) == shape(word) and states(result) == seen

  (u64(seen) << 32) | u64(shape(word))
}

pub fn shape(word: u64) -> u32 { u32.wrap(word) }

pub fn states(word: u64) -> States { u32(word >> 32) }

expect number(of_number(-1)) == -1
expect not is_link(poison(5)) and not is_poison(taken(link(5)))
