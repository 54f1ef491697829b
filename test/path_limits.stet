// No call on paths may hang or crash, however long or tangled they are.
import livegc { Error, Heap, Transition }
import ../timed/limits { run_within }

const tangled = "Cons.?* Cons.head {"Cons.? ".repeat(25)} Box.value"

fn main() {
  small = heap_with(2_000)
  read_within(1s, "25 steps after a head", small, tangled, :too_complex)
  read_within(1s, "a wide choice", small, "{choice(2_000, at => "R{at}.a")}*", none)
  read_within(
    1s,
    "both at once",
    small,
    "{choice(2_000, at => "R{at}.a|Cons.?")}* {tangled}",
    :too_complex,
  )
  use_a_wide_choice()
  use_many_names_alone()

  // Each of these takes a few seconds at most. Without a limit on work, some would take minutes.
  large = heap_with(100_000)
  rules = List.filled_by(100_000, at => "r{at} = r{(at + 1) % 100_000} | Cons.tail r{at}")
  read_within(30s, "a long ring of rules", large, rules.join(";"), none)
  read_within(30s, "many stars", large, "?" + "*".repeat(1_000_000), none)
  read_within(30s, "many brackets", large, "(".repeat(1_000_000), :too_complex)
  read_within(30s, "many steps", large, "Wide.? ".repeat(1_000_000), :too_complex)
  read_within(30s, "large combinations", large, "(?|())".repeat(300_000), :too_complex)
  steps = List.filled_by(100_000, at => "Wide.{at} Wide.?")
  read_within(30s, "many moves", large, "Wide.?* {steps.join(" ")}", :too_complex)
  read_within(30s, "many names alone", large, "tail ".repeat(1_000_000), :too_complex)
  read_within(30s, "a common name", large, "a", :bad_text(0, :ambiguous_name("a")))
}

// It has this many small records, and one with this many fields.
fn heap_with(count: Size) -> Heap {
  var heap = Heap()
  _ = (heap.add_record("Cons", ["head", "tail"]), heap.add_record("Box", ["value"]))
  for at in 0..count { _ = heap.add_record("R{at}", ["a", "b"]) }
  names = List.filled_by(count, at => "{at}")
  _ = heap.add_record("Wide", names.map(name => name[..]))
  heap
}

fn choice(count: Size, alternative: fn(Int) -> Text) -> Text {
  "({List.filled_by(count, at => alternative(at)).join("|")})"
}

fn read_within(time: Duration, name: Str, heap: Heap, text: Str, expected: Error?) {
  found = run_within(time, name, () => refusal(heap, text))
  if found != expected { panic("{name}: reading didn't end as expected") }
}

fn refusal(take heap: Heap, text: Str) -> Error? {
  _ = heap.read_paths(text) catch error { return error }
  none
}

fn use_a_wide_choice() {
  var heap = Heap()
  records = List.filled_by(100_000, at => heap.add_record("R{at}", ["a", "b"]))
  one_state = heap.add_automaton(records.map(record => Transition(0, :field(record, 0), 0))).paths()
  results = [
    heap.read_paths("{choice(100_000, at => "R{at}.a")}*"),
    heap.read_paths(heap.write_paths(one_state)),
    heap.either(one_state, heap.through(:field(records[0], 0), one_state)),
    heap.after(:anything, one_state),
  ]

  if not results.all(paths => paths == one_state and heap.covers(paths, one_state) == :covered) {
    panic("a wide choice should have one state")
  }
}

fn use_many_names_alone() {
  var heap = heap_with(0)
  for at in 0..20_000 { _ = heap.add_record("R{at}", ["f{at}"]) }
  text = "{choice(20_000, at => "f{at}")}*"
  read_within(1s, "a wide choice of names alone", heap, text, none)
  paths = heap.read_paths(text)
  if paths != heap.read_paths("{choice(20_000, at => "R{at}.f{at}")}*") {
    panic("names alone should mean what their full steps do")
  }

  written = run_within(1s, "writing briefly", () => {
    heap.write_paths_briefly(paths) catch error { "{error}" }
  })

  if written != "s0 = {List.filled_by(20_000, at => "f{at} s0").join(" | ")}" {
    panic("each field should be written by its name alone")
  }
}
