import livegc { Amount, Heap, Paths, Transition }
import ./lists { Lists, item_at }

// The heap of Lists, with a record without fields and an array too.
pub fn sample_heap() -> (Heap, Lists) {
  var heap = Heap()
  lists = Lists(edit heap)
  _ = (heap.add_record("Unit", []), heap.add_array("Vec"))
  (heap, lists)
}

fn read_alone(text: Str) -> Paths {
  var heap = sample_heap().0
  heap.read_paths(text)
}

fn are_equal(a: Str, b: Str) -> Bool {
  var heap = sample_heap().0
  heap.read_paths(a) == heap.read_paths(b)
}

test read_alone {
  "?*"                  => Paths.everything()
  "?* Cons.head"        => Paths.everything()
  "()"                  => Paths.object_only()
  "( )* (())"           => Paths.object_only()
  "Unit.? Cons.head"    => Paths.object_only()
  "a = b; b = a"        => Paths.object_only()
  "nothing = ? nothing" => Paths.everything()
  "nothing"             => Paths.nothing()
  " nothing\n"          => Paths.nothing()
}

test are_equal {
  "Cons.tail*", "(Cons.tail Cons.tail)*"                             => true
  "Cons.tail*", "\tCons . tail\r\n* * "                              => true
  "Cons.tail*", "a = Cons.tail a"                                    => true
  "Cons.tail*", "Cons=Cons.tail Cons;unused=?"                       => true
  "Cons.head* Box.value | Vec.?", "0 = Cons.head* _ | Vec.?; _ = Box.value" => true
  "Cons.?", "Cons.tail|Cons.head"                                    => true
  "Cons.head Unit.?", "Cons.head"                                    => true
  "Vec.???Box.value", "Vec.? ? ? Box.?"                              => true
  "Cons.head Cons.tail* | Vec.?", "(Cons.head (Cons.tail*)) | Vec.?" => true
  "Cons.head Cons.tail*", "(Cons.head Cons.tail)*"                   => false
  "Cons.head* | Cons.tail*", "Cons.head* Cons.tail*"                 => false
  "?", "Cons.? | Box.? | Vec.?"                                      => false
}

test "rules that keep every other item free the rest" {
  var (heap, lists) = sample_heap()
  paths = heap.read_paths("even = Cons.head | Cons.tail odd; odd = Cons.tail even")
  expect paths == heap.read_paths("(Cons.tail Cons.tail)* Cons.head")
  expect_even_items_kept(edit heap, lists, paths)
}

pub fn expect_even_items_kept(edit heap: Heap, lists: Lists, paths: Paths) {
  root = heap.add_root(lists.make(edit heap, 1000), paths)
  report = heap.collect()
  expect report.kept.objects == 1500 and report.poisoned_links == 500
  expect report.freed == Amount { objects: 500, bytes: 8000 } and report.extra == report.freed
  expect item_at(heap, root, 0) == 0
  expect item_at(heap, root, 1) fails :poisoned("Cons.head")
}

test "text agrees with hand-numbered and combined paths" {
  var (heap, lists) = sample_heap()
  expect heap.read_paths("Cons.tail* | Cons.head") == heap.either(lists.first_item, lists.spine)
  expect heap.read_paths("Cons.tail (Cons.tail Cons.tail)* Cons.head")
    == heap.after(:every_field(lists.cons), lists.even_items)
  value = heap.read_paths("Box.value")
  expect heap.read_paths("Cons.head Box.value") == heap.through(:field(lists.cons, 0), value)
}

test "only ? follows the fields of a shape that's declared later" {
  var (heap, lists) = sample_heap()
  (text, kept) = each(("?", 3), ("Cons.? | Box.? | Vec.?", 1))
  paths = heap.read_paths(text)
  pair = heap.add_record("Pair", ["left", "right"])
  (left, right) = (heap.allocate(lists.box, [:nil]), heap.allocate(lists.box, [:nil]))
  _ = heap.add_root(:link(heap.allocate(pair, [:link(left), :link(right)])), paths)
  expect heap.collect().kept.objects == kept
  expect heap.read_paths(text) == paths
}

test "a name in quotes can be anything" {
  var heap = Heap()
  (shape, field, text) = each(
    ("::", "the rest", `"::"."the rest"*`),
    (`"`, `a"é"`, `""""."a""é"""*`),
    ("", "?", `""."?"*`),
    ("nothing", "0", "nothing.0*"),
    ("A.b", "c", `"A.b"."c"*`),
  )

  _ = heap.add_record("A", ["b.c"])
  record = heap.add_record(shape, ["first", field])
  expect heap.read_paths(text) == heap.add_automaton([Transition(0, :field(record, 1), 0)]).paths()
}

test "malformed text is refused, at the byte where it goes wrong" {
  (text, expected) = each(
    ("", 0),
    ("Cons.tail |", 11),
    ("| Cons.tail", 0),
    ("(Cons.tail", 10),
    ("(Cons.tail | )", 13),
    ("Cons.tail )", 10),
    ("* Cons.tail", 0),
    ("Cons. *", 6),
    (`Cons."tail""`, 5),
    ("? é", 2),
    ("a = a Cons.tail", 6),
    ("a = (Cons.tail a)", 15),
    ("a = ? a*", 7),
    ("a = ; b = ?", 4),
    ("a = ?;", 6),
    ("a = ?; b ?", 9),
    ("a = ? b = ?", 8),
    ("?; a = ?", 1),
    (`"head" = ?`, 7),
  )

  expect read_alone(text) fails :bad_text(at, :malformed(_)) and at == expected
}

test "a step has to name a record's field, or all of a shape's" {
  expect read_alone("Cons.next") fails :bad_text(5, :unknown_field("Cons.next"))
  expect read_alone("Box.head") fails :bad_text(4, :unknown_field("Box.head"))
  expect read_alone("Tree.?") fails :bad_text(0, :unknown_shape("Tree"))
  expect read_alone("Vec.0") fails :bad_text(4, :array_item("Vec"))
  expect read_alone("?* Tree.?") fails error
    and "{error}" == "can't read the paths at byte 3: no shape is named Tree"
}

test "a rule has to be defined just once" {
  expect read_alone("a = Cons.tail b") fails :bad_text(14, :unknown_rule("b"))
  expect read_alone("a = ?; unused = b") fails :bad_text(16, :unknown_rule("b"))
  expect read_alone("? | nothing") fails :bad_text(4, :unknown_rule("nothing"))
  expect read_alone("a = (); a = ?") fails :bad_text(8, :rule_defined_twice("a"))
}

test "a name that fits two shapes, or two fields of its record, is refused" {
  var heap = sample_heap().0
  _ = (heap.add_record("Box", ["other"]), heap.add_record("Twin", ["x", "y", "x"]))
  expect heap.read_paths(each("Box.value", "Box.?")) fails :bad_text(0, :ambiguous_name("Box"))
  expect heap.read_paths("Twin.x") fails :bad_text(5, :ambiguous_name("Twin.x"))
  expect heap.read_paths("Twin.y Twin.?") succeeds
}

test "text is too large if its smallest automaton has over 32 states" {
  expect read_alone("Cons.tail ".repeat(31)) succeeds
  expect read_alone("Cons.tail ".repeat(32)) fails :too_large
  expect are_equal("Cons.tail ".repeat(40) + "| Cons.tail*", "Cons.tail*")
  expect read_alone(box_after_head(3)) succeeds
  expect read_alone(box_after_head(4)) fails :too_large
}

// This has to remember which of the last `gap` + 1 steps were heads.
fn box_after_head(gap: Size) -> Text { "Cons.?* Cons.head {"Cons.? ".repeat(gap)} Box.value" }

test "text is too complex only past 10,000 combinations or 100 brackets" {
  expect read_alone(box_after_head(25)) fails :too_complex
  expect read_alone("?".repeat(9_999)) fails :too_large
  expect read_alone("?".repeat(10_000)) fails :too_complex
  expect read_alone("(".repeat(100) + "?" + ")*".repeat(100)) == Paths.everything()
  expect read_alone("(".repeat(101) + "?" + ")*".repeat(101)) fails :too_complex
}
