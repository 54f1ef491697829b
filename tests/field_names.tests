// Reading a field by its name alone.
import livegc { Heap, Paths }
import ./reading { expect_even_items_kept, sample_heap }

fn named_heap() -> Heap {
  var heap = sample_heap().0
  _ = heap.add_record("::", ["the rest", "nothing"])
  _ = heap.add_record("Twin", ["x", "x"])
  heap
}

fn read_named(text: Str) -> Paths {
  var heap = named_heap()
  heap.read_paths(text)
}

fn expect_same(text: Str, in_full: Str) {
  var heap = named_heap()
  expect heap.read_paths(text) == heap.read_paths(in_full)
}

test "names alone keep every other item" {
  var (heap, lists) = sample_heap()
  paths = heap.read_paths(
    each("(tail tail)* head", `(Cons.tail tail)* "head"`, "even = head | tail odd; odd = tail even")
  )

  expect paths == heap.read_paths("(Cons.tail Cons.tail)* Cons.head")
  expect_even_items_kept(edit heap, lists, paths)
}

test "a name alone means what its full step does" {
  expect_same("tail", "Cons.tail")
  expect_same("Vec.? head ?", "Vec.? Cons.head ?")
  expect_same("(head | tail)* value", "Cons.?* Box.value")
  expect_same(`"the rest"*`, `"::"."the rest"*`)
  expect_same(`tail"head"Box . value`, "Cons.tail Cons.head Box.value")
}

test "a rule's name that ends an alternative is the rule, even if a field has it too" {
  expect_same("tail = Cons.head tail", "Cons.head*")
  expect_same("a = head | value; head = Cons.tail", "Cons.tail | Box.value")
  expect_same("a = Vec.? head ; head\n= Cons.tail", "Vec.? Cons.tail")
  expect_same("list = tail list | head; head = value", "tail* value")
  expect_same("head = head", "()")
  expect_same("x = Cons.tail x", "Cons.tail*")
}

test "anywhere else, that name is the field" {
  expect_same("tail = tail tail", "Cons.tail*")
  expect_same("tail = head tail*", "Cons.head Cons.tail*")
  expect_same("tail = head (tail | value)", "Cons.head (Cons.tail | Box.value)")
  expect_same(`tail = head "tail"`, "Cons.head Cons.tail")
  expect_same(`list = tail list | "head"; head = value`, "tail* head")
  expect read_named("x = x x") fails :bad_text(4, :ambiguous_name("x"))
}

test "an equals sign in quotes defines no rule" {
  var heap = sample_heap().0
  _ = heap.add_record("Odd", [`"; head = é`])
  expect heap.read_paths(`a = """; head = é" head | tail; tail = ()`)
    == heap.read_paths("Odd.? Cons.head")
}

test "nothing is a field's name unless it's the whole text" {
  expect read_named("nothing") == Paths.nothing()
  expect_same(each(`"nothing"`, "(nothing)", "a = nothing"), `"::".nothing`)
}

test "a name that fits nothing is refused" {
  name = each("next", "Cons", "Vec")
  expect read_named(name) fails :bad_text(0, problem) and problem == :unknown_rule(name)
  expect read_named("tail next head") fails :bad_text(5, :unknown_field("next"))
  expect read_named("(head | next)") fails :bad_text(8, :unknown_field("next"))
  expect read_named(`"Cons" tail`) fails :bad_text(0, :unknown_field("Cons"))
  expect read_named(`"a" = ?`) fails :bad_text(0, :unknown_field("a"))
  expect read_named(`a = tail "a"`) fails :bad_text(9, :unknown_field("a"))
  expect read_named(`"an item of Vec"`) fails :bad_text(0, :unknown_field(_))
  expect read_named("tail next") fails error
    and "{error}" == "can't read the paths at byte 5: no rule or field is named next"
}

test "a name that fits several fields is refused" {
  expect read_named(each("x", `"x"`, "x*")) fails :bad_text(0, :ambiguous_name("x"))
  expect read_named("a = ?; unused = x") fails :bad_text(16, :ambiguous_name("x"))
}

test "a name is looked up when the text is read" {
  var heap = sample_heap().0
  before = heap.read_paths("head value")
  _ = heap.add_record("Ref", ["value"])
  expect heap.read_paths("head value") fails :bad_text(5, :ambiguous_name("value"))
  expect heap.read_paths("head Box.value") == before
  expect heap.read_paths("head Ref.value") != before
}

test "brief text can mean another record's field in another heap" {
  var heap = sample_heap().0, other = Heap()
  _ = (other.add_record("Cons", ["head", "rest"]), other.add_record("Queue", ["tail"]))
  spine = heap.read_paths("Cons.tail*")
  expect heap.write_paths_briefly(spine) == "s0 = tail s0"
  expect other.read_paths("s0 = tail s0") == other.read_paths("Queue.tail*")
  expect other.read_paths(heap.write_paths(spine)) fails :bad_text(_, :unknown_field("Cons.tail"))
}

test "a name alone needs no name for its record" {
  var heap = sample_heap().0
  before = heap.read_paths("Box.value")
  _ = heap.add_record("Box", ["other"])
  expect heap.read_paths("value") == before
}

test "names alone have the limits that full steps do" {
  expect read_named("tail ".repeat(31)) succeeds
  expect read_named("tail ".repeat(32)) fails :too_large
  expect read_named("tail ".repeat(9_999)) fails :too_large
  expect read_named("tail ".repeat(10_000)) fails :too_complex
}
