// Reading a text ends in some seconds, however its rules are ordered.
import livegc { Heap }
import random
import ./limits { run_within, some_seconds }

// It has millions of combinations, so any text that starts with it is too complex.
const tangled = "?* head {"? ".repeat(25)}value"

// How a text gets to each of its many rules.
type Route = by_a_chain | by_name | by_one_field | by_any_step

fn main() {
  for is_backward in [false, true] {
    refuse_a_chain(7s, 5_000, is_backward)
    refuse_a_chain(14s, 20_000, is_backward)
    read_a_chain(is_backward)
  }

  for seed, route in Route.all {
    refuse_within(some_seconds, "random rules, {route.name}", random_text(seed, route))
  }
}

fn list_heap() -> Heap {
  var heap = Heap()
  _ = (heap.add_record("Cons", ["head", "tail"]), heap.add_record("Box", ["value"]))
  heap
}

// `top` ends by referring to the chain, in which each rule is `steps` or else its neighbor.
fn chain(top: Str, steps: Str, count: Size, is_backward: Bool) -> Text {
  rules = List.filled_by(count, at => {
    next = if is_backward { at - 1 } else { at + 1 }
    if 0 <= next < count { "r{at} = {steps} | r{next}" } else { "r{at} = {steps}" }
  })

  "top = {top} r{if is_backward { count - 1 } else { 0 }}; {rules.join("; ")}"
}

pub fn refuse_a_chain(time: Duration, count: Size, is_backward: Bool) {
  text = chain("{tangled} | ?*", "tail ".repeat(63), count, is_backward)
  refuse_within(time, "{count} rules{if is_backward { ", backward" } else { "" }}", text)
}

// The order in which the rules are defined has nothing to do with the order of their use.
fn random_text(seed: Int, route: Route) -> Text {
  var rng = random.new(seed), rules = List<Text>(), routes = List<Text>()
  steps = ["?", "Cons.?", "head", "tail", "value"]
  count = 30_000 + rng.below(20_000)
  for at in 0..count {
    body = "tail ".repeat(1 + rng.below(100))
    rules.push("r{at} = {body}{if route == :by_a_chain { "| r{(at + 1) % count}" } else { "" }}")
    match route {
      :by_a_chain => if at == 0 { routes.push("r0") }
      :by_name => routes.push("r{at}")
      :by_one_field => routes.push("head r{at}")
      :by_any_step => routes.push("{steps[rng.below(steps.size)]} r{at}")
    }
  }

  rng.shuffle(edit rules)
  "top = {tangled} | ?* routes; {rules.join("; ")}; routes = {routes.join(" | ")}"
}

fn refuse_within(time: Duration, name: Str, text: Str) {
  afterward = run_within(time, name, () => {
    var heap = list_heap()
    _ = heap.read_paths(text) catch :too_complex {
      return heap.write_paths(heap.read_paths("tail* head"))
    }

    panic("{name}: the text should be too complex")
  })

  if afterward != "s0 = Cons.head | Cons.tail s0" { panic("{name}: the refusal harmed the heap") }
}

fn read_a_chain(is_backward: Bool) {
  text = chain("head value |", "tail tail tail", 20_000, is_backward)
  is_right = run_within(1s, "a chain of short rules", () => {
    var heap = list_heap()
    heap.read_paths(text) == heap.read_paths("head value | tail tail tail")
  })

  if not is_right { panic("a chain of short rules should permit what one does") }
}
