// The objects that a trace has yet to visit.
//
// Tracing a large heap mostly waits for memory. So an item passes from the stack through a short
// queue, and its object is prefetched as it enters, which lets those waits overlap.

const lookahead = 16

type Position = Int where 0 <= it < lookahead
type Length = Int where 0 <= it <= lookahead

// The queue is a ring, with `queued` items from `front` on.
pub type Worklist<T: Plain + Equal> {
  stack: List<T>,
  queue: [T; lookahead],
  front: Position,
  queued: Length,
}

pub spec fn Worklist.has(self, item: T) -> Bool {
  opaque

  @stack.has(item) or any at in 0..lookahead { @is_in_use(at) and @queue[at] == item }
}

spec fn Worklist.is_in_use(self, at: Int) -> Bool {
  @front <= at < @front + @queued or at + lookahead < @front + @queued
}

// `filler` only pads the queue, and is never returned.
pub inline fn Worklist.of(take items: List<T>, filler: T) -> Worklist<T> {
  claim every item: T { result.has(item) == items.has(item) }

  Worklist { stack: items, queue: [filler; lookahead], front: 0, queued: 0 }
}

pub inline fn Worklist.push(edit self, item: T) {
  claim @has(item)
  claim every other: T { @has(other) == ((old self).has(other) or other == item) }

  @stack.push(item)
}

// Removes one item, in no particular order.
pub inline fn Worklist.next(edit self, prefetch: fn(T)) -> T? {
  claim if result is some(item) { (old self).has(item) }
  claim every item: T {
    if @has(item) { result is not none and (old self).has(item) }
  }

  claim every item: T {
    if (old self).has(item) { @has(item) or result == item }
  }

  while @queued < lookahead and @stack.pop() is some(item) {
    invariant every other: T { @has(other) == (old self).has(other) }

    prefetch(item)
    @queue[(@front + @queued) % lookahead] = item
    @queued += 1
  }

  if @queued == 0 { return none }
  item = @queue[@front]
  @front = (@front + 1) % lookahead
  @queued -= 1
  item
}
