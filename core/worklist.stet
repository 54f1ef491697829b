// The objects that a trace has yet to visit.
//
// Tracing a large heap mostly waits for memory. So an item passes from the stack through a short
// queue, and its object is prefetched as it enters, which lets those waits overlap.

const lookahead = 16

// Visits the items in no particular order, along with those that `visit` adds, until none are left.
pub inline fn drain<T: Plain>(
  edit stack: List<T>,
  edit words: [u64],
  address_of: fn(T) -> Size,
  visit: fn(T, edit [u64], edit List<T>),
) {
  filler = stack.first() else return
  var queue = [filler; lookahead], served: Size = 0, queued: Size = 0
  loop {
    while queued - served < lookahead and stack.pop() is some(item) {
      words.prefetch(address_of(item))
      queue[queued % lookahead] = item
      queued += 1
    }

    if served == queued { return }
    visit(queue[served % lookahead], edit words, edit stack)
    served += 1
  }
}
