// Plays the runtime of a small language, whose program holds a list of photos in two variables:
//
//   size(head(album)); length(photos)
import livegc { Heap, Root, Shape, Value }

const head = 0
const tail = 1

fn main() {
  var heap = Heap()
  cons = heap.add_record("Cons", ["head", "tail"])
  list = load_photos(edit heap, cons)

  // A compiler's liveness analysis would work these out. `length` follows any number of tails, and
  // `head` follows one head.
  counted = heap.read_paths("Cons.tail*")
  first_only = heap.read_paths("Cons.head")
  photos = heap.add_root(list, counted)
  album = heap.add_root(list, first_only)
  Console.print("The first collection {heap.collect()}.")

  // Objects move in a collection, so links are read from the roots again.
  heap.advance(album, head)
  cover = heap.follow_root(album) else panic("the list's items are photos")
  Console.print("The cover has {heap.field_count(cover)} pixels.")

  heap.remove_root(album)
  Console.print("Without the album, the next one frees {heap.collect().extra} early.")
  Console.print("There are still {length(heap, photos)} photos.")

  // This breaks the promise that `photos` is only counted.
  first = heap.follow_root(photos) else panic("the list isn't empty")
  _ = heap.follow(first, head) catch error { Console.print("Error: {error}") }
}

fn load_photos(edit heap: Heap, cons: Shape) -> Value {
  pixels = heap.add_array("Pixels")
  var list: Value = :nil
  for _ in 0..100 {
    photo = heap.allocate_filled(pixels, 1000, :number(0))
    list = :link(heap.allocate(cons, [:link(photo), list]))
  }

  list
}

fn length(heap: Heap, list: Root) -> Int {
  var count = 0, next = heap.follow_root(list)
  while next is some(cell) {
    count += 1
    next = heap.follow(cell, tail)
  }

  count
}
