test "each item comes out once, however pushes and removals are mixed" (
  first: List<u8>,
  steps: List<u8?>,
) {
  var pending = Worklist<u8>.of(first, 0), found = List<u8>()
  for step in steps {
    if step is some(item) {
      pending.push(item)
    } else if pending.next(_ => {}) is some(item) {
      found.push(item)
    }
  }

  while pending.next(_ => {}) is some(item) { found.push(item) }
  expect found.sorted() == (first + steps.filter_map(step => step)).sorted()
}
