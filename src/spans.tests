fn columns(is_picked: fn(Int) -> Bool) -> List<Span> {
  var found = List<Span>()
  for x in -5..25 {
    if is_picked(x) { add(edit found, Span { start: x, end: x + 1 }) }
  }

  found
}

test "spans combine as sets of columns do" (a: [Bool; 16], b: [Bool; 16]) {
  (first, second) = (columns(x => a.get(x) == true), columns(x => b.get(x) == true))
  expect union(first, second) == columns(x => a.get(x) == true or b.get(x) == true)
  expect intersection(first, second) == columns(x => a.get(x) == true and b.get(x) == true)
  expect difference(first, second) == columns(x => a.get(x) == true and b.get(x) == false)
  expect swept(first, Span { start: -1, end: 2 })
    == columns(x => a.get(x - 1) == true or a.get(x) == true or a.get(x + 1) == true)
}
