test "finds what a search of the list would" (items: List<u8>, sought: u8) {
  var numbering = Numbering<u8>.new(), plain = List<u8>()
  for item in items {
    if not numbering.has(item) { numbering.push(item) }
    plain.push_unique(item)
  }

  expect numbering.items == plain
  for item in items + [sought] { expect numbering.find(item) == plain.find(item) }
}
