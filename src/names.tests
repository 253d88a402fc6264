test "the index finds what a search does, and notices a repeat" (
  lists: List<List<Text>>,
  other: Text,
) {
  names = joined(lists.map(list => {
    var part = Names()
    for name in list { part.push(name) }
    part
  }))

  all = lists.flatten()
  expect (Index.of(names) is none) == (Set.of(all).size < all.size)
  index = Index.of(names) else return
  for name in all + [other] {
    expect (index.find(names, name) else -1) == (all.find(name) else -1)
  }
}

test "many names that differ only in their last digits are all found" {
  var names = Names()
  for number in 0..5000 { names.push("08001{number.zero_pad(10)}") }
  index = Index.of(names) else panic("none is repeated")
  for number in 0..5000 { expect index.find(names, names.at(number)) == number }
}
