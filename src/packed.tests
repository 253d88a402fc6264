test "numbers of any widths are kept, and joined in order" (drawn: List<List<(Number, u8)>>) {
  lists = drawn.map(list => list.map(((number, shift)) => Number(number >> (shift % 56))))
  all = joined(lists.map(list => {
    var part = Numbers()
    for number in list { part.push(number) }
    part
  }))

  expect List.filled_by(all.size, index => all.at(index)) == lists.flatten()
}
