// Each word is a district's name, with its corner if it has one, as in a=0,8.
fn names_by_place(districts: Str) -> Text {
  words = districts.words().map(word => word.cut('='))
  table = counts.read("id,all\n" + words.map(((name, _)) => "{name},0\n").join(""))
  corners: List<Position?> = words.map(((_, numbers)) => {
    (x, y) = (try numbers).cut(',')
    Position { x: try x.to_float(), y: try (try y).to_float() }
  })

  by_place(corners, table).rows.map(row => table.name(row)).join(" ")
}

test "the list is halved from west to east, then from north to south, and so on" {
  expect names_by_place("h=7,1 g=6,0 f=5,2 e=4,3 d=3,1 c=2,0 b=1,2 a=0,3") == "a b c d e f g h"
  expect names_by_place("a=0,0 b=1,1 c=2,2 d=3,3") == "b a d c"
}

test "the first half has the odd one, and a district with no position isn't in either" {
  expect names_by_place("x a=0,0 b=1,1 c=2,2") == "b a c x"
  expect names_by_place("x") == "x"
}

test "a tie goes by the other direction, and then by code points" {
  expect names_by_place("a=-0,0 b=0,1") == "b a"
  expect names_by_place("a=1,0 b=0,0 c=5,0 d=6,0") == "b a c d"
  expect names_by_place("𝐀=0,0 Ａ=0,0 a=0,0 Z=0,0 9=0,0 10=0,0 1=0,0") == "1 10 9 Z a Ａ 𝐀"
}
