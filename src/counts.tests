test "a spreadsheet's export is read, and a name keeps its leading zeros" {
  counts = read("\u{feff}GEOID, Owners,\"Renters, all\"\r\n007 , 12,0\r\n\r\n7,1,2\r\n")
  expect counts.property == "GEOID" and counts.groups == ["Owners", "Renters, all"]
  expect List.filled_by(counts.size(), at => "{counts.name(at)} {counts.residents(at)}")
    == ["007 [12, 0]", "7 [1, 2]"]
}

test "a count is never guessed" {
  cell = each("", "-1", "1.5", "1e3", "N/A", "1000000000001", "99999999999999999999")
  expect read("id,a\nx,1\ny,{cell}\n") fails Problem(:bad_count(3, _))
}

test "a table that's ambiguous or too large is refused" {
  expect read("") fails Problem(:no_groups)
  expect read("id\nx\n") fails Problem(:no_groups)
  expect read("id,a, a\n") fails Problem(:repeated_group("a"))
  expect read("id,a\nx,1\nx,2\n") fails Problem(:repeated_district(3, "x"))
  expect read("id,a,b\nx,1\n") fails csv.ParseError { line: 2, .. }
  expect read("id,a\nx,{max_people}\ny,1\n") fails Problem(:too_many_people(3))

  header = List.filled_by(max_groups + 1, column => "g{column}").join(",")
  expect read(header).groups.size == max_groups
  expect read(header + ",more") fails Problem(:too_many_groups)
}

const simple = "\u{feff}id,\"a,b\",c\r\n x ,007,1\r\n\"Doña Ana, NM\",99999999,256\nxy,0,5\n,1,2"

test "the usual table is read in pieces, with the same result" {
  expect read_simple(simple, each(1, 20, 1000)) == read_any(simple)
  expect read_simple(simple + "\n") == read_any(simple)
}

test "whatever the simple reader accepts, the other reads the same" {
  for at in 0..simple.size {
    for replacement in ["", "\"", ",", "\r", "\n", "\n\n", " ", "x", "10", "\u{0}"] {
      text = concat([simple.bytes[..at], replacement, simple.bytes[at + 1..]]).utf8_lossy()
      if read_simple(text, 10) is some(counts) { expect counts == read_any(text) }
    }
  }
}

test "too many people are noticed across pieces" {
  rows = List.filled_by(10_001, row => "d{row},99999999\n").join("")
  expect read("id,a\n" + rows) fails Problem(:too_many_people(10_002))
}
