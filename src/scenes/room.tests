// Districts that lack room, and those that are landless.
import server/scenarios { read_file, read_file_bytes, run_command, write_file }
import ../main { advice, draw, failed, printed, run_flooded, run_on, squares_in_a_row, with_tool }

test "a district that lacks room raises the scale for all, and the legend says so" with scenarios {
  with_tool(() => {
    // East's 3,040 people are left with 10 pixels.
    expect run_command("{draw} --lakes most-of-east").stdout.lines() == [
      "1 dot = 304 people",
      "Raised from 100 because district East lacks room.",
      "Owners: 1,460 people, 5 dots",
      "Renters: 2,040 people, 7 dots",
    ]
  })
}

test "a district lacks room if it has one person more than its pixels can show" with scenarios {
  with_tool(() => {
    table = "name,X,Y\na,1600,0\nb,1601,0\nc,0,30\nd,0,30\n"
    expect run_on(squares_in_a_row, table, "--size 16") == printed([
      "1 dot = 101 people",
      "Raised from 100 because district b lacks room.",
      "X: 3,201 people, 32 dots",
      "Y: 60 people, 1 dot",
    ])
  })
}

const two_landless = "name,X,Y\na,3000,200\nb,5000,0\nc,100,60\nd,0,49\n"

test "a map with landless districts is refused" with scenarios {
  options = each("", "--table")
  with_tool(() => {
    expect run_flooded("bd", two_landless, options)
      == failed(1, `no usable pixel for 5,049 people in 2 districts, starting with "b": ` + advice)
    expect read_file_bytes("map.png") is none
  })
}

test "even one landless person is refused, and the old map stays" with scenarios {
  with_tool(() => {
    write_file("map.png", "the old map")
    expect run_flooded("bcd", "name,X\nd,0\nc,1\nb,0\na,500\n")
      == failed(1, `no usable pixel for 1 person in 1 district, starting with "c": ` + advice)
    expect read_file("map.png") == "the old map"
  })
}

test "--omit-landless leaves those districts out, and the legend says so" with scenarios {
  with_tool(() => {
    expect run_flooded("bd", two_landless, "--omit-landless") == printed([
      "1 dot = 200 people",
      "Raised from 100 because district a lacks room.",
      "Not shown: 5,049 people in 2 districts with no usable pixel.",
      "X: 3,100 people, 16 dots",
      "Y: 260 people, 1 dot",
    ])

    one_landless = "name,X,Y\na,200,0\nb,0,0\nc,0,1\nd,0,100\n"
    expect run_flooded("bc", one_landless, "--omit-landless") == printed([
      "1 dot = 100 people",
      "Not shown: 1 person in 1 district with no usable pixel.",
      "X: 200 people, 2 dots",
      "Y: 100 people, 1 dot",
    ])
  })
}

test "--omit-landless changes nothing if only empty districts lack land" with scenarios {
  with_tool(() => {
    table = "name,X\na,130\nb,0\nc,2000\nd,7\n"
    usual = run_flooded("b", table)
    map = read_file_bytes("map.png") else panic("the map was saved")
    expect run_flooded("b", table, "--omit-landless") == usual
    expect read_file_bytes("map.png") == map
  })
}
