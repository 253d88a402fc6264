// What --dot-size leaves alone, and the sizes that it refuses.
import server/scenarios { read_file_bytes, run_command }
import ../main { draw, failed, printed, run_on, with_tool }

const county_with_city = "a=0,0,8,8 b=8,0,16,6 c=8,6,16,8"
const county_rows = "name,X,Y\na,500,200\nb,300,0\nc,0,100\n"

// test/dot_size.py counts the pixels of these maps.
test "--dot-size changes nothing in the legend or the table" with scenarios {
  with_tool(() => {
    for options in ["160 --dot-size 2", "336 --no-borders --dot-size 3", "160 --dot-size 1"] {
      expect run_on(county_with_city, county_rows, "--size {options}")
        == printed(["1 dot = 100 people", "X: 800 people, 8 dots", "Y: 300 people, 3 dots"])
    }

    remainders = "name,X,Y\na,240,130\nb,0,0\nc,70,60\n"
    expect run_on(county_with_city, remainders, "--size 336 --table --dot-size 4") == printed([
      "district,people,usable pixels,people per dot,X dots,Y dots",
      "a,370,28224,100,2,1",
      "b,0,21168,100,0,0",
      "c,130,7056,100,1,1",
    ])

    with_city = "name,X,Y\na,300,100\nb,200,0\nc,200,300\n"
    expect run_on(county_with_city, with_city, "--size 336 --inset City=8,6,16,8,336 --dot-size 3")
      == printed([
        "1 dot = 100 people",
        "X: 700 people, 7 dots",
        "Y: 400 people, 4 dots",
        "Inset City: 5 dots in 1 district, at 2.0 times the scale.",
      ])
  })
}

// test/box_and_name.py looks at this picture.
test "large dots around an inset's box change nothing in the legend" with scenarios {
  with_tool(() => {
    districts = "A=0,0,8,8 B=8,0,16,8 City=6,3,10,5"
    table = "name,X,Y\nA,300000,200000\nB,200000,300000\nCity,40000,10000\n"
    expect run_on(districts, table, "--size 320 --inset City=5,2,11,6 --dot-size 3") == printed([
      "1 dot = 100 people",
      "X: 540,000 people, 5,400 dots",
      "Y: 510,000 people, 5,100 dots",
      "Inset City: 500 dots in 1 district, at 2.0 times the scale.",
    ])
  })
}

test "a dot is one pixel by default" with scenarios {
  size = each(1, 2)
  with_tool(() => {
    usual = run_command(draw)
    map = read_file_bytes("map.png") else panic("the map was saved")
    expect run_command("{draw} --dot-size {size}") == usual
    expect (read_file_bytes("map.png") == map) == (size == 1)
  })
}

test "any other --dot-size gets one error that names it, and nothing is saved" with scenarios {
  (size, problem): (Text, Text) = each(
    ("0", "must be 1 to 4"),
    ("5", "must be 1 to 4"),
    ("-1", "must be 1 to 4"),
    ("2.5", "has to be an integer"),
    ("big", "has to be an integer"),
  )

  with_tool(() => {
    expect run_on(county_with_city, county_rows, "--size 160 --dot-size {size}")
      == failed(2, "--dot-size {problem} (see --help)")
    expect read_file_bytes("map.png") is none
  })
}
