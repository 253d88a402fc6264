// Which districts' dots go in an inset, their room there, and mistakes in --inset.
import server/scenarios { read_file_bytes, write_file }
import ../inputs { named_shapes }
import ../main { advice, failed, metro_area, metro_rows, printed, run_on, with_tool }

const crowded_rows = "name,X,Y\na,500,100\nb,300,0\nc,20000,10000\nd,900,600\ne,100,100\n"
const city = "--size 16 --inset City=8,6,13,8"

test "an inset gives its districts room, and the legend ends with a line for it" with scenarios {
  with_tool(() => {
    expect run_on(metro_area, metro_rows, city) == printed([
      "1 dot = 100 people",
      "X: 3,800 people, 38 dots",
      "Y: 1,800 people, 18 dots",
      "Inset City: 45 dots in 2 districts, at 4.0 times the scale.",
    ])

    one_dot = "name,X\na,0\nb,0\nc,100\nd,0\ne,0\n"
    expect run_on(metro_area, one_dot, "--size 64 --inset C=8,6,10,8,17").stdout.lines().last()
      == "Inset C: 1 dot in 1 district, at 2.1 times the scale."
  })
}

test "a district's dots go in the last inset that holds it" with scenarios {
  with_tool(() => {
    options = "--size 64 --inset Metro=8,6,16,8 --inset Core=8,6,10,8,20 --table"
    expect run_on(metro_area, crowded_rows, options) == printed([
      "district,people,usable pixels,people per dot,X dots,Y dots,inset",
      "a,600,1024,100,5,1,",
      "b,300,768,100,3,0,",
      "c,30000,400,100,200,100,Core",
      "d,1500,64,100,9,6,Metro",
      "e,200,128,100,1,1,Metro",
    ])
  })
}

test "a district with a part outside the box stays, and an inset's keeps its overlap"
    with scenarios {
  with_tool(() => {
    isles = "isles=-88.5,41,-88,41.2 isles=-87,41.5,-86.5,42"
    districts = "county=-90,40,-86,42 town=-88.5,40.5,-87.5,41 {isles}"
    table = "name,X,Y\ncounty,4000,1000\ntown,9000,6000\nisles,250,50\n"
    options = "--size 40 --inset Town=-88.6,40.4,-87.4,41.3 --table"
    expect run_on(districts, table, options, :degrees) == printed([
      "district,people,usable pixels,people per dot,X dots,Y dots,inset",
      "county,5000,925,100,40,10,",
      "town,15000,260,100,90,60,Town",
      "isles,300,45,100,3,0,",
    ])
  })
}

test "in an inset, a district that isn't held takes no overlap" with scenarios {
  with_tool(() => {
    districts = "W=0,0,8,8 E=8,0,16,8 City=6,2,12,6"
    table = "name,X\nW,25600\nE,4800\nCity,2400\n"
    expect run_on(districts, table, "--size 16 --table --inset West=0,0,8,8") == printed([
      "district,people,usable pixels,people per dot,X dots,inset",
      "W,25600,256,100,256,West",
      "E,4800,48,100,48,",
      "City,2400,24,100,24,",
    ])
  })
}

test "a district that lacks room in an inset raises the number for the whole picture"
    with scenarios {
  with_tool(() => {
    options = "--size 16 --inset 'Port Ann=8,6,12,8,32' --inset East=12,6,16,8"
    expect run_on(metro_area, crowded_rows, options) == printed([
      "1 dot = 118 people",
      "Raised from 100 because district c lacks room in inset Port Ann.",
      "X: 21,800 people, 185 dots",
      "Y: 10,800 people, 92 dots",
      "Inset Port Ann: 268 dots in 2 districts, at 8.0 times the scale.",
      "Inset East: 2 dots in 1 district, at 4.0 times the scale.",
    ])

    expect run_on(metro_area, crowded_rows, "--size 16 --inset East=12,6,16,8").stdout.lines()[1]
      == "Raised from 100 because district c lacks room."
  })
}

// On the main map, t has no pixel either.
test "a district is landless only where its dots go, and the advice says where" with scenarios {
  with_tool(() => {
    (districts, table) = ("{metro_area} t=8,6,8.25,6.25", metro_rows.replace("c,", "t,60,40\nc,"))
    write_file("lakes", named_shapes("=10,6,12,8"))
    expect run_on(districts, table, "{city} --lakes lakes") == failed(
      1,
      `no usable pixel for 1,500 people in 1 district, starting with "d": `
        + "try a larger size for inset City, or --omit-landless",
    )

    expect run_on(districts, table, "{city} --lakes lakes --omit-landless") == printed([
      "1 dot = 100 people",
      "Not shown: 1,500 people in 1 district with no usable pixel.",
      "X: 2,960 people, 30 dots",
      "Y: 1,240 people, 12 dots",
      "Inset City: 31 dots in 3 districts, at 4.0 times the scale.",
    ])

    expect run_on(districts, table, "--size 16 --inset East=12,6,16,8")
      == failed(1, `no usable pixel for 100 people in 1 district, starting with "t": ` + advice)
  })
}

test "a mistake in an inset gets one error that names it, and nothing is saved" with scenarios {
  (options, message): (Text, Text) = each(
    ("Core=8,6,10", `"Core": expected NAME=WEST,SOUTH,EAST,NORTH[,SIZE]`),
    ("=8,6,10,8", `"=8,6,10,8": its name is blank`),
    ("Core=8,6,10,8 --inset Core=12,6,16,8", `"Core": another inset has that name`),
    ("Core=10,6,8,8", `"Core": WEST has to be below EAST`),
    ("Core=8,6,10,6", `"Core": SOUTH has to be below NORTH`),
    ("Core=8,6,10,8,15", `"Core": SIZE has to be a whole number from 16 to 60,000`),
    ("Core=8,6,9,8", `"Core": no district's dots go there`),
    ("Core=8,6,10,8 --inset Metro=8,6,16,8", `"Core": no district's dots go there`),
    ("Line=0,0,2,2", `"Line": its districts have no area to map`),
    (
      "C=8,6,10,8,40000 --inset D=10,6,12,8,40000",
      `"D": it makes the picture over 65,000 pixels tall`,
    ),
  )

  with_tool(() => {
    command = "--size 16 --parks elsewhere --inset {options}"
    expect run_on("{metro_area} line=1,1,1,2", metro_rows + "line,0,0\n", command)
      == failed(2, "--inset {message}")
    expect read_file_bytes("map.png") is none
  })
}

test "an inset's name can't add a line to the legend, or a column to the table" with scenarios {
  with_tool(() => {
    options = "--size 16 --inset 'A,\nB=8,6,13,8'"
    expect run_on(metro_area, metro_rows, options).stdout.lines().size == 4
    expect run_on(metro_area, metro_rows, "{options} --table").stdout.contains(",\"A,\nB\"\n")
  })
}
