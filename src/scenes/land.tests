// Which land is whose: overlaps, holes, parts and long slanted edges.
import server/scenarios { run_command, write_file }
import ../inputs { polygon }
import ../main { advice, draw, failed, printed, run_on, west_and_east, with_tool }

// The city is listed twice. P and Q are the same size, and Q has the earlier row.
test "the smaller district has an overlap, and a hole isn't land" with scenarios {
  with_tool(() => {
    county = "County=[[[0,0],[16,0],[16,8],[0,8],[0,0]],[[1,1],[3,1],[3,3],[1,3],[1,1]]]"
    districts = "{county} City=4,2,8,6 City=4,2,8,6 P=9,1,13,3 Q=11,1,15,3"
    table = "name,X\nCounty,900\nQ,200\nCity,1600\nP,400\n"
    expect run_on(districts, table, "--size 16 --table") == printed([
      "district,people,usable pixels,people per dot,X dots",
      "County,900,96,100,9",
      "Q,200,8,100,2",
      "City,1600,16,100,16",
      "P,400,4,100,4",
    ])
  })
}

test "a part may be an empty MultiPolygon, and have an escape in a property's name" with scenarios {
  with_tool(() => {
    usual = run_command("{draw} --table")
    part = `,{"type":"Feature","properties":{"A\u00f1o":2020,"name":"West"},`
      + `"geometry":{"type":"MultiPolygon","coordinates":[]}}`
    write_file("districts", west_and_east.trim_suffix("]}") + part + "]}")
    expect run_command("{draw} --table") == usual
  })
}

// This is just southwest of the middle of the edge from (-120, 39) to (-114.6, 35).
const shore = "[[-117.32,36.997],[-117.312,36.997],[-117.312,37.003],[-117.32,37.003]]"

test "a district just inside a lake's long slanted edge is under water" with scenarios {
  with_tool(() => {
    districts = "County=-120,35,-114.6,39 Shore=[{shore}]"
    write_file("lakes", polygon("[[[-120,39],[-114.6,35],[-120,35],[-120,39]]]"))
    table = "name,X\nCounty,3000000\nShore,200\n"
    expect run_on(districts, table, "--lakes lakes", :degrees)
      == failed(1, `no usable pixel for 200 people in 1 district, starting with "Shore": ` + advice)
  })
}

test "an island just outside a district's long slanted edge isn't its land" with scenarios {
  with_tool(() => {
    districts = "A=[[[-120,39],[-114.6,35],[-114.6,39],[-120,39]]] B=-120,35,-119,36"
    write_file("lakes", polygon("[[[-121,34],[-114,34],[-114,40],[-121,40]],{shore}]"))
    table = "name,X\nA,300\nB,0\n"
    expect run_on(districts, table, "--omit-landless --lakes lakes", :degrees) == printed([
      "1 dot = 100 people",
      "Not shown: 300 people in 1 district with no usable pixel.",
      "X: 0 people, 0 dots",
    ])
  })
}
