// How many dots each district's groups get, as remainders are carried.
import server/scenarios
import ../main { metro_area, printed, run_flooded, run_on, squares_in_a_row, with_tool }

test "a group that's outnumbered in every district still gets its dots" with scenarios {
  with_tool(() => {
    table = "name,X,Y\na,70,30\nb,70,30\nc,70,30\nd,70,30\n"
    expect run_on(squares_in_a_row, table, "--size 16 --table") == printed([
      "district,people,usable pixels,people per dot,X dots,Y dots",
      "a,100,16,100,1,0",
      "b,100,16,100,0,1",
      "c,100,16,100,1,0",
      "d,100,16,100,1,0",
    ])
  })
}

// a and b have the same corner, f's is that of its second part, and h has none.
test "remainders are carried in order of place, and the table goes by row" with scenarios {
  with_tool(() => {
    western = "b=0,0,6,8 a=0,6,2,8 c=6,0,10,3 d=6,3,10,8"
    districts = "{western} e=10,0,13,4 f=13,0,16,5 g=10,4,13,8 f=13,5,16,8 h="
    rows = "g,80,30 b,160,80 h,0,0 e,180,70 c,130,20 a,80,20 f,170,60 d,10,10"
    table = "name,X,Y\n" + rows.replace(" ", "\n")
    expect run_on(districts, table, "--size 16 --table") == printed([
      "district,people,usable pixels,people per dot,X dots,Y dots",
      "g,110,12,100,1,1",
      "b,240,44,100,1,1",
      "h,0,0,100,0,0",
      "e,250,12,100,1,1",
      "c,150,12,100,1,0",
      "a,100,4,100,1,0",
      "f,230,24,100,2,0",
      "d,20,20,100,1,0",
    ])
  })
}

test "rural districts whose rows are among a city's don't get its spare dots" with scenarios {
  with_tool(() => {
    rural = "r1=0,4,4,8 r2=4,4,8,8 r3=0,0,4,4 r4=4,0,8,4"
    districts = "{rural} u1=8,4,12,8 u2=12,4,16,8 u3=8,0,12,4 u4=12,0,16,4"
    rows = [1, 2, 3, 4].map(number => "u{number},151,251,351,445\nr{number},1,1,1,1\n")
    table = "name,W,X,Y,Z\n" + rows.join("")
    expect run_on(districts, table, "--size 16 --table") == printed([
      "district,people,usable pixels,people per dot,W dots,X dots,Y dots,Z dots",
      "u1,1198,16,100,2,3,3,4",
      "r1,4,16,100,0,0,0,0",
      "u2,1198,16,100,1,2,4,5",
      "r2,4,16,100,0,0,0,0",
      "u3,1198,16,100,2,3,3,4",
      "r3,4,16,100,0,0,0,0",
      "u4,1198,16,100,1,2,4,5",
      "r4,4,16,100,0,0,0,0",
    ])
  })
}

test "remainders are carried through all the districts, in and out of insets" with scenarios {
  with_tool(() => {
    table = "name,X,Y\na,70,30\nc,3070,30\nb,70,30\nd,70,30\ne,70,30\n"
    expect run_on(metro_area, table, "--size 16 --inset City=8,6,13,8 --table") == printed([
      "district,people,usable pixels,people per dot,X dots,Y dots,inset",
      "a,100,64,100,1,0,",
      "c,3100,64,100,30,1,City",
      "b,100,48,100,1,0,",
      "d,100,64,100,1,0,City",
      "e,100,8,100,1,0,",
    ])
  })
}

test "an omitted district keeps its row of --table, and adds nothing to what's owed"
    with scenarios {
  with_tool(() => {
    table = "name,X,Y\na,30,0\nb,0,49\nc,20,0\nd,0,10\n"
    expect run_flooded("b", table, "--omit-landless --table") == printed([
      "district,people,usable pixels,people per dot,X dots,Y dots",
      "a,30,16,100,0,0",
      "b,49,0,100,0,0",
      "c,20,16,100,1,0",
      "d,10,16,100,0,0",
    ])
  })
}
