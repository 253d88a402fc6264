import random
import ./outlines { inset_of }
import ./scan { Side }

fn sized(name: Str, width: Side, height: Side) -> Inset {
  inset_of(name, [], Frame { width, height })
}

fn corners(page: Page) -> List<(Int, Int)> { page.places.map(place => (place.left, place.top)) }

test "without insets, the page is the map, and is as wide as the legend needs" {
  (width, page_width) = each((18, 240), (63_002, 63_002))
  main = Frame { width, height: 70 }
  expect Page(main)
    == Page { width: page_width, height: 70, places: [main.at(0, 0)], ink: [], clearings: [] }
}

test "insets go below the map from left to right, and wrap into rows" {
  all = [sized("A", 100, 50), sized("B", 190, 80), sized("C", 10, 10), sized("D", 20, 10)]
  page = Page(Frame { width: 300, height: 100 }, all)
  expect corners(page) == [(0, 0), (1, 120), (109, 120), (1, 221), (19, 221)]
  expect (page.width, page.height) == (300, 232)
}

test "the page widens for an inset, and a long name pushes the next one along" {
  page = Page(Frame { width: 18, height: 10 }, [
    sized("A", 400, 5),
    sized("Long", 5, 5),
    sized("B", 5, 5),
  ])
  expect page.width == 402 and corners(page) == [(0, 0), (1, 30), (1, 56), (33, 56)]
}

test "the first inset that makes the page over 65,000 pixels tall is named" {
  main = Frame { width: 300, height: 60_000 }
  expect Page(main, [sized("Fits", 10, 4979)]).height == 65_000
  expect Page(main, [
    sized("Fits", 10, 4979),
    sized("Over", 10, 4980),
    sized("Far", 10, 9000),
  ]) fails Mistake { inset: "Over", problem: :too_tall }
}

test "the largest map has room for a small inset, and the smallest for the largest" {
  expect Page(Frame { width: 63_002, height: 63_002 }, [sized("City", 1052, 1052)]).height < 65_000
  expect Page(Frame { width: 18, height: 18 }, [sized("City", 63_002, 63_002)]).height < 65_000
}

fn Page.inked(self) -> Set<(Int, Int)> {
  var pixels = Set<(Int, Int)>()
  for stroke in @ink {
    for y in stroke.top..stroke.bottom {
      for x in stroke.left..stroke.right { pixels.add((x, y)) }
    }
  }

  pixels
}

fn boxed(name: Str, box: Rect) -> Inset { Inset { ..sized(name, 3, 2), boxes: [box] } }

test "a box and its inset are each outlined, under the name" {
  box = Rect { left: 1, top: 14, right: 9, bottom: 16 }
  page = Page(Frame { width: 9, height: 18 }, [boxed("T", box)])
  inked = page.inked()
  rows = List.filled_by(page.height, y => {
    List.filled_by(10, x => if inked.has((x, y)) { u8('#') } else { ' ' }).utf8_lossy()
  })

  name: List<Text> = ["  #####"] + List.filled(6, "    #")
  expect rows.map(row => row.trim_end()).filter(row => not row.is_empty()).join("\n")
    == (
      name
        + ["#########", "#       #", "#       #", "#########"]
        + name
        + ["#####", "#   #", "#   #", "#####"]
    ).join("\n")
}

test "a name's clearing is just around its ink, on all its lines, and as far as it's on the map" {
  (main, box) = (Frame { width: 100, height: 60 }, Rect { left: 1, top: 40, right: 9, bottom: 50 })
  for (name, rect) in [
    ("T", Rect { left: 2, top: 28, right: 7, bottom: 35 }),
    ("T".repeat(39) + " Tg", Rect { left: 2, top: 15, right: 100, bottom: 37 }),
  ] {
    expect Page(main, [boxed(name, box)]).clearings[4..] == [rect]
  }

  // This name has no ink, which leaves the four sides of the box.
  expect Page(main, [boxed("\u{200b}", box)]).clearings.size == 4
}

test "a name goes above its box, or else below it, inside it or further down" {
  (main, label) = (Frame { width: 100, height: 60 }, Label("City", 1, 240))
  box = Rect { left: 90, top: 20, right: 95, bottom: 40 }
  var taken = List<Rect>()
  for top in [7, 40, 20, 53, 66] {
    taken.push(place_name(label, box, main, taken.sorted_by(name => name.top)))
    expect taken.last() == label.at(74, top)
  }

  expect place_name(label, main.at(0, 0), main, []) == label.at(0, 0)
}

test "no name is cut off, or drawn over another or on an inset" (seed: u32, text: Text) {
  var rng = random.new(seed)
  main = Frame { width: rng.between(3, [20, 600][rng.below(2)]), height: rng.between(3, 200) }
  all = List.filled_by(rng.between(1, 5), _ => {
    (left, top) = (rng.below(2) * rng.below(main.width), rng.below(2) * rng.below(main.height))
    (right, bottom) = (rng.between(left, main.width), rng.between(top, main.height))
    name = "{text.first_bytes(20)} x".repeat(rng.between(1, 12))
    Inset {
      ..sized(name, rng.between(3, 600), rng.between(3, 50)),
      boxes: [Rect { left, top, right, bottom }],
    }
  })

  page = Page(main, all)
  for stroke in page.ink {
    expect cropped(stroke, Frame { width: page.width, height: page.height }) == stroke
    expect not page.places[1..].any(place => stroke.overlaps(place))
  }

  for rect in page.clearings { expect cropped(rect, main) == rect }
  for stroke in page.ink.filter(stroke => stroke.overlaps(main.at(0, 0))) {
    expect page.clearings.any(rect => around([rect, cropped(stroke, main)]) == rect)
  }

  // A name's strokes are single pixels, and so are those of an outline that's cropped to one.
  letters = page.ink.filter(stroke => stroke.right - stroke.left + stroke.bottom - stroke.top == 2)
  expect Set.of(letters.map(pixel => (pixel.left, pixel.top))).size
    >= 2 * all.sum(inset => font.ink_in(inset.name))
}
