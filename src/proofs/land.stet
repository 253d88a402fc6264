// Why a district's places have each of its pixels once.
part of land

// Whether each parcel that has room is listed once, up to this one of this strip.
spec fn lists_places(owned: [(u32, Place)], strips: [Strip], strip: Int, parcel: Int) -> Bool {
  every district: Size {
    every place: Place {
      is_done =
        place.strip < strip or (place.strip == strip and place.label < first_district + parcel)
      owned.count(each => each.0 == district and each.1 == place)
        == Int(is_done and owner_of(strips, place) == district)
    }
  }
}

pub spec fn Land.has(self, place: Place, x: Int, y: Int) -> Bool {
  @strips.get(place.strip) is some(strip) and strip.label_at(x, y) == place.label
}

pub proof fn in_one_place(land: Land, district: Size, x: Int, y: Int) {
  require district < land.room.size
  claim land.places_of(district).count(place => land.has(place, x, y))
    == Int(land.owns(district, x, y))

  places = land.places_of(district)
  prove every place in places { owner_of(land.strips, place) == district } by {
    count_of_positive(places, place)
  }

  if land.strips.find_where(each => each.top <= y < each.bottom()) is some(number) {
    only = Place { strip: u16(number), label: land.strips[number].label_at(x, y) }
    prove every place in places { land.has(place, x, y) == (place == only) }
    prove places.count(place => land.has(place, x, y)) == places.count_of(only)
  }
}
