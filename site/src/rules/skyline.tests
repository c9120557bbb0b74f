import ./places { Place }

test "every surface of a skyline has a name of its own" (place: Place) {
  names = place.skyline().surfaces.map(surface => surface.name)
  expect Set.of(names).size == names.size
}

test "the grid finds what looking at every obstacle finds" {
  for place in Place.all {
    skyline = place.skyline()
    for x in -14..1015 by 7 {
      for y in -14..721 by 7 {
        center = at(F64(x), F64(y))
        contacts = skyline.obstacles.filter_map(obstacle => obstacle.contact_at(center))
        expect skyline.contact_at(center)?.depth == contacts.map(contact => contact.depth).max()
      }
    }
  }
}

fn name_at(x: F64, y: F64) -> Text {
  skyline = Place.bakery_row.skyline()
  match skyline.contact_at(at(x, y))?.touch {
    none => "nothing"
    some(:rim) => "the rim"
    some(:surface(id)) => skyline.surfaces[id].name
  }
}

test "a roof, a wall, the backboard and the rim are told apart" {
  expect name_at(100.0, 280.0) == "Hotel roof"
  expect name_at(160.0, 340.0) == "Hotel wall"
  expect name_at(162.0, 340.0) == "nothing"
  expect name_at(605.0, 540.0) == "Backboard"
  expect name_at(536.0, 580.0) == "the rim"
  expect name_at(572.0, 590.0) == "nothing"
}
