// Recognizes a picture that has only slid across the field, or stayed where it was.
import ./field { Point }

spec fn is_moved_by(from: Point, to: Point, across: Int, back: Int) -> Bool {
  to.x == from.x + across and to.y == from.y + back
}

// The spots are exactly the origins, all moved by this much, in whatever order they're listed.
spec fn is_slide(origins: [Point], spots: [Point], across: Int, back: Int) -> Bool {
  every origin in origins {
    any spot in spots { is_moved_by(origin, spot, across, back) }
  }
    and every spot in spots {
      any origin in origins { is_moved_by(origin, spot, across, back) }
    }
}

spec fn all_move_by(origins: [Point], places: [Point], across: Int, back: Int) -> Bool {
  places.size == origins.size
    and every i in 0..origins.size { is_moved_by(origins[i], places[i], across, back) }
}

// Returns the spot that each origin slides to, or none if the spots make a different picture.
pub fn slide(origins: [Point], spots: [Point]) -> List<Point>? {
  // No slide is missed, and everyone makes just that move.
  claim every across: Int {
    every back: Int {
      if origins.size > 0 and is_slide(origins, spots, across, back) {
        result is some(places) and all_move_by(origins, places, across, back)
      }
    }
  }

  // Nothing else is taken for a slide.
  claim if result is some(places) {
    places.size > 0
      and all_move_by(origins, places, places[0].x - origins[0].x, places[0].y - origins[0].y)
      and every place in places { spots.has(place) }
      and every spot in spots { places.has(spot) }
  }

  // A picture's left and front edges move with it.
  across = (try spots.min_by(spot => spot.x)).x - (try origins.min_by(origin => origin.x)).x
  back = (try spots.min_by(spot => spot.y)).y - (try origins.min_by(origin => origin.y)).y
  var places = List<Point>()
  for origin in origins {
    places.push(
      try spots.first_where(spot => spot.x == origin.x + across and spot.y == origin.y + back)
    )
  }

  if spots.all(spot => places.has(spot)) { places } else { none }
}
