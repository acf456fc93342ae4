// What the writer tells its caller about the features that it was given.

// Where something is in the caller's input. Everything is counted from 0. `part` says which of a
// feature's points, routes or areas, and `hole` is none unless it's one of an area's holes.
pub data Place { feature: Size, part: Size = 0, hole: Size? = none }

// An area's outline is ring 0, and its holes follow.
internal fn Place.of_ring(self, ring: Size) -> Place { Place { ..self, hole: Size.of(ring - 1) } }

pub Place is Shown {
  fn text(self) -> Text {
    "feature {@feature}, part {@part}" + (@hole.map(hole => ", hole {hole}") else "")
  }
}

// Why nothing was written.
pub data Refusal { place: Place, reason: Reason }

// The number is the index of the position in its route or ring, and is 0 for a point. For a leg,
// it's that of its first position. A box's west and south are position 0, and its east and north
// are position 1.
pub type Reason =
  | bad_longitude(Size)
  | bad_latitude(Size)
  | encircles_pole
  | bad_tolerance
  | opposite_ends(Size)
  | south_above_north

pub Refusal is Shown {
  fn text(self) -> Text {
    explanation = match @reason {
      :bad_longitude(index) => "the longitude of position {index} isn't a finite number"
      :bad_latitude(index) =>
        "the latitude of position {index} isn't from -90 to 90 (longitude comes first)"
      :encircles_pole => "the ring goes all the way round in longitude, so it encircles a pole, "
        + "and either side of it could be the inside. Split the area into sectors that meet at the "
        + "pole. If it isn't meant to go round, add positions to any edge that spans over 180 degrees"
      :bad_tolerance => "the tolerance for great circles isn't from 0.000001 to 1 degree"
      :opposite_ends(index) => "the leg from position {index} ends on the opposite side of the "
        + "globe, so a great circle could go any way round. Add a position in between"
      :south_above_north =>
        "the box's south is above its north (the order is west, south, east, north)"
    }

    "{@place}: {explanation}"
  }
}

// Something that couldn't be written as it was given.
pub data Collapse { place: Place, kind: CollapseKind }

pub type CollapseKind =
  // This many positions were left out, as each rounds to the same point as the one before it.
  | merged_points(Size)

  // It was left out, as the route has no length, or the ring or area encloses nothing.
  | vanished

  // Part of the ring was left out, as it has no width, or doesn't divide the inside from the
  // outside. That happens to a thin spike, inlet or neck.
  | flattened

  // The ring crossed itself or another, as given or once rounded, and was redrawn so as not to.
  // Rounding may have done that, by leaving the edges that crossed touching at a point.
  | crossed

  // The hole was left out, as it takes no ground of its own. It's outside the outline, or within
  // other holes. All such holes can be deleted together.
  | outside

  // The ring is written touching itself or an earlier ring, at a point where they were apart as
  // given. That happens to a neck, a bay's mouth, or the wall beside a hole.
  | pinched

pub Collapse is Shown {
  fn text(self) -> Text {
    explanation = match @kind {
      :merged_points(count) => "{count.with_noun("position", "positions")} merged with a neighbor"
      :vanished => "left out, as nothing remains of it at this precision"
      :flattened => "part of the ring was left out, as it has no width or is overlapped"
      :crossed => "the ring was redrawn where edges crossed"
      :outside => "left out, as it's outside the outline or within other holes"
      :pinched => "a narrow part closed to a point"
    }

    "{@place}: {explanation}"
  }
}
