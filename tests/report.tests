import mapwriter {
  Area, Collapse, CollapseKind, Place, Refusal, area, areas, at, point, route, routes, write,
}
import ./helpers { kinds, path }

const square = "0 0, 9 0, 9 9, 0 9"

test "each entry names its feature, its part and its hole" {
  sound = Area { outline: path(square) }
  holed = Area { outline: path(square), holes: [path("1 1, 4 1, 1 4"), path("5 5, 5.1 5, 5 5.1")] }
  features = [
    point(at(0.0, 0.0)),
    routes([path("0 0, 5 5"), path("0 0, 0.1 0, 5 5"), path("1 1")]),
    areas([sound, Area { outline: path("0 0, 1 1") }, holed]),
    area(path("0 0, 4 4, 4 0, 0 4")),
  ]

  expect write(features, 0).collapsed == [
    Collapse { place: Place { feature: 1, part: 1 }, kind: :merged_points(1) },
    Collapse { place: Place { feature: 1, part: 2 }, kind: :vanished },
    Collapse { place: Place { feature: 2, part: 1 }, kind: :vanished },
    Collapse { place: Place { feature: 2, part: 2, hole: 1 }, kind: :vanished },
    Collapse { place: Place { feature: 3, part: 0 }, kind: :crossed },
  ]
}

test "a refusal names its feature, its part and its hole" {
  sound = Area { outline: path(square) }
  polar = Area { ..sound, holes: [path("0 5, 120 5, 240 5")] }
  first = point(at(0.0, 0.0))
  expect write([first, first, areas([sound, polar])], 6) fails Refusal {
    place: Place { feature: 2, part: 1, hole: 0 },
    reason: :encircles_pole,
  }

  expect write([first, first, routes([path(square), path("0 0, 0 91")])], 6) fails Refusal {
    place: Place { feature: 2, part: 1, hole: none },
    reason: :bad_latitude(1),
  }
}

test "a position merges whether it differs in longitude, in latitude or in both" {
  near = each("0.1 0", "0 0.1", "0.1 0.1")
  expect kinds(route(path("0 0, {near}, 5 5")), 0) == "merged_points(1)"
  expect kinds(area(path("0 0, {near}, 9 0, 0 9")), 0) == "merged_points(1)"
}

test "a position merges across the date line, and across the end of a ring" {
  expect kinds(route(path("170 0, 179.9 5, -179.9 5, -170 0")), 0) == "merged_points(1)"
  expect kinds(area(path("0 0, 9 0, 0 9, 0 0.1")), 0) == "merged_points(1)"
}

test "a position merges however little it differs, unless it's the same place" {
  near = each("0.30000000000000004 1e-14", "0.3 2e-14")
  expect kinds(route(path("0.3 1e-14, {near}, 5 5")), each(0, 12)) == "merged_points(1)"
  expect kinds(route(path("-169.9 1, {each("-169.9", "190.1", "550.1")} 1, 5 5"))) == ""
}

test "each ring counts its own merged positions" {
  holes = [path("1 1, 4 1, 1 4"), path("5 5, 5.1 5, 5.2 5, 8 5, 5 8")]
  expect kinds(area(path(square), holes), 0) == "hole 1 merged_points(2)"
  expect kinds(area(path(square + ", 0 8.9"), holes), 0)
    == "merged_points(1), hole 1 merged_points(2)"
}

fn explained(kind: CollapseKind) -> Text {
  "{Collapse { place: Place { feature: 3, part: 2, hole: 1 }, kind }}".trim_prefix(
    "feature 3, part 2, hole 1: "
  )
}

test explained {
  :merged_points(1) => "1 position merged with a neighbor"
  :vanished         => "left out, as nothing remains of it at this precision"
  :flattened        => "part of the ring was left out, as it has no width or is overlapped"
  :crossed          => "the ring was redrawn where edges crossed"
  :outside          => "left out, as it's outside the outline or within other holes"
  :pinched          => "a narrow part closed to a point"
}
