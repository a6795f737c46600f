// How `min_length` leaves out short routes.

import corridors { Findings, Link, Options }
import ./helpers {
  Paths, copies, either_way, route_lengths, stories, three_abreast, through, usual,
}

fn with_minimum(paths: Paths, min_length: F64, options: Options = usual) -> Findings {
  corridors.find(paths, Options { ..options, min_length })
}

fn members(found: Findings) -> List<List<Size>> {
  found.routes.map(route => route.sections.map(section => section.corridor))
}

fn stages(found: Findings) -> List<Text> {
  found.journeys.map(journey => {
    journey.stages.map(stage => "{stage}: {stage.length.round_to(6)}").join(", ")
  })
}

fn expect_all_solo(found: Findings) {
  expect found.corridors.is_empty() and found.links.is_empty() and found.routes.is_empty()
  expect stories(found).all(story => story == "solo")
}

fn long_road() -> Paths { three_abreast([(0, 0), (600, 0)], spacing: 1) }

fn long_and_short_roads() -> Paths {
  long_road() + [200, 201, 202, 203].map(y => through([(0, y), (80, y)]))
}

test "a short route is left out, and the other corridors are numbered from 0" {
  all = corridors.find(long_and_short_roads(), usual)
  expect route_lengths(all) == [80.0, 600.0] and all.corridors[0].paths == [3, 4, 5, 6]

  found = with_minimum(long_and_short_roads(), 100.0)
  expect route_lengths(found) == [600.0] and found.corridors == [all.corridors[1]]
  expect found.corridors[0].paths == [0, 1, 2]
  expect stories(found) == List<Text>.filled(3, "corridor 0") + List<Text>.filled(4, "solo")
  expect stages(found)[3..] == List<Text>.filled(4, "solo: 80")
  expect found.journeys[3..].all(journey => journey.legs[0].length == 80.0)
}

test "a route of exactly min_length stays" {
  paths = long_and_short_roads()
  expect with_minimum(paths, 80.0) == corridors.find(paths, usual)
  expect with_minimum(paths, 80.5) == with_minimum(paths, 100.0)
  expect_all_solo(with_minimum(paths, each(601.0, 1e100)))
  expect with_minimum(paths, each(-1.0, F64.nan(), 1e101)) fails :bad_min_length
}

test "it's the whole route that's measured" {
  paths = [-1, 0, 1].map(k => through([(k, -k), (300 + k, -k), (300 + k, 300 - k)]))
  all = corridors.find(paths, usual)
  expect all.corridors.map(corridor => corridor.length().round_to(6)) == [298.0, 298.0]
  expect all.routes.map(route => route.length.round_to(1)) == [597.4]
  expect with_minimum(paths, 500.0) == all

  found = with_minimum(paths, 700.0)
  expect_all_solo(found)
  for journey in found.journeys {
    leg = journey.legs[0]
    expect (leg.from, leg.to, leg.length.round_to(6)) == (0.0, 2.0, 600.0)
  }
}

fn fork_with_short_branch() -> Paths {
  [300, -60].flat_map(y => [-1, 0, 1].map(k => through([(0, k), (300, k), (300, y)])))
}

test "a route carries on where a short branch made a fork" {
  all = corridors.find(fork_with_short_branch(), usual)
  expect route_lengths(all) == [300.0, 299.0, 59.0]

  found = with_minimum(fork_with_short_branch(), 100.0)
  expect found.corridors == all.corridors[..2] and route_lengths(found) == [600.0]
  expect found.links == [Link { first: 0, second: 1, paths: [0, 1, 2], trips: 3 }]
  expect found.routes[0].paths == [0, 1, 2, 3, 4, 5]
  expect found.routes[0].paths_using_all == [0, 1, 2]
  expect found.journeys.map(journey => journey.stages.map(stage => "{stage}").join(", "))
    == List<Text>.filled(3, "route 0") + List<Text>.filled(3, "route 0, solo")
}

test "routes are judged before the short branch is left out" {
  expect_all_solo(with_minimum(fork_with_short_branch(), 400.0))
}

test "solo legs that meet are one leg, and the pieces don't change" {
  paths = [
    through([(-100, -200), (0, 0), (80, 0), (80, -300)]),
    through([(-300, 1), (0, 1), (80, 1), (80, 300)]),
    through([(-100, 200), (0, 2), (80, 2), (400, 2)]),
  ]

  (all, found) = (corridors.find(paths, usual), with_minimum(paths, 100.0))
  expect stories(all) == List<Text>.filled(3, "solo, corridor 0, solo")
  expect_all_solo(found)
  expect found.journeys.map(own => own.pieces) == all.journeys.map(own => own.pieces)

  leg = found.journeys[1].legs[0]
  expect (leg.from, leg.to, leg.length.round_to(6)) == (0.0, 3.0, 679.0)
}

test "a leg in a corridor that's left out can become a pause" {
  paths = long_road() + [299, 300, 301].map(x => through([(0, 1), (x, 1), (x, 36)]))
  all = corridors.find(paths, usual)
  expect all.links.size == 1 and route_lengths(all) == [600.0, 35.0]

  found = with_minimum(paths, 100.0)
  expect found.links.is_empty() and route_lengths(found) == [600.0]
  expect stories(found)[3..] == List<Text>.filled(3, "corridor 0, solo")
  expect stages(found)[3..] == ["route 0: 334", "route 0: 335", "route 0: 336"]
}

test "new pauses can make a fork, and the route that it cuts keeps its corridors" {
  corner = [-1, 0, 1].map(k => through([(0, k), (300, k), (300, 300)]))

  // Three paths step across to a second road, but only two by way of a short corridor.
  across = [
    through([(0, -1), (300, -1), (300, -37), (900, -37)]),
    through([(0, 0), (300, 0), (300, -36), (900, -36)]),
    through([(0, 1), (300, 1), (270, -18), (300, -35), (900, -35)]),
    through([(300, 0), (300, -36)]),
  ]

  all = corridors.find(corner + across, usual)
  expect members(all) == [[0, 3], [1], [2]]

  found = with_minimum(corner + across, 400.0)
  expect found.corridors == [0, 1, 3].map(number => all.corridors[number])
  expect members(found) == [[0], [1], [2]] and route_lengths(found)[0] == 300.0
}

test "a leg that becomes solo isn't reversed" {
  paths = [[(0, 0), (80, 0)], [(80, 1), (0, 1)], [(0, 2), (80, 2)]].map(ends => through(ends))
  kept = with_minimum(paths, 80.0, either_way)
  ways = kept.journeys.map(journey => journey.legs[0].is_reversed)
  expect kept.corridors.size == 1 and ways[0] == ways[2] and ways[1] != ways[0]

  found = with_minimum(paths, 100.0, either_way)
  expect_all_solo(found)
  expect found.journeys.all(journey => not journey.legs[0].is_reversed)
}

test "a convoy keeps its corridor, along with the other paths in it" {
  paths = copies(3, [(0, 0), (80, 0)]) + copies(1, [(0, 1), (80, 1)])
  expect with_minimum(paths, each(100.0, 1e100)) == corridors.find(paths, usual)

  expect_all_solo(with_minimum(paths[1..], 100.0))
  expect_all_solo(with_minimum(paths, 100.0, Options { ..usual, min_paths: 4 }))
}

test "a convoy keeps only its own part of a short route" {
  paths = copies(3, [(0, 0), (80, 0)]) + [-1, 0, 1].map(k => through([(0, k), (80, k), (80, 80)]))
  expect corridors.find(paths, usual).routes.map(route => route.sections.size) == [2]
  expect stories(with_minimum(paths, 200.0))
    == List<Text>.filled(3, "corridor 0") + List<Text>.filled(3, "corridor 0, solo")
}
