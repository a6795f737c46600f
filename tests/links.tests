// Which corridor leads to which.

import corridors { Options }
import ./helpers { Paths, compass, copies, either_way, usual }
import ./scenes

// Names each link's corridors by their directions, and sorts by those.
fn links_in(paths: Paths, options: Options = usual) -> List<Text> {
  found = corridors.find(paths, options)
  found.links
    .map(link => {
      "{compass(found, link.first)} to {compass(found, link.second)}: {link.trips} by {link.paths}"
    })
    .sorted()
}

test "a corner is a link" {
  expect links_in(scenes.corner()) == ["east to north: 3 by [0, 1, 2]"]
}

test "if direction is ignored, both ways are one link, with the lower number first" {
  found = corridors.find(scenes.corner_both_ways(), either_way)
  expect found.links == [corridors.Link { first: 0, second: 1, paths: [0, 1, 2, 3], trips: 4 }]
}

test "a fork is a link to each branch" {
  expect links_in(scenes.fork())
    == ["east to north: 3 by [0, 1, 2]", "east to south: 3 by [3, 4, 5]"]
}

test "a link can leave from the middle of a road" {
  expect links_in(scenes.road() + scenes.corner()) == ["east to north: 3 by [3, 4, 5]"]
}

test "coming back to the same corridor is no trip" {
  expect links_in(scenes.road_with_rests()).is_empty()
}

test "each lap is a trip, but its path is listed once" {
  expect links_in(scenes.two_roads_and_a_patrol()) == ["east to north: 5 by [6]"]
  expect links_in(scenes.square(2)) == [
    "east to north: 6 by [0, 1, 2]",
    "north to west: 6 by [0, 1, 2]",
    "south to east: 3 by [0, 1, 2]",
    "west to south: 6 by [0, 1, 2]",
  ]

  expect links_in(scenes.square(1)).size == 3
}

test "turning back is a trip, unless direction is ignored" {
  expect links_in(scenes.out_and_back()) == ["east to west: 3 by [0, 1, 2]"]
  expect links_in(scenes.out_and_back(), either_way).is_empty()
}

test "a trip can cross a pause, but not a solo leg that strays farther" {
  strays = [40, 41].flat_map(y => copies(1, [(0, 0), (300, 0), (300, -y), (300, 300)]))
  expect links_in(scenes.corner() + strays) == ["east to north: 4 by [0, 1, 2, 3]"]
  expect links_in(scenes.corner() + strays, Options { ..usual, slack: 41.0 })
    == ["east to north: 5 by [0, 1, 2, 3, 4]"]
}

test "paths that go nowhere make no links" { expect links_in(scenes.going_nowhere()).is_empty() }
