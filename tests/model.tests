// Works out links, routes and stages in the slowest, plainest way, from the corridors and legs that
// a user sees, and compares them with the answer on random traffic. It does the same for what
// `min_length` leaves, from the answer without it.

import corridors { Findings, Journey, Leg, Link, Options, Point, Section, Stage }
import random
import ./traffic { Kind, some_options, some_paths }

// The slack has its default half of the time.
fn options_with_slack(seed: Int) -> Options {
  var rng = random.new(seed ^ 1), options = some_options(seed)
  if rng.chance(0.5) { options.slack = [0.0, 5.0, 10.0, 20.0, 1e100][rng.below(5)] }
  options
}

fn slack(options: Options) -> F64 { options.slack else (4.0 * options.radius) }

fn is_pause(journey: Journey, at: Int, options: Options) -> Bool {
  leg = journey.legs[at]
  pieces = journey.pieces[leg.first_piece..leg.end_piece]
  leg.corridor is none
    and journey.legs.size > 1
    and pieces.all(piece => (piece.end - pieces[0].start).length() <= slack(options))
}

fn count_trips(journey: Journey, first: Size, second: Size, options: Options) -> Int {
  var stops = List<Size?>()
  for at, leg in journey.legs {
    if not is_pause(journey, at, options) { stops.push(leg.corridor) }
  }

  var count = 0
  for i in 1..stops.size {
    if stops[i - 1] == first and stops[i] == second { count += 1 }
    if options.ignore_direction and stops[i - 1] == second and stops[i] == first { count += 1 }
  }

  count
}

fn plain_links(found: Findings, options: Options) -> List<Link> {
  var links = List<Link>()
  for first in 0..found.corridors.size {
    for second in 0..found.corridors.size {
      if first == second or (options.ignore_direction and first > second) { continue }
      counts = found.journeys.map(journey => count_trips(journey, first, second, options))
      paths = List<Size>.filled_by(counts.size, path => path).filter(path => counts[path] > 0)
      if not paths.is_empty() {
        links.push(Link { first, second, paths, trips: counts.sum() })
      }
    }
  }

  links
}

test "the links are those that trying every pair of corridors gives" (seed: Int, kind: Kind) {
  options = options_with_slack(seed)
  found = corridors.find(some_paths(seed, kind), options)
  expect found.links == plain_links(found, options)
}

// A corridor's first point is the end 2n, and its last point is 2n + 1.
fn spot(found: Findings, end: Int) -> Point {
  line = found.corridors[end / 2].center_line
  line[if end % 2 == 0 { 0 } else { line.size - 1 }]
}

fn gap(found: Findings, ends: (Int, Int)) -> F64 {
  (spot(found, ends.0) - spot(found, ends.1)).length()
}

// Each joint is listed from both of its ends.
fn plain_joints(found: Findings, options: Options) -> List<(Int, Int)> {
  var joints = List<(Int, Int)>()
  for link in found.links.filter(link => link.paths.size >= options.min_paths) {
    (a, b) = (2 * link.first, 2 * link.second)
    var choices: List<(Int, Int)> = [(a + 1, b), (a + 1, b + 1), (a, b), (a, b + 1)]
    if not options.ignore_direction {
      (u, v) = (found.corridors[link.first].direction, found.corridors[link.second].direction)
      choices.truncate(Int(u.cross(v).atan2(u.dot(v)).abs().to_degrees() <= 150.0 + 1e-10))
    }

    ends = choices.min_by(choice => gap(found, choice)) else continue
    if gap(found, ends) <= slack(options) { joints.extend([ends, (ends.1, ends.0)]) }
  }

  joints
}

fn entry(section: Section) -> Int { 2 * section.corridor + Int(section.is_reversed) }

fn exit(section: Section) -> Int { entry(section) ^ 1 }

// The end that a route has to carry on to from this one, if any.
fn onward(joints: [(Int, Int)], end: Int) -> Int? {
  [(_, other)] = joints.filter(joint => joint.0 == end) else return none
  if joints.count(joint => joint.0 == other) == 1 { other } else { none }
}

// Only one list of routes can pass all of these.
fn expect_plain_routes(found: Findings, options: Options) {
  members = found.routes.map(route => route.sections.map(section => section.corridor))
  expect members.flat_map(own => copy own[..]).sorted()
    == List<Size>.filled_by(found.corridors.size, number => number)
  expect members.map(own => own.sorted()[0]).is_sorted()

  joints = plain_joints(found, options)
  for route in found.routes {
    sections = route.sections
    lowest = sections.find_min_by(section => section.corridor) else panic("no route is empty")
    expect not sections[lowest].is_reversed and (lowest == 0 or not route.is_ring)
    expect options.ignore_direction or sections.all(section => not section.is_reversed)

    var crossed =
      List.filled_by(sections.size - 1, i => (exit(sections[i]), entry(sections[i + 1])))
    (start, finish) = (entry(sections[0]), exit(sections[sections.size - 1]))
    if route.is_ring {
      crossed.push((finish, start))
    } else {
      expect onward(joints, start) is none and onward(joints, finish) is none
    }

    expect crossed.all(ends => onward(joints, ends.0) == ends.1)

    var length = 0.0
    for section in sections { length += found.corridors[section.corridor].length() }
    for ends in crossed { length += gap(found, ends) }
    expect route.length.is_near(length, 1e-9)

    everyone = List<Size>.filled_by(found.journeys.size, path => path)
    expect route.paths
      == everyone.filter(path => sections.any(section => visits(found.journeys[path], section)))
    expect route.paths_using_all
      == everyone.filter(path => sections.all(section => visits(found.journeys[path], section)))
  }
}

fn visits(journey: Journey, section: Section) -> Bool {
  journey.legs.any(leg => leg.corridor == section.corridor)
}

test "each route is a whole chain of lone joints, and is measured right" (seed: Int, kind: Kind) {
  options = options_with_slack(seed)
  expect_plain_routes(corridors.find(some_paths(seed, kind), options), options)
}

fn plain_stages(journey: Journey, found: Findings, options: Options) -> List<Stage> {
  var stages = List<Stage>()
  for at, leg in journey.legs {
    if is_pause(journey, at, options) { continue }
    route =
      found.routes.find_where(route => route.sections.any(own => own.corridor == leg.corridor))
    if stages.last() is some(last) and route is not none and last.route == route { continue }
    first_leg = if stages.is_empty() { 0 } else { at }
    stages.push(Stage { route, first_leg, end_leg: 0, from: 0.0, to: 0.0, length: 0.0 })
  }

  // Each stage goes on until the next one starts.
  var end_leg = journey.legs.size
  for edit stage in reverse stages {
    legs = journey.legs[stage.first_leg..end_leg]
    (stage.end_leg, stage.from, stage.to) = (end_leg, legs[0].from, legs[legs.size - 1].to)
    for leg in legs { stage.length += leg.length }
    end_leg = stage.first_leg
  }

  stages
}

test "a stage starts at each change of route, with pauses left aside" (seed: Int, kind: Kind) {
  options = options_with_slack(seed)
  found = corridors.find(some_paths(seed, kind), options)
  for journey in found.journeys {
    expect journey.stages == plain_stages(journey, found, options)
  }
}

// One route's own length, so that there's a tie, or a little more.
fn some_minimum(all: Findings, seed: Int) -> F64 {
  var rng = random.new(seed ^ 2)
  route = rng.choice(all.routes) else return 50.0
  route.length + [0.0, 1e-9][rng.below(2)]
}

// The numbers that the corridors which stay have without the option.
fn plain_survivors(all: Findings, paths: [List<Point>], options: Options) -> List<Size> {
  var numbers = List<Size>()
  for route in all.routes {
    for section in route.sections {
      has_convoy = all.corridors[section.corridor].paths.any(
        path => paths.count(other => other == paths[path]) >= options.min_paths
      )
      if has_convoy or not (route.length < options.min_length) { numbers.push(section.corridor) }
    }
  }

  numbers.sorted()
}

fn plain_legs(journey: Journey, survivors: [Size]) -> List<Leg> {
  var legs = List<Leg>()
  for leg in journey.legs {
    corridor = survivors.find_where(number => number == leg.corridor)
    if corridor is none and edit legs.last() is some(last) and last.corridor is none {
      (last.end_piece, last.to) = (leg.end_piece, leg.to)
    } else {
      legs.push(Leg { ..leg, corridor, is_reversed: leg.is_reversed and corridor is not none })
    }
  }

  for edit leg in legs {
    leg.length = 0.0
    for piece in journey.pieces[leg.first_piece..leg.end_piece] { leg.length += piece.length() }
  }

  legs
}

// Copies of one path are added, which may or may not be enough for a convoy.
type Copies = Int where 0 <= it <= 3

test "min_length takes out the short routes' corridors, and the rest follows" (
  seed: Int,
  kind: Kind,
  copies: Copies,
) {
  var paths = some_paths(seed, kind), options = options_with_slack(seed)
  if paths.size > 0 { paths += List.filled(copies, paths[0]) }
  all = corridors.find(paths, options)
  options.min_length = some_minimum(all, seed)
  found = corridors.find(paths, options)

  survivors = plain_survivors(all, paths, options)
  expect found.corridors == survivors.map(number => all.corridors[number])
  expect found.journeys.map(own => own.pieces) == all.journeys.map(own => own.pieces)
  expect found.journeys.map(own => own.legs) == all.journeys.map(own => plain_legs(own, survivors))

  expect found.links == plain_links(found, options)
  expect_plain_routes(found, options)
  expect found.journeys.all(own => own.stages == plain_stages(own, found, options))
}
