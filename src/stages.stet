// Retells a journey's legs in terms of routes.

import ./journeys { Journey, Leg, Stage }
import ./options { Options }
import ./pauses { pauses_at }
import ./pieces { Piece }
import ./routes { Route }

// Whether the stages share out the journey's legs, and each holds just what it should.
pub spec fn retell(journey: Journey, chains: [Route], options: Options) -> Bool {
  opaque
  Journey { pieces, legs, stages } = journey
  share_out(stages, legs, legs.size)
    and are_measured(stages, legs)
    and are_longest(stages, legs, pieces, options)
    and every stage in stages { holds_its_own(stage, legs, pieces, chains, options) }
}

// Whether the stages share out the first `count` legs in order, and each spans just its own legs.
spec fn share_out(stages: [Stage], legs: [Leg], count: Int) -> Bool {
  if stages.size == 0 { return count == 0 }
  stages[0].first_leg == 0
    and stages[stages.size - 1].end_leg == count
    and (every i in 1..stages.size { stages[i].first_leg == stages[i - 1].end_leg })
    and every stage in stages {
      stage.first_leg < stage.end_leg <= min(count, legs.size)
        and identical(stage.from, legs[stage.first_leg].from)
        and identical(stage.to, legs[stage.end_leg - 1].to)
    }
}

// Whether each stage is as long as its legs are together.
spec fn are_measured(stages: [Stage], legs: [Leg]) -> Bool {
  every stage in stages {
    identical(stage.length, total_length(legs, stage.first_leg, stage.end_leg))
  }
}

spec fn total_length(legs: [Leg], first: Int, end: Int) -> F64 {
  if not (0 <= first < end <= legs.size) { return 0.0 }
  last = legs[end - 1].length
  if end == first + 1 { last } else { total_length(legs, first, end - 1) + last }
}

// Whether no stage carries on from the one before, or starts with a pause that could have ended it.
spec fn are_longest(stages: [Stage], legs: [Leg], pieces: [Piece], options: Options) -> Bool {
  every i in 1..stages.size {
    stages[i].route != stages[i - 1].route
      and not pauses_at(legs, pieces, stages[i].first_leg, options)
  }
}

// A stage in a route holds only that route's corridors and pauses. Any other is one solo leg that's
// no pause.
spec fn holds_its_own(
  stage: Stage,
  legs: [Leg],
  pieces: [Piece],
  chains: [Route],
  options: Options,
) -> Bool {
  stage.end_leg <= legs.size and every at in stage.first_leg..stage.end_leg {
    if stage.route is some(number) {
      number < chains.size
        and if legs[at].corridor is some(corridor) {
          routes.times_in(chains[number].sections, corridor) > 0
        } else {
          pauses_at(legs, pieces, at, options)
        }
    } else {
      at == stage.first_leg
        and legs[at].corridor is none
        and not pauses_at(legs, pieces, at, options)
    }
  }
}

// Gives each journey its stages. The routes have `count` corridors between them.
pub fn add_to(edit retold: [Journey], chains: [Route], count: Size, options: Options) {
  proved require routes.share_out(chains, count)
  proved require every journey in retold { journeys.are_sound(journey.legs, journey.pieces, count) }
  claim journeys.have_same_legs(retold, old retold)
  claim every journey in retold { retell(journey, chains, options) }

  route_numbers = routes.numbers_of(chains, count)
  for path, edit journey in retold {
    invariant journeys.have_same_legs(retold, old retold)
    invariant every earlier in 0..path { retell(retold[earlier], chains, options) }

    journey.stages = stages_of(journey.legs, journey.pieces, route_numbers, options)
  }
}

// `route_numbers` has the route that each corridor is in.
fn stages_of(legs: [Leg], pieces: [Piece], route_numbers: [Size], options: Options) -> List<Stage> {
  proved require journeys.are_sound(legs, pieces, route_numbers.size)
  claim share_out(result, legs, legs.size)
    and are_measured(result, legs)
    and are_longest(result, legs, pieces, options)
  claim every stage in result { is_true_to(stage, legs, pieces, route_numbers, options) }

  var stages = List<Stage>()
  for at, leg in legs {
    invariant share_out(stages, legs, at) and are_measured(stages, legs)
    invariant are_longest(stages, legs, pieces, options)
    invariant every stage in stages { is_true_to(stage, legs, pieces, route_numbers, options) }

    // Two solo legs are never next to each other, so only a stage in a route can grow.
    route = route_at(legs, pieces, at, route_numbers, options)
    if edit stages.last() is some(stage) and stage.route == route {
      (stage.end_leg, stage.to, stage.length) = (at + 1, leg.to, stage.length + leg.length)
    } else {
      Leg { from, to, length, .. } = leg
      stages.push(Stage { route, first_leg: at, end_leg: at + 1, from, to, length })
    }
  }

  stages
}

// Whether each of the stage's legs counts toward its route.
spec fn is_true_to(
  stage: Stage,
  legs: [Leg],
  pieces: [Piece],
  route_numbers: [Size],
  options: Options,
) -> Bool {
  (stage.route is not none or stage.end_leg == stage.first_leg + 1)
    and every at in stage.first_leg..stage.end_leg {
      counts_toward(stage.route, legs, pieces, at, route_numbers, options)
    }
}

spec fn counts_toward(
  route: Size?,
  legs: [Leg],
  pieces: [Piece],
  at: Int,
  route_numbers: [Size],
  options: Options,
) -> Bool {
  host = if not pauses_at(legs, pieces, at, options) { at } else if at == 0 { 1 } else { at - 1 }
  if not (0 <= host < legs.size) { return false }
  corridor = legs[host].corridor else return route is none and host == at
  corridor < route_numbers.size and route == route_numbers[corridor]
}

// The route that leg `at` counts toward. A pause goes with the leg before it, or with the next if
// it comes first.
fn route_at(
  legs: [Leg],
  pieces: [Piece],
  at: Size,
  route_numbers: [Size],
  options: Options,
) -> Size? {
  proved require at < legs.size, journeys.are_sound(legs, pieces, route_numbers.size)
  claim counts_toward(result, legs, pieces, at, route_numbers, options)

  neighbor = if at == 0 { 1 } else { at - 1 }
  leg = legs[if pauses.is_pause(legs, pieces, at, options) { neighbor } else { at }]
  route_numbers[try leg.corridor]
}
