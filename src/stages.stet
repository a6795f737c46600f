// Retells a journey's legs in terms of routes.

import ./journeys { Leg, Stage }
import ./options { Options }
import ./pauses
import ./pieces { Piece }

// `route_numbers` has the route that each corridor is in.
pub fn stages_of(
  legs: [Leg],
  pieces: [Piece],
  route_numbers: [Size],
  options: Options,
) -> List<Stage> {
  proved require journeys.share_out(legs, pieces, pieces.size)

  var stages = List<Stage>()
  for at, leg in legs {
    route = route_at(legs, pieces, at, route_numbers, options)
    if edit stages.last() is some(stage) and route is not none and stage.route == route {
      (stage.end_leg, stage.to, stage.length) = (at + 1, leg.to, stage.length + leg.length)
    } else {
      Leg { from, to, length, .. } = leg
      stages.push(Stage { route, first_leg: at, end_leg: at + 1, from, to, length })
    }
  }

  stages
}

// The route that leg `at` counts toward. A pause goes with the leg before it, or with the next if
// it comes first.
fn route_at(
  legs: [Leg],
  pieces: [Piece],
  at: Size,
  route_numbers: [Size],
  options: Options,
) -> Size? {
  proved require at < legs.size, journeys.share_out(legs, pieces, pieces.size)

  neighbor = if at == 0 { 1 } else { at - 1 }
  leg = legs[if pauses.is_pause(legs, pieces, at, options) { neighbor } else { at }]
  route_numbers[try leg.corridor]
}
