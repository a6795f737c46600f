// How journeys are retold by routes.

import corridors { Journey, Options, Stage }
import ./helpers { Paths, copies, either_way, jittery_road, usual }
import ./scenes

fn told(journey: Journey) -> Text {
  journey.stages
    .map(stage => {
      "{stage} from {stage.from.round_to(6)} to {stage.to.round_to(6)}, {stage.length.round_to(6)} long"
    })
    .join("; ")
}

fn stages_told(paths: Paths, options: Options = usual) -> List<Text> {
  corridors.find(paths, options).journeys.map(journey => told(journey))
}

fn counts(paths: Paths, options: Options = usual) -> List<Int> {
  corridors.find(paths, options).journeys.map(journey => journey.stages.size)
}

test "the legs around a corner are one stage, and a journey still prints its legs" {
  for journey in corridors.find(scenes.corner(), usual).journeys {
    expect journey.stages
      == [Stage { route: 0, first_leg: 0, end_leg: 2, from: 0.0, to: 2.0, length: 600.0 }]
    expect "{journey.stages[0]}" == "route 0"
    expect "{journey}" is "corridor 0, corridor 1" | "corridor 1, corridor 0"
  }

  expect counts(scenes.corner_both_ways(), either_way) == [1, 1, 1, 1]
}

test "a fork starts a new stage" { expect counts(scenes.fork()) == [2, 2, 2, 2, 2, 2] }

test "a rest is part of a stage if it stays within the slack" {
  journeys = corridors.find(scenes.road_with_rests(), usual).journeys
  expect journeys[3].legs.size == 3 and told(journeys[3]) == "route 0 from 0 to 4, 680 long"
  expect told(journeys[4])
    == "route 0 from 0 to 1, 300 long; solo from 1 to 3, 82 long; route 0 from 3 to 4, 300 long"

  expect counts(scenes.road_with_rests(), Options { ..usual, slack: 50.0 })[3..] == [1, 1]
  expect counts(scenes.road_with_rests(), Options { ..usual, slack: 0.0 })[3..] == [3, 3]
}

test "a pause goes with the leg before it, or with the next if it comes first" {
  rests = copies(1, [(0, 30), (0, 0), (300, 0), (330, 0), (300, 0), (300, 300), (330, 300)])
  journey = corridors.find(scenes.fork() + rests, usual).journeys[6]
  expect journey.legs.map(leg => leg.corridor is none) == [true, false, true, false, true]
  expect journey.stages.map(stage => (stage.route, stage.first_leg, stage.end_leg))
    == [(0, 0, 3), (1, 3, 5)]
}

test "corridors that only one path goes between are separate stages" {
  expect counts(scenes.two_roads_and_a_patrol())[6] == 15
}

test "lapping or turning back in a route starts no new stage" {
  expect stages_told(scenes.square(2)) == List<Text>.filled(3, "route 0 from 0 to 8, 2400 long")
  expect stages_told(scenes.out_and_back(), either_way)
    == List<Text>.filled(3, "route 0 from 0 to 2, 600 long")
}

test "turning back into another route does start one" {
  expect counts(scenes.out_and_back()) == [2, 2, 2]
}

test "a herd that jitters along one trail has many legs, and one stage" {
  journeys = corridors.find(jittery_road(2, 20, 5), usual).journeys
  legs = journeys.map(journey => journey.legs.size)
  expect legs.min() == 5 and legs.max() == 23
  for journey in journeys {
    expect journey.stages.map(stage => (stage.route, stage.from, stage.to)) == [(0, 0.0, 125.0)]
  }
}

test "a journey's only leg is a solo stage, however short it is" {
  expect stages_told(scenes.going_nowhere(), Options { radius: each(10.0, 1e100) })
    == ["", "", "solo from 0 to 1, 0 long", "solo from 0 to 1, 9 long"]
}
