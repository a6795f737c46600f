// What follows from the links being exact.

part of links

pub proof fn name_only_corridors(links: [Link], retold: [Journey], count: Int, options: Options) {
  require count_exactly(links, retold, options)
  require every journey in retold { journeys.are_sound(journey.legs, journey.pieces, count) }
  claim are_among(links, count)

  prove every link in links { link.first < count and link.second < count } by {
    spec journey = retold[link.paths[0]]
    trip_is_between_corridors(
      journey.legs,
      journey.pieces,
      (link.first, link.second),
      count,
      options,
    )
  }
}

proof fn trip_is_between_corridors(
  legs: [Leg],
  pieces: [Piece],
  pair: Pair,
  count: Int,
  options: Options,
) {
  require journeys.are_sound(legs, pieces, count), trips_in(legs, pieces, pair, options) > 0
  claim pair.0 < count and pair.1 < count
}

pub proof fn stages_change_nothing(
  links: [Link],
  before: [Journey],
  after: [Journey],
  options: Options,
) {
  require count_exactly(links, before, options), journeys.have_same_legs(after, before)
  claim count_exactly(links, after, options)
}
