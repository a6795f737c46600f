// Shows that a chain of mates only goes where enough paths do.

part of routes

proof fn mated_means_traveled(route: Route, mates: Map<End, End>, links: [Link], options: Options) {
  spec sections = route.sections

  require every a, b in mates {
    joints.is_traveled(a, b, links, options) or joints.is_traveled(b, a, links, options)
  }

  require sections.size > 0,
    every i in 1..sections.size { are_mated(sections[i - 1], sections[i], mates) }
  require if route.is_ring { are_mated(sections[sections.size - 1], sections[0], mates) }
  require if are_one_way(mates) {
    every section in sections { not section.is_reversed }
  }

  claim is_traveled(route, links, options)
}
