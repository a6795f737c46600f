test "the elk and the deer have corridors, and the moose and the wolf have none" {
  paths = herds.animals().map(animal => animal.path)
  found = corridors.find(paths, Options { radius: 14.0, min_paths: 4 })
  expect found.corridors.map(corridor => corridor.paths.size) == [10, 5, 4, 4]
  expect found.journeys[14..].all(journey => "{journey}" == "solo")
  expect picture.draw(paths, found).text().count("<polygon") == 4
}

test "the deer's corner is one route, which is drawn in one color, and the elk's fork is two" {
  paths = herds.animals().map(animal => animal.path)
  found = corridors.find(paths, Options { radius: 14.0, min_paths: 4 })
  expect found.routes.map(route => route.sections.map(section => section.corridor))
    == [[0], [1], [2, 3]]

  drawing = picture.draw(paths, found).text()
  expect drawing.contains(">route 2, corridor 3<") and drawing.contains(">route 1, corridor 1<")
  expect drawing.count("#c98a00") == 2 * drawing.count("#00798c")
}
