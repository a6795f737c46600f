test "the elk and the deer have corridors, and the moose and the wolf have none" {
  paths = herds.animals().map(animal => animal.path)
  found = corridors.find(paths, Options { radius: 14.0, min_paths: 4 })
  expect found.corridors.map(corridor => corridor.paths.size) == [10, 5, 4]
  expect found.journeys[14..].all(journey => "{journey}" == "solo")
  expect picture.draw(paths, found.corridors).text().count("<polygon") == 3
}
