// Finds the corridors in some made-up animal tracks. Given a file's name, it draws them there as
// SVG.

import corridors { Options }
import io
import ./herds
import ./picture

fn main() {
  animals = herds.animals()
  paths = animals.map(animal => animal.path)
  found = corridors.find(paths, Options { radius: 14.0, min_paths: 4 })

  for number, corridor in found.corridors {
    size = "{corridor.length().to_fixed(0)} long and {corridor.width.to_fixed(0)} wide"
    Console.print("corridor {number}: {corridor.paths.size} animals, {size}")
  }

  Console.print("")
  for i, journey in found.journeys { Console.print("{animals[i].name}: {journey}") }

  if Env.args() is [file] {
    io.save("{file}", picture.draw(paths, found.corridors).text())
  }
}
