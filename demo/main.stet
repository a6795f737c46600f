// Finds the corridors and routes in some made-up animal tracks. Given a file's name, it draws them
// there as SVG.

import corridors { Options }
import io
import ./herds
import ./picture

fn main() {
  animals = herds.animals()
  paths = animals.map(animal => animal.path)
  found = corridors.find(paths, Options { radius: 14.0, min_paths: 4 })

  for number, corridor in found.corridors {
    size = "{corridor.length().to_fixed(0)} long and {corridor.width.to_fixed(0)} wide"
    Console.print("corridor {number}: {corridor.paths.size} animals, {size}")
  }

  Console.print("")
  for link in found.links {
    Console.print("corridor {link.first} leads to {link.second}: {link.trips} trips")
  }

  for number, route in found.routes {
    chain = route.sections.map(section => "corridor {section.corridor}").join(", then ")
    users = "{route.paths.size} animals, {route.paths_using_all.size} of them in all its corridors"
    Console.print("route {number}: {chain}, {route.length.to_fixed(0)} long, {users}")
  }

  Console.print("")
  for i, journey in found.journeys {
    stages = journey.stages.map(stage => "{stage}").join(", ")
    Console.print("{animals[i].name}: {stages} (by legs: {journey})")
  }

  if Env.args() is [file] { io.save("{file}", picture.draw(paths, found).text()) }
}
