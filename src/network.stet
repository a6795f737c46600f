// Decides which strands become corridors. The searches that propose them are only tested, so the
// rules about paths, places and directions are applied here, where they're proved.

import ./options { Options }
import ./pieces { Piece }
import ./plane { Heading, Point }
import ./ruler
import ./segments { are_labels }
import ./sweep { Strand }

pub data Corridor {
  // Runs the way that the corridor's paths travel.
  center_line: List<Point>,
  // The median and the greatest distance across, between the outermost pieces.
  width: F64,
  max_width: F64,
  // A vector of length 1. Each of the corridor's pieces heads within 60 degrees of it, or of its
  // opposite if direction is ignored.
  direction: Heading,
  // The paths that use the corridor, by their positions in the input, in increasing order.
  paths: List<Size>,
}

pub fn Corridor.length(self) -> F64 { plane.line_length(@center_line) }

// The number of the corridor or strand that each piece of a path is in, if any.
pub type Labels = List<Size?>

// `labels` has a list for each path.
pub data Network { corridors: List<Corridor>, labels: List<Labels> }

// Whether each piece has a label, which is none or a number under `count`.
pub spec fn label_all(labels: [Labels], pieces: [List<Piece>], count: Int) -> Bool {
  labels.size == pieces.size
    and every path, own in pieces { are_labels(labels[path], own.size, count) }
}

// Whether `users` lists just the paths that have a piece with this label, and each of them once.
pub spec fn are_users(users: [Size], labels: [Labels], label: Int) -> Bool {
  (every i in 1..users.size { users[i - 1] < users[i] })
    and (every path in users { path < labels.size and has_label(labels[path], label) })
    and (every path, own in labels {
      if has_label(own, label) { users.has(path) }
    })
}

pub spec fn are_busiest_first(corridors: [Corridor]) -> Bool {
  every i in 1..corridors.size { corridors[i - 1].paths.size >= corridors[i].paths.size }
}

pub spec fn have_lines(corridors: [Corridor]) -> Bool {
  every corridor in corridors { corridor.center_line.size > 0 }
}

// Each corridor has a piece, and that's beside its center line.
pub proof fn used_means_drawn(found: Network, pieces: [List<Piece>], options: Options) {
  require found.labels.size == pieces.size
  require every number, corridor in found.corridors {
    corridor.paths.size > 0 and are_users(corridor.paths, found.labels, number)
  }

  require every path, own in pieces { belong(own, found.labels[path], found.corridors, options) }
  claim have_lines(found.corridors)

  prove every number, corridor in found.corridors { corridor.center_line.size > 0 } by {
    spec path = corridor.paths[0]
    prove has_label(found.labels[path], number)
  }
}

pub spec fn has_label(labels: [Size?], label: Int) -> Bool {
  any own in labels { own is some(number) and number == label }
}

// Whether the piece's middle is no farther from a center line than the corridor's greatest width
// and eight radii. Six of those are for a solo stretch that has joined it.
pub spec fn is_beside(piece: Piece, center_line: [Point], max_width: F64, radius: F64) -> Bool {
  ruler.is_near_line((piece.start + piece.end) * 0.5, center_line, max_width + 8.0 * radius)
}

// Whether each piece that has a label runs along the corridor that it names, and is beside it.
pub spec fn belong(
  pieces: [Piece],
  labels: [Size?],
  corridors: [Corridor],
  options: Options,
) -> Bool {
  labels.size == pieces.size and every i, label in labels {
    if label is some(number) {
      number < corridors.size and belongs(pieces[i], corridors[number], options)
    }
  }
}

spec fn belongs(piece: Piece, corridor: Corridor, options: Options) -> Bool {
  plane.may_join(piece.start, piece.end, corridor.direction, options.ignore_direction)
    and is_beside(piece, corridor.center_line, corridor.max_width, options.radius)
}

// Whether the corridors are in order, and each has enough paths and only pieces that belong in it.
pub spec fn is_sound(found: Network, pieces: [List<Piece>], options: Options) -> Bool {
  found.labels.size == pieces.size
    and are_busiest_first(found.corridors)
    and (every number, corridor in found.corridors {
      corridor.paths.size >= options.min_paths and are_users(corridor.paths, found.labels, number)
    })
    and every path, own in pieces { belong(own, found.labels[path], found.corridors, options) }
}

// `proposed` has a strand's number for each piece that's in one. Corridors that have as many paths
// as each other keep their strands' order.
pub fn admit(
  pieces: [List<Piece>],
  proposed: [Labels],
  strands: [Strand],
  options: Options,
) -> Network {
  proved require label_all(proposed, pieces, strands.size)
  claim is_sound(result, pieces, options)

  aligned = List.filled_by(
    pieces.size,
    path => without_strays(pieces[path], proposed[path], strands, options),
  )
  users = users_of(aligned, strands.size)

  chosen = busiest_first(users, options.min_paths)
  corridors = chosen.map(at => {
    Strand { center_line, width, max_width, axis, .. } = strands[at]
    Corridor { center_line, width, max_width, direction: axis, paths: users[at] }
  })

  numbers = numbers_of(chosen, strands.size)
  Network { corridors, labels: aligned.map(own => renumbered(own, numbers)) }
}

// Keeps just the chosen corridors, and numbers them from 0. The others' pieces become solo.
pub fn keep_only(found: Network, chosen: [Size]) -> Network {
  proved require are_ascending(chosen, found.corridors.size)
  proved require every own in found.labels { are_labels(own, own.size, found.corridors.size) }
  claim is_part_of(result, found, chosen)

  numbers = numbers_of(chosen, found.corridors.size)
  Network {
    corridors: chosen.map(number => found.corridors[number]),
    labels: found.labels.map(own => renumbered(own, numbers)),
  }
}

// Whether each number is under `count`, and over those before it.
pub spec fn are_ascending(numbers: [Size], count: Int) -> Bool {
  every i, number in numbers {
    number < count and every k in 0..i { numbers[k] < number }
  }
}

// Whether `kept` has just the chosen corridors of `found`, each unchanged and with the same pieces.
pub spec fn is_part_of(kept: Network, found: Network, chosen: [Size]) -> Bool {
  kept.corridors.size == chosen.size
    and (every i, number in chosen {
      number < found.corridors.size and identical(kept.corridors[i], found.corridors[number])
    })
    and kept.labels.size == found.labels.size
    and every path, own in kept.labels {
      are_labels(own, found.labels[path].size, chosen.size) and every at, label in own {
        every i, number in chosen { (label == i) == (found.labels[path][at] == number) }
      }
    }
}

pub proof fn part_is_sound(
  kept: Network,
  found: Network,
  chosen: [Size],
  pieces: [List<Piece>],
  options: Options,
) {
  require is_sound(found, pieces, options)
  require are_ascending(chosen, found.corridors.size), is_part_of(kept, found, chosen)
  claim is_sound(kept, pieces, options)
}

// Lists the strands that have enough users, starting with those that have the most.
fn busiest_first(users: [List<Size>], min_paths: Int) -> List<Size> {
  claim every at in result { at < users.size and users[at].size >= min_paths }
  claim every i in 1..result.size { users[result[i - 1]].size >= users[result[i]].size }
  claim has_no_repeats(result)

  var chosen = List<Size>()
  for at, own in users {
    if own.size >= min_paths { chosen.push(at) }
  }

  chosen.sort_by_int(at => -users[at].size)
  chosen
}

spec fn has_no_repeats(chosen: [Size]) -> Bool {
  every i, a in chosen {
    every k, b in chosen { i == k or a != b }
  }
}

// The position in `chosen`, if any, of each of `count` strands.
fn numbers_of(chosen: [Size], count: Size) -> List<Size?> {
  proved require has_no_repeats(chosen), every at in chosen { at < count }
  claim result.size == count
  claim every n, at in chosen { result[at] is some(number) and number == n }
  claim every at, number in result {
    if number is some(n) { n < chosen.size and chosen[n] == at }
  }

  var numbers = List<Size?>.filled(count, none)
  for number, at in chosen { numbers[at] = number }
  numbers
}

// Drops the label of any piece that doesn't fit its strand.
fn without_strays(pieces: [Piece], labels: [Size?], strands: [Strand], options: Options) -> Labels {
  proved require are_labels(labels, pieces.size, strands.size)
  claim result.size == pieces.size
  claim every i, label in result {
    if label is some(at) {
      at < strands.size
        and plane.may_join(
          pieces[i].start,
          pieces[i].end,
          strands[at].axis,
          options.ignore_direction,
        )
        and is_beside(pieces[i], strands[at].center_line, strands[at].max_width, options.radius)
    }
  }

  List.filled_by(pieces.size, i => {
    at = try labels[i]
    if fits(pieces[i], strands[at], options) { at } else { none }
  })
}

fn fits(piece: Piece, strand: Strand, options: Options) -> Bool {
  reach = strand.max_width + 8.0 * options.radius
  plane.may_join(piece.start, piece.end, strand.axis, options.ignore_direction)
    and plane.is_near_line((piece.start + piece.end) * 0.5, strand.center_line, strand.axis, reach)
}

fn users_of(labels: [Labels], count: Size) -> List<List<Size>> {
  proved require every own in labels { are_labels(own, own.size, count) }
  claim result.size == count
  claim every label, users in result { are_users(users, labels, label) }

  var users = List.filled(count, List<Size>())
  for path, own in labels { add_user(edit users, path, own) }

  users
}

fn add_user(edit users: [List<Size>], path: Size, labels: [Size?]) {
  proved require are_labels(labels, labels.size, users.size)
  proved require every own in users {
    every user in own { user < path }
  }

  claim every label, own in users {
    own == if has_label(labels, label) { (old users)[label] + [path] } else { (old users)[label] }
  }

  for label in labels {
    if label is some(at) and users[at].last() != path { users[at].push(path) }
  }
}

fn renumbered(labels: [Size?], numbers: [Size?]) -> Labels {
  proved require are_labels(labels, labels.size, numbers.size)

  labels.map(label => numbers[try label])
}
