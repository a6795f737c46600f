// Retells a path as a sequence of corridors and solo stretches.

import ./network { Corridor }
import ./pieces { Piece }
import ./plane
import ./ruler
import ./segments { are_labels }

// A stretch of a journey that's in one corridor, or that's solo if `corridor` is none.
pub data Leg {
  corridor: Size?,
  // Whether it runs against the corridor's center line, which takes `ignore_direction`.
  is_reversed: Bool,
  // The leg is made of the journey's `pieces[first_piece..end_piece]`.
  first_piece: Size,
  end_piece: Size,
  // Positions in the original path, as in a Piece.
  from: F64,
  to: F64,
  // The sum of its pieces' lengths.
  length: F64,
}

pub Leg is Shown {
  fn text(self) -> Text {
    number = @corridor else return "solo"
    if @is_reversed { "corridor {number} reversed" } else { "corridor {number}" }
  }
}

// A longest run of legs that's in one route, with its pauses. If `route` is none, it's a solo leg
// that's no pause.
pub data Stage {
  route: Size?,
  // The stage is made of the journey's `legs[first_leg..end_leg]`.
  first_leg: Size,
  end_leg: Size,
  // Positions in the original path, as in a Piece.
  from: F64,
  to: F64,
  // The sum of its legs' lengths.
  length: F64,
}

pub Stage is Shown {
  fn text(self) -> Text {
    if @route is some(number) { "route {number}" } else { "solo" }
  }
}

pub data Journey { pieces: List<Piece>, legs: List<Leg>, stages: List<Stage> }

pub Journey is Shown {
  fn text(self) -> Text { @legs.map(leg => leg.text()).join(", ") }
}

// Whether the legs share out the first `count` pieces in order, and each spans just its own pieces.
pub spec fn share_out(legs: [Leg], pieces: [Piece], count: Int) -> Bool {
  if legs.size == 0 { return count == 0 }
  legs[0].first_piece == 0
    and legs[legs.size - 1].end_piece == count
    and (every i in 1..legs.size { legs[i].first_piece == legs[i - 1].end_piece })
    and every leg in legs {
      leg.first_piece < leg.end_piece <= min(count, pieces.size)
        and identical(leg.from, pieces[leg.first_piece].from)
        and identical(leg.to, pieces[leg.end_piece - 1].to)
    }
}

// Whether each leg is as long as its pieces are together.
pub spec fn are_measured(legs: [Leg], pieces: [Piece]) -> Bool {
  every leg in legs {
    identical(leg.length, total_length(pieces, leg.first_piece, leg.end_piece))
  }
}

spec fn total_length(pieces: [Piece], first: Int, end: Int) -> F64 {
  if not (0 <= first < end <= pieces.size) { return 0.0 }
  last = ruler.length(pieces[end - 1].start, pieces[end - 1].end)
  if end == first + 1 { last } else { total_length(pieces, first, end - 1) + last }
}

// Whether no leg just carries on from the one before.
pub spec fn are_distinct(legs: [Leg]) -> Bool {
  every i in 1..legs.size {
    legs[i].corridor != legs[i - 1].corridor or legs[i].is_reversed != legs[i - 1].is_reversed
  }
}

// Whether the legs share out all the pieces and name only `count` corridors, with no two solo legs
// in a row.
pub spec fn are_sound(legs: [Leg], pieces: [Piece], count: Int) -> Bool {
  share_out(legs, pieces, pieces.size)
    and (every leg in legs {
      if leg.corridor is some(number) { number < count }
    })
    and every i in 1..legs.size {
      legs[i - 1].corridor is not none or legs[i].corridor is not none
    }
}

// Whether the journeys differ in nothing but their stages.
pub spec fn have_same_legs(these: [Journey], those: [Journey]) -> Bool {
  these.size == those.size and every path, journey in these {
    identical(journey.pieces, those[path].pieces) and identical(journey.legs, those[path].legs)
  }
}

pub spec fn visits(legs: [Leg], corridor: Int) -> Bool {
  any leg in legs { leg.corridor is some(number) and number == corridor }
}

// Whether each of the leg's pieces has its label, and goes the way that the leg says.
spec fn is_true_to(leg: Leg, pieces: [Piece], labels: [Size?], corridors: [Corridor]) -> Bool {
  leg.end_piece <= min(pieces.size, labels.size) and every i in leg.first_piece..leg.end_piece {
    leg.corridor == labels[i]
      and leg.is_reversed
        == (leg.corridor is some(number)
          and number < corridors.size
          and not plane.runs_along(pieces[i].start, pieces[i].end, corridors[number].direction))
  }
}

// Joins neighboring pieces that have the same label, and go the same way, into legs.
pub fn legs_of(pieces: [Piece], labels: [Size?], corridors: [Corridor]) -> List<Leg> {
  require labels.size == pieces.size
  proved require are_labels(labels, pieces.size, corridors.size)
  claim share_out(result, pieces, pieces.size)
    and are_distinct(result)
    and are_measured(result, pieces)
  claim are_sound(result, pieces, corridors.size)
  claim every leg in result { is_true_to(leg, pieces, labels, corridors) }

  claim every number in 0..corridors.size {
    visits(result, number) == network.has_label(labels, number)
  }

  var legs = List<Leg>()
  for at, piece in pieces {
    // The legs so far retell the pieces so far.
    invariant share_out(legs, pieces, at) and are_distinct(legs) and are_measured(legs, pieces)

    // Each has its pieces' label and direction.
    invariant every leg in legs { is_true_to(leg, pieces, labels, corridors) }

    invariant every number in 0..corridors.size {
      visits(legs, number) == network.has_label(labels[..at], number)
    }

    corridor = labels[at]
    is_reversed = runs_against(piece, corridor, corridors)
    if edit legs.last() is some(leg)
        and leg.corridor == corridor
        and leg.is_reversed == is_reversed {
      (leg.end_piece, leg.to, leg.length) = (at + 1, piece.to, leg.length + piece.length())
    } else {
      Piece { from, to, .. } = piece
      legs.push(Leg {
        corridor,
        is_reversed,
        first_piece: at,
        end_piece: at + 1,
        from,
        to,
        length: piece.length(),
      })
    }
  }

  legs
}

fn runs_against(piece: Piece, label: Size?, corridors: [Corridor]) -> Bool {
  proved require if label is some(number) { number < corridors.size }

  label is some(number)
    and not plane.runs_along(piece.start, piece.end, corridors[number].direction)
}
