// Shows that rounding never puts a cut's position before that of the cut before it.

part of pieces

// Whether point `step` is `before` along the run, and the next point is `after`.
spec fn spans(path: [Point], first: Int, last: Int, step: Int, before: F64, after: F64) -> Bool {
  if not (0 <= first <= step < last < path.size) { return false }
  before.abs() <= 1e50
    and after.abs() <= 1e50
    and identical(before, share_at(path, first, last, step))
    and identical(after, share_at(path, first, last, step + 1))
}

proof fn shares_grow(part: Size, count: Size) {
  require 1 <= part < count
  claim 0.0 < F64(part) / F64(count) <= 1.0
  claim F64(part - 1) / F64(count) <= F64(part) / F64(count)
}

proof fn stays_in_its_step(step: Size, before: F64, after: F64, share: F64) {
  require step <= 1 << 48, -1e50 <= before < share <= after <= 1e50
  claim F64(step) <= position_at(step, before, after, share) <= F64(step + 1)

  spec fraction = (share - before) / (after - before)
  prove 0.0 <= fraction <= 1.0
  prove F64(step) + 1.0 == F64(step + 1)
  prove F64(step) + fraction <= F64(step) + 1.0
}

proof fn positions_grow(step: Size, before: F64, after: F64, less: F64, more: F64) {
  claim if -1e50 <= before < less <= more <= after <= 1e50 {
    position_at(step, before, after, less) <= position_at(step, before, after, more)
  }

  if -1e50 <= before < less <= more <= after <= 1e50 {
    prove less - before <= more - before
    prove (less - before) / (after - before) <= (more - before) / (after - before)
  }
}
