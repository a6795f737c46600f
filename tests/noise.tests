// Noisy copies of a line, drawn so that another program can repeat them.

import corridors { Point }
import /src/plane { point }

// Each coordinate is off by up to `noise`.
pub fn blur(line: [Point], count: Size, noise: F64, seed: Int = 1) -> List<List<Point>> {
  var state = seed
  List.filled_by(count, _ => line.map(spot => {
    x = spot.x + noise * draw(edit state)
    point(x, spot.y + noise * draw(edit state))
  }))
}

fn draw(edit state: Int) -> F64 {
  state = state * 16807 % 2147483647
  2.0 * F64(state) / 2147483647.0 - 1.0
}
