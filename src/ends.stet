// Names the ends of center lines.

// The first or the last point of the center line of strand or corridor number `line`.
pub data End { line: Size, is_last: Bool }

pub fn End.opposite(self) -> End { End { ..self, is_last: not @is_last } }
