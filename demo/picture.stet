// Draws the paths in gray, under a band and an arrow for each corridor. Each route has a color.

import corridors { Corridor, Findings, Point }
import markup

const colors = ["#d1495b", "#00798c", "#c98a00", "#6a4c93", "#2e8b57", "#30638e"]

pub fn draw(paths: [List<Point>], found: Findings) -> Html {
  var shapes = List<Html>()
  for path in paths {
    shapes.push(
      "<polyline points='{coordinates(path)}' fill='none' stroke='#999' stroke-width='0.7'/>"
    )
  }

  for number, route in found.routes {
    for section in route.sections {
      name = "route {number}, corridor {section.corridor}"
      shapes.push(band(name, colors[number % colors.size], found.corridors[section.corridor]))
    }
  }

  """
    <svg xmlns="http://www.w3.org/2000/svg" width="930" height="620" viewBox="0 0 930 620">
    <rect width="930" height="620" fill="#fbfaf7"/>{shapes}</svg>
    """
}

fn band(name: Str, color: Str, corridor: Corridor) -> Html {
  line = corridor.center_line
  tip = line[line.size - 1]
  ahead = (tip - line[line.size - 2]).normalize_or_zero() * 6.0
  arrow = [
    tip,
    tip - ahead * 2.0 + ahead.perpendicular(),
    tip - ahead * 2.0 - ahead.perpendicular(),
  ]

  // A label is wider than it's tall, so it needs more room beside a steep corridor.
  side = corridor.direction.perpendicular()
  label = line[0].mix(tip, 0.5) - Point { x: 90.0 * side.x, y: 28.0 * side.y }

  """
    <polyline points="{coordinates(line)}" fill="none" stroke="{color}" stroke-opacity="0.25" stroke-width="{corridor.width}"/>
    <polyline points="{coordinates(line)}" fill="none" stroke="{color}" stroke-width="2.5"/>
    <polygon points="{coordinates(arrow)}" fill="{color}"/>
    <text x="{label.x}" y="{label.y}" fill="{color}" font-family="sans-serif" font-size="15" text-anchor="middle">{name}</text>
    """
}

fn coordinates(line: [Point]) -> Text {
  line.map(spot => "{spot.x.to_fixed(1)},{spot.y.to_fixed(1)}").join(" ")
}
