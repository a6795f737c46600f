// Draws the paths in gray, under a colored band and an arrow for each corridor.

import corridors { Corridor, Point }
import markup

const colors = ["#d1495b", "#00798c", "#c98a00", "#6a4c93", "#2e8b57", "#30638e"]

pub fn draw(paths: [List<Point>], found: [Corridor]) -> Html {
  var shapes = List<Html>()
  for path in paths {
    shapes.push(
      "<polyline points='{coordinates(path)}' fill='none' stroke='#999' stroke-width='0.7'/>"
    )
  }

  for number, corridor in found { shapes.push(band(number, corridor)) }

  """
    <svg xmlns="http://www.w3.org/2000/svg" width="930" height="620" viewBox="0 0 930 620">
    <rect width="930" height="620" fill="#fbfaf7"/>{shapes}</svg>
    """
}

fn band(number: Int, corridor: Corridor) -> Html {
  color = colors[number % colors.size]
  line = corridor.center_line
  tip = line[line.size - 1]
  ahead = (tip - line[line.size - 2]).normalize_or_zero() * 6.0
  arrow = [
    tip,
    tip - ahead * 2.0 + ahead.perpendicular(),
    tip - ahead * 2.0 - ahead.perpendicular(),
  ]
  label = line[0].mix(tip, 0.5) - corridor.direction.perpendicular() * 28.0

  """
    <polyline points="{coordinates(line)}" fill="none" stroke="{color}" stroke-opacity="0.25" stroke-width="{corridor.width}"/>
    <polyline points="{coordinates(line)}" fill="none" stroke="{color}" stroke-width="2.5"/>
    <polygon points="{coordinates(arrow)}" fill="{color}"/>
    <text x="{label.x}" y="{label.y}" fill="{color}" font-family="sans-serif" font-size="18">{number}</text>
    """
}

fn coordinates(line: [Point]) -> Text {
  line.map(spot => "{spot.x.to_fixed(1)},{spot.y.to_fixed(1)}").join(" ")
}
