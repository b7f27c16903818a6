// Cuts a small map into sixteen tiles, and prints an SVG picture of them. On the left they're drawn
// apart, with margins, and with what cutting made in red. On the right they're put back together.
import markup
import math { tau }
import tileclip { Feature, Options, Point, Pyramid, Square, Tile, TileFeature }

table Kind | fill: Str | stroke: Str {
  island   | "#cfe8b4" | "#3f6b2a"
  road     | "none"    | "#8a5a2b"
  town     | "#222222" | "none"
}

// A closed curve whose distance from its center rises and falls.
fn blob(x: Int, y: Int, radius: F64, lobes: F64) -> List<Point> {
  List.filled_by(120, i => {
    angle = tau * F64(i) / 120.0
    reach = radius * (1.0 + 0.07 * (lobes * angle).sin())
    Point { x: x + whole(reach * angle.cos()), y: y + whole(reach * angle.sin()) }
  })
}

fn whole(number: F64) -> Int { number.round().to_int() else panic("the map is small") }

fn drawing() -> List<Feature<Kind>> {
  coast = blob(256, 256, 232.0, 7.0)
  lake = blob(372, 190, 44.0, 3.0)
  road = List.filled_by(59, i => {
    Point { x: 110 + 5 * i, y: 372 + whole(34.0 * (F64(i) / 5.0).sin()) }
  })

  [
    Feature { label: :island, shape: :polygon([coast, lake]) },
    Feature { label: :road, shape: :line(road) },
    Feature { label: :town, shape: :point(Point { x: 256, y: 96 }) },
    Feature { label: :town, shape: :point(road[0]) },
  ]
}

fn path(points: [Point]) -> Text { "M" + points.map(p => "{p.x} {p.y}").join("L") }

fn draw_feature(feature: TileFeature<Kind>) -> Html {
  kind = feature.label
  match feature.piece {
    :point(p) => "<circle cx='{p.x}' cy='{p.y}' r='5' fill='{kind.fill}'/>"
    :line(parts) => {
      line = parts.map(part => path(part.points)).join("")
      "<path d='{line}' fill='none' stroke='{kind.stroke}' stroke-width='3'/>"
    }
    :polygon(polygon) => {
      // Fill the whole rings, but stroke only their real edges.
      area = polygon.rings.map(ring => path(ring.map(vertex => vertex.point)) + "Z").join("")
      outline = polygon.outline().map(points => path(points)).join("")
      """
        <path d='{area}' fill='{kind.fill}' fill-rule='evenodd'/>
        <path d='{outline}' fill='none' stroke='{kind.stroke}' stroke-width='3'/>
        """
    }
  }
}

fn draw_cuts(feature: TileFeature<Kind>) -> Html {
  var cuts = "", marks = List<Html>()
  match feature.piece {
    :point(_) => {}
    :line(parts) => for part in parts {
      if part.is_start_artificial { marks.push(red_dot(part.points[0])) }
      if part.is_end_artificial { marks.push(red_dot(part.points[part.points.size - 1])) }
    }
    :polygon(polygon) => {
      if polygon.fills_tile {
        marks.push("<text x='64' y='70' text-anchor='middle'>full</text>")
      }

      for ring in polygon.rings {
        for i, vertex in ring {
          next = ring[(i + 1) % ring.size]
          if vertex.is_edge_artificial { cuts.add(path([vertex.point, next.point])) }
        }
      }
    }
  }

  "<path d='{cuts}' stroke='#d33' stroke-width='1.5' stroke-dasharray='4 3'/>{marks}"
}

fn red_dot(p: Point) -> Html { "<circle cx='{p.x}' cy='{p.y}' r='3.5' fill='#d33'/>" }

fn draw_tile(tile: Tile<Kind>) -> Html {
  Square { left, top, side } = tile.square
  content = tile.features.map(feature => draw_feature(feature))
  cuts = tile.features.map(feature => draw_cuts(feature))
  sea: Html = "<rect width='{side}' height='{side}' fill='#d6e9f8'/>"

  // An inner <svg> hides what's outside it, which here is the margin.
  """
    <g transform='translate({24 + left + 28 * tile.id.x} {24 + top + 28 * tile.id.y})'>
    {sea}{content}{cuts}
    </g>
    <svg x='{668 + left}' y='{66 + top}' width='{side}' height='{side}'>{sea}{content}</svg>
    """
}

fn main() {
  options = Options { min_zoom: 2, max_zoom: 2, margin: :units(8), world: Square { side: 512 } }
  tiles = Pyramid.new(drawing(), options).tiles().map(tile => draw_tile(tile))
  picture: Html = """
    <svg xmlns='http://www.w3.org/2000/svg' width='1204' height='644' font-family='sans-serif'>
    {tiles}
    </svg>
    """
  Console.print(picture.text())
}
