// Checks the boundaries that rings share in the drawing.
import tileclip { Feature, Margin, Options, Point, Pyramid, Shape }
import ../clip/geometry { Segment }
import ./drawings { level, path }
import ./model { at }

// The rings of each feature in a tile.
fn rings_in(id: Str, shapes: [Shape], options: Options) -> List<List<List<Point>>> {
  tiles = Pyramid.new(shapes.map(shape => Feature { label: 0, shape }), options).tiles()
  tile = tiles.first_where(tile => "{tile.id}" == id) else panic("the tile shows something")
  tile.features.map(feature => {
    :polygon(polygon) = feature.piece else panic("it's a polygon")
    polygon.rings.map(ring => ring.map(vertex => vertex.point))
  })
}

fn has_edge(rings: [List<Point>], from: Point, to: Point) -> Bool {
  edges = rings.flat_map(ring => model.edges_of(ring))
  edges.has(Segment { from, to }) or edges.has(Segment { from: to, to: from })
}

test "a notch stays open where cutting joins its hole to the outer ring" {
  outer = path([(10, 10), (50, 18), (90, 18), (150, 10), (150, 90), (10, 90)])
  hole = path([(60, 18), (60, 50), (120, 50), (120, 30), (80, 30), (80, 18)])
  rings = rings_in("1/0/0", [:polygon([outer, hole])], level(1, 200, 100, 5))[0]
  expect has_edge(rings, at(50, 18), at(90, 18)) and has_edge(rings, at(80, 18), at(60, 18))
}

test "a notch stays open where its rings only touch the world's border" {
  outer = path([(10, 10), (50, 14), (90, 14), (100, 10), (100, 90), (10, 90)])
  hole = path([(60, 14), (60, 50), (100, 50), (80, 30), (80, 14)])
  rings = rings_in("0/0/0", [:polygon([outer, hole])], level(0, 100, 100, 5))[0]
  expect has_edge(rings, at(50, 14), at(90, 14)) and has_edge(rings, at(80, 14), at(60, 14))
}

// Two corners of the second are exactly on the first's slanted edge.
fn slanted_neighbors() -> List<Shape> {
  [
    :polygon([path([(41, 20), (161, 60), (190, 58), (190, 5), (41, 5)])]),
    :polygon([path([(41, 20), (122, 47), (140, 53), (140, 90), (41, 90)])]),
  ]
}

test "neighbors still meet on a slanted boundary that's cut" {
  options = Options { ..level(1, 200, 100, 10), margin: Margin.units(each(0, 100)) }
  features = rings_in("1/1/0", slanted_neighbors(), options)
  expect has_edge(features[0], at(0, 40), at(61, 60))
  expect features[1][0].has(at(0, 40)) and features[1][0].has(at(40, 53))
}

test "neighbors still meet on a slanted boundary that scaling bends" {
  features = rings_in("0/0/0", slanted_neighbors(), level(0, 200, 100, 5))
  expect has_edge(features[0], at(21, 10), at(81, 30))
  expect features[1][0].has(at(21, 10)) and features[1][0].has(at(70, 27))
}

// It's detailed enough for scaling to take it back over its own steps nearly everywhere.
fn border(shift: Int = 0) -> List<Point> {
  List.filled_by(97_001, i => at(1000 + i, 50_000 + shift + i * i % 97))
}

// The land from a border to the level line at y.
fn country(border: [Point], y: Int) -> Shape {
  :polygon([border + [at(border[border.size - 1].x, y), at(border[0].x, y)]])
}

fn thinned_countries(countries: [Shape]) -> List<List<Point>> {
  rings_in("0/0/0", countries, level(0, 102_400, 4096, 16)).map(rings => rings[0])
}

test "two countries keep few vertices, and the same ones along their border" {
  rings = thinned_countries([country(border(), 1000), country(border(), 99_000)])
  expect rings.all(ring => ring.size <= 20 and ring.has(at(40, 2000)) and ring.has(at(3920, 2000)))
  borders = rings.map(ring => ring.filter(point => 40 < point.y < 3960))
  expect borders[0] == borders[1]
}

test "countries that are close but apart keep few vertices" {
  rings = thinned_countries([country(border(), 1000), country(border(5), 99_000)])
  expect rings.size == 2 and rings.all(ring => ring.size <= 20)
}

test "three countries keep few vertices, and the place where they meet" {
  (west, east) = (country(border()[..48_501], 99_000), country(border()[48_500..], 99_000))
  rings = thinned_countries([country(border(), 1000), west, east])
  expect rings.size == 3 and rings.all(ring => ring.size <= 20 and ring.has(at(1980, 2000)))
}
