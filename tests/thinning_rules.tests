// The rules for thinning, checked by comparing a tile with the one that isn't thinned. This shares
// no code with the package.
import tileclip { LinePart, Point, Shape, Vertex }
import ./drawings { Scene }
import ./model { is_thinned }
import ./pieces { edges_where, points_of }
import ./sharing_rules { check_sharing }

// Which of a path's vertices have to stay for the sake of the neighboring tiles.
fn seam_vertices(points: [Point], extent: Int) -> List<Bool> {
  var stays = points.map(p => p.x == 0 or p.y == 0 or p.x == extent or p.y == extent)
  for i, edge in model.edges_along(points) {
    (a, b) = (edge.from, edge.to)
    if [0, extent].any(n => (a.x - n) * (b.x - n) < 0 or (a.y - n) * (b.y - n) < 0) {
      stays[i] = true
      stays[i + 1] = true
    }
  }

  stays
}

fn check_part(full: LinePart, thin: LinePart, extent: Int, tolerance: Int) {
  expect LinePart { ..thin, points: full.points } == full
  expect is_thinned(full.points, seam_vertices(full.points, extent), thin.points, tolerance)
  expect thin == full or model.edges_along(thin.points).all(edge => edge.from != edge.to)
}

fn check_ring(full: [Vertex], thin: [Vertex], extent: Int, tolerance: Int) {
  expect thin.size >= 2 and model.edges_of(points_of(thin)).all(edge => edge.from != edge.to)

  // The thinned ring may start anywhere.
  expect List.filled_by(full.size, i => i).any(start => {
    turned = full[start..] + full[..start]
    lap = points_of(turned + turned[..1])
    var stays = seam_vertices(lap, extent)
    for i, vertex in turned {
      if vertex.is_edge_artificial {
        stays[i] = true
        stays[i + 1] = true
      }
    }

    edges_where([turned], true) == edges_where([copy thin], true)
      and is_thinned(lap, stays, points_of(thin + thin[..1]), tolerance)
  })
}

// Checks every rule, including those for shared boundaries.
pub fn check_thinning(scene: Scene, shapes: [Shape]) {
  extent = scene.extent else panic("a tolerance needs an extent")
  tiles = scene.tiles(shapes)
  full_tiles = Scene { ..scene, tolerance: 0, own_tolerances: [] }.tiles(shapes)
  expect tiles.map(tile => tile.id) == full_tiles.map(tile => tile.id)
  for at, tile in tiles {
    features = full_tiles[at].features
    expect tile.features.map(f => (f.index, f.label)) == features.map(f => (f.index, f.label))
    for i, feature in features {
      tolerance = scene.tolerance_of(feature.index)
      if tolerance == 0 { expect tile.features[i] == feature }
      match (feature.piece, tile.features[i].piece) {
        (:line(full), :line(thin)) => {
          expect thin.size == full.size
          for j, part in full { check_part(part, thin[j], extent, tolerance) }
        }
        (:polygon(full), :polygon(thin)) => {
          expect thin.fills_tile == full.fills_tile and thin.rings.size == full.rings.size
          for j, ring in full.rings { check_ring(ring, thin.rings[j], extent, tolerance) }
        }
        else => expect tile.features[i] == feature
      }
    }
  }

  check_sharing(scene, shapes, tiles)
}
