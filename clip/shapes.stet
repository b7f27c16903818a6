// Shapes as a caller gives them, as they're kept for cutting, and as a tile shows them.
import ./geometry { Bounds, Point }
import ./grid { Window }

pub type Shape = point(Point)

pub fn extent_of(shape: Shape) -> Bounds? {
  match shape {
    :point(point) => Bounds.around([point])
  }
}

// What a tile shows of one shape, measured from the top left corner of the tile's square.
pub type Piece = point(Point)

// A shape that's ready for cutting.
pub type Source = point(Point)

// What one window needs of a feature's source.
pub data Share { feature: Int }

// Returns the shape's source, and the share that holds all of it.
pub fn prepare(feature: Int, shape: Shape) -> (Source, Share) {
  match shape {
    :point(point) => (:point(point), Share { feature })
  }
}

// Narrows a share to a window that's inside its own. Returns none if nothing of it is left.
pub fn Source.narrow(self, share: Share, inner: Bounds) -> Share? {
  match self {
    :point(point) => if inner.has(point) { share } else { none }
  }
}

// Returns none if the window shows nothing of the shape, as when that only touches its border.
pub fn Source.clip(self, window: Window, origin: Point) -> Piece? {
  match self {
    :point(point) => if window.owns(point) { :point(point.relative_to(origin)) } else { none }
  }
}
