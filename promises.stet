// The terms in which tileclip.stet says what its tiles are.
part of tileclip

spec fn Pyramid.is_made_from(self, features: [Feature<Label>], options: Options) -> Bool {
  @layout.min_zoom == options.min_zoom
    and @layout.max_zoom == options.max_zoom
    and @layout.margin == options.margin
    and @layout.extent == options.extent
    and @layout.tolerance == options.tolerance
    and (options.world is none or options.world == @layout.world)
    and @sources.size == features.size
    and every index, feature in features {
      identical(@labels[index], feature.label)
        and @sources[index].is_made_from(feature.shape)
        and @tolerances[index] == (feature.tolerance else options.tolerance)
        and is_shape_in(@root.window.square, feature.shape)
    }
}

spec fn Pyramid.has(self, id: TileId) -> Bool { @layout.has(id) and id.zoom >= @layout.min_zoom }

// Whether a tile is where its id says, and shows just what the drawing has there, in the drawing's
// order and under its labels.
spec fn Pyramid.is_true(self, tile: Tile<Label>) -> Bool {
  opaque

  features = tile.features
  @has(tile.id)
    and tile.square == @layout.cell_at(tile.id).square
    and tile.margin == @layout.margin_at(tile.id)
    and features.size > 0
    and are_in_order(features)
    and (every feature in features {
      @is_labeled(feature) and @shows(feature.index, feature.piece, tile.id)
    })
    and every index in 0..@sources.size {
      @shows(index, none, tile.id) or any feature in features { feature.index == index }
    }
}

spec fn are_in_order<Label: Owned + Copy>(features: [TileFeature<Label>]) -> Bool {
  every j in 0..features.size {
    every i in 0..j { features[i].index < features[j].index }
  }
}

spec fn Pyramid.is_labeled(self, feature: TileFeature<Label>) -> Bool {
  0 <= feature.index < @sources.size and identical(feature.label, @labels[feature.index])
}

// Whether this is what a tile should show of a feature: what's cut from it, and with an extent,
// what that comes to in steps, by the feature's tolerance.
spec fn Pyramid.shows(self, index: Int, shown: Piece?, id: TileId) -> Bool {
  source = @sources.get(index) else return false
  window = @layout.window_at(id)
  scale = @layout.scale_at(id) else return source.is_cut_to(shown, window)
  (shown is none and source.is_cut_to(none, window)) or any piece: Piece {
    source.is_cut_to(piece, window) and is_reduced(piece, shown, scale, @tolerances[index])
  }
}

spec fn Pyramid.is_blank(self, id: TileId) -> Bool {
  every index in 0..@sources.size { @shows(index, none, id) }
}

// Whether these are the tiles from `top` down: each is true, none is there twice, and any that's
// left out is blank.
spec fn Pyramid.are_all_from(self, top: TileId, tiles: [Tile<Label>]) -> Bool {
  (every tile in tiles { @is_true(tile) and top.covers(tile.id) })
    and (every j in 0..tiles.size {
      every i in 0..j { tiles[i].id != tiles[j].id }
    })
    and every id: TileId {
      if @has(id) and top.covers(id) {
        @is_blank(id) or any tile in tiles { tile.id == id }
      }
    }
}

// Whether a node has its share of every feature that reaches it, in order.
spec fn Node.is_right(self, plan: Layout, sources: [Source]) -> Bool {
  plan.has_cell(@cell)
    and @window == plan.window_at(@cell.id)
    and (every j in 0..@shares.size {
      every i in 0..j { @shares[i].feature < @shares[j].feature }
    })
    and (every share in @shares {
      0 <= share.feature < sources.size and sources[share.feature].is_shared(share, @window)
    })
    and every index, source in sources {
      if source.reaches(@window) {
        any share in @shares { share.feature == index }
      }
    }
}
