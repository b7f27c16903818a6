#!/bin/sh
# Proves, releases and runs programs that import the package, as its users do. A proof that passes
# here can fail there, where it's made again for the program's own labels and visitors.
set -eu

package=$(pwd)
scratch=$(mktemp -d)
trap 'rm -rf "$scratch"' EXIT

stet new "$scratch/app" tool empty
cd "$scratch/app"
stet add "$package" local/tileclip

# The program is on standard input, and the argument is what it should print.
check() {
  cat > src/main.stet
  stet prove
  stet release
  out/main > "$scratch/printed"
  printf '%s\n' "$1" | diff - "$scratch/printed"
}

# One of README.md's blocks of code, by its language and its position among those, from 1.
readme_block() {
  awk -v fence="\`\`\`$1" -v wanted="$2" '
    $0 == "```" { is_inside = 0 }
    is_inside { print }
    $0 == fence && ++count == wanted { is_inside = 1 }
  ' "$package/README.md"
}

readme_block stet 1 | check "$(readme_block text 1)"

# The second example makes the same calls as the first, so it's only run.
readme_block stet 2 > src/main.stet
stet run src/main.stet > "$scratch/printed"
readme_block text 2 | diff - "$scratch/printed"

# This one makes every call, with every option, and with labels of several kinds.
check '0/0/0 1/0/0 1/1/0 1/0/1 1/1/1
0/0/0 1/0/0
park 1 512
{"zoom":1,"x":1,"y":1} {"name":"park","height":1.5,"tags":{}}
5 5 5' <<'END'
import json
import local/tileclip { Feature, Options, Point, Pyramid, Shape, Square, TileId }

data Place { name: Text, height: F64, tags: Map<Text, Int> = Map() }
type Enough {}

fn park<Label: Owned + Copy>(take label: Label) -> Pyramid<Label> {
  corners = [(0, 0), (200, 1), (400, 0), (400, 300), (0, 300)]
  shape = Shape.polygon([corners.map(((x, y)) => Point { x, y })])
  options = Options {
    max_zoom: 1,
    margin: :fraction(1, 8),
    world: Square { side: 512 },
    extent: 256,
    tolerance: 2,
  }

  Pyramid.new([Feature { label, shape, tolerance: 3 }], options)
}

fn main() {
  place = Place { name: "park", height: 1.5 }
  pyramid = park(place)
  Console.print(pyramid.tiles().map(tile => "{tile.id}").join(" "))

  var walked = List<Text>()
  pyramid.walk(tile => {
    if walked.size == 2 { fail Enough {} }
    walked.push("{tile.id}")
    :descend
  }) catch _ { Console.print(walked.join(" ")) }

  tile = pyramid.tile(TileId { zoom: 1, x: 1, y: 1 }) else panic("the park reaches it")
  for feature in tile.features {
    :polygon(polygon) = feature.piece else continue
    Console.print("{feature.label.name} {polygon.outline().size} {pyramid.world().side}")
  }

  written = json.parse(json.encode(tile))
  label = written.at("features").item(0).at("label")
  Console.print("{written.at("id").json()} {label.json()}")

  (frozen, pairs, numbers) = (park(Frozen.of(place)), park((1, true)), park(7))
  Console.print("{frozen.tiles().size} {pairs.tiles().size} {numbers.tiles().size}")
}
END
