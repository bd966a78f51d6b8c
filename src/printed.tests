// Reads back the SVG that the command wrote, so that tests can judge what would be printed.
import colors
import html { Tag }
import ./outline { Ring, subdivided }
import ./plane { Point, point }
import ./svg/path_data
import ./svg/transform { Transform }

// Its points are scaled so that the disk has radius 1.
pub data Outline { rings: List<Ring>, fill: Text, opacity: Text, is_even_odd: Bool }

// A picture is a list of these, from back to front. `begin` opens a group with that opacity.
pub type Layer = path(Outline) | begin(F64) | end

// `motif` is the paths in `layers`, without their groups.
pub data Tile { is_detailed: Bool, ground: Outline, motif: List<Outline>, layers: List<Layer> }

// `unit` is one step of the SVG's coordinates, as a share of the disk's radius.
pub data Print { width_in_mm: F64, unit: F64, rim: Text, tiles: List<Tile> }

pub fn read(svg: Str) -> Print {
  tags = html.tokens(svg).filter_map(token => if token is :start(tag) { tag } else { none })
  [root, _title, disk, ..] = tags else panic("the SVG has no disk")
  radius = attribute(disk, "r").to_int() else panic("the radius isn't whole")
  expect attribute(root, "viewbox") == "{-radius} {-radius} {2 * radius} {2 * radius}"
  expect attribute(root, "height") == attribute(root, "width")

  var tiles = List<Tile>(), depth = 0, class = ""
  for token in html.tokens(svg.cut_text("/>").1 else "") {
    match token {
      :start(tag) if tag.name == "g" => {
        if depth == 0 {
          class = attribute(tag, "class")
          expect class is "detailed" | "plain"
        } else {
          tiles[tiles.size - 1].layers.push(:begin(number(attribute(tag, "opacity"))))
        }

        expect tag.attributes.size == 1
        depth += 1
      }
      :start(tag) => {
        expect depth > 0
        path = read_outline(tag, F64(radius))
        if class.is_empty() {
          tiles[tiles.size - 1].motif.push(path)
          tiles[tiles.size - 1].layers.push(:path(path))
        } else {
          tiles.push(Tile { is_detailed: class == "detailed", ground: path, motif: [], layers: [] })
          class = ""
        }
      }
      :end(name) if name == "g" => {
        depth -= 1
        if depth > 0 { tiles[tiles.size - 1].layers.push(:end) }
      }
      else => {}
    }
  }

  expect depth == 0 and tiles.size == tags.count(tag => tag.get("class") is not none)
  width_in_mm = attribute(root, "width").strip_suffix("mm")?.to_float() else panic("it isn't in mm")
  Print { width_in_mm, unit: 1.0 / F64(radius), rim: attribute(disk, "fill"), tiles }
}

fn attribute(tag: Tag, name: Str) -> Text { tag.get(name) else panic("an attribute is missing") }

fn number(text: Str) -> F64 { text.to_float() else panic("an opacity isn't a number") }

fn read_outline(tag: Tag, radius: F64) -> Outline {
  expect tag.name == "path"
  subpaths = path_data.read(attribute(tag, "d")) catch _ { panic("a path can't be read") }
  Outline {
    rings: subpaths.map(subpath => subpath.points.map(z => z / radius)),
    fill: attribute(tag, "fill"),
    opacity: tag.get("fill-opacity") else "1",
    is_even_odd: tag.get("fill-rule") == "evenodd",
  }
}

pub fn Outline.covers(self, z: Point) -> Bool {
  turns = outline.winding(@rings, z)
  if @is_even_odd { turns % 2 != 0 } else { turns != 0 }
}

// A design with these colors has a channel for each paint, if its motif's only other color is red.
pub const pure_colors = "--ink #0000ff --ground #00ff00"

// How much of each paint is seen at a spot.
pub data Mix { red: F64 = 0.0, ground: F64 = 0.0, ink: F64 = 0.0 }
pub Mix is vector

pub fn Mix.is_near(self, other: Mix) -> Bool {
  gap = self - other
  gap.red.abs() + gap.ground.abs() + gap.ink.abs() < 0.01
}

// Paints the layers on bare ground. A group is painted in full, and then mixed with what it
// covered.
pub fn mix_at(layers: [Layer], z: Point) -> Mix {
  var mix = Mix { ground: 1.0 }, groups = List<(Mix, F64)>()
  for layer in layers {
    match layer {
      :path(path) => if path.covers(z) {
        rgba = (colors.parse(path.fill) else panic("a fill isn't a color")).rgba
        paint = Mix {
          red: F64(rgba >> 24),
          ground: F64(rgba >> 16 & 255),
          ink: F64(rgba >> 8 & 255),
        }

        mix += (paint / 255.0 - mix) * number(path.opacity)
      }
      :begin(opacity) => groups.push((mix, opacity))
      :end => {
        (beneath, opacity) = groups.pop() else panic("a group ends twice")
        mix = beneath + (mix - beneath) * opacity
      }
    }
  }

  mix
}

// Returns how far the point is from the nearest of the rings' edges.
pub fn distance_to_edge(rings: [Ring], z: Point) -> F64 {
  var nearest = F64.infinity()
  for ring in rings {
    for i, start in ring {
      nearest = min(nearest, outline.distance_to_segment(z, start, ring[(i + 1) % ring.size]))
    }
  }

  nearest
}

// Returns the tile that covers each point, and fails the test if that isn't exactly one.
pub fn Print.tiles_at(self, points: [Point]) -> List<Tile> {
  // Most tiles are ruled out quickly, by how far they reach to the left and the right.
  spans = @tiles.map(tile => {
    across = tile.ground.rings[0].map(z => z.x).sorted_by(x => x)
    (across[0], across[across.size - 1])
  })

  points.map(z => {
    var covering = List<Tile>()
    for at, (left, right) in spans {
      if left <= z.x <= right and @tiles[at].ground.covers(z) { covering.push(@tiles[at]) }
    }

    expect covering.size == 1
    covering[0]
  })
}

// Returns whether each outline stays this close to the other, at its points and between them.
pub fn is_same_outline(a: Ring, b: Ring, tolerance: F64) -> Bool {
  subdivided(a, 0.005).all(z => distance_to_edge([b], z) <= tolerance)
    and subdivided(b, 0.005).all(z => distance_to_edge([a], z) <= tolerance)
}

// Returns all of the design's paths and groups, on a square of the rim's color.
pub fn Print.layers(self) -> List<Layer> {
  square = [point(-1.0, -1.0), point(1.0, -1.0), point(1.0, 1.0), point(-1.0, 1.0)]
  rim = Outline { rings: [square], fill: @rim, opacity: "1", is_even_odd: false }
  [Layer.path(rim)] + @tiles.flat_map(tile => [Layer.path(tile.ground)] + tile.layers)
}

// Returns how much of a spot's color comes from each fill.
pub fn shares_at(layers: [Layer], z: Point) -> Map<Text, F64> {
  var shares = Map<Text, F64>(), groups = List<(Map<Text, F64>, F64)>()
  for layer in layers {
    match layer {
      :path(path) => if path.covers(z) {
        shares = blend(shares, Map.of_pairs([(copy path.fill, 1.0)]), number(path.opacity))
      }
      :begin(opacity) => groups.push((shares, opacity))
      :end => {
        (beneath, opacity) = groups.pop() else panic("a group ends twice")
        shares = blend(beneath, shares, opacity)
      }
    }
  }

  shares
}

fn blend(take beneath: Map<Text, F64>, over: Map<Text, F64>, opacity: F64) -> Map<Text, F64> {
  var mixed = Map.of_pairs(beneath.map((fill, share) => (copy fill, share * (1.0 - opacity))))
  for fill, share in over { mixed.get_or_insert(fill, 0.0) += share * opacity }
  mixed
}

// A plate's points are in millimeters from the center of its page.
pub data Plate { width_in_mm: F64, layers: List<Layer> }

// Fails the test if the plate has anything but black and white outlines on a white page.
pub fn read_plate(svg: Str) -> Plate {
  var width = 0.0, layers = List<Layer>(), scales: List<Transform> = [transform.unchanged]
  for token in html.tokens(svg) {
    match token {
      :start(tag) if tag.name == "svg" => {
        width = number(attribute(tag, "width").trim_suffix("mm"))
        expect attribute(tag, "height") == "{width}mm" and attribute(tag, "width") == "{width}mm"
        expect attribute(tag, "viewbox") == "{-width / 2.0} {-width / 2.0} {width} {width}"
      }
      :start(tag) if tag.name == "g" => {
        expect tag.attributes.all(((name, _)) => name is "transform" | "opacity")
        own = transform.read(tag.get("transform") else "") catch _ { panic("it has a bad scale") }
        scales.push(scales[scales.size - 1].after(own))
        layers.push(:begin(number(tag.get("opacity") else "1")))
      }
      :start(tag) => {
        expect tag.attributes.all(
          ((name, _)) => name is "d" | "r" | "fill" | "fill-opacity" | "fill-rule"
        )
        var path = if tag.name == "circle" { read_circle(tag) } else { read_outline(tag, 1.0) }
        expect path.fill is "#000000" | "#ffffff"
        path.rings = path.rings.map(ring => ring.map(z => scales[scales.size - 1].apply(z)))
        layers.push(:path(path))
      }
      :end(name) if name == "g" => {
        _ = scales.pop()
        layers.push(:end)
      }
      :text(text) => expect text.is_blank()
      else => {}
    }
  }

  expect scales.size == 1 and svg.ends_with("</svg>\n")
  Plate { width_in_mm: width, layers }
}

fn read_circle(tag: Tag) -> Outline {
  radius = number(attribute(tag, "r"))
  ring = List.filled_by(720, i => plane.direction((F64(i) / 2.0).to_radians()) * radius)
  Outline { rings: [ring], fill: attribute(tag, "fill"), opacity: "1", is_even_odd: false }
}

pub fn Plate.black_at(self, z: Point) -> F64 {
  shares = shares_at(@layers, z)
  expect shares.values().sum().is_near(1.0, 1e-9)
  shares.get("#000000") else 0.0
}
