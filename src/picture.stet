// Draws a tree in front of its shape, as SVG, at one unit to the millimetre.
import markup
import ./canopy { Canopy, Point, Segment, millimetres, tuft_radius }
import ./growth { Season, season_at }
import ./limb { Limb, Site }
import ./shape { Pad, Shape, strays }
import ./tree { Tree }

// The colours of leaves in full light, and in shade.
table leaf_colours(season: Season) -> (Str, Str) {
  :spring => ("#a3cf62", "#6da34d")
  :summer => ("#5a9e4b", "#35703f")
  :autumn => ("#e39b3b", "#b5532e")
  :winter => ("#a9bfb0", "#6f8c80")
}

// SVG's y axis points down.
fn svg_x(point: Point) -> Text { point.x.to_fixed(1) }
fn svg_y(point: Point) -> Text { (-point.y).to_fixed(1) }

const pot: Html = """
  <ellipse cx="0" cy="1" rx="58" ry="7" fill="#6b7f45"/>
  <path d="M-66 2h132v7h-5l-7 25h-12v5h-12v-5h-60v5h-12v-5h-12l-7 -25h-5z" fill="#3f5566"/>
  """

fn draw_pad(pad: Pad) -> Html {
  """
    <ellipse cx="{pad.x}" cy="{-pad.y}" rx="{pad.rx}" ry="{pad.ry}" fill="#e3dbc5"/>
    """
}

fn corners(pad: Pad) -> List<Point> {
  [-1, 1].map(sign => Point { x: F64(pad.x + sign * pad.rx), y: F64(pad.y + sign * pad.ry) })
}

fn draw_limb(id: Int, limb: Limb, canopy: Canopy) -> Html {
  (start, end) = (canopy.segments[id].start, canopy.segments[id].end)
  path = "M{svg_x(start)} {svg_y(start)}L{svg_x(end)} {svg_y(end)}"
  width = limb.thickness() + 1
  wire: Html = if limb.wire is none {
    ""
  } else {
    """
      <path d="{path}" stroke="#e08a3c" stroke-width="{width + 1}" stroke-dasharray="1.5 4"/>
      """
  }

  """
    <path d="{path}" stroke="#57402f" stroke-width="{width}" stroke-linecap="round"><title>Limb {id}</title></path>{wire}
    """
}

fn draw_leaves(canopy: Canopy, season: Season) -> List<Html> {
  (sunny, shaded) = leaf_colours(season)
  var leaves = List<Html>()
  for tuft in canopy.tufts.sorted_by(tuft => tuft.at.y) {
    colour = if canopy.light_at(tuft.at) >= 60 { sunny } else { shaded }
    leaves.push("""
      <ellipse cx="{svg_x(tuft.at)}" cy="{svg_y(tuft.at)}" rx="{tuft_radius}" ry="{tuft_radius * 0.7}" fill="{colour}"/>
      """)
  }

  leaves
}

// A white outline keeps a number readable over wood and leaves.
fn draw_number(id: Int, segment: Segment, has_strays: Bool) -> Html {
  (start, end) = (segment.start, segment.end)
  middle = Point { x: (start.x + end.x) / 2.0, y: (start.y + end.y) / 2.0 }
  colour = if has_strays { "red" } else { "black" }
  """
    <text x="{svg_x(middle)}" y="{svg_y(middle)}" dy="0.35em" fill="{colour}" stroke="white" stroke-width="2" paint-order="stroke">{id}</text>
    """
}

// Where numbers overlap, the red ones are on top.
fn draw_numbers(tree: Tree, canopy: Canopy, pads: [Pad]) -> Html {
  counts = strays(tree, canopy, pads)
  ids = tree.limbs.keys().sorted_by(id => counts[id])
  numbers = ids.map(id => draw_number(id, canopy.segments[id], counts[id] > 0))
  """
    <g font-family="sans-serif" font-size="7" font-weight="bold" text-anchor="middle" stroke-linejoin="round">{numbers}</g>
    """
}

// The left, top and side of a square that has the pot and all of these points in it.
fn frame(points: [Point]) -> (Int, Int, Int) {
  var left = -70, right = 70, bottom = -30, top = 0
  for point in points {
    (x, y) = (millimetres(point.x), millimetres(point.y))
    (left, right, bottom, top) = (min(left, x), max(right, x), min(bottom, y), max(top, y))
  }

  side = max(right - left, top - bottom) + 60
  ((left + right - side) / 2, 30 - bottom - side, side)
}

pub fn draw(tree: Tree, shape: Shape, with_numbers: Bool = false) -> Html {
  canopy = Canopy(tree)
  pads = shape.pads()
  ends = canopy.segments.values().map(segment => segment.end)
  (left, top, side) = frame(ends + pads.flat_map(corners))
  limbs = tree.limbs.map((id, limb) => draw_limb(id, limb, canopy))
  numbers: Html = if with_numbers { draw_numbers(tree, canopy, pads) } else { "" }
  """
    <svg xmlns="http://www.w3.org/2000/svg" viewBox="{left} {top} {side} {side}">
    <rect x="{left}" y="{top}" width="{side}" height="{side}" fill="#f5f0e4"/>
    <g>{pads.map(draw_pad)}</g>
    <g>{limbs}</g>{pot}
    <g fill-opacity="0.8" pointer-events="none">{draw_leaves(canopy, season_at(tree.age))}</g>{numbers}
    </svg>
    """
}
