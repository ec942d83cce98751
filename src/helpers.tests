// Helpers that several modules' tests share.
import random
import ./bending { BentEdge }
import ./font
import ./geometry { Curve, Edge, Point, point }
import ./mask { Mask }
import ./page
import ./room { Room }
import ./svg
import ./title { Title, Tracking }

pub fn distance_to(edge: Edge, p: Point) -> F64 {
  along = edge.end - edge.start
  squared = along.dot(along)
  nearest = if squared > 0.0 {
    ((p - edge.start).dot(along) / squared).clamp(0.0, 1.0)
  } else {
    0.0
  }

  (p - edge.start.mix(edge.end, nearest)).length()
}

// The edges of one closed contour.
pub fn contour(corners: [Point]) -> List<Edge> {
  List.filled_by(corners.size, i => Edge {
    start: corners[i],
    end: corners[(i + 1) % corners.size],
  })
}

pub fn rectangle(left: F64, top: F64, right: F64, bottom: F64) -> List<Edge> {
  contour([point(left, top), point(right, top), point(right, bottom), point(left, bottom)])
}

// Edges that are just as the font draws them.
pub fn unbent(edges: [Edge]) -> List<BentEdge> {
  edges.map(edge => {
    BentEdge { edge, error: 0.0, curve: Curve.line(edge.start, edge.end), from: 0.0, to: 1.0 }
  })
}

pub const sample_font: [u8] = embed "../examples/sample.ttf"

// Writes part of a font by hand, as 16-bit numbers.
pub fn font_words(numbers: [Int]) -> List<u8> {
  var bytes = List<u8>()
  for number in numbers { bytes.put_be16(u16.wrap(number)) }
  bytes
}

// Draws SVG figures on a page of 100 by 100, at one pixel for each unit.
pub fn silhouette_of(figures: Str) -> Mask {
  page.draw(svg.parse("<svg viewBox='0 0 100 100' fill-rule='evenodd'>{figures}</svg>"), 25.4, 100)
}

// Disks and a polygon, whose overlaps make necks, holes, spikes and islands.
pub fn odd_silhouette(seed: u16) -> Mask {
  var rng = random.new(seed), figures = ""
  for _ in 0..1 + rng.below(4) {
    figures += "<circle cx='{rng.below(100)}' cy='{rng.below(100)}' r='{1 + rng.below(40)}'/>"
  }

  points = List.filled_by(2 * (3 + rng.below(6)), _ => "{rng.below(100)}").join(" ")
  silhouette_of(figures + "<polygon points='{points}'/>")
}

// One to three bars and ellipses at any angle, which may cross or lie apart. Layouts are hard to
// find in these.
pub fn slanted_silhouette(seed: u16) -> Mask {
  var rng = random.new(seed), figures = ""
  for _ in 0..1 + rng.below(3) {
    (length, width) = (20 + rng.below(40), 5 + rng.below(10))
    place = "translate({20 + rng.below(60)} {20 + rng.below(60)}) rotate({rng.below(180)})"
    figures += if rng.below(2) == 0 {
      "<ellipse rx='{length}' ry='{width}' transform='{place}'/>"
    } else {
      "<path d='M-{length} -{width}H{length}V{width}H-{length}Z' transform='{place}'/>"
    }
  }

  silhouette_of(figures)
}

// A bar that rises so steeply that few titles have a layout of the whole of it.
pub fn steep_bar(seed: u16) -> Mask {
  var rng = random.new(seed)
  turn = "rotate(-{35 + rng.below(30)} 50 50)"
  silhouette_of("<rect y='44' width='100' height='{10 + rng.below(8)}' transform='{turn}'/>")
}

// A steep strip with upright ends. Often a title has no layout of the whole of it unless it's
// split.
pub fn steep_strip(seed: u16) -> Mask {
  var rng = random.new(seed)
  (width, depth) = (70 + rng.below(20), 19 + rng.below(10))
  silhouette_of("<path d='M0 0L{width} {100 - depth}V100L0 {depth}Z'/>")
}

pub fn any_box(edit rng: random.Rng) -> Mask {
  silhouette_of("<rect width='{15 + rng.below(85)}' height='100'/>")
}

pub fn any_hourglass(edit rng: random.Rng) -> Mask {
  (top, bottom, waist) = (10 + rng.below(40), 10 + rng.below(40), 20 + rng.below(60))
  corners = "{50 + bottom} 100 {50 - bottom} 100 47 {waist} {50 - top} 0"
  silhouette_of("<polygon points='{corners} {50 + top} 0 53 {waist}'/>")
}

pub fn room_in(figures: Str) -> Room { Room.inside(silhouette_of(figures), 0.0, 100) }

pub const disk = "<circle cx='50' cy='50' r='50'/>"
pub const square = "<rect width='100' height='100'/>"
pub const banner = "<rect y='44' width='100' height='12' transform='rotate(-40 50 50)'/>"

pub const wings =
  "<ellipse cx='25' cy='50' rx='23' ry='45'/><ellipse cx='75' cy='50' rx='23' ry='45'/>"

pub const hourglass = "<path d='M20 0H80L53 50L80 100H20L47 50Z'/>"
pub const feather = "<ellipse cx='50' cy='50' rx='60' ry='12' transform='rotate(-55 50 50)'/>"

pub fn title_of(text: Str, tracking: Tracking = 0) -> Title {
  title.set(text, font.parse(sample_font), tracking)
}
