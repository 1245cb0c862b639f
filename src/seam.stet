// A seam is a bend in the folded shape, with a panel on each side of it. Each joint is one. Joints
// that are no farther apart than the board is thick also act as one wide seam, since the narrow
// panels between them may never come out of the board that they're in.
import vectors { Vec3, vec2 }
import extra/space { Bounds }
import ./box_tree { BoxTree }
import ./design { Side }
import ./edge { Edge }
import ./fold { Folded, Spot }
import ./joint { Joint }
import ./net { Net }
import ./patch { Point }
import ./section { Span }
import ./tolerances { hair, is_past, max_slope, precision }

// This takes the place of `max_slope` for a seam that's too short to get clear of another. It's
// about 45°.
const max_short_slope = 0.7

// A seam is that short if it drifts sideways by no more than this many times the reach around the
// other. That band is two reaches wide, and a seam that crosses it in the middle then has no more
// than one reach outside it at each end.
const max_short_drift = 4.0

// One seam spans at most this many narrow panels. Each more would multiply the work on a curve
// that's drawn with fine facets.
const max_narrow_panels = 3

pub data Seam {
  first: Int,
  second: Int,
  narrow: List<Int> = [],  // the panels between those two
  turn: F64,               // in degrees, which are positive for a valley
  stretch: Edge,           // on the first panel's edge, which is on its left
  far_stretch: Edge,       // the same on the second panel's edge, which is on its right
  box: Bounds<F64>,
}

// One of a seam's panels, as it goes straight away from a point on the seam in the drawing. Only
// the board in `window` counts, which is measured to the left of that way.
pub data Leaf { panel: Int, start: Point, heading: Point, window: Span }

// A place in a base's drawing where a seam lies in its board, and the seam's leaves from there.
pub data Bed { place: Edge, leaves: [Leaf; 2] }

// All of a carton's seams. The ones that span narrow panels come last.
pub type Seams { pub readonly all: List<Seam>, pub readonly tree: BoxTree }

pub fn Seams.new(net: Net, folded: Folded) -> Seams {
  plain = Seams.of(joint.find(net, folded).map(each => Seam.of(each, net, folded)))

  // Each wide seam is found from both of its sides, and is kept from one.
  var wide = List<Seam>(), widest = plain.widen(net, folded, plain.all, both_ways: true)
  for _ in 0..max_narrow_panels {
    wide.append(widest.filter(seam => seam.first < seam.second))
    widest = plain.widen(net, folded, widest, both_ways: false)
  }

  if wide.is_empty() { plain } else { Seams.of(plain.all + wide) }
}

fn Seams.of(take all: List<Seam>) -> Seams {
  tree = BoxTree(all.map(seam => seam.box))
  Seams { all, tree }
}

// Takes these seams across their second panels, or across either, wherever those are narrow.
fn Seams.widen(self, net: Net, folded: Folded, seams: [Seam], both_ways: Bool) -> List<Seam> {
  var wider = List<Seam>()
  for seam in seams {
    for number in @tree.near_unsorted(seam.box) {
      next = @all[number]
      if seam.joined_to(next, net, folded) is some(joined) { wider.push(joined) }
      if both_ways
          and next.has(seam.first)
          and seam.reversed().joined_to(next, net, folded) is some(joined) {
        wider.push(joined)
      }
    }
  }

  wider
}

// The seam of just one joint.
fn Seam.of(only: Joint, net: Net, folded: Folded) -> Seam {
  Joint { panel, other, turn, stretch } = only
  box = folded.box_along(net, panel, stretch)
  Seam { first: panel, second: other, turn, stretch, far_stretch: stretch, box }
}

pub fn Seam.reversed(self) -> Seam {
  Seam {
    ..self,
    first: @second,
    second: @first,
    stretch: @far_stretch.reversed(),
    far_stretch: @stretch.reversed(),
  }
}

// The seam that also takes in the second panel, if that's narrow and the other seam is beyond it.
fn Seam.joined_to(self, other: Seam, net: Net, folded: Folded) -> Seam? {
  if not other.has(@second) { return none }
  next = if other.first == @second { other } else { other.reversed() }
  if @has(next.second) { return none }

  // Board that curls by more than a half turn goes back across itself, and isn't a simple bend.
  turn = @turn + next.turn
  if is_past(turn.abs(), 180.0) { return none }

  (from, to) = (next.stretch.view(@stretch.from), next.stretch.view(@stretch.to))
  if to.x <= from.x or (to.y - from.y).abs() > max_slope * @stretch.length() { return none }

  // The next crease has to be ahead of this seam's start, by no more than the board's thickness.
  allowance = net.allowance()
  near = try section.within_band(from.y - allowance, to.y - allowance, allowance)
  alongside =
    Span { low: -from.x, high: next.stretch.length() - from.x }.scaled(1.0 / (to.x - from.x))
  common = try near.deep_overlap(alongside, allowance / @stretch.length())
  if (common.high - common.low) * @stretch.length() <= precision { return none }

  stretch = @part(common)
  Seam {
    first: @first,
    second: next.second,
    narrow: @narrow + [@second],
    turn,
    stretch,
    far_stretch: next.stretch.part(from.mix(to, common.low).x, from.mix(to, common.high).x),
    box: folded.box_along(net, @first, stretch),
  }
}

pub fn Seam.panels(self) -> [Int; 2] { [@first, @second] }

pub fn Seam.is_wide(self) -> Bool { not @narrow.is_empty() }

pub fn Seam.has(self, panel: Int) -> Bool {
  panel == @first or panel == @second or @narrow.has(panel)
}

pub fn Seam.shares_a_panel(self, other: Seam) -> Bool {
  @has(other.first) or @has(other.second) or other.narrow.any(panel => @has(panel))
}

pub fn Seam.beds_in(self, net: Net, folded: Folded, base: Int) -> List<Bed> {
  allowance = net.allowance()
  pose = folded.poses[@first].seen_from(folded.poses[base])
  (from, to) = (pose.place(@stretch.from), pose.place(@stretch.to))

  // If a steeper seam goes through the base, so do its panels' faces.
  if (to.z - from.z).abs() > max_slope * @stretch.length() { return [] }

  in_board = section.within_band(from.z, to.z, allowance) else return []
  line = Edge { from: from.xy(), to: to.xy() }
  length = line.length()
  section
    .solid_spans(net.panels[base].shape, allowance, point => line.view(point))
    .filter_map(span => {
      common = try span.deep_overlap(in_board.scaled(length), allowance)
      beside = Span { low: span.low / length, high: span.high / length }
      leaves = @leaves(common.middle() / length, beside, allowance)
      Bed { place: line.part(common.low, common.high), leaves }
    })
}

// The first and the second panel's leaves, starting this fraction of the way along the seam. They
// take in the board that's beside a span of such fractions, less the allowance at each end.
pub fn Seam.leaves(self, fraction: F64, beside: Span, allowance: F64) -> [Leaf; 2] {
  window = Span {
    low: min((beside.low - fraction) * @stretch.length() + allowance, 0.0),
    high: max((beside.high - fraction) * @stretch.length() - allowance, 0.0),
  }

  [
    Leaf {
      panel: @first,
      start: @stretch.from.mix(@stretch.to, fraction),
      heading: @stretch.heading().perpendicular(),
      window: window.scaled(-1.0),
    },
    Leaf {
      panel: @second,
      start: @far_stretch.from.mix(@far_stretch.to, fraction),
      heading: -@far_stretch.heading().perpendicular(),
      window,
    },
  ]
}

// Where another seam's ends are, as fractions of the way along this one.
pub fn Seam.extent_of(self, other: Seam, folded: Folded) -> Span {
  pose = folded.poses[other.first].seen_from(folded.poses[@first])
  ends = [other.stretch.from, other.stretch.to].map(end => @stretch.view(pose.place(end).xy()).x)
  Span.between(ends[0], ends[1]).scaled(1.0 / @stretch.length())
}

// What's between two fractions of the way along the seam, in the drawing.
pub fn Seam.part(self, fractions: Span) -> Edge {
  @stretch.part(fractions.low * @stretch.length(), fractions.high * @stretch.length())
}

// Where two seams run together, as fractions of this one and of the other.
pub fn Seam.shared_with(self, other: Seam, folded: Folded, allowance: F64) -> (Span, Span)? {
  pose = folded.poses[@first].seen_from(folded.poses[other.first])
  ends = [@stretch.from, @stretch.to].map(end => pose.place(end))
  (from, to) = (other.stretch.view(ends[0].xy()), other.stretch.view(ends[1].xy()))

  // This reaches all that's within the allowance of the edge of either panel, at any angle.
  reach = allowance * 2.0.sqrt()

  // A short seam can cross at a steeper slant, and still never get clear of the other.
  slope = (to.y - from.y).hypot(ends[1].z - ends[0].z) / @stretch.length()
  is_short = slope * min(@stretch.length(), other.stretch.length()) <= max_short_drift * reach
  steepest = if is_short { max_short_slope } else { max_slope }
  if slope > steepest { return none }

  beside = try section.within_band(from.y, to.y, reach)
  level = try section.within_band(ends[0].z, ends[1].z, reach)
  near = try beside.deep_overlap(level, 0.0)

  length = other.stretch.length()
  along = Span.between(from.mix(to, near.low).x, from.mix(to, near.high).x)
  common = try along.deep_overlap(Span { low: 0.0, high: length }, allowance)
  own = Span.between(
    (common.low - from.x) / (to.x - from.x),
    (common.high - from.x) / (to.x - from.x),
  )
  (own, common.scaled(1.0 / length))
}

// Given two seams that run together, whether the far creases of wide ones do too.
pub fn Seam.is_wholly_at(self, other: Seam, folded: Folded, allowance: F64) -> Bool {
  if not @is_wide() and not other.is_wide() { return true }

  (far, other_far) = (@reversed(), other.reversed())
  far.shared_with(other, folded, allowance) is not none
    and @shared_with(other_far, folded, allowance) is not none
    and far.shared_with(other_far, folded, allowance) is not none
}

// The way that the leaf goes, in a space where the base lies as it's drawn.
pub fn Leaf.heading_from(self, folded: Folded, base: Int) -> Spot {
  pose = folded.poses[@panel].seen_from(folded.poses[base])
  pose.motion.linear.apply(Vec3.of(@heading, 0.0))
}

// The side on which the leaf comes out of a base's board, taking the base to be endless.
pub fn Leaf.exit_from(self, net: Net, folded: Folded, base: Int) -> Side? {
  pose = folded.poses[@panel].seen_from(folded.poses[base])
  side: Side = if @heading_from(folded, base).z > 0.0 { :print } else { :reverse }
  if @gets_past_allowance(net, point => pose.place(point).z * side.sign) { side } else { none }
}

// Whether the leaf goes no farther than the allowance past the seam that these other leaves start
// from.
pub fn Leaf.stops_at(self, net: Net, folded: Folded, others: [Leaf; 2]) -> Bool {
  // The two seams needn't be quite parallel, so this goes squarely from the other one.
  pose = folded.poses[others[0].panel].seen_from(folded.poses[@panel])
  across =
    pose.motion.linear.apply(Vec3.of(others[0].heading.perpendicular(), 0.0)).xy().perpendicular()
  onward = if across.dot(@heading) > 0.0 { across } else { -across }
  starts = others.map(other => {
    onward.dot(folded.poses[@panel].locate(folded.poses[other.panel].place(other.start)).xy())
  })

  not @gets_past_allowance(net, point => onward.dot(point) - max(starts[0], starts[1]))
}

// Whether board goes on unbroken from the seam until `level` is over the allowance. That's a linear
// measure, which doesn't fall along the leaf's heading.
fn Leaf.gets_past_allowance(self, net: Net, level: fn(Point) -> F64) -> Bool {
  // The panel's own edge may be this far from the seam, and a smaller rise means nothing.
  step = precision + 2.0 * hair
  climb = Span.between(level(@start + @heading * step), max(net.allowance(), level(@start) + step))
  spans = section.solid_spans(
    net.panels[@panel].shape,
    climb.high - climb.middle(),
    point => vec2(@heading.cross(point - @start), level(point) - climb.middle()),
  )
  spans.any(span => span.deep_overlap(@window, 0.0) is not none)
}
