// Says what a drawing's lines and labels mean: which regions are panels, and where creases join
// them.
import json
import ./border { Border }
import ./dxf { Drawing, Label, Line }
import ./edge { Edge }
import ./mesh { Stroke, reach }
import ./net { Mistake, Refusal }
import ./numbers { rounded }
import ./patch { Point }
import ./regions { Region, Regions, key }
import ./tolerances { is_past, precision }

// A cut and a crease may run along each other for this far.
const max_overlap = 2.0 * precision

// Joining may move a line's point to a knot, and then the knot onto another line.
const max_shift = 2.0 * reach

// There's a panel for each label, in the same order.
pub data Sheet { panels: List<Region>, scores: List<Score> }

// A straight piece of a crease, and the positions of the panels on its two sides.
pub data Score { edge: Edge, left: Int, right: Int }

pub fn Sheet.new(drawing: Drawing) -> Sheet fails Refusal {
  if drawing.labels.is_empty() { fail Refusal { subject: "the drawing", mistake: :no_label } }

  strokes = mesh.of(drawing) catch e {
    fail Refusal { subject: "the lines near {spelled(e.near)}", mistake: :crowded }
  }

  by_edge = strokes.chunks_by(stroke => stroke.edge)
  refuse_cut_creases(by_edge)

  edges = by_edge.map(same => same[0].edge)
  (regions, border) = (Regions(edges), Border(edges))
  named = labeled_regions(drawing.labels, regions, border)

  var scores = List<Score>()
  for number, same in by_edge {
    [Stroke { edge, kind: :crease }] = same else continue
    sides = regions.beside(number)
    left = panel_in(sides.0, named) else fail crease_refusal(edge, :not_between)
    right = panel_in(sides.1, named) else fail crease_refusal(edge, :not_between)
    if left == right { fail crease_refusal(edge, :not_between) }
    scores.push(Score { edge, left, right })
  }

  refuse_lost_creases(drawing.creases, scores)

  // A cut that's too short to tell from a point has no edge.
  var panels = named.map(number => regions.all[number]), pricks = Set<(u64, u64)>()
  for cut in drawing.cuts + drawing.curves {
    point = cut.min_by(mesh.sort_key) else panic("a line has ends")
    if border.within(point, max_shift).is_empty()
        and pricks.add(key(point))
        and panel_in(regions.at(point), named) is some(panel) {
      panels[panel].slits.push([point])
    }
  }

  Sheet { panels, scores }
}

// A curve doesn't count, since one that's tangent to a crease is near it for some way.
fn refuse_cut_creases(by_edge: [[Stroke]]) fails Refusal {
  var ends = Set<(u64, u64)>()
  for same in by_edge {
    [Stroke { edge, kind: :crease }, Stroke { kind: :cut, .. }, ..] = same else continue

    // Any two edges are over the limit together.
    is_alone = ends.add(key(edge.from)) and ends.add(key(edge.to))
    if is_past(edge.length(), max_overlap) or not is_alone { fail crease_refusal(edge, :along_cut) }
  }
}

// A crease has no score if it's too short to tell from a point, or if cuts cover all of it.
fn refuse_lost_creases(creases: [Line], scores: [Score]) fails Refusal {
  border = Border(scores.map(score => score.edge))
  for line in creases {
    drawn = Edge { from: line[0], to: line[line.size - 1] }
    is_used = border.around(drawn, max_shift).any(number => {
      edge = scores[number].edge
      edge.ends_near(drawn, max_shift) or drawn.ends_near(edge, max_shift)
    })

    if not is_used { fail crease_refusal(drawn, :not_between) }
  }
}

// The region of each label, in order.
fn labeled_regions(labels: [Label], regions: Regions, border: Border) -> Set<Int> fails Refusal {
  var named = Set<Int>()
  for label in labels {
    subject = "the label {mention(label)}"
    if not border.within(label.at, reach).is_empty() { fail Refusal { subject, mistake: :on_line } }

    region = regions.at(label.at) else fail Refusal { subject, mistake: :not_enclosed }
    if named.position(region) is some(earlier) {
      fail Refusal {
        subject: "the labels {mention(labels[earlier])} and {mention(label)}",
        mistake: :same_region,
      }
    }

    named.add(region)
  }

  named
}

fn panel_in(region: Int?, named: Set<Int>) -> Int? { named.position(try region) }

pub fn crease_refusal(edge: Edge, mistake: Mistake) -> Refusal {
  Refusal { subject: "the crease at {spelled(edge.from.mix(edge.to, 0.5))}", mistake }
}

fn mention(label: Label) -> Text { "{json.quote(label.name)} at {spelled(label.at)}" }

fn spelled(point: Point) -> Text { "({rounded(point.x, 3)}, {rounded(point.y, 3)})" }
