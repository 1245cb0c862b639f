// A seam is one unbroken stretch of a crease in the folded shape, with a panel on each side of it.
import extra/space { Bounds }
import ./fold { Folded }
import ./loops
import ./net { Crease, Net, precision }
import ./patch { Point }
import ./section
import ./shape { Edge }

// Lines and planes run together if the sine of their angle is at most this, which is about 6°.
pub const max_slope = 0.1

pub data Seam { crease: Crease, stretch: Edge, box: Bounds<F64> }

// A straight walk across a panel, from the seam to the panel's far edge, as it is in the drawing.
pub data Leaf { panel: Int, tip: Point, reach: F64 }

// Leaves out the creases of open loops, since their panels aren't where they should be.
pub fn seams_in(net: Net, folded: Folded) -> List<Seam> {
  net.creases.filter(crease => loops.is_met(net, folded, crease)).flat_map(crease => {
    crease.stretches.map(stretch => {
      box = folded.poses[crease.first].box_around([stretch.from, stretch.to]).expand(net.slack())
      Seam { crease, stretch, box }
    })
  })
}

pub fn Seam.panels(self) -> [Int; 2] { [@crease.first, @crease.second] }

// The first and the second panel's leaves, starting this fraction of the way along the seam.
pub fn Seam.leaves(self, net: Net, fraction: F64) -> [Leaf; 2] {
  start = @stretch.from.mix(@stretch.to, fraction)
  left = @stretch.heading().perpendicular()
  [leaf(net, @crease.first, start, left), leaf(net, @crease.second, start, -left)]
}

fn leaf(net: Net, panel: Int, start: Point, heading: Point) -> Leaf {
  line = Edge { from: start, to: start + heading }
  spans = section.solid_spans(net.panels[panel].shape, 0.0, point => line.view(point))

  // There's no span if the seam is on a part of the panel that has no width.
  reach = spans.first_where(span => span.high > precision)?.high else 0.0
  Leaf { panel, tip: start + heading * reach, reach }
}
