// Decides whether a panel's holes and slits have parted it.
import ./border { Border }
import ./edge { Edge, encloses }
import ./patch { Patch }
import ./tolerances { hair }

// Shaves every edge by enough to take away what's narrower than the tolerance. Even at a corner,
// that leaves some of what's twice as wide. Welding changes widths, so this goes by the drawn
// edges.
pub fn is_in_pieces(inside: Patch, drawn: [Edge], tolerance: F64) -> Bool {
  if is_convex(drawn) { return false }

  border = Border(drawn)
  cores = border.shave(inside, 0.6 * tolerance).convex_parts()
  groups = patch.touching_groups(cores, 0.01 * tolerance + hair, (_, _) => true)
  if groups.size <= 1 { return false }

  var count = 0
  for group in groups {
    // Shaving a cusp can leave a crumb near its tip, which shaving a little more takes away.
    if group.all(core => border.shave(cores[core], 0.7 * tolerance).is_empty()) { continue }

    // Welding may have added a scrap of board where none was drawn.
    if encloses(drawn, cores[group[0]].corners()[0]) { count += 1 }
    if count > 1 { return true }
  }

  false
}

fn is_convex(edges: [Edge]) -> Bool {
  for i, edge in edges {
    next = edges[(i + 1) % edges.size]
    if next.from != edge.to or edge.view(next.to).y <= hair { return false }
  }

  true
}
