// Chooses the walls that board may pass through. A wall is one panel, the two of a crease, or all
// that are joined around a place where other board meets them.
import extra/space { Bounds }
import ./box_tree { BoxTree }
import ./fold { Folded, Pose, Spot }
import ./joint { Joint }
import ./loops
import ./net { Net }
import ./overlay { Overlay }
import ./patch { Point }
import ./section { Span }
import ./tolerances { hair, max_slope, precision, touching_distance }

pub data Wall { panels: List<Int>, near: List<Int> }  // `near` has those that may pass through.

// Board can't pass through a wall without meeting its middle, so the others are left out. The
// smaller walls come first.
pub fn find(net: Net, folded: Folded, joints: [List<Joint>]) -> List<Wall> {
  contacts = contacts_in(net, folded)
  if contacts.is_empty() { return [] }

  var touching = List.filled(net.panels.size, Set<Int>())
  for Contact { panels: [panel, other], .. } in contacts { touching[panel].add(other) }

  var walls = List<Wall>()
  for panel, box in folded.boxes {
    if small_wall(folded, touching, [panel], box) is some(wall) { walls.push(wall) }
  }

  for crease in net.creases {
    // The two layers of a hem are in the same place, so it has no sides to tell apart.
    is_hem = crease.angle > 90.0 and crease.angle.to_radians().sin() <= max_slope
    if is_hem or not loops.is_met(net, folded, crease) { continue }

    box = folded.box_along(net, crease.first, crease.axis)
    if small_wall(folded, touching, [crease.first, crease.second], box) is some(wall) {
      walls.push(wall)
    }
  }

  walls + wide_walls(net, folded, Links(net, folded, joints, touching), contacts)
}

fn small_wall(folded: Folded, touching: [Set<Int>], panels: [Int], box: Bounds<F64>) -> Wall? {
  if panels.all(panel => touching[panel].is_empty()) { return none }

  near = folded.panels_near(box).filter(other => not panels.has(other))
  is_met = near.any(other => panels.any(panel => touching[panel].has(other)))
  if is_met { Wall { panels, near } } else { none }
}

// Two panels whose planes meet within both of their outlines, and a place in each one's drawing
// where they do. It may be in a hole or a notch.
data Contact { panels: [Int; 2], places: [Point; 2] }

// Has each contact both ways around.
fn contacts_in(net: Net, folded: Folded) -> List<Contact> {
  var contacts = List<Contact>()
  for base, box in folded.boxes {
    for other in folded.panels_near(box) {
      if other > base and meeting(net, folded, base, other) is some((in_base, in_other)) {
        contacts.push(Contact { panels: [base, other], places: [in_base, in_other] })
        contacts.push(Contact { panels: [other, base], places: [in_other, in_base] })
      }
    }
  }

  contacts
}

// Panels that are parallel don't count, nor do those that meet only where they do in the flat net.
// A loop may shift those by as much as the allowance.
fn meeting(net: Net, folded: Folded, base: Int, other: Int) -> (Point, Point)? {
  (base_pose, other_pose) = (folded.poses[base], folded.poses[other])
  line = base_pose.normal().cross(other_pose.normal())
  if line.length() <= hair { return none }

  along = line / line.length()
  in_other = try chord(net.panels[other].shape.outline, other_pose, base_pose, along)
  in_base = try chord(net.panels[base].shape.outline, base_pose, other_pose, along)
  common = try in_base.span.deep_overlap(in_other.span, -precision)
  for distance in [common.middle(), common.low, common.high] {
    spot = in_other.start + along * (distance - in_other.span.low)
    places = (base_pose.locate(spot).xy(), other_pose.locate(spot).xy())
    if (places.0 - places.1).length() > net.allowance() + precision { return places }
  }

  none
}

// Where an outline first reaches a plane, and how far it goes along it.
data Chord { start: Spot, span: Span }

fn chord(outline: [Point], pose: Pose, plane: Pose, along: Spot) -> Chord? {
  spots = outline.map(corner => pose.place(corner))
  heights = spots.map(spot => plane.locate(spot).z)

  // The plane may be in the gap between a crease's two panels.
  level = min(max(0.0, try heights.min()), try heights.max())
  if level.abs() > precision { return none }

  var hits = List<Spot>()
  for i, spot in spots {
    next = (i + 1) % spots.size
    (here, there) = (heights[i] - level, heights[next] - level)
    if here.abs() <= hair { hits.push(spot) }
    if here * there < 0.0 { hits.push(spot.mix(spots[next], here / (here - there))) }
  }

  start = try hits.min_by(hit => hit.dot(along))
  end = try hits.max_by(hit => hit.dot(along))
  Chord { start, span: Span { low: start.dot(along), high: end.dot(along) } }
}

// Panels face opposite ways if the cosine of their angle is below this, which is about 150°.
const opposite = -0.87

// How panels are joined, and which others each one has a contact with.
data Links { joints: List<Joint>, tree: BoxTree, touching: List<Set<Int>> }

fn Links.new(
  net: Net,
  folded: Folded,
  by_panel: [List<Joint>],
  take touching: List<Set<Int>>,
) -> Links {
  var joints = List<Joint>()
  for own in by_panel { joints.extend(own) }
  tree = BoxTree(joints.map(joint => folded.box_along(net, joint.panel, joint.stretch)))
  Links { joints, tree, touching }
}

// A wall around each contact, unless it's well inside one that's been made already. It is if
// either of its panels is clear of that one's stops, since a large panel may be near some stop
// wherever the contact is.
fn wide_walls(net: Net, folded: Folded, links: Links, contacts: [Contact]) -> List<Wall> {
  var walls = Set<Wall>(), covered = Set<(Int, Int)>()
  for contact in contacts {
    if covered.has((contact.panels[0], contact.panels[1])) { continue }

    spread = Spread(net, folded, links, contact)
    clear = [0, 1].map(sheet => spread.clear_of_stops(net, folded, sheet))
    for panel in spread.sheets[0] {
      for other in links.touching[panel] {
        if spread.sheets[1].has(other) and (clear[0].has(panel) or clear[1].has(other)) {
          covered.add((panel, other))
        }
      }
    }

    wall = Wall { panels: spread.sheets[0].keys().sorted(), near: spread.sheets[1].keys().sorted() }
    if wall.panels.size > 1 { walls.add(wall) }
  }

  walls.keys()
}

// Two sheets of joined panels, which spread from a contact for as long as they're near each other.
// The first is the wall.
data Spread {
  sheets: [Set<Int>; 2],
  stops: List<Joint> = [],  // where a sheet couldn't go on, though it was near the other
}

// A way for a sheet to go on, and how far that is from the contact in the drawing.
data Step { sheet: Int, joint: Joint, distance: F64 }

fn is_nearer(a: Step, b: Step) -> Bool { a.distance < b.distance }

// If the two sheets are parts of one loop of board, they meet halfway around it.
fn Spread.new(net: Net, folded: Folded, links: Links, contact: Contact) -> Spread {
  var spread = Spread { sheets: [Set.of([contact.panels[0]]), Set.of([contact.panels[1]])] }

  // Only the smaller panel is searched around, since the other may have any number of joints.
  sizes = contact.panels.map(panel => folded.boxes[panel].size().length())
  smaller = if sizes[0] < sizes[1] { 0 } else { 1 }
  var steps =
    Heap.of(spread.steps_near(net, folded, links, contact, contact.panels[smaller]), is_nearer)
  while steps.pop(is_nearer) is some(Step { sheet, joint, .. }) {
    if spread.sheets[sheet].has(joint.other) { continue }
    if not spread.can_take(net, folded, links, sheet, joint.other) {
      spread.stops.push(joint)
      continue
    }

    spread.sheets[sheet].add(joint.other)
    for step in spread.steps_near(net, folded, links, contact, joint.other) {
      steps.push(step, is_nearer)
    }
  }

  spread
}

// A sheet stops before it meets itself. A wall also stops before it doubles back into its own
// board, where its two sides couldn't be told apart.
fn Spread.can_take(self, net: Net, folded: Folded, links: Links, sheet: Int, panel: Int) -> Bool {
  own = @sheets[sheet]
  not @sheets[1 - sheet].has(panel)
    and not links.touching[panel].any(other => own.has(other))
    and not (sheet == 0 and own.any(other => doubles_back(net, folded, panel, other)))
}

fn doubles_back(net: Net, folded: Folded, panel: Int, other: Int) -> Bool {
  if folded.poses[panel].normal().dot(folded.poses[other].normal()) >= opposite { return false }
  if not folded.boxes[panel].intersects(folded.boxes[other]) { return false }

  over = Overlay(net, folded, panel, other)
  over.heights(over.patch) is some(span) and max(span.low, -span.high) <= 2.0 * net.allowance()
}

// The steps out of either sheet that a new panel has put near the other sheet.
fn Spread.steps_near(
  self,
  net: Net,
  folded: Folded,
  links: Links,
  contact: Contact,
  panel: Int,
) -> List<Step> {
  own = if @sheets[0].has(panel) { 0 } else { 1 }
  links.tree.near_unsorted(folded.boxes[panel].expand(2.0 * precision)).filter_map(number => {
    joint = links.joints[number]
    sheet = if joint.panel == panel { own } else { 1 - own }
    if not @sheets[sheet].has(joint.panel) or @sheets[sheet].has(joint.other) { return none }

    is_open = if sheet == own {
      @sheets[1 - own].any(other => is_near(net, folded, joint, other))
    } else {
      is_near(net, folded, joint, panel)
    }

    if not is_open { return none }
    Step { sheet, joint, distance: joint.stretch.distance_to(contact.places[sheet]) }
  })
}

fn Spread.clear_of_stops(self, net: Net, folded: Folded, sheet: Int) -> Set<Int> {
  Set.of(
    @sheets[sheet].keys().filter(panel => not @stops.any(stop => is_near(net, folded, stop, panel)))
  )
}

// Whether a joint may be within a board's thickness of a panel.
fn is_near(net: Net, folded: Folded, joint: Joint, panel: Int) -> Bool {
  reach = touching_distance(net.allowance())
  pose = folded.poses[joint.panel]
  (from, to) = (pose.place(joint.stretch.from), pose.place(joint.stretch.to))
  Bounds.from_points([from, to]).expand(reach - net.allowance()).intersects(folded.boxes[panel])
    and section.within_band(
      folded.poses[panel].locate(from).z,
      folded.poses[panel].locate(to).z,
      reach,
    ) is not none
}
