// Chooses the walls that board may pass through. A wall is one panel, the two of a crease, or all
// that are joined around a place where other board meets them.
import extra/space { Bounds }
import extra/space/bvh
import ./fold { Folded, Pose }
import ./joint { Joint }
import ./loops
import ./net { Net, precision }
import ./overlay { Overlay }
import ./patch { Point, hair }
import ./seam { max_slope }
import ./section { Span }

pub data Wall { panels: List<Int>, near: List<Int> }  // `near` has those that may pass through.

// Board can't pass through a wall without meeting its middle, so the others are left out. The
// smaller walls come first.
pub fn find(net: Net, folded: Folded, joints: [List<Joint>]) -> List<Wall> {
  contacts = contacts_in(net, folded)
  if contacts.is_empty() { return [] }

  var touching = List.filled(net.panels.size, Set<Int>())
  for Contact { panels: [panel, other], .. } in contacts { touching[panel].add(other) }

  var walls = List<Wall>()
  for panel, box in folded.boxes {
    if small_wall(folded, touching, [panel], box) is some(wall) { walls.push(wall) }
  }

  for crease in net.creases {
    // The two layers of a hem are in the same place, so it has no sides to tell apart.
    is_hem = crease.angle > 90.0 and crease.angle.to_radians().sin() <= max_slope
    if is_hem or not loops.is_met(net, folded, crease) { continue }

    box = seam.box_around(net, folded, crease.first, crease.axis)
    if small_wall(folded, touching, [crease.first, crease.second], box) is some(wall) {
      walls.push(wall)
    }
  }

  walls + wide_walls(net, folded, Links(net, folded, joints, touching), contacts)
}

fn small_wall(folded: Folded, touching: [Set<Int>], panels: [Int], box: Bounds<F64>) -> Wall? {
  if panels.all(panel => touching[panel].is_empty()) { return none }

  near = folded.panels_near(box).filter(other => not panels.has(other))
  is_met = near.any(other => panels.any(panel => touching[panel].has(other)))
  if is_met { Wall { panels, near } } else { none }
}

// Two panels whose planes meet within both of their outlines, and a place in each one's drawing
// where they do. It may be in a hole or a notch.
data Contact { panels: [Int; 2], places: [Point; 2] }

// Has each contact both ways around.
fn contacts_in(net: Net, folded: Folded) -> List<Contact> {
  var contacts = List<Contact>()
  for wall, box in folded.boxes {
    for other in folded.panels_near(box) {
      if other > wall and meeting(net, folded, wall, other) is some((in_wall, in_other)) {
        contacts.push(Contact { panels: [wall, other], places: [in_wall, in_other] })
        contacts.push(Contact { panels: [other, wall], places: [in_other, in_wall] })
      }
    }
  }

  contacts
}

// Panels that are parallel don't count, nor do those that meet only where they do in the flat net.
fn meeting(net: Net, folded: Folded, wall: Int, other: Int) -> (Point, Point)? {
  (wall_pose, other_pose) = (folded.poses[wall], folded.poses[other])
  line = wall_pose.normal().cross(other_pose.normal())
  if line.length() <= hair { return none }

  along = line / line.length()
  in_other = try chord(net.panels[other].shape.outline, other_pose, wall_pose, along)
  in_wall = try chord(net.panels[wall].shape.outline, wall_pose, other_pose, along)
  common = try in_wall.span.deep_overlap(in_other.span, -precision)
  for distance in [common.middle(), common.low, common.high] {
    spot = in_other.start + along * (distance - in_other.span.low)
    places = (wall_pose.locate(spot).xy(), other_pose.locate(spot).xy())
    if (places.0 - places.1).length() > 2.0 * precision { return places }
  }

  none
}

// Where an outline first reaches a plane, and how far it goes along it.
data Chord { start: fold.Spot, span: Span }

fn chord(outline: [Point], pose: Pose, plane: Pose, along: fold.Spot) -> Chord? {
  spots = outline.map(corner => pose.place(corner))
  heights = spots.map(spot => plane.locate(spot).z)

  // The plane may be in the gap between a crease's two panels.
  level = min(max(0.0, try heights.min()), try heights.max())
  if level.abs() > precision { return none }

  var hits = List<fold.Spot>()
  for i, spot in spots {
    next = (i + 1) % spots.size
    (here, there) = (heights[i] - level, heights[next] - level)
    if here.abs() <= hair { hits.push(spot) }
    if here * there < 0.0 { hits.push(spot.mix(spots[next], here / (here - there))) }
  }

  start = try hits.min_by(hit => hit.dot(along))
  end = try hits.max_by(hit => hit.dot(along))
  Chord { start, span: Span { low: start.dot(along), high: end.dot(along) } }
}

// Panels face opposite ways if the cosine of their angle is below this, which is about 150°.
const opposite = -0.87

// How panels are joined, and which others each one has a contact with.
data Links { joints: List<Joint>, tree: bvh.Tree, touching: List<Set<Int>> }

fn Links.new(
  net: Net,
  folded: Folded,
  by_panel: [List<Joint>],
  take touching: List<Set<Int>>,
) -> Links {
  var joints = List<Joint>()
  for own in by_panel { joints.extend(own) }
  tree = bvh.new(joints.map(joint => seam.box_around(net, folded, joint.panel, joint.stretch)))
  Links { joints, tree, touching }
}

// A wall around each contact, unless it's well inside one that's been made already.
fn wide_walls(net: Net, folded: Folded, links: Links, contacts: [Contact]) -> List<Wall> {
  var walls = List<Wall>(), covered = Set<(Int, Int)>()
  for contact in contacts {
    if covered.has((contact.panels[0], contact.panels[1])) { continue }

    spread = Spread(net, folded, links, contact)
    for panel, _ in spread.sheets[0] {
      if not spread.is_well_inside(0, panel) { continue }
      for other, _ in spread.sheets[1] {
        if links.touching[panel].has(other) and spread.is_well_inside(1, other) {
          covered.add((panel, other))
        }
      }
    }

    wall = Wall { panels: spread.sheets[0].keys().sorted(), near: spread.sheets[1].keys().sorted() }
    if wall.panels.size > 1 { walls.push(wall) }
  }

  walls
}

// Two sheets of joined panels, which spread from a contact for as long as they're near each other.
// The first is the wall. Each panel has its distance from the contact in the drawing.
data Spread {
  sheets: [Map<Int, F64>; 2],
  cut_short_at: F64 = F64.infinity(),  // the least distance of a panel that had to be left out
}

data Step { sheet: Int, panel: Int, distance: F64 }

fn is_nearer(a: Step, b: Step) -> Bool { a.distance < b.distance }

// If the two sheets are parts of one loop of board, they meet halfway around it.
fn Spread.new(net: Net, folded: Folded, links: Links, contact: Contact) -> Spread {
  // Only the smaller panel is searched around, since the other may have any number of joints.
  sizes = contact.panels.map(panel => folded.boxes[panel].size().length())
  first = if sizes[0] < sizes[1] { 0 } else { 1 }
  var spread = Spread { sheets: [Map(), Map()] }, steps = Heap<Step>()
  spread.sheets[1 - first][contact.panels[1 - first]] = 0.0
  steps.push(Step { sheet: first, panel: contact.panels[first], distance: 0.0 }, is_nearer)

  while steps.pop(is_nearer) is some(step) {
    if spread.sheets[step.sheet].has(step.panel) { continue }
    if not spread.can_take(net, folded, links, step) {
      spread.cut_short_at = min(spread.cut_short_at, step.distance)
      continue
    }

    spread.sheets[step.sheet][step.panel] = step.distance
    for (sheet, joint) in spread.opened_by(net, folded, links, step) {
      distance = joint.stretch.distance_to(contact.places[sheet])
      steps.push(Step { sheet, panel: joint.other, distance }, is_nearer)
    }
  }

  spread
}

// A sheet stops before it meets itself. A wall also stops before it doubles back into its own
// board, where its two sides couldn't be told apart.
fn Spread.can_take(self, net: Net, folded: Folded, links: Links, step: Step) -> Bool {
  own = @sheets[step.sheet]
  not @sheets[1 - step.sheet].has(step.panel)
    and not links.touching[step.panel].any(other => own.has(other))
    and not (step.sheet == 0
      and own.any((other, _) => doubles_back(net, folded, step.panel, other)))
}

fn doubles_back(net: Net, folded: Folded, panel: Int, other: Int) -> Bool {
  if folded.poses[panel].normal().dot(folded.poses[other].normal()) >= opposite { return false }
  if not folded.boxes[panel].intersects(folded.boxes[other]) { return false }

  over = Overlay(net, folded, panel, other)
  over.heights(over.patch) is some(span) and max(span.low, -span.high) <= 2.0 * net.slack()
}

// The joints that lead out of either sheet, and that this step has put near the other sheet.
fn Spread.opened_by(
  self,
  net: Net,
  folded: Folded,
  links: Links,
  step: Step,
) -> List<(Int, Joint)> {
  (own, across) = (step.sheet, 1 - step.sheet)
  var opened = List<(Int, Joint)>(), near = List<Int>()
  links.tree.query_box(folded.boxes[step.panel].expand(2.0 * precision), edit near)
  for number in near {
    joint = links.joints[number]
    if joint.panel == step.panel and not @sheets[own].has(joint.other) {
      if @sheets[across].any((panel, _) => is_near(net, folded, joint, panel)) {
        opened.push((own, joint))
      }
    } else if @sheets[across].has(joint.panel) and not @sheets[across].has(joint.other) {
      if is_near(net, folded, joint, step.panel) { opened.push((across, joint)) }
    }
  }

  opened
}

// Whether a joint may be within a board's thickness of a panel.
fn is_near(net: Net, folded: Folded, joint: Joint, panel: Int) -> Bool {
  reach = 2.0 * (net.slack() + precision)
  pose = folded.poses[joint.panel]
  (from, to) = (pose.place(joint.stretch.from), pose.place(joint.stretch.to))
  Bounds.from_points([from, to]).expand(reach - net.slack()).intersects(folded.boxes[panel])
    and section.within_band(
      folded.poses[panel].locate(from).z,
      folded.poses[panel].locate(to).z,
      reach,
    ) is not none
}

fn Spread.is_well_inside(self, sheet: Int, panel: Int) -> Bool {
  @sheets[sheet].get(panel) is some(distance) and distance <= @cut_short_at / 2.0
}
