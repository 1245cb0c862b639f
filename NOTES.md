# Notes

## Rules that must always hold
1. My carton is folded as I drew it: no panel is stretched or mirrored, each crease turns by its angle in its direction, and the panel that I hold doesn't move.
2. I'm always told when board comes out of the far side of other board, however narrow it is, and even at a crease, or where creases meet or lie close together.
3. Panels that only touch, at an edge or a corner, or that lie flat together, are never called a cut. Nor is a panel that ends inside another's board. That's so whatever their outlines and decimals, wherever the net lies on the sheet, in whatever order the file lists them, and even if a loop beside them closes only to within its tolerance.
4. A tab passes only if it faces the side that I named, is within my gap and overlaps by as much as I asked. A tab that does all three passes. Tabs pass together only if one order of the layers lets them all stick, whether those layers are drawn in one plane or a little apart.
5. I'm told when the angles around a loop of creases disagree.
6. The panel that I hold changes the positions, and never what's found.
7. A carton with a fault is never called sound. Nor is a file that makes no sense, such as one with a panel in more than one piece.
8. A dieline gets the same findings as the same net typed by hand, however its lines are ordered, directed, split or repeated.
9. No crease that I drew, and no cut in the board, is silently left out. If it can't be used, the drawing is refused.
10. A carton that's bigger than my `max_size` is never called sound, and one that fits is never called too big. That goes by the size as README.md defines it: along the first panel's axes as it's drawn, and with layers in one plane as one thickness.
11. A limit on the size changes nothing else in the report, apart from the verdict.
12. A crease's `line` only picks an edge. Any two points that pick the same edge give the same report.

## Other rules

### The design
- A drawing is taken to be exact to 0.01 mm, so edges that are this near are shared. A panel's own edges may cross by that much, and are then taken to touch. Panels may overlap in the flat net by a sliver along their edges, of up to about 0.02 mm.
- Coordinates and lengths go up to 1,000,000 mm, so that rounding stays far below the drawing's precision.
- A design is refused if its panels overlap in the flat net or aren't all joined by creases, if an outline crosses itself or has no area, if it has an unknown field, or if its `max_size` isn't three lengths, even if it's `null`.
- A panel is in pieces if its holes or slits part it alone or together, even if every piece is on a crease. Pieces that meet only at points are separate. A hole or a slit may reach an edge if it leaves the panel whole.
- A sliver that's narrower than 0.01 mm is neither a piece nor a bridge between pieces. Board that's wider than 0.02 mm is. Between those widths, it may go either way. A panel that tapers to a cusp is one piece, whether it's typed or traced, but if rounding pinches it to a sliver, what's beyond that goes by its width.
- A crease joins panels where they touch in the flat net, so a hole that reaches it interrupts it. A seam that closes a tube is a tab.
- A `line` picks the whole of a straight edge, across its slots. That's the edge that both points are on, or else one that the line through them runs along, or else one that they're in line with. It's refused if two edges fit equally well, or if its points are the same.
- An edge that a typed `line` picks may have kinks of up to 0.014 mm, which is what rounding to two decimals can leave. With no `line`, a kink of over 0.01 mm makes two edges.

### Limits and rounding
- What's exactly at the allowance is within it, whether it's a panel's end, a tab or a loop's gap.
- Gaps are rounded to 0.001 mm, overlaps to 0.01% and a loop's angle to 0.0001°, before they're compared. A value that equals its limit passes. If it meets a limit with more decimals and rounding would take it past, it's reported as the limit.
- A length of the size is never reported as its limit, because of rule 11. So 17.7205 mm is reported as 17.721, and still fits 17.7206.

### Loops
- The angle tolerance holds for each crease. The net is folded by the fewest creases from its first panel, and each other crease has to be within the tolerance of that shape. So near the limit, the file's order can decide. The positions are that shape's, even if a loop is open.
- A loop's report lists all of its panels, since any of its angles may be the wrong one. One wrong angle can open several loops.

### Cuts
- Panels whose ends catch each other by no more than the allowance don't cut.
- Two panels whose faces cross are reported once, at one of the places where they do.
- A panel that lies flat in another's board, to within about 6°, doesn't cut it by drooping once it's past that panel's end.
- Two creases lie together if they're within about 6° of each other, or 45° if one is too short to get clear of the other.
- Creases that are no farther apart than the board is thick are also judged as one. A cut there is reported once, and may name it by the panels on its two sides.
- Where creases hide a cut from the faces, it's found by following the board from one face of a wall of joined panels to the other, across any number of creases in either. Board is followed only where it's more than half the thickness from the wall's cut edges, and it's out only once it's clear of all the wall's panels there. A way out counts for a side only if the nearest panel or crease of the wall has it on that side.
- Such a cut is named by the panels that come out on the two sides, and the panel or crease that they pass through. If it takes more of the wall than that to show it, it's named by the two panels whose middles cross.
- Panels don't bend, so a flap can't weave through a slit in the panel that it lies flat on.

### Tabs
- A tab's gap is measured at its widest, over the part of the tab that's above its target. So a tab that touches only at its crease fails.
- A tab is on the wrong side if any of it that's over the target is more than the allowance behind the target's plane.
- The part of a tab that's on its target is its shadow there, less any part where another panel, flat or tilted, has to lie between them.
- Tabs are glued in the file's order. One is on the wrong side if the creases, the drawing and the tabs before it leave the layers no order that has it on its own. So if two need opposite orders of the same layers, or three need a ring, the last one misses.
- Where the order of the layers is still open, each tab in turn has the other layers put out of its way, unless that makes a tab miss or a bad stack and the other order doesn't. So if two need the same spot, the earlier one gets it, whichever panel of each is called the tab.

### A dieline
- A label that's drawn twice, with the same text at the same point, counts once.
- A label's text is UTF-8, or else Latin-1, and may have `\U+00E9` escapes. Its spaces are kept.
- Heights (z) and line widths are ignored.
- An entity on the three layers is refused if it lacks a number that it needs, if its radius isn't above 0, if it's an arc whose two angles are equal, or if it's a polyline that miscounts its points.
- An end that nearly meets a line's middle is moved onto it, so the line stays straight. Where a crease's end nearly meets a cut's, the cut's is moved.
- A drawing is refused if its lines are so crowded that joining them never settles.
- A curve that's tangent to a crease doesn't run along it. An arc with a radius of up to 1,000 mm never counts as running along a crease. Where it's within about 0.01 mm of one, as at a tangent, that part of the crease is cut.
- Where a cut and a crease overlap by 0.02 mm or less, that part is cut.
- A line that's too short to tell from a point, and is on no other of its layer, is a slit of one point if it's a cut, and is refused if it's a crease.
- A crease is refused if its two panels change sides along it, as in a typed net.
