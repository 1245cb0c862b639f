# Notes

## Open questions about the spec
None.

## Rules that must always hold
1. My carton is folded as I drew it: no panel is stretched or mirrored, each crease turns by its angle in its direction, and the panel that I hold doesn't move.
2. I'm always told when board comes out of the far side of other board, however narrow it is, and even at a crease, or where creases meet or lie close together.
3. Panels that only touch, at an edge or a corner, or that lie flat together, are never called a cut. Nor is a panel that ends inside another's board. That's so whatever their outlines and decimals, wherever the net lies on the sheet, and in whatever order the file lists them.
4. A tab passes only if it faces the side that I named, is within my gap and overlaps by as much as I asked. A tab that does all three passes.
5. I'm told when the angles around a loop of creases disagree.
6. The panel that I hold changes the positions, and never what's found.
7. A carton with a fault, or a file that makes no sense, is never called sound.
8. A design with a panel in more than one piece is never called sound.
9. A dieline gets the same findings as the same net typed by hand, however its lines are ordered, directed, split or repeated.
10. No crease that I drew, and no cut in the board, is silently left out. If it can't be used, the drawing is refused.
11. A carton that's bigger than my `max_size` is never called sound, and one that fits is never called too big. That goes by the size as README.md defines it: along the first panel's axes as it's drawn, and with layers in one plane as one thickness.
12. A limit on the size changes nothing else in the report, apart from the verdict.
13. A crease's `line` only picks an edge. Any two points that pick the same edge give the same report.
14. Tabs pass together only if one order of the layers lets them all stick, whether those layers are drawn in one plane or a little apart.
15. Panels that lie flat together are never called a cut because a loop beside them closes only to within its tolerance.

## Other rules
- A tab's overlap is a share of the tab's own area.
- A tab's gap is measured at its widest, over the part of the tab that's above its target. So a tab that touches only at its crease fails.
- A loop's angles must agree to 0.1°, unless the design says otherwise.
- The angle tolerance holds for each crease. The net is folded by the fewest creases from its first panel, and each other crease has to be within the tolerance of that shape. So near the limit, the file's order can decide.
- A drawing is taken to be exact to 0.01 mm. Edges that are this near are shared, and the same amount is added to half the thickness wherever that's the allowance. What's exactly at the allowance is within it, whether it's a panel's end, a tab or a loop's gap.
- A design is refused if its panels overlap in the flat net or aren't all joined by creases, if an outline crosses itself or has no area, if a name is repeated or unknown, or if it has an unknown field.
- A panel that its holes or slits part, alone or together, is refused, even if every piece is on a crease. Pieces that meet only at points are separate. A hole or a slit may reach an edge if it leaves the panel whole.
- A panel that tapers to a cusp is one piece, whether it's typed or traced. But if rounding pinches it to a sliver, what's beyond that goes by its width.
- A sliver that's narrower than 0.01 mm is neither a piece nor a bridge between pieces. Board that's wider than 0.02 mm is. Between those widths, it may go either way.
- A panel's own edges may cross by up to 0.01 mm, and are then taken to touch.
- Panels may overlap in the flat net by a sliver along their edges, of up to about 0.02 mm.
- Coordinates and lengths go up to 1,000,000 mm, so that rounding stays far below the drawing's precision.
- A crease joins panels where they touch in the flat net, so a hole that reaches it interrupts it. A seam that closes a tube is a tab.
- A `line` picks the whole of a straight edge, across its slots. That's the edge that both points are within 0.01 mm of, or else one that the line through them runs along, or else one that they're in line with. It's refused if two edges fit equally well, or if its points are the same.
- An edge that a typed `line` picks may have kinks of up to 0.014 mm, which is what rounding to two decimals can leave. With no `line`, a kink of over 0.01 mm makes two edges.
- A loop is also open if a crease would be pulled apart by more than half the thickness, even when its turns add up.
- A loop's report lists all of its panels, since any of its angles may be the wrong one. One wrong angle can open several loops. The positions then follow the fewest creases from the first panel in the file.
- Panels whose ends catch each other by no more than half the thickness don't cut.
- Two panels whose faces cross are reported once, at one of the places where they do.
- A panel that lies flat in another's board, to within about 6°, doesn't cut it by drooping once it's past that panel's end.
- A panel that's creased inside a board at over about 6° is judged as if the board went on. That can be a false alarm, which is better than a missed cut.
- Two creases lie together if they're within about 6° of each other, or 45° if one is too short to get clear of the other.
- Creases that are no farther apart than the board is thick are also judged as one. A cut there is reported once, and may name it by the panels on its two sides.
- Where creases hide a cut from the faces, it's found by following the board from one face of the wall to the other, across any number of creases in either. Board is followed only where it's more than half the thickness from the wall's cut edges, and it's out only once it's clear of all the wall's panels there. A way out counts for a side only if the nearest panel or crease of the wall has it on that side.
- Such a cut is named by the panels that come out on the two sides, and the panel or crease that they pass through. If it takes more of the wall than that to show it, it's named by the two panels whose middles cross.
- Panels don't bend, so a flap can't weave through a slit in the panel that it lies flat on.
- A tab is on the wrong side if any of it that's over the target is more than half the thickness behind the target's plane.
- A tab's overlap is its shadow on the target, less any part where another panel, flat or tilted, has to lie between them.
- Tabs are glued in the file's order. One is on the wrong side if the creases, the drawing and the tabs before it leave the layers no order that has it on its own. So if two need opposite orders of the same layers, or three need a ring, the last one misses.
- Two layers that are drawn over half the thickness apart are in the order that they're drawn in. Nearer ones may go either way, so long as that agrees with all the others.
- Where the creases leave the order of layers open, one order is chosen for all of the tabs. Each tab in turn has the other layers put out of its way, unless that makes a tab miss or a bad stack and the other order doesn't. So if two need the same spot, the earlier one gets it, whichever panel of each is called the tab.
- Gaps are rounded to 0.001 mm, overlaps to 0.01% and a loop's angle to 0.0001°, before they're compared. A value that equals its limit passes. If it meets a limit with more decimals and rounding would take it past, it's reported as the limit.
- The size is that of the smallest box around the folded board, with the thickness added to each length, longest first. What a hole takes off a panel's edge isn't counted, but any sliver that it leaves is.
- The lengths are compared with `max_size` longest with longest, and rounded as a gap is. But a length is never reported as its limit, because of rule 12. So 17.7205 mm is reported as 17.721, and still fits 17.7206.
- A `max_size` that isn't three lengths is refused, even if it's `null`.

## Other rules for a dieline
- A label that's drawn twice, with the same text at the same point, counts once.
- A label's text is UTF-8, or else Latin-1, and may have `\U+00E9` escapes. Its spaces are kept.
- Heights (z), line widths, a label's alignment and whether an entity is in paper space are ignored.
- An entity on the three layers is refused if it lacks a number that it needs, if its radius isn't above 0, if it's an arc whose two angles are equal, or if it's a polyline that miscounts its points.
- An end that nearly meets a line's middle is moved onto it, so the line stays straight. Where a crease's end nearly meets a cut's, the cut's is moved.
- A drawing is refused if its lines are so crowded that joining them never settles.
- A curve that's tangent to a crease doesn't run along it. An arc with a radius of up to 1,000 mm never counts as running along a crease. Where it's within about 0.01 mm of one, as at a tangent, that part of the crease is cut.
- Where a cut and a crease overlap by 0.02 mm or less, that part is cut.
- A line that's too short to tell from a point, and is on no other of its layer, is a slit of one point if it's a cut, and is refused if it's a crease.
- A crease is refused if its two panels change sides along it, as in a typed net.
- Creases are taken in the order of their panels' labels, whatever the order of the lines and of the design's entries.
