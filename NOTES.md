# Notes

## Open questions about the spec
- **What is "the required amount" of overlap?** It's taken as a share of the tab's own area, and not as an area or a width.
- **Where is a tilted tab's gap measured?** At its widest, over the part of the tab that's above its target. So a tab that touches only at its crease fails.
- **How closely must a loop's angles agree?** To 0.1°, which a design can change, since most angles can't be written exactly.

## Rules that must always hold
1. My carton is folded as I drew it: no panel is stretched or mirrored, each crease turns by its angle in its direction, and the panel that I hold doesn't move.
2. I'm told when one panel cuts through another, even if it does so exactly at a crease.
3. Panels that only meet along an edge, or lie flat against each other, are never called a cut.
4. A tab passes only if it faces the side that I named, is within my gap and overlaps by as much as I asked. A tab that does all three passes.
5. I'm told when the angles around a loop of creases disagree.
6. The panel that I hold changes the positions, and never what's found.
7. A carton with a fault, or a file that makes no sense, is never called sound.
