# Reviews

## 2027-01-07, issue 24

Two bugs were found, and both are slowness. Every wrong answer that was seen comes from a gap that README.md
or NOTES.md already names, and those are listed for the owner below. Times are for `stet build`'s program.

### Bugs

**1. A round tub with a base and a lid takes minutes.** This prints one that's 300 mm across, with `n` facets:

```python
import json, math, sys
n = int(sys.argv[1])
w, r = 300 * math.tan(math.pi / n), 150 / math.cos(math.pi / n)
turns = [(2 * k + 1) * math.pi / n for k in range(n)]
panels = [{"name": f"w{i}", "outline": [[i * w, 0], [i * w + w, 0], [i * w + w, 100], [i * w, 100]]} for i in range(n)]
panels += [{"name": "base", "outline": [[w / 2 + r * math.sin(a), r * math.cos(a) - 150] for a in turns]},
           {"name": "lid", "outline": [[w / 2 + r * math.sin(a), 250 - r * math.cos(a)] for a in turns]}]
folds = [(f"w{i}", f"w{i + 1}", 360 / n) for i in range(n - 1)] + [("w0", "base", 90), ("w0", "lid", 90)]
creases = [{"between": [a, b], "angle": angle, "direction": "mountain"} for a, b, angle in folds]
json.dump({"thickness": 0.4, "panels": panels, "creases": creases}, sys.stdout)
```

- The right answer is "sound", in a second or so. Facets are the only way to draw a curved wall, no panels are
  stacked, and README.md says that a net of 50,000 panels takes under a second.
- The program says "sound", but takes 2.7 s for 180 facets, 19 s for 360 and about 2.5 minutes for 720.
  Without its base and lid, the wall of 720 takes under 0.1 s.

**2. Tabs on many overlapping flaps take minutes.** This input is less likely than the first. Take that script
with 180 facets, no lid, and a tub that's 100 mm across and 60 mm high. Hang a flap that's 55 mm long, and as
wide as its facet, below each of w30 to w179 by a 90° mountain. Give each a tab from its print side to the
base's reverse, with a `max_gap` of 0.2 and a `min_overlap` of 0.3.

- It should take seconds. README.md gives about 3 for 150 layers, and this net takes 4.6 s without its tabs.
- The program says "sound" after about 5 minutes.

### For the owner to decide

Each of these was run. The ones that can hurt most come first.

1. **Layers add nothing to the size.** Ten 50 mm squares of 3 mm board, folded back and forth at 180°, measure
   53 x 53 x 3 mm and are sound for `[60, 60, 5]`. The real stack is 30 mm thick. That's the ticket's formula,
   but it breaks rule 11, and README.md doesn't warn of it.
2. **The size depends on how the net is drawn and listed** (the open question in NOTES.md). The tuck box, turned
   1° on the sheet, measures 101.432 x 62.136 x 40.4 mm and is `BIG` for `[61, 41, 101]`. The ticket's card and 60°
   flap fit `[61, 31, 18]`, but with the flap listed first they measure 45.4 x 43.701 x 30.4 mm and are `BIG`.
3. **A panel that only rests on another can be a cut,** against rule 3. In a strip that's 40 mm high and 0.4 mm
   thick, b1, b2, wall, top and prop have their edges at x = -20, 5.7, 50, 70, 80 and 120, with mountains of 0°, 90°,
   90° and 30°. The prop ends on the flat floor, and the report is "the crease between b1 and b2 passes through prop".
   With that unfolded crease at 5.5 or 6, it's sound. In 3 mm board, it's a cut with the crease at 8.
4. **A cut can be missed,** against rule 2. In a strip that's 10 mm high and 3 mm thick, three panels have their edges
   at x = 0, 20, 30 and 50, with mountains of 170° and 180°. That's a cut. With both diagonals of each panel as 0°
   creases, it's sound. So is the crossed strip in src/curling.tests when it's 3 mm high.
5. **A sliver of 0.0003 mm counts toward the size,** though a drawing is exact only to 0.01 mm. The outline
   `[[0,0],[100,0],[100,30],[0,40]]` with the hole `[[66.667,0],[100,0],[100,30],[66.667,33.333]]` is 100 mm long.
   With 33.334, it's 66.667 mm long.
6. **A tangent curve is refused if it's exported as short lines.** A CIRCLE of radius 10 may touch a crease. The same
   window as an LWPOLYLINE of 128 points is refused, as "the crease ... runs along a cut".
7. **A curve can measure short.** A dieline's half circle of radius 10, on a 90° crease from (16, 0) to (0, 12) with
   a thickness of 0, is 9.997 mm high, and fits a limit of 9.997.
8. Two other known limits still show. A typed cusp of radius 1.5 mm in 12 pieces is refused as being in pieces. With a
   thickness of 0, the tuck box fails at 20 of 180 slants when it's drawn to two decimals. At 0.4 mm, it fails at none.

### What was tried, and held

- Limits at their edges and of the wrong form. 2,000 random nets, some far from the origin, had the size of their
  reported corners, fitted it with a random panel held, and were too big for 0.001 mm less, with nothing else changed.
- 11,000 dielines of tuck boxes and slotted cases, with rounded corners, slit locks, notches and windows. They were
  turned, rounded, drawn with arcs or bulges, and some were drawn twice. Also 2,000 windows tangent to a crease.
- 10,000 random nets with tabs, each reordered, turned and traced as a dieline, and 1,500 trays with webbed corners.
- 12,000 random nets diced by flat creases. Nine changed their verdict, four to sound and five to a cut, which led to
  3 and 4 above. Not all nine were traced.
- Tongues and props through slits and holes that fit or don't, perforated creases, and layers with 1,225 round holes
  each, which took up to 20 s.
- Repeated keys, creases and tabs, and files that are doubled, cut short, linked, piped or have numbers that aren't finite.

The library was tried only through the command, and no file from a real CAD program was available.
