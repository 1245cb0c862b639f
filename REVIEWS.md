# Reviews

## 2027-01-07, issue 27

Three bugs were found, and all are wrong answers. Two of them call a faulty carton sound. The bugs of issue 24
weren't tried again, since the code hasn't changed.

### Bugs

The inputs are built with these helpers, and each is a `design(...)` to save as JSON:

```python
def box(name, x0, y0, x1, y1, **more):
    return {"name": name, "outline": [[x0, y0], [x1, y0], [x1, y1], [x0, y1]], **more}

def crease(a, b, angle, direction="mountain", **more):
    return {"between": [a, b], "angle": angle, "direction": direction, **more}

def tab(panel, glue_side, target, target_side):
    return dict(panel=panel, glue_side=glue_side, target=target, target_side=target_side, max_gap=0.2, min_overlap=0.9)

def design(thickness, panels, creases, tabs=()):
    return dict(thickness=thickness, panels=panels, creases=creases, tabs=list(tabs))
```

**1. A typed crease's `line` can hide a cut, or get a good design refused.** A slot interrupts the crease between
base and lip, and the prop goes 5 mm through that crease, well away from the slot.

```python
design(0.4,
    [box("base", 10, 0, 50, 80, holes=[[[10, 10], [12, 10], [12, 30], [10, 30]]]), box("lip", 0, 0, 10, 80),
     box("wall", 50, 0, 70, 80), box("top", 70, 0, 110, 80), box("prop", 110, 50, 135, 70)],
    [crease("base", "lip", 0, line=[[10, 0], [10.005, 10]]),
     crease("base", "wall", 90), crease("wall", "top", 90), crease("top", "prop", 90)])
```

- The right answer is a cut (rules 2 and 7). `line` only picks an edge "by two points on it", and both points are
  on it to within the drawing's 0.01 mm. With 10 for 10.005, or with no `line`, the cut is reported.
- The program says "The carton is sound.", and exits with 0.
- Rounding alone does it. Put 10 for 10.005, so that the `line` is two of the net's own corners, turn the whole design
  by 10° about the origin, and round it to two decimals. That's sound too, as are 122 of the 180 slants from 0° to 179°.
  With no `line`, all 180 are cuts.

This one should be sound, and is with a dieline. Typed, it's refused, since the crease "isn't on an edge that both panels have".

```python
design(0.4, [box("a", 0, 0, 50, 100), box("b", 50, 0, 80, 100)], [crease("a", "b", 90, line=[[50, 0], [50.003, 20]])])
```

**2. Two tabs that can't both stick are both passed, if their panel is drawn between its targets.** In 3 mm board,
liner lies one thickness inside base, and flap lies halfway between them. Flap is to be glued to the outside of
base, and also to the inside of liner.

```python
design(3,
    [box("base", 0, 0, 100, 80), box("wall", 100, 0, 140, 80), box("top", 140, 0, 240, 80),
     box("side", 240, 0, 277, 80), box("liner", 277, 0, 357, 80),
     box("end", 140, 80, 240, 118.5), box("flap", 165, 118.5, 215, 168.5)],
    [crease("base", "wall", 90), crease("wall", "top", 90), crease("top", "side", 90),
     crease("side", "liner", 90), crease("top", "end", 90), crease("end", "flap", 90)],
    [tab("flap", "reverse", "base", "print"), tab("flap", "print", "liner", "reverse")])
```

- The right answer is a miss or a bad stack (rules 4 and 7). Base is at z = 0 and liner at z = -3, so flap can't be
  both above base and below liner. NOTES.md says that one order is chosen for all of the tabs. With flap in the
  plane of either one (120 or 117 for 118.5), a tab does miss.
- The program says `ok` for both tabs, with overlaps of 100%, and "The carton is sound." It does the same with flap
  1 mm in and liner 2 mm in, and in 0.4 mm board with 0.1 and 0.3 mm.

**3. A hem is said to pass through the panel that it lies flat on, beside a point where creases meet.** This input
is less likely than the others. The hem covers half of the floor, and the prop stands up from it, away from all else.

```python
design(0.4,
    [box("floor", -40, -80, 0, 0), box("hem", -40, 0, 0, 40), box("prop", -40, 40, 0, 80),
     box("near", 0, -40, 40, 0), box("far", 0, -80, 40, -40)],
    [crease("floor", "hem", 180, "valley"), crease("hem", "prop", 90),
     crease("floor", "near", 90), crease("floor", "far", 90), crease("near", "far", 0.02)])
```

- The right answer is "sound" (rule 3). The loop closes within its tolerance, and hem and floor are in one plane.
  With 0 for 0.02, it is sound.
- The program says "hem passes through floor", and exits with 1.
- With a thickness of 0, it also happens where a loop closes exactly. Here it's sound with a thickness of 0.01:

```python
r = 34.641016151378
design(0,
    [box("floor", 0, 0, 40, 40), box("hem", 40, 0, 80, 40), box("prop", 80, 0, 100, 40),
     {"name": "a", "outline": [[0, 0], [0, 40], [-20, r]]}, {"name": "b", "outline": [[0, 0], [-20, r], [-r, -20]]},
     {"name": "c", "outline": [[0, 0], [-r, -20], [40, 0]]}],
    [crease("c", "floor", 80), crease("floor", "a", 110.939447974), crease("a", "b", 80, "valley"),
     crease("b", "c", 110.939447974), crease("floor", "hem", 180, "valley"), crease("hem", "prop", 120)])
```

### For the owner to decide

These follow from rules in NOTES.md or limits in README.md, and aren't in issue 24's list. Each was run.

1. **A wrong fold direction can pass, where a crease or a panel is about as small as the board is thick.** Of 5,378
   sheets that were folded several times, and then had one inner crease reversed, 24 were called sound. Each had a
   crease or a panel of that size. The 3,825 with nothing under three thicknesses were all caught.
2. **What's in paper space is taken to be on the die,** and so is an entity that's marked invisible. Such a CIRCLE
   on `cut` becomes a hole, and made a good tab miss.
3. **A centered label goes by the start of its text,** and not by the point that it's centered on. So a name that's
   wider than its flap falls in the next panel, and the drawing is refused.

### What was tried, and held

- 29,500 random nets on a square grid, with concave panels, loops, folds of 0°, 90° and 180°, and up to three tabs.
  Every verdict was that of a separate model, which searches all orders of the layers.
- 23,600 of those again, with their lengths or angles slightly off, or turned and rounded. That led to bugs 1 and 3.
  And 15,900 with allowances of up to a thickness or two, whose verdicts didn't change when they were turned and reordered.
- 14,800 sheets that were folded up to four times through all of their layers, along random lines, were all sound.
  So were 5,500 that were rounded, traced as dielines or folded just short of flat.
- About 26,000 folded points of four creases, with a hem and mostly a prop. Some cuts were bug 3's. About 130 others
  named the prop, where it grazes a crease or an edge. Five of those were looked at, and were real.
- Cones, wound tubes, folded maps and petal tops took under a second. Sleeves with 2,000 to 2,800 round holes took
  3 to 4 s, or 14 to 56 s where perforated walls overlap. Several were run at once, so these times are rough.
- A lock tab that steps through a slot, and is glued on the far side.
- DXF files with extended data, handles, odd numbers, odd labels and two ENTITIES sections. Designs with a byte order
  mark, nulls, wrong shapes and odd names.
- The library, from a caller that isn't committed: README.md's example, designs built in code, and empty lists.

No file from a real CAD program was available.

## 2027-01-07, issue 24

Two bugs were found, and both are slowness. Every wrong answer that was seen comes from a gap that README.md
or NOTES.md already names, and those are listed for the owner below. Times are for `stet build`'s program.

### Bugs

**1. A round tub with a base and a lid takes minutes.** This prints one that's 300 mm across, with `n` facets:

```python
import json, math, sys
n = int(sys.argv[1])
w, r = 300 * math.tan(math.pi / n), 150 / math.cos(math.pi / n)
turns = [(2 * k + 1) * math.pi / n for k in range(n)]
panels = [{"name": f"w{i}", "outline": [[i * w, 0], [i * w + w, 0], [i * w + w, 100], [i * w, 100]]} for i in range(n)]
panels += [{"name": "base", "outline": [[w / 2 + r * math.sin(a), r * math.cos(a) - 150] for a in turns]},
           {"name": "lid", "outline": [[w / 2 + r * math.sin(a), 250 - r * math.cos(a)] for a in turns]}]
folds = [(f"w{i}", f"w{i + 1}", 360 / n) for i in range(n - 1)] + [("w0", "base", 90), ("w0", "lid", 90)]
creases = [{"between": [a, b], "angle": angle, "direction": "mountain"} for a, b, angle in folds]
json.dump({"thickness": 0.4, "panels": panels, "creases": creases}, sys.stdout)
```

- The right answer is "sound", in a second or so. Facets are the only way to draw a curved wall, no panels are
  stacked, and README.md says that a net of 50,000 panels takes under a second.
- The program says "sound", but takes 2.7 s for 180 facets, 19 s for 360 and about 2.5 minutes for 720.
  Without its base and lid, the wall of 720 takes under 0.1 s.

**2. Tabs on many overlapping flaps take minutes.** This input is less likely than the first. Take that script
with 180 facets, no lid, and a tub that's 100 mm across and 60 mm high. Hang a flap that's 55 mm long, and as
wide as its facet, below each of w30 to w179 by a 90° mountain. Give each a tab from its print side to the
base's reverse, with a `max_gap` of 0.2 and a `min_overlap` of 0.3.

- It should take seconds. README.md gives about 3 for 150 layers, and this net takes 4.6 s without its tabs.
- The program says "sound" after about 5 minutes.

### For the owner to decide

Each of these was run. The ones that can hurt most come first.

1. **Layers add nothing to the size.** Ten 50 mm squares of 3 mm board, folded back and forth at 180°, measure
   53 x 53 x 3 mm and are sound for `[60, 60, 5]`. The real stack is 30 mm thick. That's the ticket's formula,
   but it breaks rule 11, and README.md doesn't warn of it.
2. **The size depends on how the net is drawn and listed** (the open question in NOTES.md). The tuck box, turned
   1° on the sheet, measures 101.432 x 62.136 x 40.4 mm and is `BIG` for `[61, 41, 101]`. The ticket's card and 60°
   flap fit `[61, 31, 18]`, but with the flap listed first they measure 45.4 x 43.701 x 30.4 mm and are `BIG`.
3. **A panel that only rests on another can be a cut,** against rule 3. In a strip that's 40 mm high and 0.4 mm
   thick, b1, b2, wall, top and prop have their edges at x = -20, 5.7, 50, 70, 80 and 120, with mountains of 0°, 90°,
   90° and 30°. The prop ends on the flat floor, and the report is "the crease between b1 and b2 passes through prop".
   With that unfolded crease at 5.5 or 6, it's sound. In 3 mm board, it's a cut with the crease at 8.
4. **A cut can be missed,** against rule 2. In a strip that's 10 mm high and 3 mm thick, three panels have their edges
   at x = 0, 20, 30 and 50, with mountains of 170° and 180°. That's a cut. With both diagonals of each panel as 0°
   creases, it's sound. So is the crossed strip in src/curling.tests when it's 3 mm high.
5. **A sliver of 0.0003 mm counts toward the size,** though a drawing is exact only to 0.01 mm. The outline
   `[[0,0],[100,0],[100,30],[0,40]]` with the hole `[[66.667,0],[100,0],[100,30],[66.667,33.333]]` is 100 mm long.
   With 33.334, it's 66.667 mm long.
6. **A tangent curve is refused if it's exported as short lines.** A CIRCLE of radius 10 may touch a crease. The same
   window as an LWPOLYLINE of 128 points is refused, as "the crease ... runs along a cut".
7. **A curve can measure short.** A dieline's half circle of radius 10, on a 90° crease from (16, 0) to (0, 12) with
   a thickness of 0, is 9.997 mm high, and fits a limit of 9.997.
8. Two other known limits still show. A typed cusp of radius 1.5 mm in 12 pieces is refused as being in pieces. With a
   thickness of 0, the tuck box fails at 20 of 180 slants when it's drawn to two decimals. At 0.4 mm, it fails at none.

### What was tried, and held

- Limits at their edges and of the wrong form. 2,000 random nets, some far from the origin, had the size of their
  reported corners, fitted it with a random panel held, and were too big for 0.001 mm less, with nothing else changed.
- 11,000 dielines of tuck boxes and slotted cases, with rounded corners, slit locks, notches and windows. They were
  turned, rounded, drawn with arcs or bulges, and some were drawn twice. Also 2,000 windows tangent to a crease.
- 10,000 random nets with tabs, each reordered, turned and traced as a dieline, and 1,500 trays with webbed corners.
- 12,000 random nets diced by flat creases. Nine changed their verdict, four to sound and five to a cut, which led to
  3 and 4 above. Not all nine were traced.
- Tongues and props through slits and holes that fit or don't, perforated creases, and layers with 1,225 round holes
  each, which took up to 20 s.
- Repeated keys, creases and tabs, and files that are doubled, cut short, linked, piped or have numbers that aren't finite.

The library was tried only through the command, and no file from a real CAD program was available.
