#!/usr/bin/env python3
# Runs the built program, $PROGRAM, on nets that are far larger than a real carton's.
import json, math, os, subprocess


def square(name, x, y):
    return {"name": name, "outline": [[x, y], [x + 10, y], [x + 10, y + 10], [x, y + 10]]}


def crease(first, second, angle):
    direction = "valley" if angle > 0 else "mountain"
    return {"between": [first, second], "angle": abs(angle), "direction": direction}


def expect_exit(code, seconds=60, **design):
    command = [os.environ["PROGRAM"], "-", "--json"]
    source = json.dumps({"thickness": 0.4, **design})
    ran = subprocess.run(command, input=source, text=True, capture_output=True, timeout=seconds)
    assert ran.returncode == code, (ran.returncode, ran.stderr)
    return json.loads(ran.stdout)["findings"]


def zigzag(count, angle):
    return {
        "panels": [square(f"{i}", i * 10, 0) for i in range(count)],
        "creases": [crease(f"{i}", f"{i + 1}", angle * (-1) ** i) for i in range(count - 1)],
    }


# A long chain, and a deep stack.
expect_exit(0, **zigzag(50_000, 90))
expect_exit(0, **zigzag(80, 180))

# The chain is a staircase of 25,000 steps, and its size is still right to 0.001 mm.
expect_exit(0, max_size=[10.4, 250_000.4, 250_000.4], **zigzag(50_000, 90))
assert expect_exit(1, max_size=[10.4, 250_000.399, 250_000.4], **zigzag(50_000, 90))["too_big"]

# A corrugated sheet with about 10,000 loops, and then with one angle wrong.
cells = [(x, y) for x in range(100) for y in range(100)]
panels = [square(f"{x} {y}", x * 10, y * 10) for x, y in cells]
creases = [crease(f"{x} {y}", f"{x + 1} {y}", 60 * (-1) ** x) for x, y in cells if x < 99]
creases += [crease(f"{x} {y}", f"{x} {y + 1}", 0) for x, y in cells if y < 99]
expect_exit(0, panels=panels, creases=creases)
creases[5050]["angle"] = 61
assert expect_exit(1, panels=panels, creases=creases)["open_loops"]

# A wavy disk with 10,000 corners, which is folded in half and glued.
turns = [math.pi * i / 5000 for i in range(1, 5000)]
rim = [[(100 + 5 * math.sin(40 * t)) * math.sin(t), -100 * math.cos(t)] for t in turns]
half = [[0, -100], *rim, [0, 100]]
expect_exit(
    0,
    panels=[{"name": "a", "outline": half}, {"name": "b", "outline": [[-x, y] for x, y in half]}],
    creases=[crease("a", "b", 180)],
    tabs=[dict(panel="b", glue_side="print", target="a", target_side="print", max_gap=0, min_overlap=1)],
)

# A comb with 10,000 corners, whose teeth all lie in the board of the panel that it's folded onto.
teeth = [[[15 - i / 1000, 10], [15 - (i + 0.5) / 1000, 1]] for i in range(5000)]
comb = [[10, 0], [15, 0], *(corner for tooth in teeth for corner in tooth), [10, 10]]
expect_exit(0, panels=[square("a", 0, 0), {"name": "b", "outline": comb}], creases=[crease("a", "b", 179)])

# A prop that just catches an edge with 50,000 corners.
edge = [[29 - 29 * i / 50_000, 0.1 + 0.05 * math.sin(i)] for i in range(50_000)]
floor = {"name": "floor", "outline": [[30, -10], [30, 10], [29.5, 10], *edge, [0, -10]]}
prop = {"name": "prop", "outline": [[50, 0], [70, 0], [70, 10], [50, 10]]}
expect_exit(
    0,
    panels=[floor, square("wall", 30, 0), square("top", 40, 0), prop],
    creases=[crease("floor", "wall", 90), crease("wall", "top", 90), crease("top", "prop", 90)],
)

# A crease that's perforated by 5,000 holes.
holes = [[[9, y], [10, y], [10, y + 1], [9, y + 1]] for y in range(1, 10_000, 2)]
sheets = [{"name": f"{x}", "outline": [[x, 0], [x + 10, 0], [x + 10, 10_001], [x, 10_001]]} for x in (0, 10)]
sheets[0]["holes"] = holes
expect_exit(0, panels=sheets, creases=[crease("0", "10", 90)])

# A fringe of 10,000 flaps on one panel, and a curve of 10,000 facets that are narrower than the board.
flaps = [square(f"{i}", i * 11, 10) for i in range(10_000)]
base = {"name": "base", "outline": [[0, 0], [110_000, 0], [110_000, 10], [0, 10]]}
expect_exit(0, panels=[base, *flaps], creases=[crease("base", flap["name"], 90) for flap in flaps])
curve = zigzag(10_000, 0.03)
for panel, joint in zip(curve["panels"], [*curve["creases"], {}]):
    panel["outline"] = [[x / 80, y] for x, y in panel["outline"]]
    joint["direction"] = "valley"
expect_exit(0, **curve)


# A strip in 3 mm board that's diced both ways, and whose ends cross or roll up on each other.
def curl(first, last, rows):
    cells = [(x, y) for x in range(68) for y in range(rows)]
    panels = [square(f"{x} {y}", x * 10, y * 10) for x, y in cells]
    for panel in panels:
        panel["outline"] = [[x / 20, y / 10] for x, y in panel["outline"]]
    creases = [crease(f"{x} {y}", f"{x + 1} {y}", 10 * (first <= x <= last)) for x, y in cells if x < 67]
    creases += [crease(f"{x} {y - 1}", f"{x} {y}", 0) for x, y in cells if y > 0]
    return {"thickness": 3, "panels": panels, "creases": creases}


assert len(expect_exit(1, **curl(20, 46, 60))["cuts"]) == 1
expect_exit(0, **curl(0, 66, 20))


# A round tub that's 300 mm across, whose base and lid are creased to the first of its facets.
def tub(count, lid_angle):
    width, radius = 300 * math.tan(math.pi / count), 150 / math.cos(math.pi / count)
    turns = [(2 * i + 1) * math.pi / count for i in range(count)]
    rim = [(width / 2 + radius * math.sin(t), radius * math.cos(t)) for t in turns]
    panels = [square(f"{i}", i * 10, 0) for i in range(count)]
    for panel in panels:
        panel["outline"] = [[x / 10 * width, y * 10] for x, y in panel["outline"]]
    panels.append({"name": "base", "outline": [[x, y - 150] for x, y in rim]})
    panels.append({"name": "lid", "outline": [[x, 250 - y] for x, y in rim]})
    creases = [crease(f"{i}", f"{i + 1}", -360 / count) for i in range(count - 1)]
    creases += [crease("0", "base", -90), crease("0", "lid", -lid_angle)]
    return {"panels": panels, "creases": creases}


expect_exit(0, seconds=10, max_size=[300.4, 300.4, 100.4], **tub(720, 90))
assert expect_exit(1, seconds=10, **tub(720, 120))["cuts"]
