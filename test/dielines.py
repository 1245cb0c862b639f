#!/usr/bin/env python3
# Runs the built program, $PROGRAM, on large dielines. It runs in an empty folder.
import json, math, os, subprocess


def line(layer, start, end):
    return [0, "LINE", 8, layer, 10, start[0], 20, start[1], 11, end[0], 21, end[1]]


def outline(points):
    return [0, "LWPOLYLINE", 8, "cut", 70, 1, *(word for x, y in points for word in (10, x, 20, y))]


def rectangle(width, height):
    return outline([(0, 0), (width, 0), (width, height), (0, height)])


def circle(x, y, radius):
    return [0, "CIRCLE", 8, "cut", 10, x, 20, y, 40, radius]


def label(name, x, y):
    return [0, "TEXT", 8, "names", 10, x, 20, y, 1, name]


def sound_panels(entities, creases=(), seconds=60):
    words = [0, "SECTION", 2, "ENTITIES", *(word for entity in entities for word in entity), 0, "ENDSEC", 0, "EOF"]
    with open("large.dxf", "w") as file:
        file.writelines(f"{word}\n" for word in words)

    command = [os.environ["PROGRAM"], "-", "--dieline", "large.dxf", "--json"]
    plan = json.dumps({"thickness": 0.4, "creases": creases})
    ran = subprocess.run(command, input=plan, text=True, capture_output=True, timeout=seconds)
    assert ran.returncode == 0, (ran.returncode, ran.stderr)
    return json.loads(ran.stdout)["panels"]


# A sheet with 2,500 round holes.
circles = [circle(5 + 10 * i, 5 + 10 * j, 2) for i in range(50) for j in range(50)]
[sheet] = sound_panels([rectangle(500, 500), label("sheet", 1, 1), *circles], seconds=10)
assert len(sheet["holes"]) == 2500

# The largest circle, and one that's drawn with 50,000 lines that are each too short to tell from a point.
sound_panels([circle(0, 0, 1_000_000), label("disk", 0, 0)])
turns = [math.tau * i / 50_000 for i in range(50_000)]
[disk] = sound_panels([outline([(40 * math.cos(t), 40 * math.sin(t)) for t in turns]), label("disk", 0, 0)])
assert not disk["holes"]

# A staircase of 10,000 panels.
steps = [label(i, 10 * i + 5, 5) for i in range(10_000)]
creases = [line("crease", (10 * i, 0), (10 * i, 10)) for i in range(1, 10_000)]
valleys = [{"between": [f"{i}", f"{i + 1}"], "angle": 90, "direction": "valley"} for i in range(0, 10_000, 2)]
assert len(sound_panels([rectangle(100_000, 10), *steps, *creases], valleys)) == 10_000

# A crease that's perforated by 5,000 slits.
dashes = [line("cut" if y % 2 else "crease", (10, y), (10, y + 1)) for y in range(10_001)]
sound_panels([rectangle(20, 10_001), label("a", 5, 5), label("b", 15, 5), *dashes])
