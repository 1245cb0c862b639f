import ./helpers/designs { strip }

const two_panels = `{"thickness": 0.4, "panels": [{"name": "a", "outline": [[0, 0], [10, 0], [10, 20], [0, 20]]}, {"name": "b", "outline": [[10, 0], [15, 0], [15, 20], [10, 20]]}], "creases": [{"between": ["a", "b"], "angle": 90, "direction": "mountain"}]}`

test "a file is read as a design" { expect parse(two_panels) == strip([10.0, 5.0], [-90.0]) }

test "a value that's out of range, or a misspelled field, is refused with its place" {
  expect parse(two_panels.replace("90", "181")) fails json.Error { path: "creases[0].angle", .. }
  expect parse(two_panels.replace("0.4", "-1")) fails json.Error { path: "thickness", .. }
  expect parse(two_panels.replace("0.4", `"NaN"`)) fails json.Error { path: "thickness", .. }
  expect parse(two_panels.replace("15", "1e9")) fails json.Error {
    path: "panels[1].outline[1][0]",
    ..,
  }

  expect parse(two_panels.replace("creases", "crease")) fails json.Error { .. }
}

test "a file can't have the fields that a dieline fills in" {
  expect parse(two_panels.replace(`"name"`, `"is_traced": true, "name"`)) fails json.Error { .. }
  expect parse(two_panels.replace(`"angle"`, `"stretches": [], "angle"`)) fails json.Error { .. }
}

test "a crease's line may be null, though a limit on the size can't" {
  expect parse(two_panels.replace(`"angle"`, `"line": null, "angle"`)) == parse(two_panels)
  expect parse(two_panels.replace(`"panels"`, `"max_size": null, "panels"`)) fails json.Error {
    path: "max_size",
    ..,
  }
}
