// Board that crosses itself is a cut, however finely it's creased.
import ./carton
import ./design { Crease, Design, Panel }
import ./drawing { bend, many_ways, rectangle }

// A strip of narrow panels, which flat creases may also divide into rows.
data Curl {
  thickness: F64 = 3.0,
  pitch: F64,  // each panel's width
  angles: List<F64>,
  row_count: Int = 1,
  row_height: F64 = 60.0,
}

fn Curl.design(self) -> Design {
  var panels = List<Panel>(), creases = List<Crease>()
  for i in 0..=@angles.size {
    for row in 0..@row_count {
      name = "{(i, row)}"
      panels.push(rectangle(name, F64(i) * @pitch, F64(row) * @row_height, @pitch, @row_height))
      if i > 0 { creases.push(bend("{(i - 1, row)}", name, @angles[i - 1])) }
      if row > 0 { creases.push(bend("{(i, row - 1)}", name, 0)) }
    }
  }

  Design { thickness: @thickness, panels, creases }
}

// 68 panels, with a mountain crease of 10° after each from `first` to `last`.
fn curled(first: Int, last: Int) -> Curl {
  Curl { pitch: 0.5, angles: List.filled_by(67, i => if first <= i <= last { -10.0 } else { 0.0 }) }
}

test "a strip of narrow panels whose ends cross is a cut" {
  for design in many_ways(curled(20, 46).design()) {
    expect carton.check(design).findings.cuts.size > 0
  }
}

test "the same strip may make a U, or roll up and lie flat on itself" {
  set_time_limit(120s)
  for design in many_ways(each(curled(20, 37), curled(0, 66)).design()) {
    expect carton.check(design).findings.is_sound()
  }
}
