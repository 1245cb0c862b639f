// Tabs pass together only in one order of the layers, even if those are drawn a little apart.
import ./carton
import ./design { Design, Side, Tab }
import ./drawing { bend, rectangle }
import ./tabs { Miss }

fn tab(panel: Str, glue_side: Side, target: Str, target_side: Side) -> Tab {
  Tab { panel, glue_side, target, target_side, max_gap: 0.2, min_overlap: 0.9 }
}

// The liner and the flap lie this far inside the base.
fn lined(thickness: F64, liner: F64, flap: F64) -> Design {
  Design {
    thickness,
    panels: [
      rectangle("base", 0, 0, 100, 80),
      rectangle("wall", 100, 0, 40, 80),
      rectangle("top", 140, 0, 100, 80),
      rectangle("side", 240, 0, 40.0 - liner, 80),
      rectangle("liner", 280.0 - liner, 0, 77.0 + liner, 80),
      rectangle("end", 140, 80, 100, 40.0 - flap),
      rectangle("flap", 165, 120.0 - flap, 50, 48.5 + flap),
    ],
    creases: [
      bend("base", "wall", -90),
      bend("wall", "top", -90),
      bend("top", "side", -90),
      bend("side", "liner", -90),
      bend("top", "end", -90),
      bend("end", "flap", -90),
    ],
  }
}

// Nothing but its tabs may be wrong with the carton.
fn misses(design: Design, tabs: [Tab]) -> List<List<Miss>> {
  findings = carton.check(Design { ..design, tabs }).findings
  expect findings.open_loops == [] and findings.cuts == [] and findings.tangles == []
  findings.tabs.map(result => result.misses)
}

fn outside_base() -> Tab { tab("flap", :reverse, "base", :print) }
fn inside_liner() -> Tab { tab("flap", :print, "liner", :reverse) }

test "a flap that's drawn between two layers can't be glued outside both" {
  design = each(lined(3, 3, 1.5), lined(3, 2, 1), lined(0.4, 0.3, 0.1))
  tabs = each([outside_base(), inside_liner()], [inside_liner(), outside_base()])
  expect misses(design, tabs) == [[], [:wrong_side]]
}

test "it can be glued outside either, or between them" {
  design = lined(3, 3, 1.5)
  expect misses(design, [each(outside_base(), inside_liner())]) == [[]]

  between = [tab("flap", :print, "base", :reverse), tab("flap", :reverse, "liner", :print)]
  expect misses(design, between) == [[], []]
}
