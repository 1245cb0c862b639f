// The walls that are tried have to stay few, since each is compared with all that's near it.
import random { Rng }
import ./design { Design, Panel, Position }
import ./helpers/designs { anywhere, bend, rectangle, scrambled }

// A round tub in `count` facets that are 5 mm wide, with a base and a lid on any of them.
fn random_tub(edit rng: Rng, count: Int) -> Design {
  step = 360.0 / F64(count)
  (radius, inradius) =
    (2.5 / (step / 2.0).to_radians().sin(), 2.5 / (step / 2.0).to_radians().tan())
  height = inradius * anywhere(edit rng, 0.1, 6)
  var tub = Design {
    thickness: [0.0, 0.4, 3.0][rng.below(3)],
    panels: List.filled_by(count, i => rectangle("{i}", F64(i * 5), 0, 5, height)),
    creases: List.filled_by(count - 1, i => bend("{i}", "{i + 1}", -step)),
  }

  for (name, middle) in [("base", -inradius), ("lid", height + inradius)] {
    facet = rng.below(count)
    outline: List<Position> = List.filled_by(count, i => {
      turn = (step * (F64(i) + 0.5)).to_radians()
      (F64(facet * 5) + 2.5 + radius * turn.sin(), middle + radius * turn.cos())
    })

    tub.panels.push(Panel { name, outline })
    tub.creases.push(bend("{facet}", name, -[90.0, anywhere(edit rng, 85, 175)][rng.below(2)]))
  }

  tub
}

test "a base or a lid that meets many facets doesn't get a wall of them all for each one" {
  set_time_limit(120s)
  var rng = random.new(1)
  for _ in 0..40 {
    count = 2 * rng.between(20, 60)
    net = Net(scrambled(edit rng, random_tub(edit rng, count)))
    folded = Folded(net)
    walls = find(net, folded, joint.of_each_panel(net, folded))

    // Only the few facets at a seam or a hinge may need walls of their own.
    expect walls.count(wall => wall.panels.size > 10) <= 20
  }
}
