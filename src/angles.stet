// Gives a dieline's creases the angles and directions that the entries in its design ask for.
import json
import ./design { Crease, Position }
import ./mesh { reach }
import ./net { Mistake, Refusal, point }
import ./shape { Edge }

// Each entry has to mean just one of the drawn creases, and no two may mean the same.
pub fn assigned(drawn: [Crease], entries: [Crease]) -> List<Crease> fails Refusal {
  var by_pair = Map<(Text, Text), List<Int>>()
  for number, crease in drawn { by_pair.get_or_insert(pair_of(crease), []).push(number) }

  var creases = copy drawn, is_given = List.filled(drawn.size, false)
  for entry in entries {
    candidates = by_pair.get(pair_of(entry)) else fail refusal(entry, :not_drawn)
    matches = candidates.filter(number => is_on_line(drawn[number], entry.line))
    if matches.size > 1 { fail refusal(entry, :several_edges) }

    number = matches.first() else fail refusal(entry, :not_drawn)
    if is_given[number] { fail refusal(entry, :repeated_name) }

    is_given[number] = true
    creases[number].angle = entry.angle
    creases[number].direction = entry.direction
  }

  creases
}

// The names of a crease's panels, whichever way around they're given.
fn pair_of(crease: Crease) -> (Text, Text) {
  (first, second) = crease.between
  if first <= second { (first, second) } else { (second, first) }
}

// Two points that are close together don't give a line's direction well, so it's enough that
// they're on the crease's own line.
fn is_on_line(drawn: Crease, given: (Position, Position)?) -> Bool {
  (from, to) = given else return true
  line = Edge { from: point(from), to: point(to) }
  axis = Edge {
    from: point(drawn.stretches[0].0),
    to: point(drawn.stretches[drawn.stretches.size - 1].1),
  }

  axis.is_along(line, reach) or (line.length() > reach and line.is_along(axis, reach))
}

fn refusal(entry: Crease, mistake: Mistake) -> Refusal {
  subject = "the crease between {json.quote(entry.between.0)} and {json.quote(entry.between.1)}"
  Refusal { subject, mistake }
}
