// Gives a dieline's creases the angles and directions that the entries in its design ask for.
import json
import ./design { Crease }
import ./mesh { reach }
import ./net { Mistake, Refusal, edge_of }
import ./picking

// Whether an entry names a crease's two panels, and the crease has its angle and direction.
pub spec fn is_folded_as(crease: Crease, entry: Crease) -> Bool {
  (crease.between == entry.between or crease.between == (entry.between.1, entry.between.0))
    and identical(crease.angle, entry.angle)
    and crease.direction == entry.direction
}

// Each entry has to mean just one of the drawn creases, and no two may mean the same.
pub fn assigned(drawn: [Crease], entries: [Crease]) -> List<Crease> fails Refusal {
  // No crease is lost or moved.
  claim if succeeds {
    result.size == drawn.size and every i, crease in drawn {
      result[i].between == crease.between and identical(result[i].stretches, crease.stretches)
    }
  }

  // No entry is ignored, and a crease changes only as one asks.
  claim if succeeds {
    every entry in entries {
      any crease in result { is_folded_as(crease, entry) }
    }
  }

  claim if succeeds {
    every i, crease in result {
      identical(crease, drawn[i]) or any entry in entries { is_folded_as(crease, entry) }
    }
  }

  var by_pair = Map<(Text, Text), List<Int>>()
  for number, crease in drawn {
    invariant every pair, numbers in by_pair {
      every each in numbers { 0 <= each < drawn.size and pair_of(drawn[each]) == pair }
    }

    by_pair.get_or_insert(pair_of(crease), []).push(number)
  }

  var creases = copy drawn, is_given = List.filled(drawn.size, false)
  for at, entry in entries {
    invariant every j in 0..at {
      any i in 0..drawn.size { is_given[i] and is_folded_as(creases[i], entries[j]) }
    }

    candidates = by_pair.get(pair_of(entry)) else fail refusal(entry, :not_drawn)
    matches = meant_by(entry, candidates, drawn)
    if matches.size > 1 { fail refusal(entry, :several_edges) }

    number = matches.first() else fail refusal(entry, :not_drawn)
    if is_given[number] { fail refusal(entry, :repeated_name) }

    is_given[number] = true
    creases[number].angle = entry.angle
    creases[number].direction = entry.direction
  }

  creases
}

// The names of a crease's panels, whichever way around they're given.
fn pair_of(crease: Crease) -> (Text, Text) {
  (first, second) = crease.between
  if first <= second { (first, second) } else { (second, first) }
}

// The candidates that an entry may mean, which is all of them if it has no line.
fn meant_by(entry: Crease, candidates: [Int], drawn: [Crease]) -> List<Int> {
  claim every number in result { candidates.has(number) }

  line = entry.line else return copy candidates
  edges = candidates.map(number => drawn[number].stretches.map(edge_of))
  picking.picked(edges, edge_of(line), reach).map(at => candidates[at])
}

fn refusal(entry: Crease, mistake: Mistake) -> Refusal {
  subject = "the crease between {json.quote(entry.between.0)} and {json.quote(entry.between.1)}"
  Refusal { subject, mistake }
}
