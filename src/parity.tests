type Id = Int where 0 <= it <= 4

data Statement { ids: List<Id>, value: Bool }

// A world gives each unknown a value, as one bit of a number.
fn is_odd(ids: [Id], world: Int) -> Bool { ids.count(id => ((world >> id) & 1) == 1) % 2 == 1 }

test "the facts are what trying every possibility gives" (statements: List<Statement>) {
  var facts = Facts(), worlds = List.filled_by(32, world => world)
  for Statement { ids, value } in statements {
    var term = Term.known(false)
    for id in ids { term = term.differs_from(Term.unknown(id)) }

    agreeing = worlds.filter(world => is_odd(ids, world) == value)
    expected: Bool? = if agreeing.is_empty() {
      not value
    } else if agreeing == worlds {
      value
    } else {
      none
    }

    expect facts.value_of(term) == expected
    expect facts.learn(term, value) == not agreeing.is_empty()
    if not agreeing.is_empty() { worlds = agreeing }
  }
}
