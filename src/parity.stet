// Reasons about unknown Bools from facts of the form "an odd number of these are true". That's
// Gaussian elimination modulo 2, so it finds every consequence and every contradiction.

// A Bool that's `constant`, flipped once for each of these unknowns that's true.
pub type Term { unknowns: List<Int>, constant: Bool }  // The unknowns are in rising order.

pub fn Term.known(value: Bool) -> Term { Term { unknowns: [], constant: value } }
pub fn Term.unknown(id: Int) -> Term { Term { unknowns: [id], constant: false } }

pub fn Term.flipped_if(take self, should_flip: Bool) -> Term {
  Term { unknowns: @unknowns, constant: @constant != should_flip }
}

// The term that's true when just one of these two is.
pub fn Term.differs_from(self, other: Term) -> Term {
  var unknowns = List<Int>()
  for id in (@unknowns + other.unknowns).sorted() {
    if unknowns.last() == id { _ = unknowns.pop() } else { unknowns.push(id) }
  }

  Term { unknowns, constant: @constant != other.constant }
}

// Each term here is known to be false, and is filed under its highest unknown.
pub type Facts { by_highest: Map<Int, Term> }

pub fn Facts.new() -> Facts { Facts { by_highest: Map() } }

// How many facts there are, leaving out those that follow from the others.
pub fn Facts.count(self) -> Int { @by_highest.size }

// Returns none if the facts allow either value.
pub fn Facts.value_of(self, term: Term) -> Bool? {
  rest = @reduced(term)
  if rest.unknowns.is_empty() { rest.constant } else { none }
}

// Records a value that a term must have. If that contradicts the facts, it changes nothing and
// returns false, which the caller has to report. The claims in layers.stet hold it to that.
pub fn Facts.learn(edit self, term: Term, value: Bool) -> Bool {
  claim result or identical(self, old self)

  @record(term, value)
}

// Records a value that a term is to have if the facts leave that open. A contradiction is no fault
// here, so this doesn't call `learn`, which those claims would take for one that went unreported.
pub fn Facts.presume(edit self, term: Term, value: Bool) { _ = @record(term, value) }

fn Facts.record(edit self, term: Term, value: Bool) -> Bool {
  rest = @reduced(term.flipped_if(value))
  highest = rest.unknowns.last() else return not rest.constant
  @by_highest[highest] = rest
  true
}

// An equal term, whose highest unknown is one that no fact is filed under.
fn Facts.reduced(self, take term: Term) -> Term {
  while term.unknowns.last() is some(highest) and @by_highest.get(highest) is some(fact) {
    term = term.differs_from(fact)
  }

  term
}
