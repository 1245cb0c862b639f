// Short ways for tests to read a report.
import vectors { Vec3, vec3 }
import ../carton { Triple }
import ../cuts { Cut }
import ../design { Design }

pub fn spot(triple: Triple) -> Vec3<F64> { vec3(triple.0, triple.1, triple.2) }

pub fn cuts_in(design: Design) -> List<Cut> { carton.check(design).findings.cuts }

// For each cut, the panels that pass through and then those that they pass through.
pub fn names_of(cuts: [Cut]) -> List<List<Text>> { cuts.map(cut => cut.panels + cut.through) }
