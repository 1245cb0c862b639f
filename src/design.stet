// A carton as its designer describes it, which is also the file format. Lengths are in millimeters
// and angles in degrees. The net is drawn flat, as seen from its print side.
import json { Json }

// Up to a kilometer from the origin, rounding stays far below a drawing's precision.
pub const max_coordinate = 1e6

pub type Coordinate = F64
  where -max_coordinate <= it <= max_coordinate, "must be from -1000000 to 1000000"

pub type Length = F64 where 0.0 <= it <= 1e6, "must be from 0 to 1000000"
pub type Degrees = F64 where 0.0 <= it <= 180.0, "must be from 0 to 180"
pub type Share = F64 where 0.0 < it <= 1.0, "must be above 0, and at most 1"
pub type Position = (Coordinate, Coordinate)
pub type MaxSize = (Length, Length, Length)  // in any order

const default_angle_tolerance = 0.1

pub data Design {
  thickness: Length,
  panels: List<Panel>,
  creases: List<Crease> = [],
  tabs: List<Tab> = [],
  // how far the angles around a loop may disagree
  angle_tolerance: Degrees = default_angle_tolerance,
  max_size: MaxSize? = none,
}

// What a design says when its panels and creases are in a dieline.
pub data Plan {
  thickness: Length,
  creases: List<Crease> = [],  // those that aren't 90° mountains
  tabs: List<Tab> = [],
  angle_tolerance: Degrees = default_angle_tolerance,
  max_size: MaxSize? = none,
}

pub data Panel {
  name: Text,
  outline: List<Position>,
  holes: List<List<Position>> = [],
  is_traced: Bool = false,  // from a dieline, so that a hole with no area is a slit
}

// A crease runs along the edge that its two panels share.
pub data Crease {
  between: (Text, Text),
  angle: Degrees,  // 0 leaves the board flat, and 180 doubles it over.
  direction: Direction,
  line: (Position, Position)? = none,  // This picks an edge, if the panels share several.

  // If there are any, the panels are joined only along these, which have the first on their left.
  // The rest of the edge is slit.
  stretches: List<(Position, Position)> = [],
}

// A mountain fold leaves the print on the outside of the bend, and a valley fold on the inside.
pub type Direction = mountain | valley

// A panel that's meant to stick to another. A panel with several targets has a Tab for each.
pub data Tab {
  panel: Text,
  glue_side: Side,  // the side of `panel` that has the glue
  target: Text,
  target_side: Side,
  max_gap: Length,
  min_overlap: Share,  // of the area of `panel`
}

// The sign is that of z on each side of the flat net.
pub table Side | sign: F64 {
  print        | 1.0
  reverse      | -1.0
}

// A `max_size` of null is refused, since the size would otherwise go unchecked.
pub Design is Json { null_is_none = false }
pub Plan is Json { null_is_none = false }

// These fields come from a dieline, and a design file can't have them.
pub Panel is Json { skip is_traced }
pub Crease is Json { skip stretches }

// An unknown field is refused, since a misspelled "creases" would otherwise go unchecked.
pub fn parse(source: [u8]) -> Design fails json.Error { json.decode_strict<Design>(source) }

pub data HasPanels {}

pub HasPanels is Shown {
  fn text(self) -> Text {
    "the design can't have \"panels\", since they come from the dieline"
  }
}

pub fn parse_plan(source: [u8]) -> Plan fails json.Error | HasPanels {
  if json.parse(source).at("panels").has_value() { fail HasPanels {} }
  json.decode_strict<Plan>(source)
}
