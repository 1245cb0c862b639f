// A carton as its designer describes it, which is also the file format. Lengths are in millimeters
// and angles in degrees. The net is drawn flat, as seen from its print side.
import json { Json }

// Up to a kilometer from the origin, rounding stays far below a drawing's precision.
pub type Coordinate = F64 where -1e6 <= it <= 1e6, "must be from -1000000 to 1000000"
pub type Length = F64 where 0.0 <= it <= 1e6, "must be from 0 to 1000000"
pub type Degrees = F64 where 0.0 <= it <= 180.0, "must be from 0 to 180"
pub type Position = (Coordinate, Coordinate)

pub data Design {
  thickness: Length,
  panels: List<Panel>,
  creases: List<Crease> = [],
  angle_tolerance: Degrees = 0.1,  // how far the angles around a loop may disagree
}

pub data Panel { name: Text, outline: List<Position>, holes: List<List<Position>> = [] }

// A crease runs along the edge that its two panels share.
pub data Crease {
  between: (Text, Text),
  angle: Degrees,  // 0 leaves the board flat, and 180 doubles it over.
  direction: Direction,
  line: (Position, Position)? = none,  // This picks an edge, if the panels share several.
}

// A mountain fold leaves the print on the outside of the bend, and a valley fold on the inside.
pub type Direction = mountain | valley

pub Design is Json

// An unknown field is refused, since a misspelled "creases" would otherwise go unchecked.
pub fn parse(source: [u8]) -> Design fails json.Error { json.decode_strict<Design>(source) }
