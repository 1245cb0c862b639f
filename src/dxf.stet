// Reads the cuts, creases and labels of a text DXF file. Whatever is on their three layers is
// either read or refused.
import vectors { vec2 }
import ./arc
import ./patch { Point }

pub data Drawing {
  cuts: List<Line> = [],
  curves: List<Line> = [],  // the cuts that bend too tightly to run along a crease
  creases: List<Line> = [],
  labels: List<Label> = [],
}

const max_curve_radius = 1000.0

// The two ends of a line. An arc also has points along it.
pub type Line = List<Point>

pub data Label { name: Text, at: Point }

// Why a file can't be used, and the line of it that's at fault.
pub data Error { line_number: Int, problem: Problem }

pub type Problem = not_dxf | cut_short | wrong_units | entity(kind: Text, layer: Layer, flaw: Flaw)

pub type Layer = cut | crease | names

pub table Flaw   | message: Str {
  unsupported    | "isn't a kind of entity that's read there"
  in_block       | "is inside a block"
  not_from_above | "isn't drawn from above, since its extrusion isn't 0, 0, 1"
  damaged        | "has a value that's missing, repeated or not a number"
  out_of_range   | "has a point that isn't from -1000000 to 1000000"
  curved         | "has a bulge"
  no_size        | "has a radius that isn't above 0, or the same angle at both ends"
}

pub Error is Shown {
  fn text(self) -> Text {
    reason: Text = match @problem {
      :not_dxf => "this isn't a text DXF file"
      :cut_short => "the file is cut short"
      :wrong_units => "$INSUNITS must be 4 or 0, for millimeters"
      :entity(kind, layer, flaw) => "the {kind} on the layer \"{layer.name}\" {flaw.message}"
    }

    "line {@line_number} of the dieline: {reason}"
  }
}

// The group codes that are read.
table Code    | number: Int {
  kind        | 0
  text        | 1
  name        | 2
  layer       | 8
  variable    | 9
  x           | 10
  end_x       | 11
  y           | 20
  end_y       | 21
  radius      | 40
  bulge       | 42
  start_angle | 50
  end_angle   | 51
  flags       | 70
  point_count | 90
  extrusion_x | 210
  extrusion_y | 220
  extrusion_z | 230
  comment     | 999
}

// Two lines of the file. The value is in bytes, since other layers may have text in any encoding.
data Group { code: Int, value: [u8] }

// An entity, or a marker such as SECTION, with the groups that follow it.
data Record { line_number: Int, kind: Text, groups: List<Group> = [] }

pub fn parse(source: [u8]) -> Drawing fails Error {
  var drawing = Drawing {}, section: Text? = none
  for record in records_in(source) {
    if section is none {
      if record.kind == "EOF" { break }
      if record.kind != "SECTION" { fail record.error(:not_dxf) }

      name = record.word(:name) else fail record.error(:not_dxf)
      section = name.upper_ascii()
      if section == "HEADER" and not record.is_in_millimeters() { fail record.error(:wrong_units) }
      continue
    }

    match record.kind {
      "ENDSEC" => section = none
      "SECTION" | "EOF" => fail record.error(:cut_short)
      "BLOCK" | "ENDBLK" => {}
      else => if (section == "ENTITIES" or section == "BLOCKS") and record.layer() is some(layer) {
        drawing.add(record, layer, is_in_block: section == "BLOCKS") catch flaw {
          fail record.error(:entity(record.kind, layer, flaw))
        }
      }
    }
  }

  drawing
}

const byte_order_mark: [u8; 3] = [0xef, 0xbb, 0xbf]

// The last record is the EOF.
fn records_in(source: [u8]) -> List<Record> fails Error {
  lines = (source.strip_prefix(byte_order_mark) else source).trim_end().split('\n').list()
  var records = List<Record>()
  for at in 0..lines.size by 2 {
    not_dxf = Error { line_number: at + 1, problem: :not_dxf }
    code = lines[at].trim().to_int() else fail not_dxf
    line = lines.get(at + 1) else break
    if code == Code.comment.number { continue }

    if code == Code.kind.number {
      records.push(Record { line_number: at + 1, kind: line.trim().utf8_lossy() })
      if records[records.size - 1].kind == "EOF" { return records }
    } else {
      if records.is_empty() { fail not_dxf }
      records[records.size - 1].groups.push(Group {
        code,
        value: line.strip_suffix("\r") else line,
      })
    }
  }

  fail Error { line_number: lines.size, problem: :cut_short }
}

fn Drawing.add(edit self, entity: Record, layer: Layer, is_in_block: Bool) fails Flaw {
  if is_in_block { fail :in_block }
  if not entity.is_from_above() { fail :not_from_above }

  match (layer, entity.kind[..]) {
    (:cut, "ARC") => @add_arc(entity, entity.number(:start_angle), entity.number(:end_angle))
    (:cut, "CIRCLE") => @add_arc(entity, 0.0, 360.0)
    (:cut | :crease, "LINE") => @add_span(layer, entity.point(:x, :y), entity.point(:end_x, :end_y))
    (:cut | :crease, "LWPOLYLINE") => @add_polyline(entity, layer)
    (:names, "TEXT") => @labels.push(entity.label())
    else => fail :unsupported
  }
}

fn Drawing.add_arc(edit self, entity: Record, start_angle: F64, end_angle: F64) fails Flaw {
  (center, radius) = (vec2(entity.number(:x), entity.number(:y)), entity.number(:radius))
  if radius <= 0.0 or start_angle == end_angle { fail :no_size }
  @add_cut(arc.around(center, radius, start_angle, end_angle) else fail :out_of_range, radius)
}

fn Drawing.add_polyline(edit self, entity: Record, layer: Layer) fails Flaw {
  // Each point's groups start with its x.
  var points = List<Record>()
  for group in entity.groups {
    if group.code == Code.x.number {
      points.push(Record { line_number: entity.line_number, kind: entity.kind })
    }

    if not points.is_empty() { points[points.size - 1].groups.push(group) }
  }

  count = F64(points.size)
  if points.is_empty() or entity.number(:point_count, count) != count { fail :damaged }

  is_closed = entity.number(:flags, 0.0).floor_mod(2.0) == 1.0
  for i in 0..(if is_closed or points.size == 1 { points.size } else { points.size - 1 }) {
    (from, to) = (points[i].point(:x, :y), points[(i + 1) % points.size].point(:x, :y))
    @add_span(layer, from, to, points[i].number(:bulge, 0.0))
  }
}

fn Drawing.add_span(edit self, layer: Layer, from: Point, to: Point, bulge: F64 = 0.0) fails Flaw {
  if layer is :crease {
    if bulge != 0.0 { fail :curved }
    @creases.push([from, to])
  } else {
    @add_cut(arc.bulging(from, to, bulge) else fail :out_of_range, arc.radius_of(from, to, bulge))
  }
}

fn Drawing.add_cut(edit self, take line: Line, radius: F64) {
  if radius <= max_curve_radius { @curves.push(line) } else { @cuts.push(line) }
}

fn Record.label(self) -> Label fails Flaw {
  [bytes] = @values(:text) else fail :damaged
  name = if bytes.utf8() is some(text) {
    unescaped(text)
  } else {
    unescaped(Text.from_latin1(bytes))
  }

  Label { name, at: @point(:x, :y) }
}

// Older files write a character that their encoding lacks as \U+ and four hex digits.
fn unescaped(text: Str) -> Text {
  var plain = "", rest = text
  while rest.cut_text(`\U+`) is (before, some(after)) {
    plain.add(before)
    rest = after
    if escaped_char(after) is some(char) {
      plain.push_char(char)
      rest = after[4..]
    } else {
      plain.add(`\U+`)
    }
  }

  plain + rest
}

fn escaped_char(text: Str) -> Char? {
  Char.of(try u32.of(try (try text.bytes.slice(0, 4)).parse_digits(16)))
}

// A program that has turned an entity may leave rounding in its extrusion.
fn Record.is_from_above(self) -> Bool fails Flaw {
  offsets = [
    @number(:extrusion_x, 0.0),
    @number(:extrusion_y, 0.0),
    @number(:extrusion_z, 1.0) - 1.0,
  ]
  offsets.all(offset => offset.abs() <= 1e-9)
}

fn Record.is_in_millimeters(self) -> Bool {
  for i, group in @groups {
    if group.code != Code.variable.number or group.value.trim() != "$INSUNITS" { continue }

    units = @groups.get(i + 1) else return false
    if units.value.trim().to_int() is not some(0 | 4) { return false }
  }

  true
}

fn Record.layer(self) -> Layer? { Layer.from_name((try @word(:layer)).lower_ascii()) }

fn Record.point(self, x: Code, y: Code) -> Point fails Flaw {
  point = vec2(@number(x), @number(y))
  if not arc.is_on_sheet(point) { fail :out_of_range }
  point
}

fn Record.number(self, code: Code, if_absent: F64? = none) -> F64 fails Flaw {
  number = match @values(code) {
    [] => if_absent
    [value] => value.trim().to_float()
    else => none
  }

  number else fail :damaged
}

fn Record.word(self, code: Code) -> Text? { (try @values(code).first()).trim().utf8_lossy() }

fn Record.values(self, code: Code) -> List<[u8]> {
  @groups.filter(group => group.code == code.number).map(group => group.value)
}

fn Record.error(self, take problem: Problem) -> Error {
  Error { line_number: @line_number, problem }
}
