// Reads an area's file, which has a line such as "outline 0 0 8 0 0 5" for each ring.
import bytes { Bytes }
import ./lines { Problem }
import ./zorder { Cell }

// How far apart any two corners may be, in X or in Y. README.md gives this limit.
const max_distance = 1_000_000

pub type Kind = outline | hole

// The last corner is joined to the first.
pub data Ring { kind: Kind, corners: List<Cell> }

pub data Shape { rings: List<Ring> }

pub Shape is Bytes { is_saved = true }

pub type BadShape = too_wide | no_cells

BadShape is Shown {
  fn text(self) -> LogLine {
    match self {
      :too_wide => "two corners are over {max_distance} apart in X or Y"
      :no_cells => "it has no cells"
    }
  }
}

pub fn parse(text: [u8]) -> Shape {
  var rings = List<Ring>()
  lines.each_entry(:area, text, entry => rings.push(parse_ring(entry)))
  if is_too_wide(rings.flat_map(ring => ring.corners)) { fail BadShape.too_wide }
  Shape { rings }
}

fn parse_ring(entry: [u8]) -> Ring {
  var words = entry.words(), corners = List<Cell>()
  kind = parse_kind(words.next() else "") else fail Problem.wrong_shape
  while words.next() is some(x) {
    y = words.next() else fail Problem.wrong_shape
    corners.push(lines.parse_cell(x, y) else fail Problem.bad_coordinate)
  }

  if corners.size < 3 { fail Problem.wrong_shape }
  Ring { kind, corners }
}

fn parse_kind(word: [u8]) -> Kind? { Kind.from_name(try word.utf8()) }

fn is_too_wide(corners: [Cell]) -> Bool {
  is_spread_too_far(corners.map(corner => corner.x))
    or is_spread_too_far(corners.map(corner => corner.y))
}

fn is_spread_too_far(coordinates: [i32]) -> Bool {
  claim result == any a in coordinates {
    any b in coordinates { a - b > max_distance }
  }

  coordinates.min() is some(low)
    and coordinates.max() is some(high)
    and Int(high) - low > max_distance
}
