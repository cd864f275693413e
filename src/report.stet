// What came of a drawing.
import ./drawing { Chain, Edge }
import ./fault { Fault }
import ./geometry { Mm, Point }
import ./loops { perimeter }
import ./rules
import ./shape { Shape }

pub data Part { shape: Shape, bends: List<Chain>, errors: List<Fault> }

pub fn Part.is_good(self) -> Bool { @errors.is_empty() }

pub fn Part.edges(self) -> List<Edge> {
  claim every segment: Size {
    rules.times_in(result, segment) == rules.times_used(self, segment)
  }

  @shape.outline + joined(@shape.holes) + joined(@bends)
}

fn joined(chains: [Chain]) -> List<Edge> {
  claim every segment: Size {
    rules.times_in(result, segment) == chains.sum(chain => rules.times_in(chain, segment))
  }

  var edges = List<Edge>()
  for chain in chains { edges.extend(chain) }

  edges
}

// The length of the outline and the holes. It's rounded once, so many short edges add no error.
pub fn Part.cut_length(self) -> Mm {
  var micrometers = 0.0
  for chain in @shape.loops() { micrometers += perimeter(chain) }
  Mm.units(micrometers.round().to_int() else panic("a drawing's size is limited"))
}

// Each case holds a position: in the report's parts, the drawing's segments or the report's errors.
pub type Fate = used(part: Size) | duplicate(of: Size) | faulty(error: Size)

// An end of a segment that was moved to close a gap.
pub data Move { segment: Size, from: Point, to: Point }

// A stretch that was removed from a segment, in the direction that it was drawn.
pub data Trim { segment: Size, from: Point, to: Point }

// There's a fate for each segment, in the drawing's order. `errors` are about the faulty segments,
// and each part has its own. `moves`, `duplicates` and `trims` are the repairs.
pub data Report {
  parts: List<Part>,
  errors: List<Fault>,
  fates: List<Fate>,
  moves: List<Move>,
  duplicates: List<Size>,
  trims: List<Trim> = [],
}

pub fn Report.has_repairs(self) -> Bool {
  not @moves.is_empty() or not @duplicates.is_empty() or not @trims.is_empty()
}
