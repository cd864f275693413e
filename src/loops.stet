// Joins cuts into closed loops.
import ./drawing { Chain, Edge }
import ./fault { Fault, Scrap }
import ./geometry { Length, Line, Point }
import ./nearby { Nearby }

// No loop touches itself, another loop or a broken cut.
pub data Joined { loops: List<Chain> = [], broken: List<Scrap> = [] }

// Cuts that touch, directly or through others, stand or fall together: they make exactly one loop,
// or they're all broken.
pub fn join_cuts(cuts: [Edge]) -> Joined {
  index = Nearby(cuts.map(cut => cut.line().bounds()))
  var joined = Joined {}, is_seen = List.filled(cuts.size, false)
  for start in 0..cuts.size {
    if is_seen[start] { continue }
    (group, crossings) = gather(cuts, index, start, edit is_seen)
    corners = edges_by_corner(group)
    faults = corner_faults(corners) + crossings
    if faults.is_empty() {
      joined.loops.push(walk(group[0], corners))
    } else {
      joined.broken.push(Scrap { edges: group, faults })
    }
  }

  joined
}

// Returns all the cuts that can be reached from `start`, and where they cross. A cut that crosses
// many others reports one, so that a scribble doesn't make millions of errors.
fn gather(
  cuts: [Edge],
  index: Nearby,
  start: Size,
  edit is_seen: [Bool],
) -> (List<Edge>, List<Fault>) {
  var members: List<Size> = [start], crossings = List<Fault>(), reported = Set<Size>(), done = 0
  is_seen[start] = true
  while done < members.size {
    at = members[done]
    done += 1
    line = cuts[at].line()
    is_reported = reported.has(at)
    var first_crossed: Size? = none
    for other in index.overlapping(line.bounds()) {
      // In a tangle, most cuts have nothing more to tell.
      may_be_first = not is_reported and other < (first_crossed else cuts.size)
      if (is_seen[other] and not may_be_first)
          or other == at
          or not line.touches(cuts[other].line()) {
        continue
      }

      if not is_seen[other] { members.push(other) }
      is_seen[other] = true
      if may_be_first and not meet_end_to_end(line, cuts[other].line()) { first_crossed = other }
    }

    other = first_crossed else continue
    reported.add(other)
    crossings.push(Fault {
      code: :crossing,
      at: line.meeting_point(cuts[other].line()),
      segments: [cuts[at].segment, cuts[other].segment],
    })
  }

  (members.sorted().map(member => cuts[member]), crossings)
}

fn meet_end_to_end(a: Line, b: Line) -> Bool {
  a.leads_into(b) or b.leads_into(a) or a.leads_into(b.reversed()) or a.reversed().leads_into(b)
}

// For each corner, the edges that meet there, turned so that they lead away from it.
pub fn edges_by_corner(edges: [Edge]) -> Map<Point, List<Edge>> {
  var corners = Map<Point, List<Edge>>()
  for edge in edges {
    corners.get_or_insert(edge.from, []).push(edge)
    corners.get_or_insert(edge.to, []).push(edge.reversed())
  }

  corners
}

fn corner_faults(corners: Map<Point, List<Edge>>) -> List<Fault> {
  corners.filter_map((corner, edges) => {
    if edges.size == 2 { return none }
    Fault {
      code: if edges.size == 1 { :open_end } else { :branch },
      at: corner,
      segments: edges.map(edge => edge.segment),
    }
  })
}

// The loops at each of whose corners just two of the edges meet. They may cross.
pub fn closed_runs(edges: [Edge]) -> List<Chain> {
  corners = edges_by_corner(edges)
  var runs = List<Chain>(), walked = Set<Size>()
  for edge in edges {
    if walked.has(edge.segment) { continue }
    (onward, back) = (walk(edge, corners), walk(edge.reversed(), corners))
    for each in onward + back { walked.add(each.segment) }
    if onward[onward.size - 1].to == edge.from and corners[edge.from].size == 2 {
      runs.push(onward)
    }
  }

  runs
}

// Goes on until it's back at the start, or at a corner that doesn't have exactly two edges.
fn walk(first: Edge, corners: Map<Point, List<Edge>>) -> Chain {
  var chain: List<Edge> = [first], last = first
  while last.to != first.from {
    choices = corners.get(last.to) else panic("each end of an edge is a corner")
    if choices.size != 2 { break }
    last = if choices[0].segment == last.segment { choices[1] } else { choices[0] }
    chain.push(last)
  }

  chain
}

// A long, thin loop's width is twice its area over its perimeter.
pub fn is_sliver(chain: Chain, tolerance: Length) -> Bool {
  twice_the_area = chain.sum(edge => i128(edge.line().across(chain[0].from))).abs()
  F64(twice_the_area) <= F64(tolerance.units) * perimeter(chain)
}

// In micrometers. It isn't rounded, so many short edges add no error.
pub fn perimeter(chain: Chain) -> F64 {
  var length = 0.0
  for edge in chain { length += F64(edge.line().squared_length()).sqrt() }
  length
}
