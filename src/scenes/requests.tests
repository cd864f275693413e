// What the scenes send: limits, orders and decisions.
import json { Json }
import server/scenarios { TestClient }
import ../drawing { Segment, Thickness }
import ../sketch { bend, cut, plate, rectangle }

pub const usual_sheets: List<Text> = [
  `{"thickness":2,"min_hole_spacing":4,"min_flange_width":8}`,
  `{"thickness":5,"min_hole_spacing":10,"min_flange_width":20}`,
]

// The body of a `PUT /shop`, from the JSON of each field. It may leave `trim` out.
pub fn shop_with(tolerance: Str = "0.1", sheets: [Text] = usual_sheets, trim: Str? = none) -> Text {
  last = if trim is some(value) { ",\"trim\":{value}" } else { "" }
  "\{\"tolerance\":{tolerance},\"sheets\":[{sheets.join(",")}]{last}}"
}

pub const usual_shop = shop_with()
pub const trimming_shop = shop_with(trim: "true")

// What a client sends, if it needs no rounding.
pub data Drawing is Json { name: Text, thickness: Thickness, segments: List<Segment> }
pub data Sent is Json { reference: Text, drawings: List<Drawing> }

pub fn order_of(drawings: [Drawing], reference: Str = "job") -> Text {
  json.encode(Sent { reference, drawings })
}

// A good part with a gap and a double, a part with a crowded hole, an open outline and a clean
// plate.
pub fn mixed_order(reference: Str) -> Text {
  bracket =
    plate[1..] + [cut(0, 0, 99.95, 0), plate[1], bend(20, 0, 20, 50)] + rectangle(40, 20, 50, 30)
  order_of(
    [
      Drawing { name: "bracket", thickness: 2, segments: bracket },
      Drawing { name: "crowded", thickness: 5, segments: plate + rectangle(5, 20, 15, 30) },
      Drawing { name: "open", thickness: 2, segments: copy plate[..3] },
      Drawing { name: "plain", thickness: 2, segments: plate },
    ],
    reference,
  )
}

// A point's x and y, as they're written.
pub type Written = (Text, Text)

pub fn written_cut(from: Written, to: Written) -> Text { written_segment("cut", from, to) }
pub fn written_bend(from: Written, to: Written) -> Text { written_segment("bend", from, to) }

fn written_segment(kind: Str, from: Written, to: Written) -> Text {
  ends = [from, to].map(((x, y)) => "\{\"x\":{x},\"y\":{y}}")
  "\{\"kind\":\"{kind}\",\"from\":{ends[0]},\"to\":{ends[1]}}"
}

pub fn written_loop(corners: [Written]) -> List<Text> {
  List.filled_by(corners.size, i => written_cut(corners[i], corners[(i + 1) % corners.size]))
}

pub const written_plate = written_loop([("0", "0"), ("100", "0"), ("100", "50"), ("0", "50")])

pub const noisy_plate = written_loop([
  ("6.123233995736766e-17", "0"),
  ("100.00000000000001", "-1.2246467991473532e-16"),
  ("100", "49.99999999999999"),
  ("0", "50"),
])

pub fn one_drawing(segments: [Text]) -> Text {
  `{"reference":"job","drawings":[{"name":"a","thickness":2,"segments":[S]}]}`.replace(
    "S",
    segments.join(","),
  )
}

// An order of one cut, which ends at this x.
pub fn one_line(x: Str) -> Text { one_drawing([written_cut(("0", "0"), (x, "0"))]) }

// Returns the new order's path.
pub fn send(client: TestClient, order: Str) -> Text {
  "/orders/{client.post("/orders", order).text_at("id")}"
}

pub fn send_order(client: TestClient) -> Text { send(client, mixed_order("job")) }

// The paths of the orders that the client is shown for this query.
pub fn listed(client: TestClient, query: Str) -> List<Text> {
  reply = client.get("/orders{query}")
  List.filled_by(reply.int_at("orders.size"), i => "/orders/{reply.text_at("orders.{i}.id")}")
}

data PartChoice { drawing: Int, part: Int }

data Decision is Json {
  revision: Int,
  approve_repairs: List<Int>,
  accept: List<PartChoice>,
  note: Text?,
}

// The body of a decision that accepts these parts, each given by its drawing and its position
// there.
pub fn accepting(
  parts: [(Int, Int)],
  approve_repairs: [Int] = [],
  revision: Int = 1,
  note: Text? = none,
) -> Text {
  accept = parts.map(((drawing, part)) => PartChoice { drawing, part })
  json.encode(Decision { revision, approve_repairs, accept, note })
}

// Both good parts of a `mixed_order`.
pub const accept_both = accepting([(0, 0), (3, 0)], approve_repairs: [0])
pub const accept_none = accepting([], note: "We're booked up.")
