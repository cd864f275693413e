// Takes the largest order through the built server, with real sockets and files. The server's path
// is in PROGRAM, and its address is in URL.
import exec
import json { Json }
import settings
import web

const password = "a long password"

data Login is Json { name: Text, password: Text }
data Session is Json { token: Text }
data Point { x: Int, y: Int }
data Segment { kind: Text, from: Point, to: Point }
data Drawing { name: Text, thickness: Int, segments: List<Segment> }
data NewOrder is Json { reference: Text, drawings: List<Drawing> }
data Receipt is Json { id: Text }
data PartId { drawing: Int, part: Int }
data NewDecision is Json { revision: Int, approve_repairs: List<Int>, accept: List<PartId> }
data Decision is Json { accepted_cut_length: F64 }
data Status { status: Text }
data Repairs { rounded: Int }
data CheckedDrawing { repairs: Repairs, parts: List<Status>, segments: List<Status> }
data Order is Json { drawings: List<CheckedDrawing> }

fn start() -> exec.Child {
  program = settings.program("PROGRAM") else panic("PROGRAM isn't set")
  options = exec.Start {
    output: :pipe,
    error: :inherit,
    env: [
      exec.Variable { name: "OWNER_NAME", value: "olga" },
      exec.Variable { name: "OWNER_PASSWORD", value: password },
    ],
    overrides: exec.any_environment(),
  }

  :started(server) = exec.start(program, options) else panic("the server didn't start")
  if Exec.stream(server, :output)?.next() is none { panic("the server didn't start") }
  server
}

fn square(x: Int, y: Int, side: Int) -> List<Segment> { rectangle(x, y, x + side, y + side) }

fn rectangle(left: Int, bottom: Int, right: Int, top: Int) -> List<Segment> {
  corners =
    [(left, bottom), (right, bottom), (right, top), (left, top)].map(((x, y)) => Point { x, y })
  List.filled_by(4, i => Segment { kind: "cut", from: corners[i], to: corners[(i + 1) % 4] })
}

// A panel with 2,499 holes, which makes 10,000 segments and 54,020 mm of cuts.
fn panel() -> Drawing {
  var segments = square(0, 0, 1_010)
  for hole in 0..2_499 {
    segments.append(square(10 + hole % 50 * 20, 10 + hole / 50 * 20, 5))
  }

  Drawing { name: "panel", thickness: 2, segments }
}

// A panel with 2,450 holes, and 49 bends that run past both edges and across 50 holes each. Its
// bottom side is in 148 overlapping pieces. That makes 10,000 segments and 55,040 mm of cuts.
fn export() -> Drawing {
  var segments = copy square(0, 0, 1_510)[1..]
  for i in 0..148 {
    segments.push(Segment {
      kind: "cut",
      from: Point { x: 10 * i, y: 0 },
      to: Point { x: 10 * i + 40, y: 0 },
    })
  }

  for hole in 0..2_450 {
    segments.append(square(10 + hole % 50 * 30, 10 + hole / 50 * 30, 5))
  }

  for row in 0..49 {
    y = 12 + 30 * row
    segments.push(Segment { kind: "bend", from: Point { x: -5, y }, to: Point { x: 1_515, y } })
  }

  Drawing { name: "export", thickness: 2, segments }
}

// A frame with 4,996 folds through its one window, which makes 10,000 segments and 207,900 mm of
// cuts.
fn bezel() -> Drawing {
  var segments = rectangle(0, 0, 2_000, 50_000) + rectangle(10, 10, 1_990, 49_980)
  for y in 20..49_980 by 10 {
    for x in [0, 1_990] {
      segments.push(Segment { kind: "bend", from: Point { x, y }, to: Point { x: x + 10, y } })
    }
  }

  Drawing { name: "bezel", thickness: 2, segments }
}

// Adds a trace to every coordinate, which gives the longest of them 40 characters.
fn with_noise(order: Str) -> Text {
  noise = "." + "0".repeat(34) + "1"
  var noisy = copy order
  for after in [`,"y"`, `},"to"`, "}}"] { noisy = noisy.replace(after, noise + after) }
  noisy
}

fn accept_all(owner: web.Client, id: Str, revision: Int, approve_repairs: [Int]) -> Decision {
  accept = List.filled_by(5, drawing => PartId { drawing, part: 0 })
  owner.post_json<Decision>("/orders/{id}/decision", json.encode(NewDecision {
    revision,
    approve_repairs,
    accept,
  }))
}

fn log_in(url: Url, path: Url, name: Str) -> web.Client {
  var client = web.Client { site: web.site(url), timeout: 120s }
  session = client.post_json<Session>(path, json.encode(Login { name, password }))
  client.auth = web.bearer_from_secret(copy session.token, url)
  client
}

fn is_refused(client: web.Client, drawings: [Drawing]) -> Bool {
  body = json.encode(NewOrder { reference: "too large", drawings })
  client.send("/orders", web.Request { method: "POST", body: :json(body) }).status() == 400
}

fn main() {
  url = settings.url("URL") else panic("URL isn't set")
  var server = start()
  (owner, ann) = (log_in(url, "/login", "olga"), log_in(url, "/join", "ann"))
  shop = `{"tolerance":0.1,"sheets":[{"thickness":2,"min_hole_spacing":4,"min_flange_width":8}]}`
  _ = owner.request("/shop", web.Request { method: "PUT", body: :json(shop) })

  panels = List.filled(5, panel())
  one_more = Drawing { ..panel(), segments: copy square(0, 0, 1)[..1] }
  if not is_refused(ann, panels + [one_more]) { panic("50,001 segments weren't refused") }
  if not is_refused(ann, [Drawing { ..panel(), segments: panel().segments + one_more.segments }]) {
    panic("a drawing of 10,001 segments wasn't refused")
  }

  id = ann.post_json<Receipt>("/orders", json.encode(NewOrder {
    reference: "largest",
    drawings: panels,
  })).id

  _ = owner.post("/orders/{id}/recheck", :empty)
  if accept_all(owner, id, 2, []).accepted_cut_length != 270_100.0 {
    panic("the cut length is wrong")
  }

  noisy = ann.post_json<Receipt>("/orders", with_noise(json.encode(NewOrder {
    reference: "largest from CAD",
    drawings: panels,
  }))).id

  if accept_all(owner, noisy, 1, [0, 1, 2, 3, 4]).accepted_cut_length != 270_100.0 {
    panic("the rounded cut length is wrong")
  }

  if ann.get_json<Order>("/orders/{noisy}").drawings.sum(each => each.repairs.rounded) != 200_000 {
    panic("a rounded coordinate wasn't counted")
  }

  folded = ann.post_json<Receipt>("/orders", json.encode(NewOrder {
    reference: "most folds",
    drawings: List.filled(5, bezel()),
  })).id

  if accept_all(owner, folded, 1, []).accepted_cut_length != 1_039_500.0 {
    panic("the folded cut length is wrong")
  }

  _ = owner.request("/shop", web.Request {
    method: "PUT",
    body: :json(shop.replace("]", `],"trim":true`)),
  })

  trimmed = ann.post_json<Receipt>("/orders", json.encode(NewOrder {
    reference: "largest export",
    drawings: List.filled(5, export()),
  })).id

  if accept_all(owner, trimmed, 1, [0, 1, 2, 3, 4]).accepted_cut_length != 275_200.0 {
    panic("the trimmed cut length is wrong")
  }

  // The order and its decision are really on the disk.
  _ = exec.stop(server, :kill, 0s)
  server = start()
  drawings = ann.get_json<Order>("/orders/{id}").drawings
  if drawings.sum(each => each.parts.count(part => part.status == "accepted")) != 5 {
    panic("the decision is lost")
  }

  if drawings.sum(each => each.segments.count(segment => segment.status == "used")) != 50_000 {
    panic("a segment is lost")
  }

  if exec.stop(server, :term, 10s) is not :exited(0) { panic("the server didn't stop cleanly") }
}
