// These tests run the real server on a simulated network, disk and clock.
import json { Json }
import math { tau }
import tasks
import server/access_test { Customer }
import server/request_search
import server/scenarios { Reply, TestClient, anonymous, as_user, kill, power_loss, start }
import server/two_worlds
import ./drawing { Segment, Thickness }
import ./sketch { bend, cut, rectangle }

const usual_sheets: List<Text> = [
  `{"thickness":2,"min_hole_spacing":4,"min_flange_width":8}`,
  `{"thickness":5,"min_hole_spacing":10,"min_flange_width":20}`,
]

// The body of a `PUT /shop`, from the JSON of each field. It may leave `trim` out.
fn shop_with(tolerance: Str = "0.1", sheets: [Text] = usual_sheets, trim: Str? = none) -> Text {
  last = if trim is some(value) { ",\"trim\":{value}" } else { "" }
  "\{\"tolerance\":{tolerance},\"sheets\":[{sheets.join(",")}]{last}}"
}

const usual_shop = shop_with()
const trimming_shop = shop_with(trim: "true")

fn with_new_server(scenario: fn()) {
  scenarios.run(main, settings: ["OWNER_NAME=olga", "OWNER_PASSWORD=olga password"], scenario)
}

// Olga owns the shop, and Ed is its estimator.
fn with_server(scenario: fn()) {
  with_new_server(() => {
    olga = log_in("olga")
    _ = sign_up("ed")
    expect olga.put("/shop", usual_shop).status() == 200
    expect olga.put("/estimators/ed", "").status() == 204
    scenario()
  })
}

fn sign_up(name: Str) -> TestClient {
  as_user(name).with_login(anonymous().post("/join", "name={name}&password={name}+password", :form))
}

fn log_in(name: Str) -> TestClient {
  as_user(name)
    .with_login(anonymous().post("/login", "name={name}&password={name}+password", :form))
}

fn one_drawing(segments: [Text]) -> Text {
  `{"reference":"job","drawings":[{"name":"a","thickness":2,"segments":[S]}]}`.replace(
    "S",
    segments.join(","),
  )
}

// An order of one cut, which ends at this x.
fn one_line(x: Str) -> Text { one_drawing([written_cut(("0", "0"), (x, "0"))]) }

// What a client sends, if it needs no rounding.
data Drawing is Json { name: Text, thickness: Thickness, segments: List<Segment> }

const plate = rectangle(0, 0, 100, 50)

// A good part with a gap and a double, a part with a crowded hole, an open outline and a clean
// plate.
fn mixed_order(reference: Str) -> Text {
  bracket =
    plate[1..] + [cut(0, 0, 99.95, 0), plate[1], bend(20, 0, 20, 50)] + rectangle(40, 20, 50, 30)
  drawings: List<Drawing> = [
    Drawing { name: "bracket", thickness: 2, segments: bracket },
    Drawing { name: "crowded", thickness: 5, segments: plate + rectangle(5, 20, 15, 30) },
    Drawing { name: "open", thickness: 2, segments: copy plate[..3] },
    Drawing { name: "plain", thickness: 2, segments: plate },
  ]
  json.object().put("reference", reference).put("drawings", drawings).finish()
}

// Returns the new order's path.
fn send(client: TestClient, order: Str) -> Text {
  "/orders/{client.post("/orders", order).text_at("id")}"
}

fn send_order(client: TestClient) -> Text { send(client, mixed_order("job")) }

test "a customer gets cut lengths, repairs, located errors and each segment's fate" with scenarios {
  with_server(() => {
    ann = sign_up("ann")
    order = ann.get(send_order(ann))
    expect order.text_at("drawings.0.parts.0.status") == "good"
    expect order.json_at("drawings.0.parts.0.cut_length") == "340.000"
    expect order.json_at("drawings.0.repairs.duplicates") == "[4]"
    expect order.json_at("drawings.0.repairs.moves")
      == `[{"segment":3,"from":{"x":99.950,"y":0.000},"to":{"x":100.000,"y":0.000}}]`
    expect order.int_at("drawings.0.segments.size") == 10
    expect order.text_at("drawings.0.segments.3.status") == "used"
    expect order.text_at("drawings.0.segments.4.status") == "duplicate"
    expect order.int_at("drawings.0.segments.4.duplicate_of") == 0

    expect order.text_at("drawings.1.parts.0.status") == "rejected"
    expect order.text_at("drawings.1.parts.0.errors.0.code") == "hole_too_close"
    expect order.json_at("drawings.1.parts.0.errors.0.measured") == "5.000"
    expect order.json_at("drawings.1.parts.0.errors.0.limit") == "10.000"

    expect order.int_at("drawings.2.parts.size") == 0
    expect order.text_at("drawings.2.segments.1.status") == "faulty"
    expect order.text_at("drawings.2.errors.1.code") == "open_end"
    expect order.json_at("drawings.2.errors.1.at") == `{"x":0.000,"y":50.000}`
    expect order.json_at("drawings.2.errors.1.segments") == "[2]"
  })
}

test "an order's drawings come back just as they were sent" with scenarios {
  with_server(() => {
    ann = sign_up("ann")
    shown = ann.get(send_order(ann))
    expect json.decode<Sent>(shown.body) == json.decode<Sent>(mixed_order("job"))
  })
}

data Sent is Json { reference: Text, drawings: List<Drawing> }

test "an order is seen by its customer, and by an estimator until they're dismissed"
    with scenarios {
  with_server(() => {
    (path, ed) = (send_order(sign_up("ann")), log_in("ed"))
    expect sign_up("bo").get(path).status() == 404 and anonymous().get(path).status() == 401
    expect ed.get(path).text_at("customer") == "ann"
    expect log_in("olga").delete("/estimators/ed").status() == 204
    expect ed.get(path).status() == 404
  })
}

data PartChoice { drawing: Int, part: Int }

data Decision is Json {
  revision: Int,
  approve_repairs: List<Int>,
  accept: List<PartChoice>,
  note: Text?,
}

// The body of a decision that accepts these parts, each given by its drawing and its position
// there.
fn accepting(
  parts: [(Int, Int)],
  approve_repairs: [Int] = [],
  revision: Int = 1,
  note: Text? = none,
) -> Text {
  accept = parts.map(((drawing, part)) => PartChoice { drawing, part })
  json.encode(Decision { revision, approve_repairs, accept, note })
}

// Both good parts of a `mixed_order`.
const accept_both = accepting([(0, 0), (3, 0)], approve_repairs: [0])
const accept_none = accepting([], note: "We're booked up.")

test "an estimator approves the repairs and accepts the good parts, for good" with scenarios {
  with_server(() => {
    (ann, ed) = (sign_up("ann"), log_in("ed"))
    path = send_order(ann)
    expect ann.post("{path}/decision", accept_both).status() == 403
    expect ed.post("{path}/decision", accept_both).int_at("accepted_parts") == 2
    expect ed.post("{path}/decision", accept_none).text_at("error") == "already_decided"

    power_loss()
    start([])
    order = ann.get(path)
    expect order.text_at("status") == "decided" and order.text_at("decision.estimator") == "ed"
    expect order.json_at("decision.accepted_cut_length") == "640.000"
    expect order.json_at("drawings.0.repairs.approved") == "true"
    expect order.json_at("drawings.3.repairs.approved") == "false"
    expect order.text_at("drawings.0.parts.0.status") == "accepted"
    expect order.text_at("drawings.1.parts.0.status") == "rejected"
  })
}

test "a part with errors or unapproved repairs can't be accepted, and a good one can be declined"
    with scenarios {
  with_server(() => {
    (path, ed) = (send_order(sign_up("ann")), log_in("ed"))
    for (body, code) in [
      (accepting([(0, 0)]), "repairs_not_approved"),
      (accepting([(1, 0)]), "part_rejected"),
      (accepting([(2, 0)]), "no_such_part"),
      (accepting([(4, 0)]), "no_such_drawing"),
      (accepting([(0, 0), (3, 0)], approve_repairs: [0, 4]), "no_such_drawing"),
    ] {
      expect ed.post("{path}/decision", body).text_at("error") == code
    }

    twice = accepting([(3, 0), (3, 0)])
    expect ed.post("{path}/decision", twice).json_at("accepted_cut_length") == "300.000"
    expect ed.get(path).text_at("drawings.0.parts.0.status") == "declined"
  })
}

test "once the tolerance is tightened, a repair that needed the old one can't be accepted"
    with scenarios {
  with_server(() => {
    (ann, ed) = (sign_up("ann"), log_in("ed"))
    path = send_order(ann)
    expect log_in("olga").put("/shop", shop_with(tolerance: "0.01")).status() == 200
    expect ed.post("{path}/decision", accept_both).text_at("error") == "limits_changed"

    sent = ann.get(path)
    expect ann.post("{path}/recheck", "").status() == 403
    expect ed.post("{path}/recheck", "").int_at("revision") == 2
    expect ann.get(path).text_at("drawings.0.errors.0.code") == "open_end"
    for field in ["reference", "customer", "received_at", "drawings.0.segments.3.to"] {
      expect ann.get(path).json_at(field) == sent.json_at(field)
    }

    expect ed.post("{path}/decision", accepting([(3, 0)])).text_at("error") == "revision_changed"
    expect ed.post("{path}/decision", accepting([(3, 0)], revision: 2)).status() == 200
    expect ed.post("{path}/recheck", "").text_at("error") == "already_decided"
  })
}

// What the last release whose reports had no version saved, in a scene under `with_server`. Ann
// sent three orders, each of a part with a notch near the end of its bend and then a mitered one.
// Both were good, and Ed accepted the notched part of the third order, which she was then shown.
const data_before_versions = embed "../test/releases/before_versions/data/"
const reply_before_versions: [u8] = embed "../test/releases/before_versions/decided.json"

// Starts this release on what an earlier one saved. The scene is given the paths of Ann's orders.
fn after_upgrade(saved: [(Str, [u8])], scene: fn([Text])) {
  paths = saved.map(((name, _)) => "data/{name}")
  files = List.filled_by(paths.size, at => (paths[at][..], saved[at].1))
  scenarios.run(main, files: files, () => scene(listed(log_in("ann"), "")))
}

test "after an upgrade, no part is accepted until its order has been rechecked" with scenarios {
  after_upgrade(data_before_versions, paths => {
    (path, olga) = (paths[0], log_in("olga"))
    before = olga.get(path)
    expect before.text_at("status") == "waiting" and before.int_at("revision") == 1
    for drawing in 0..2 {
      refusal = olga.post("{path}/decision", accepting([(drawing, 0)]))
      expect refusal.status() == 409 and refusal.text_at("error") == "rules_changed"
      expect refusal.contains("drawing {drawing} ")
    }

    expect olga.get(path).body == before.body

    expect olga.post("{path}/recheck", "").int_at("revision") == 2
    refusal = olga.post("{path}/decision", accepting([(0, 0)], revision: 2))
    expect refusal.status() == 409 and refusal.text_at("error") == "part_rejected"
    expect olga.post("{path}/decision", accepting([(1, 0)], revision: 2)).status() == 200
  })
}

test "an outdated order can be declined or withdrawn, and a decided one stays as it was"
    with scenarios {
  after_upgrade(data_before_versions, paths => {
    ann = log_in("ann")
    expect log_in("olga").post("{paths[0]}/decision", accept_none).status() == 200
    expect ann.delete(paths[1]).status() == 204
    expect ann.get(paths[2]).bytes()
      == reply_before_versions
        .replace(`},"repairs"`, `,"trim":false},"repairs"`)
        .replace(`,"approved"`, `,"trims":[],"rounded":0,"approved"`)
    expect ann.get(paths[2]).text_at("drawings.0.parts.0.status") == "accepted"
  })
}

test "a part that doesn't exist, and then new limits, are named before new rules" with scenarios {
  after_upgrade(data_before_versions, paths => {
    (path, olga) = ("{paths[0]}/decision", log_in("olga"))
    expect olga.post(path, accepting([(0, 1)])).text_at("error") == "no_such_part"
    expect olga.put("/shop", shop_with(tolerance: "0.2")).status() == 200
    expect olga.post(path, accepting([(1, 0)])).text_at("error") == "limits_changed"
    expect olga.put("/shop", usual_shop).status() == 200
    expect olga.post(path, accepting([(1, 0)])).text_at("error") == "rules_changed"
  })
}

test "a restart needs no recheck" with scenarios {
  after_upgrade(data_before_versions, paths => {
    sent = send_order(log_in("ann"))
    expect log_in("olga").post("{paths[0]}/recheck", "").status() == 200

    kill()
    start([])
    olga = log_in("olga")
    expect olga.post("{sent}/decision", accept_both).status() == 200
    expect olga.post("{paths[0]}/decision", accepting([(1, 0)], revision: 2)).status() == 200
  })
}

// What the last release without trimming saved, in a scene under `with_server`. Ann sent two
// orders, each of the plain plate and then a plate whose bottom side is in two overlapping pieces.
const data_before_trimming = embed "../test/releases/before_trimming/data/"

test "trimming is off after an upgrade, and turning it on calls for a recheck" with scenarios {
  after_upgrade(data_before_trimming, paths => {
    olga = log_in("olga")
    expect olga.get("/shop").json_at("trim") == "false"
    expect olga.post("{paths[0]}/decision", accepting([(0, 0)])).text_at("error") == "rules_changed"
    expect olga.post("{paths[0]}/recheck", "").status() == 200
    expect olga.post("{paths[0]}/decision", accepting([(0, 0)], revision: 2)).status() == 200
    decided = olga.get(paths[0])

    expect olga.put("/shop", trimming_shop).status() == 200
    refusal = olga.post("{paths[1]}/decision", accepting([(0, 0)]))
    expect refusal.status() == 409 and refusal.text_at("error") == "limits_changed"
    expect olga.get(paths[1]).json_at("drawings.0.limits.trim") == "false"

    expect olga.post("{paths[1]}/recheck", "").status() == 200
    order = olga.get(paths[1])
    expect order.json_at("drawings.0.limits.trim") == "true"
    expect order.text_at("drawings.0.parts.0.status") == "good"
    expect order.text_at("drawings.1.parts.0.status") == "good"
    expect olga.get(paths[0]).body == decided.body
  })
}

test "a trim is shown, and has to be approved" with scenarios {
  with_server(() => {
    (ann, olga) = (sign_up("ann"), log_in("olga"))
    expect olga.put("/shop", trimming_shop).status() == 200
    segments = [cut(0, 0, 70, 0), cut(40, 0, 100, 0)][..] + plate[1..]
    drawings: List<Drawing> = [Drawing { name: "overlap", thickness: 2, segments }]
    sent = json.object().put("reference", "job").put("drawings", drawings).finish()
    path = "/orders/{ann.post("/orders", sent).text_at("id")}"
    order = ann.get(path)
    expect json.decode<Sent>(order.body) == json.decode<Sent>(sent)
    expect order.json_at("drawings.0.repairs.trims")
      == `[{"segment":1,"from":{"x":40.000,"y":0.000},"to":{"x":70.000,"y":0.000}}]`

    refusal = olga.post("{path}/decision", accepting([(0, 0)]))
    expect refusal.status() == 409 and refusal.text_at("error") == "repairs_not_approved"
    decision = olga.post("{path}/decision", accepting([(0, 0)], approve_repairs: [0]))
    expect decision.json_at("accepted_cut_length") == "300.000"
  })
}

test "trimming is off unless the owner asks for it each time" with scenarios {
  with_server(() => {
    (ann, olga) = (sign_up("ann"), log_in("olga"))
    expect olga.put("/shop", trimming_shop).status() == 200
    expect ann.get("/shop").json_at("trim") == "true"
    path = send_order(ann)

    expect olga.put("/shop", shop_with(trim: `"yes"`)).status() == 400
    expect olga.put("/shop", usual_shop).status() == 200
    expect ann.get("/shop").json_at("trim") == "false"
    expect olga.post("{path}/decision", accept_both).text_at("error") == "limits_changed"
  })
}

// What the last release without rounding saved, in a scene under `with_server`. Ann sent one order,
// of the plain plate.
const data_before_rounding = embed "../test/releases/before_rounding/data/"

test "an order from before rounding needs a recheck, but no approval" with scenarios {
  after_upgrade(data_before_rounding, paths => {
    olga = log_in("olga")
    expect olga.get(paths[0]).int_at("drawings.0.repairs.rounded") == 0
    expect olga.post("{paths[0]}/decision", accepting([(0, 0)])).text_at("error") == "rules_changed"
    expect olga.post("{paths[0]}/recheck", "").status() == 200
    decision = olga.post("{paths[0]}/decision", accepting([(0, 0)], revision: 2))
    expect decision.int_at("accepted_parts") == 1
  })
}

// What the last release that judged folds a hole at a time saved, in a scene under `with_server`.
// Ann sent a part with a crooked fold, a plate whose bottom side ends at 99.8996, and the crooked
// part again. All were good, and Ed accepted the last, which she was then shown.
const data_before_folds = embed "../test/releases/before_folds/data/"
const reply_before_folds: [u8] = embed "../test/releases/before_folds/decided.json"

test "a stored part with a crooked fold or a move too far can no longer be accepted"
    with scenarios {
  after_upgrade(data_before_folds, paths => {
    (olga, approval) = (log_in("olga"), accepting([(0, 0)], approve_repairs: [0]))
    for path in paths[..2] {
      refusal = olga.post("{path}/decision", approval)
      expect refusal.status() == 409 and refusal.text_at("error") == "rules_changed"
      expect olga.post("{path}/recheck", "").status() == 200
    }

    (crooked, short) = (olga.get(paths[0]), olga.get(paths[1]))
    expect crooked.text_at("drawings.0.parts.0.errors.0.code") == "bend_incomplete"
    refusal =
      olga.post("{paths[0]}/decision", accepting([(0, 0)], approve_repairs: [0], revision: 2))
    expect refusal.status() == 409 and refusal.text_at("error") == "part_rejected"
    expect short.int_at("drawings.0.parts.size") == 0
    expect short.int_at("drawings.0.repairs.rounded") == 1
    expect log_in("ann").get(paths[2]).bytes() == reply_before_folds
  })
}

// What the last release that paired a hole's bends in several ways saved, in a scene under
// `with_server`. Ann sent a frame with two folds side by side, which was rejected, and then two
// with three folds that cross in the window. Ed accepted the last, which she was then shown.
const data_before_pairing = embed "../test/releases/before_pairing/data/"
const reply_before_pairing: [u8] = embed "../test/releases/before_pairing/decided.json"

test "a recheck clears stored folds that lie side by side, and rejects those that cross"
    with scenarios {
  after_upgrade(data_before_pairing, paths => {
    olga = log_in("olga")
    for path in paths[..2] {
      refusal = olga.post("{path}/decision", accepting([(0, 0)]))
      expect refusal.status() == 409 and refusal.text_at("error") == "rules_changed"
      expect olga.post("{path}/recheck", "").status() == 200
    }

    decision = accepting([(0, 0)], revision: 2)
    expect olga.get(paths[0]).text_at("drawings.0.parts.0.status") == "good"
    expect olga.post("{paths[0]}/decision", decision).json_at("accepted_cut_length") == "8600.000"

    expect olga.get(paths[1]).text_at("drawings.0.parts.0.errors.0.code") == "bends_cross"
    refusal = olga.post("{paths[1]}/decision", decision)
    expect refusal.status() == 409 and refusal.text_at("error") == "part_rejected"
    expect log_in("ann").get(paths[2]).bytes() == reply_before_pairing
  })
}

test "a recheck doesn't undo a decision that's made at the same time" with scenarios {
  with_server(() => {
    (path, ed) = (send_order(sign_up("ann")), log_in("ed"))
    calls = [
      ed.new_request("POST", "{path}/recheck", ""),
      ed.new_request("POST", "{path}/decision", accept_both),
    ]
    statuses = simulate(only: [], () => tasks.map_index(2, i => calls[i].send().status()))
    expect statuses.sorted() == [200, 409]
    expect ed.get(path).text_at("status") == if statuses[1] == 200 { "decided" } else { "waiting" }
  })
}

test "when two estimators decide at once, one decision stands" with scenarios {
  with_server(() => {
    (path, ed, olga) = (send_order(sign_up("ann")), log_in("ed"), log_in("olga"))
    calls = [
      ed.new_request("POST", "{path}/decision", accept_both),
      olga.new_request("POST", "{path}/decision", accept_none),
    ]
    statuses = simulate(only: [], () => tasks.map_index(2, i => calls[i].send().status()))
    expect statuses.sorted() == [200, 409]
    expect ed.get(path).int_at("decision.accepted_parts") == if statuses[0] == 200 { 2 } else { 0 }
  })
}

fn listed(client: TestClient, query: Str) -> List<Text> {
  reply = client.get("/orders{query}")
  List.filled_by(reply.int_at("orders.size"), i => "/orders/{reply.text_at("orders.{i}.id")}")
}

test "a customer lists their own orders and an estimator everyone's, oldest first" with scenarios {
  with_server(() => {
    (ann, bo, ed) = (sign_up("ann"), sign_up("bo"), log_in("ed"))
    (first, second, third) = (send_order(ann), send_order(bo), send_order(ann))
    expect ed.post("{first}/decision", accept_none).status() == 200
    expect ann.get(first).text_at("decision.note") == "We're booked up."
    expect listed(ann, "") == [first, third] and listed(ann, "?status=decided") == [first]
    expect listed(ed, "?status=waiting") == [second, third]
    expect listed(ed, "?from={ed.get("/orders?limit=2").text_at("next")}") == [third]
  })
}

test "only its customer can withdraw an order" with scenarios {
  with_server(() => {
    ann = sign_up("ann")
    path = send_order(ann)
    expect sign_up("bo").delete(path).status() == 404 and log_in("ed").delete(path).status() == 403
    expect ann.delete(path).status() == 204
    expect ann.get(path).status() == 404 and listed(ann, "").is_empty()
  })
}

test "an order is either withdrawn or decided, when both are sent at once" with scenarios {
  with_server(() => {
    (ann, ed) = (sign_up("ann"), log_in("ed"))
    path = send_order(ann)
    calls = [
      ann.new_request("DELETE", path, ""),
      ed.new_request("POST", "{path}/decision", accept_both),
      ed.new_request("POST", "{path}/recheck", ""),
    ]
    statuses = simulate(only: [], () => tasks.map_index(3, i => calls[i].send().status()))
    expect (statuses[0] == 204) != (statuses[1] == 200)
    expect ann.get(path).status() == if statuses[0] == 204 { 404 } else { 200 }
  })
}

fn send_with_key(client: TestClient, i: Int) -> Reply {
  client.with_header("idempotency-key", "key-{i}").post("/orders", one_line("5"))
}

// This runs many times, with a crash, a power loss or a disk fault at each write in turn.
test "whatever fails, an acknowledged order is kept and a retry doesn't save it twice"
    with scenarios {
  with_server(() => {
    ann = sign_up("ann")
    replies = simulate(() => tasks.map_index(2, i => send_with_key(ann, i)))
    for reply in replies {
      if reply.end is :status(201) {
        expect ann.get("/orders/{reply.text_at("id")}").status() == 200
      }
    }

    for i in 0..2 { expect send_with_key(ann, i).status() == 201 }
    expect listed(ann, "").size == 2
  })
}

test "whatever fails, a decision is saved whole or not at all" with scenarios {
  with_server(() => {
    (path, ed) = (send_order(sign_up("ann")), log_in("ed"))
    reply = simulate(() => ed.post("{path}/decision", accept_both))
    is_decided = ed.get(path).text_at("status") == "decided"
    if reply.end is :status(200) { expect is_decided }
    expect listed(ed, "?status=decided").has(path) == is_decided
  })
}

test "no order is taken until the shop has its limits" with scenarios {
  with_new_server(() => {
    expect sign_up("ann").post("/orders", one_line("5")).text_at("error") == "shop_not_set_up"
  })
}

test "an order is saved once for each idempotency key, and survives a crash" with scenarios {
  with_server(() => {
    ann = sign_up("ann").with_header("idempotency-key", "k")
    first = ann.post("/orders", one_line("5"))
    expect first.status() == 201

    kill()
    start([])
    expect ann.post("/orders", one_line("5")).text_at("id") == first.text_at("id")
  })
}

test "a coordinate is refused unless it has at most 40 characters, and rounds into range"
    with scenarios {
  with_server(() => {
    ann = sign_up("ann")
    too_long = "0." + "1".repeat(39)
    for x in ["100000.001", "-100000.001", "100000.0005", "1e300", "1e400", too_long, "null"] {
      refusal = ann.post("/orders", one_line(x))
      expect refusal.status() == 400 and refusal.text_at("field") == "drawings[0].segments[0].to.x"
    }

    expect ann.post("/orders", one_line("true")).contains("must be a number")
    expect listed(ann, "").is_empty()
    for (x, shown) in [
      ("100000", "100000.000"),
      ("-100000", "-100000.000"),
      ("0.001", "0.001"),
      ("1.25000", "1.250"),
      ("1e2", "100.000"),
      (`"1.5"`, "1.500"),
      (" 1.5\n", "1.500"),
      ("0.0001", "0.000"),
      ("100000.0004", "100000.000"),
      ("1e-400", "0.000"),
      (too_long[..40], "0.111"),
    ] {
      expect ann.get(send(ann, one_line(x))).json_at("drawings.0.segments.0.to.x") == shown
    }
  })
}

test "a thickness or a limit isn't rounded, and a client can't say what was" with scenarios {
  with_server(() => {
    ann = sign_up("ann")
    for thickness in [`"thickness":2.0000001`, `"thickness":2,"rounded":0`] {
      expect ann.post("/orders", one_line("5").replace(`"thickness":2`, thickness)).status() == 400
    }

    expect listed(ann, "").is_empty()
    expect log_in("olga").put("/shop", shop_with(tolerance: "0.1000001")).status() == 400
  })
}

// A point's x and y, as they're written.
type Written = (Text, Text)

fn written_cut(from: Written, to: Written) -> Text {
  ends = [from, to].map(((x, y)) => `{"x":X,"y":Y}`.replace("X", x).replace("Y", y))
  `{"kind":"cut","from":F,"to":T}`.replace("F", ends[0]).replace("T", ends[1])
}

fn written_loop(corners: [Written]) -> List<Text> {
  List.filled_by(corners.size, i => written_cut(corners[i], corners[(i + 1) % corners.size]))
}

const written_plate = written_loop([("0", "0"), ("100", "0"), ("100", "50"), ("0", "50")])

const noisy_plate = written_loop([
  ("6.123233995736766e-17", "0"),
  ("100.00000000000001", "-1.2246467991473532e-16"),
  ("100", "49.99999999999999"),
  ("0", "50"),
])

// Sends an order of these segments, and returns its report once that's known to have one good part.
fn good_order(segments: [Text], rounded: Int) -> Reply {
  ann = sign_up("ann")
  order = ann.get(send(ann, one_drawing(segments)))
  expect order.int_at("drawings.0.parts.size") == 1
  expect order.text_at("drawings.0.parts.0.status") == "good"
  expect order.int_at("drawings.0.repairs.rounded") == rounded
  order
}

fn segments_in(order: Reply) -> List<Segment> { json.decode<Sent>(order.body).drawings[0].segments }

test "a CAD program's numbers are rounded, which has to be approved" with scenarios {
  with_server(() => {
    order = good_order(noisy_plate, rounded: 8)
    expect order.json_at("drawings.0.parts.0.cut_length") == "300.000"
    expect order.json_at("drawings.0.repairs.moves") == "[]"
    expect segments_in(order) == plate and not order.json_at("drawings").contains("-")

    (path, ed) = ("/orders/{order.text_at("id")}/decision", log_in("ed"))
    refusal = ed.post(path, accepting([(0, 0)]))
    expect refusal.status() == 409 and refusal.text_at("error") == "repairs_not_approved"
    expect ed.post(path, accepting([(0, 0)], approve_repairs: [0])).int_at("accepted_parts") == 1
  })
}

test "spare zeros and exponents need no approval" with scenarios {
  with_server(() => {
    order =
      good_order(written_plate.map(it => it.replace("100", "100.000000").replace("50", "5e1")), 0)
    decision = log_in("ed").post("/orders/{order.text_at("id")}/decision", accepting([(0, 0)]))
    expect decision.json_at("accepted_cut_length") == "300.000"
  })
}

test "halves are rounded away from zero" with scenarios {
  with_server(() => {
    (left, right, top) = ("-1.0005", "100.0005", "50.00049")
    order =
      good_order(written_loop([(left, "0"), (right, "0"), (right, top), (left, top)]), rounded: 12)
    expect segments_in(order) == rectangle(-1.001, 0, 100.001, 50)
    expect order.json_at("drawings.0.parts.0.cut_length") == "302.004"
  })
}

test "a gap is closed from where its end was rounded to" with scenarios {
  with_server(() => {
    order =
      good_order([written_cut(("0", "0"), ("99.9500004", "0"))] + written_plate[1..], rounded: 1)
    expect order.json_at("drawings.0.parts.0.cut_length") == "300.000"
    expect order.json_at("drawings.0.repairs.moves")
      == `[{"segment":0,"from":{"x":99.950,"y":0.000},"to":{"x":100.000,"y":0.000}}]`
  })
}

// An order of the plate, whose bottom side stops at this x.
fn short_plate(x: Str) -> Text {
  one_drawing([written_cut(("0", "0"), (x, "0"))] + written_plate[1..])
}

test "a gap stays open if its end was written beyond the tolerance" with scenarios {
  with_server(() => {
    ann = sign_up("ann")
    expect log_in("olga").put("/shop", each(usual_shop, trimming_shop)).status() == 200
    open = ann.get(send(ann, short_plate("99.8996")))
    expect open.int_at("drawings.0.parts.size") == 0
    expect open.json_at("drawings.0.repairs.moves") == "[]"
    expect open.int_at("drawings.0.errors.size") == 2
    for i, x in ["99.900", "100.000"] {
      expect open.text_at("drawings.0.errors.{i}.code") == "open_end"
      expect open.json_at("drawings.0.errors.{i}.at") == `{"x":X,"y":0.000}`.replace("X", x)
    }

    for (x, rounded) in [("99.9014", 1), ("99.9", 0)] {
      closed = ann.get(send(ann, short_plate(x)))
      expect closed.text_at("drawings.0.parts.0.status") == "good"
      expect closed.int_at("drawings.0.repairs.moves.size") == 1
      expect closed.int_at("drawings.0.repairs.rounded") == rounded
    }
  })
}

test "rounding counts toward the tolerance in a recheck too" with scenarios {
  with_server(() => {
    (olga, trim) = (log_in("olga"), each<Str?>(none, "true"))
    expect olga.put("/shop", shop_with(trim: trim)).status() == 200
    path = send(sign_up("ann"), short_plate("99.9496"))
    expect olga.get(path).text_at("drawings.0.parts.0.status") == "good"

    expect olga.put("/shop", shop_with(tolerance: "0.05", trim: trim)).status() == 200
    expect olga.post("{path}/recheck", "").status() == 200
    expect olga.get(path).int_at("drawings.0.parts.size") == 0
  })
}

test "a cut that's rounded to no length is faulty, and still counts" with scenarios {
  with_server(() => {
    order =
      good_order(written_plate + [written_cut(("50.0001", "25"), ("50.0002", "25"))], rounded: 2)
    expect order.text_at("drawings.0.segments.4.status") == "faulty"
    expect order.text_at("drawings.0.errors.0.code") == "no_length"
  })
}

test "a hole that's worked out by sine and cosine is good" with scenarios {
  with_server(() => {
    hole = written_loop(List.filled_by(24, i => {
      angle = tau * F64(i) / 24.0
      ((50.0 + 5.0 * angle.cos()).to_fixed(15), (25.0 + 5.0 * angle.sin()).to_fixed(15))
    }))

    // 32 of its coordinates are irrational, and a float misses one more. Each is written twice.
    order = good_order(written_plate + hole, rounded: 66)
    expect order.int_at("drawings.0.parts.0.holes.size") == 1
    expect order.json_at("drawings.0.repairs.moves") == "[]"
    length = json.parse(order.body).at("drawings").item(0).at("parts").item(0).at("cut_length")
    expect (length.float() - 331.327).abs() <= 0.002
  })
}

test "rounding still needs approval after a restart and a recheck" with scenarios {
  after_upgrade(data_before_rounding, _ => {
    path = send(log_in("ann"), one_drawing(noisy_plate))

    kill()
    start([])
    olga = log_in("olga")
    expect olga.post("{path}/recheck", "").int_at("revision") == 2
    expect olga.get(path).int_at("drawings.0.repairs.rounded") == 8
    decision = accepting([(0, 0)], revision: 2)
    expect olga.post("{path}/decision", decision).text_at("error") == "repairs_not_approved"
    approval = accepting([(0, 0)], approve_repairs: [0], revision: 2)
    expect olga.post("{path}/decision", approval).status() == 200
  })
}

test "at a tolerance of 0, nothing that needs rounding is taken, rechecked or accepted"
    with scenarios {
  with_server(() => {
    (ann, olga) = (sign_up("ann"), log_in("olga"))
    retrying = ann.with_header("idempotency-key", "k")
    path = send(retrying, one_drawing(noisy_plate))
    expect olga.put("/shop", shop_with(tolerance: "0")).status() == 200

    refusal = ann.post("/orders", one_drawing(noisy_plate))
    expect refusal.status() == 400 and refusal.text_at("error") == "rounding_beyond_tolerance"
    expect send(retrying, one_drawing(noisy_plate)) == path and listed(ann, "") == [path]
    expect ann.post("/orders", one_line("5.000000")).status() == 201

    recheck = olga.post("{path}/recheck", "")
    expect recheck.status() == 400 and recheck.text_at("error") == "rounding_beyond_tolerance"
    approval = accepting([(0, 0)], approve_repairs: [0])
    expect olga.post("{path}/decision", approval).text_at("error") == "limits_changed"

    expect olga.put("/shop", shop_with(tolerance: "0.001")).status() == 200
    expect olga.post("{path}/recheck", "").int_at("revision") == 2
    expect olga.post("{path}/decision", accepting([(0, 0)], approve_repairs: [0], revision: 2))
        .status()
      == 200
  })
}

test "only the owner sets the limits, and any customer can read them" with scenarios {
  with_server(() => {
    (ann, olga) = (sign_up("ann"), log_in("olga"))
    looser = shop_with(tolerance: "0.5")
    for client in [ann, log_in("ed")] { expect client.put("/shop", looser).status() == 403 }
    expect olga.put("/shop", looser).status() == 200
    expect ann.get("/shop").json_at("tolerance") == "0.500"

    again = `{"thickness":2.0,"min_hole_spacing":1,"min_flange_width":1}`
    twice = shop_with(sheets: usual_sheets + [again])
    for bad in [twice, shop_with(tolerance: "-0.1")] {
      expect olga.put("/shop", bad).status() == 400
    }
  })
}

test "only the owner appoints estimators, and can't be demoted" with scenarios {
  with_server(() => {
    (ann, olga) = (sign_up("ann"), log_in("olga"))
    for client in [ann, log_in("ed")] { expect client.put("/estimators/ann", "").status() == 403 }
    expect olga.put("/estimators/nobody", "").status() == 404
    expect olga.delete("/estimators/olga").status() == 403
  })
}

test "an account that's named by an email address stays a customer, and the owner is told why"
    with scenarios {
  with_server(() => {
    (ed, olga) = (sign_up("ed@shop.com"), log_in("olga"))
    for name in ["ed@shop.com", "ed%40shop.com", "ed@shop", "nobody@shop.com"] {
      for refusal in [olga.put("/estimators/{name}", ""), olga.delete("/estimators/{name}")] {
        expect refusal.status() == 400 and refusal.text_at("error") == "name_is_address"
        expect refusal.text_at("message").contains("email address")
      }

      expect ed.put("/estimators/{name}", "").status() == 403
    }

    again = log_in("ed@shop.com")
    expect again.post("{send_order(again)}/recheck", "").status() == 403

    _ = sign_up("ed.smith")
    for name in ["ed.smith", "nobody"] { expect ed.put("/estimators/{name}", "").status() == 403 }
    expect olga.put("/estimators/ed.smith", "").status() == 204
    expect olga.put("/estimators/nobody", "").status() == 404
  })
}

// The library decides which names are addresses, and says so at sign-up. These are all the names of
// three characters from a few.
test "each account is either appointed, or refused as an address" with scenarios {
  with_server(() => {
    olga = log_in("olga")
    name = "{each("a", "é", "@")}{each("b", ".", "@")}{each("c", "@")}"
    joined =
      anonymous().post("/join", "name={name.percent_encode()}&password=a+long+password", :form)
    reply = olga.put("/estimators/{name.percent_encode()}", "")
    if joined.json_at("unconfirmed") == "true" {
      expect reply.status() == 400 and reply.text_at("error") == "name_is_address"
    } else {
      expect reply.status() == 204
    }
  })
}

fn set_up_customer(name: Str) -> Customer {
  (owner, spare) = (sign_up(name), log_in(name))
  expect owner.post("/orders", mixed_order("{name}'s job")).status() == 201
  expect log_in("ed").post("{send_order(owner)}/decision", accept_both).status() == 200
  expect log_in("olga").put("/shop", usual_shop).status() == 200
  Customer {
    people: [owner],
    staff: [log_in("olga"), log_in("ed")],
    staff_only: [
      "PUT /shop",
      "/estimators/*",
      "POST /orders/:id/decision",
      "POST /orders/:id/recheck",
    ],
    leavers: [(spare, spare.new_request("POST", "/logout", ""))],
  }
}

test "each route keeps customers apart" with scenarios {
  set_time_limit(5m)
  access_test.run(with_server, set_up_customer, [:shared_reply("GET /shop")])
}

// This sends generated requests, and fails if one breaks a rule in state.stet, panics or gets
// a 500.
test "no sequence of requests breaks a rule" (seed: request_search.Seed) with scenarios {
  set_time_limit(5m)
  request_search.run(with_server, seed, set_up_customer)
}

// Ann sends her order in only one of two worlds, and the others have to see the same in both.
test "nobody else can tell that Ann has an order" with scenarios {
  set_time_limit(5m)
  two_worlds.run(with_server, worlds => {
    (ann, bo) = (set_up_customer("ann").people[0], set_up_customer("bo").people[0])
    _ = worlds.secretly(
      owner: ann,
      outsiders: [bo, anonymous()],
      () => ann.post("/orders", one_line("5")),
    )
  })
}
