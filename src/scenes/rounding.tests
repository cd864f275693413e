// Coordinates as CAD programs write them.
import json
import math { tau }
import server/scenarios { Reply }
import ../drawing { Segment }
import ../main { log_in, sign_up, with_server }
import ../sketch { plate, rectangle }
import ./requests {
  Sent, accepting, listed, noisy_plate, one_drawing, one_line, send, shop_with, trimming_shop,
  usual_shop, written_cut, written_loop, written_plate,
}

with scenarios

// Sends an order of these segments, and returns its report once that's known to have one good part.
fn good_order(segments: [Text], rounded: Int) -> Reply {
  ann = sign_up("ann")
  order = ann.get(send(ann, one_drawing(segments)))
  expect order.int_at("drawings.0.parts.size") == 1
  expect order.text_at("drawings.0.parts.0.status") == "good"
  expect order.int_at("drawings.0.repairs.rounded") == rounded
  order
}

fn segments_in(order: Reply) -> List<Segment> { json.decode<Sent>(order.body).drawings[0].segments }

// An order of the plate, whose bottom side stops at this x.
fn short_plate(x: Str) -> Text {
  one_drawing([written_cut(("0", "0"), (x, "0"))] + written_plate[1..])
}

test "a coordinate is refused unless it has at most 40 characters, and rounds into range" {
  with_server(() => {
    ann = sign_up("ann")
    too_long = "0." + "1".repeat(39)
    for x in ["100000.001", "-100000.001", "100000.0005", "1e300", "1e400", too_long, "null"] {
      refusal = ann.post("/orders", one_line(x))
      expect refusal.status() == 400 and refusal.text_at("field") == "drawings[0].segments[0].to.x"
    }

    expect ann.post("/orders", one_line("true")).contains("must be a number")
    expect listed(ann, "").is_empty()
    for (x, shown) in [
      ("100000", "100000.000"),
      ("-100000", "-100000.000"),
      ("0.001", "0.001"),
      ("1.25000", "1.250"),
      ("1e2", "100.000"),
      (`"1.5"`, "1.500"),
      (" 1.5\n", "1.500"),
      ("0.0001", "0.000"),
      ("100000.0004", "100000.000"),
      ("1e-400", "0.000"),
      (too_long[..40], "0.111"),
    ] {
      expect ann.get(send(ann, one_line(x))).json_at("drawings.0.segments.0.to.x") == shown
    }
  })
}

test "a thickness or a limit isn't rounded, and a client can't say what was" {
  with_server(() => {
    ann = sign_up("ann")
    for thickness in [`"thickness":2.0000001`, `"thickness":2,"rounded":0`] {
      expect ann.post("/orders", one_line("5").replace(`"thickness":2`, thickness)).status() == 400
    }

    expect listed(ann, "").is_empty()
    expect log_in("olga").put("/shop", shop_with(tolerance: "0.1000001")).status() == 400
  })
}

test "a CAD program's numbers are rounded, which has to be approved" {
  with_server(() => {
    order = good_order(noisy_plate, rounded: 8)
    expect order.json_at("drawings.0.parts.0.cut_length") == "300.000"
    expect order.json_at("drawings.0.repairs.moves") == "[]"
    expect segments_in(order) == plate and not order.json_at("drawings").contains("-")

    (path, ed) = ("/orders/{order.text_at("id")}/decision", log_in("ed"))
    refusal = ed.post(path, accepting([(0, 0)]))
    expect refusal.status() == 409 and refusal.text_at("error") == "repairs_not_approved"
    expect ed.post(path, accepting([(0, 0)], approve_repairs: [0])).int_at("accepted_parts") == 1
  })
}

test "spare zeros and exponents need no approval" {
  with_server(() => {
    order =
      good_order(written_plate.map(it => it.replace("100", "100.000000").replace("50", "5e1")), 0)
    decision = log_in("ed").post("/orders/{order.text_at("id")}/decision", accepting([(0, 0)]))
    expect decision.json_at("accepted_cut_length") == "300.000"
  })
}

test "halves are rounded away from zero" {
  with_server(() => {
    (left, right, top) = ("-1.0005", "100.0005", "50.00049")
    order =
      good_order(written_loop([(left, "0"), (right, "0"), (right, top), (left, top)]), rounded: 12)
    expect segments_in(order) == rectangle(-1.001, 0, 100.001, 50)
    expect order.json_at("drawings.0.parts.0.cut_length") == "302.004"
  })
}

test "a gap is closed from where its end was rounded to" {
  with_server(() => {
    order =
      good_order([written_cut(("0", "0"), ("99.9500004", "0"))] + written_plate[1..], rounded: 1)
    expect order.json_at("drawings.0.parts.0.cut_length") == "300.000"
    expect order.json_at("drawings.0.repairs.moves")
      == `[{"segment":0,"from":{"x":99.950,"y":0.000},"to":{"x":100.000,"y":0.000}}]`
  })
}

test "a gap stays open if its end was written beyond the tolerance" {
  with_server(() => {
    ann = sign_up("ann")
    expect log_in("olga").put("/shop", each(usual_shop, trimming_shop)).status() == 200
    open = ann.get(send(ann, short_plate("99.8996")))
    expect open.int_at("drawings.0.parts.size") == 0
    expect open.json_at("drawings.0.repairs.moves") == "[]"
    expect open.int_at("drawings.0.errors.size") == 2
    for i, x in ["99.900", "100.000"] {
      expect open.text_at("drawings.0.errors.{i}.code") == "open_end"
      expect open.json_at("drawings.0.errors.{i}.at") == `{"x":X,"y":0.000}`.replace("X", x)
    }

    for (x, rounded) in [("99.9014", 1), ("99.9", 0)] {
      closed = ann.get(send(ann, short_plate(x)))
      expect closed.text_at("drawings.0.parts.0.status") == "good"
      expect closed.int_at("drawings.0.repairs.moves.size") == 1
      expect closed.int_at("drawings.0.repairs.rounded") == rounded
    }
  })
}

test "rounding counts toward the tolerance in a recheck too" {
  with_server(() => {
    (olga, trim) = (log_in("olga"), each<Str?>(none, "true"))
    expect olga.put("/shop", shop_with(trim: trim)).status() == 200
    path = send(sign_up("ann"), short_plate("99.9496"))
    expect olga.get(path).text_at("drawings.0.parts.0.status") == "good"

    expect olga.put("/shop", shop_with(tolerance: "0.05", trim: trim)).status() == 200
    expect olga.post("{path}/recheck", "").status() == 200
    expect olga.get(path).int_at("drawings.0.parts.size") == 0
  })
}

test "a cut that's rounded to no length is faulty, and still counts" {
  with_server(() => {
    order =
      good_order(written_plate + [written_cut(("50.0001", "25"), ("50.0002", "25"))], rounded: 2)
    expect order.text_at("drawings.0.segments.4.status") == "faulty"
    expect order.text_at("drawings.0.errors.0.code") == "no_length"
  })
}

test "a hole that's worked out by sine and cosine is good" {
  with_server(() => {
    hole = written_loop(List.filled_by(24, i => {
      angle = tau * F64(i) / 24.0
      ((50.0 + 5.0 * angle.cos()).to_fixed(15), (25.0 + 5.0 * angle.sin()).to_fixed(15))
    }))

    // 32 of its coordinates are irrational, and a float misses one more. Each is written twice.
    order = good_order(written_plate + hole, rounded: 66)
    expect order.int_at("drawings.0.parts.0.holes.size") == 1
    expect order.json_at("drawings.0.repairs.moves") == "[]"
    length = json.parse(order.body).at("drawings").item(0).at("parts").item(0).at("cut_length")
    expect (length.float() - 331.327).abs() <= 0.002
  })
}

test "at a tolerance of 0, nothing that needs rounding is taken, rechecked or accepted" {
  with_server(() => {
    (ann, olga) = (sign_up("ann"), log_in("olga"))
    retrying = ann.with_header("idempotency-key", "k")
    path = send(retrying, one_drawing(noisy_plate))
    expect olga.put("/shop", shop_with(tolerance: "0")).status() == 200

    refusal = ann.post("/orders", one_drawing(noisy_plate))
    expect refusal.status() == 400 and refusal.text_at("error") == "rounding_beyond_tolerance"
    expect send(retrying, one_drawing(noisy_plate)) == path and listed(ann, "") == [path]
    expect ann.post("/orders", one_line("5.000000")).status() == 201

    recheck = olga.post("{path}/recheck", "")
    expect recheck.status() == 400 and recheck.text_at("error") == "rounding_beyond_tolerance"
    approval = accepting([(0, 0)], approve_repairs: [0])
    expect olga.post("{path}/decision", approval).text_at("error") == "limits_changed"

    expect olga.put("/shop", shop_with(tolerance: "0.001")).status() == 200
    expect olga.post("{path}/recheck", "").int_at("revision") == 2
    expect olga.post("{path}/decision", accepting([(0, 0)], approve_repairs: [0], revision: 2))
        .status()
      == 200
  })
}
