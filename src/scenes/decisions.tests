// Deciding and rechecking orders, and what a change of limits does to one that's waiting.
import json
import server/scenarios { power_loss, start }
import ../main { log_in, sign_up, with_server }
import ../sketch { cut, plate, rectangle }
import ./requests {
  Drawing, Sent, accept_both, accept_none, accepting, order_of, send, send_order, shop_with,
  trimming_shop, usual_sheets, usual_shop,
}

with scenarios

test "an estimator approves the repairs and accepts the good parts, for good" {
  with_server(() => {
    (ann, ed) = (sign_up("ann"), log_in("ed"))
    path = send_order(ann)
    expect ann.post("{path}/decision", accept_both).status() == 403
    expect ed.post("{path}/decision", accept_both).int_at("accepted_parts") == 2
    expect ed.post("{path}/decision", accept_none).text_at("error") == "already_decided"

    power_loss()
    start([])
    order = ann.get(path)
    expect order.text_at("status") == "decided" and order.text_at("decision.estimator") == "ed"
    expect order.json_at("decision.accepted_cut_length") == "640.000"
    expect order.json_at("drawings.0.repairs.approved") == "true"
    expect order.json_at("drawings.3.repairs.approved") == "false"
    expect order.text_at("drawings.0.parts.0.status") == "accepted"
    expect order.text_at("drawings.1.parts.0.status") == "rejected"
  })
}

test "a part with errors or unapproved repairs can't be accepted, and a good one can be declined" {
  with_server(() => {
    (path, ed) = (send_order(sign_up("ann")), log_in("ed"))
    for (body, code) in [
      (accepting([(0, 0)]), "repairs_not_approved"),
      (accepting([(1, 0)]), "part_rejected"),
      (accepting([(2, 0)]), "no_such_part"),
      (accepting([(4, 0)]), "no_such_drawing"),
      (accepting([(0, 0), (3, 0)], approve_repairs: [0, 4]), "no_such_drawing"),
    ] {
      expect ed.post("{path}/decision", body).text_at("error") == code
    }

    twice = accepting([(3, 0), (3, 0)])
    expect ed.post("{path}/decision", twice).json_at("accepted_cut_length") == "300.000"
    expect ed.get(path).text_at("drawings.0.parts.0.status") == "declined"
  })
}

test "an estimator may decide their own order, and accept just one of a drawing's parts" {
  with_server(() => {
    (ed, segments) = (log_in("ed"), plate + rectangle(110, 20, 120, 30))
    path = send(ed, order_of([Drawing { name: "pair", thickness: 2, segments }]))
    sent = ed.get(path)
    expect sent.int_at("drawings.0.parts.size") == 2
    for part, cut_length in ["300.000", "40.000"] {
      expect sent.text_at("drawings.0.parts.{part}.status") == "good"
      expect sent.json_at("drawings.0.parts.{part}.cut_length") == cut_length
    }

    decision = ed.post("{path}/decision", accepting([(0, 0)]))
    expect decision.status() == 200 and decision.json_at("accepted_cut_length") == "300.000"
    expect ed.get(path).text_at("drawings.0.parts.0.status") == "accepted"
    expect ed.get(path).text_at("drawings.0.parts.1.status") == "declined"
  })
}

test "a trim is shown, and has to be approved" {
  with_server(() => {
    (ann, olga) = (sign_up("ann"), log_in("olga"))
    expect olga.put("/shop", trimming_shop).status() == 200
    segments = [cut(0, 0, 70, 0), cut(40, 0, 100, 0)][..] + plate[1..]
    sent = order_of([Drawing { name: "overlap", thickness: 2, segments }])
    path = send(ann, sent)
    order = ann.get(path)
    expect json.decode<Sent>(order.body) == json.decode<Sent>(sent)
    expect order.json_at("drawings.0.repairs.trims")
      == `[{"segment":1,"from":{"x":40.000,"y":0.000},"to":{"x":70.000,"y":0.000}}]`

    refusal = olga.post("{path}/decision", accepting([(0, 0)]))
    expect refusal.status() == 409 and refusal.text_at("error") == "repairs_not_approved"
    decision = olga.post("{path}/decision", accepting([(0, 0)], approve_repairs: [0]))
    expect decision.json_at("accepted_cut_length") == "300.000"
  })
}

test "once the tolerance is tightened, a repair that needed the old one can't be accepted" {
  with_server(() => {
    (ann, ed) = (sign_up("ann"), log_in("ed"))
    path = send_order(ann)
    expect log_in("olga").put("/shop", shop_with(tolerance: "0.01")).status() == 200
    expect ed.post("{path}/decision", accept_both).text_at("error") == "limits_changed"

    sent = ann.get(path)
    expect ann.post("{path}/recheck", "").status() == 403
    expect ed.post("{path}/recheck", "").int_at("revision") == 2
    expect ann.get(path).text_at("drawings.0.errors.0.code") == "open_end"
    for field in ["reference", "customer", "received_at", "drawings.0.segments.3.to"] {
      expect ann.get(path).json_at(field) == sent.json_at(field)
    }

    expect ed.post("{path}/decision", accepting([(3, 0)])).text_at("error") == "revision_changed"
    expect ed.post("{path}/decision", accepting([(3, 0)], revision: 2)).status() == 200
    expect ed.post("{path}/recheck", "").text_at("error") == "already_decided"
  })
}

test "trimming is off unless the owner asks for it each time" {
  with_server(() => {
    (ann, olga) = (sign_up("ann"), log_in("olga"))
    expect olga.put("/shop", trimming_shop).status() == 200
    expect ann.get("/shop").json_at("trim") == "true"
    path = send_order(ann)

    expect olga.put("/shop", shop_with(trim: `"yes"`)).status() == 400
    expect olga.put("/shop", usual_shop).status() == 200
    expect ann.get("/shop").json_at("trim") == "false"
    expect olga.post("{path}/decision", accept_both).text_at("error") == "limits_changed"
  })
}

test "a new thickness only calls for a recheck of the drawings that have it" {
  with_server(() => {
    (ann, olga) = (sign_up("ann"), log_in("olga"))
    expect olga.put("/shop", shop_with(sheets: usual_sheets[..1])).status() == 200
    order = order_of([
      Drawing { name: "thin", thickness: 2, segments: plate },
      Drawing { name: "thick", thickness: 3, segments: plate },
    ])
    (first, second) = (send(ann, order), send(ann, order))
    for sent in [ann.get(first), ann.get(second)] {
      expect sent.text_at("drawings.0.parts.0.status") == "good"
      expect sent.text_at("drawings.1.parts.0.status") == "rejected"
      expect sent.text_at("drawings.1.parts.0.errors.0.code") == "unknown_thickness"
    }

    added = `{"thickness":3,"min_hole_spacing":6,"min_flange_width":12}`
    expect olga.put("/shop", shop_with(sheets: [usual_sheets[0], added])).status() == 200
    expect olga.post("{first}/decision", accepting([(0, 0)])).status() == 200
    refusal = olga.post("{second}/decision", accepting([(1, 0)]))
    expect refusal.status() == 409 and refusal.text_at("error") == "limits_changed"

    expect olga.post("{second}/recheck", "").status() == 200
    decision = olga.post("{second}/decision", accepting([(0, 0), (1, 0)], revision: 2))
    expect decision.int_at("accepted_parts") == 2
    expect decision.json_at("accepted_cut_length") == "600.000"
  })
}
