// Deciding and rechecking orders, and what a change of limits does to one that's waiting.
import json
import server/scenarios { power_loss, start }
import ../main { log_in, sign_up, with_server }
import ../sketch { cut, plate }
import ./requests {
  Drawing, Sent, accept_both, accept_none, accepting, send_order, shop_with, trimming_shop,
  usual_shop,
}

with scenarios

test "an estimator approves the repairs and accepts the good parts, for good" {
  with_server(() => {
    (ann, ed) = (sign_up("ann"), log_in("ed"))
    path = send_order(ann)
    expect ann.post("{path}/decision", accept_both).status() == 403
    expect ed.post("{path}/decision", accept_both).int_at("accepted_parts") == 2
    expect ed.post("{path}/decision", accept_none).text_at("error") == "already_decided"

    power_loss()
    start([])
    order = ann.get(path)
    expect order.text_at("status") == "decided" and order.text_at("decision.estimator") == "ed"
    expect order.json_at("decision.accepted_cut_length") == "640.000"
    expect order.json_at("drawings.0.repairs.approved") == "true"
    expect order.json_at("drawings.3.repairs.approved") == "false"
    expect order.text_at("drawings.0.parts.0.status") == "accepted"
    expect order.text_at("drawings.1.parts.0.status") == "rejected"
  })
}

test "a part with errors or unapproved repairs can't be accepted, and a good one can be declined" {
  with_server(() => {
    (path, ed) = (send_order(sign_up("ann")), log_in("ed"))
    for (body, code) in [
      (accepting([(0, 0)]), "repairs_not_approved"),
      (accepting([(1, 0)]), "part_rejected"),
      (accepting([(2, 0)]), "no_such_part"),
      (accepting([(4, 0)]), "no_such_drawing"),
      (accepting([(0, 0), (3, 0)], approve_repairs: [0, 4]), "no_such_drawing"),
    ] {
      expect ed.post("{path}/decision", body).text_at("error") == code
    }

    twice = accepting([(3, 0), (3, 0)])
    expect ed.post("{path}/decision", twice).json_at("accepted_cut_length") == "300.000"
    expect ed.get(path).text_at("drawings.0.parts.0.status") == "declined"
  })
}

test "a trim is shown, and has to be approved" {
  with_server(() => {
    (ann, olga) = (sign_up("ann"), log_in("olga"))
    expect olga.put("/shop", trimming_shop).status() == 200
    segments = [cut(0, 0, 70, 0), cut(40, 0, 100, 0)][..] + plate[1..]
    drawings: List<Drawing> = [Drawing { name: "overlap", thickness: 2, segments }]
    sent = json.object().put("reference", "job").put("drawings", drawings).finish()
    path = "/orders/{ann.post("/orders", sent).text_at("id")}"
    order = ann.get(path)
    expect json.decode<Sent>(order.body) == json.decode<Sent>(sent)
    expect order.json_at("drawings.0.repairs.trims")
      == `[{"segment":1,"from":{"x":40.000,"y":0.000},"to":{"x":70.000,"y":0.000}}]`

    refusal = olga.post("{path}/decision", accepting([(0, 0)]))
    expect refusal.status() == 409 and refusal.text_at("error") == "repairs_not_approved"
    decision = olga.post("{path}/decision", accepting([(0, 0)], approve_repairs: [0]))
    expect decision.json_at("accepted_cut_length") == "300.000"
  })
}

test "once the tolerance is tightened, a repair that needed the old one can't be accepted" {
  with_server(() => {
    (ann, ed) = (sign_up("ann"), log_in("ed"))
    path = send_order(ann)
    expect log_in("olga").put("/shop", shop_with(tolerance: "0.01")).status() == 200
    expect ed.post("{path}/decision", accept_both).text_at("error") == "limits_changed"

    sent = ann.get(path)
    expect ann.post("{path}/recheck", "").status() == 403
    expect ed.post("{path}/recheck", "").int_at("revision") == 2
    expect ann.get(path).text_at("drawings.0.errors.0.code") == "open_end"
    for field in ["reference", "customer", "received_at", "drawings.0.segments.3.to"] {
      expect ann.get(path).json_at(field) == sent.json_at(field)
    }

    expect ed.post("{path}/decision", accepting([(3, 0)])).text_at("error") == "revision_changed"
    expect ed.post("{path}/decision", accepting([(3, 0)], revision: 2)).status() == 200
    expect ed.post("{path}/recheck", "").text_at("error") == "already_decided"
  })
}

test "trimming is off unless the owner asks for it each time" {
  with_server(() => {
    (ann, olga) = (sign_up("ann"), log_in("olga"))
    expect olga.put("/shop", trimming_shop).status() == 200
    expect ann.get("/shop").json_at("trim") == "true"
    path = send_order(ann)

    expect olga.put("/shop", shop_with(trim: `"yes"`)).status() == 400
    expect olga.put("/shop", usual_shop).status() == 200
    expect ann.get("/shop").json_at("trim") == "false"
    expect olga.post("{path}/decision", accept_both).text_at("error") == "limits_changed"
  })
}
