// Sending, reading, listing and withdrawing orders.
import json
import server/scenarios
import ../main { log_in, sign_up, with_new_server, with_server }
import ./requests { Sent, accept_none, listed, mixed_order, one_line, send_order }

with scenarios

test "no order is taken until the shop has its limits" {
  with_new_server(() => {
    expect sign_up("ann").post("/orders", one_line("5")).text_at("error") == "shop_not_set_up"
  })
}

test "a customer gets cut lengths, repairs, located errors and each segment's fate" {
  with_server(() => {
    ann = sign_up("ann")
    order = ann.get(send_order(ann))
    expect order.text_at("drawings.0.parts.0.status") == "good"
    expect order.json_at("drawings.0.parts.0.cut_length") == "340.000"
    expect order.json_at("drawings.0.repairs.duplicates") == "[4]"
    expect order.json_at("drawings.0.repairs.moves")
      == `[{"segment":3,"from":{"x":99.950,"y":0.000},"to":{"x":100.000,"y":0.000}}]`
    expect order.int_at("drawings.0.segments.size") == 10
    expect order.text_at("drawings.0.segments.3.status") == "used"
    expect order.text_at("drawings.0.segments.4.status") == "duplicate"
    expect order.int_at("drawings.0.segments.4.duplicate_of") == 0

    expect order.text_at("drawings.1.parts.0.status") == "rejected"
    expect order.text_at("drawings.1.parts.0.errors.0.code") == "hole_too_close"
    expect order.json_at("drawings.1.parts.0.errors.0.measured") == "5.000"
    expect order.json_at("drawings.1.parts.0.errors.0.limit") == "10.000"

    expect order.int_at("drawings.2.parts.size") == 0
    expect order.text_at("drawings.2.segments.1.status") == "faulty"
    expect order.text_at("drawings.2.errors.1.code") == "open_end"
    expect order.json_at("drawings.2.errors.1.at") == `{"x":0.000,"y":50.000}`
    expect order.json_at("drawings.2.errors.1.segments") == "[2]"
  })
}

test "an order's drawings come back just as they were sent" {
  with_server(() => {
    ann = sign_up("ann")
    shown = ann.get(send_order(ann))
    expect json.decode<Sent>(shown.body) == json.decode<Sent>(mixed_order("job"))
  })
}

test "a customer lists their own orders and an estimator everyone's, oldest first" {
  with_server(() => {
    (ann, bo, ed) = (sign_up("ann"), sign_up("bo"), log_in("ed"))
    (first, second, third) = (send_order(ann), send_order(bo), send_order(ann))
    expect ed.post("{first}/decision", accept_none).status() == 200
    expect ann.get(first).text_at("decision.note") == "We're booked up."
    expect listed(ann, "") == [first, third] and listed(ann, "?status=decided") == [first]
    expect listed(ed, "?status=waiting") == [second, third]
    expect listed(ed, "?from={ed.get("/orders?limit=2").text_at("next")}") == [third]
  })
}

test "a page has 1 to 200 orders, and only an order's own statuses can be asked for" {
  with_server(() => {
    ann = sign_up("ann")
    for query in ["limit=1", "limit=200"] { expect ann.get("/orders?{query}").status() == 200 }
    for query in ["limit=0", "limit=201", "status=accepted"] {
      expect ann.get("/orders?{query}").status() == 400
    }
  })
}

test "only its customer can withdraw an order" {
  with_server(() => {
    ann = sign_up("ann")
    path = send_order(ann)
    expect sign_up("bo").delete(path).status() == 404 and log_in("ed").delete(path).status() == 403
    expect ann.delete(path).status() == 204
    expect ann.get(path).status() == 404 and listed(ann, "").is_empty()
  })
}
