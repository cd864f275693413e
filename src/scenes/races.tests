// Requests that arrive at the same time.
import tasks
import server/scenarios
import ../main { log_in, sign_up, with_server }
import ./requests { accept_both, accept_none, send_order }

with scenarios

test "a recheck doesn't undo a decision that's made at the same time" {
  with_server(() => {
    (path, ed) = (send_order(sign_up("ann")), log_in("ed"))
    calls = [
      ed.new_request("POST", "{path}/recheck", ""),
      ed.new_request("POST", "{path}/decision", accept_both),
    ]
    statuses = simulate(only: [], () => tasks.map_index(2, i => calls[i].send().status()))
    expect statuses.sorted() == [200, 409]
    expect ed.get(path).text_at("status") == if statuses[1] == 200 { "decided" } else { "waiting" }
  })
}

test "when two estimators decide at once, one decision stands" {
  with_server(() => {
    (path, ed, olga) = (send_order(sign_up("ann")), log_in("ed"), log_in("olga"))
    calls = [
      ed.new_request("POST", "{path}/decision", accept_both),
      olga.new_request("POST", "{path}/decision", accept_none),
    ]
    statuses = simulate(only: [], () => tasks.map_index(2, i => calls[i].send().status()))
    expect statuses.sorted() == [200, 409]
    expect ed.get(path).int_at("decision.accepted_parts") == if statuses[0] == 200 { 2 } else { 0 }
  })
}

test "an order is either withdrawn or decided, when both are sent at once" {
  with_server(() => {
    (ann, ed) = (sign_up("ann"), log_in("ed"))
    path = send_order(ann)
    calls = [
      ann.new_request("DELETE", path, ""),
      ed.new_request("POST", "{path}/decision", accept_both),
      ed.new_request("POST", "{path}/recheck", ""),
    ]
    statuses = simulate(only: [], () => tasks.map_index(3, i => calls[i].send().status()))
    expect (statuses[0] == 204) != (statuses[1] == 200)
    expect ann.get(path).status() == if statuses[0] == 204 { 404 } else { 200 }
  })
}
