// Crashes, power losses and disk faults.
import tasks
import server/scenarios { Reply, TestClient, kill, start }
import ../main { log_in, sign_up, with_server }
import ./requests { accept_both, listed, one_line, send_order }

with scenarios

fn send_with_key(client: TestClient, i: Int) -> Reply {
  client.with_header("idempotency-key", "key-{i}").post("/orders", one_line("5"))
}

test "an order is saved once for each idempotency key, and survives a crash" {
  with_server(() => {
    ann = sign_up("ann").with_header("idempotency-key", "k")
    first = ann.post("/orders", one_line("5"))
    expect first.status() == 201

    kill()
    start([])
    expect ann.post("/orders", one_line("5")).text_at("id") == first.text_at("id")
  })
}

// This runs many times, with a crash, a power loss or a disk fault at each write in turn.
test "whatever fails, an acknowledged order is kept and a retry doesn't save it twice" {
  with_server(() => {
    ann = sign_up("ann")
    replies = simulate(() => tasks.map_index(2, i => send_with_key(ann, i)))
    for reply in replies {
      if reply.end is :status(201) {
        expect ann.get("/orders/{reply.text_at("id")}").status() == 200
      }
    }

    for i in 0..2 { expect send_with_key(ann, i).status() == 201 }
    expect listed(ann, "").size == 2
  })
}

test "whatever fails, a decision is saved whole or not at all" {
  with_server(() => {
    (path, ed) = (send_order(sign_up("ann")), log_in("ed"))
    reply = simulate(() => ed.post("{path}/decision", accept_both))
    is_decided = ed.get(path).text_at("status") == "decided"
    if reply.end is :status(200) { expect is_decided }
    expect listed(ed, "?status=decided").has(path) == is_decided
  })
}
