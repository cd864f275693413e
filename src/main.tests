// These tests run the real server on a simulated network, disk and clock.
import server/access_test { Customer }
import server/request_search
import server/scenarios { Reply, TestClient, anonymous, as_user, kill, start }

fn with_server(scenario: fn()) { scenarios.run(main, scenario) }

fn sign_up(name: Str) -> TestClient {
  as_user(name).with_login(anonymous().post("/join", "name={name}&password={name}+password", :form))
}

fn log_in(name: Str) -> TestClient {
  as_user(name)
    .with_login(anonymous().post("/login", "name={name}&password={name}+password", :form))
}

// An order of one cut, which ends at this x.
fn one_line(x: Str) -> Text {
  segment = `{"kind":"cut","from":{"x":0,"y":0},"to":{"x":X,"y":0}}`.replace("X", x)
  `{"reference":"job","drawings":[{"name":"a","thickness":2,"segments":[S]}]}`.replace("S", segment)
}

test "an order is saved once for each idempotency key, and survives a crash" with scenarios {
  with_server(() => {
    ann = sign_up("ann").with_header("idempotency-key", "k")
    first = ann.post("/orders", one_line("5"))
    expect first.status() == 201

    kill()
    start([])
    expect ann.post("/orders", one_line("5")).text_at("id") == first.text_at("id")
  })
}

test "a coordinate is refused unless it's in range and in whole micrometers" with scenarios {
  with_server(() => {
    ann = sign_up("ann")
    for x in ["100000", "-100000", "0.001", "1.25000", "1e2"] {
      expect ann.post("/orders", one_line(x)).status() == 201
    }

    for x in ["100000.001", "-100000.001", "0.0001", "1e300", "null"] {
      expect ann.post("/orders", one_line(x)).status() == 400
    }
  })
}

fn set_up_customer(name: Str) -> Customer {
  (owner, spare) = (sign_up(name), log_in(name))
  expect owner.post("/orders", one_line("5").replace("job", "{name}'s job")).status() == 201
  Customer { people: [owner], leavers: [(spare, spare.new_request("POST", "/logout", ""))] }
}

test "each route keeps customers apart" with scenarios {
  set_time_limit(5m)
  access_test.run(with_server, set_up_customer)
}

// This sends generated requests, and fails if one breaks a rule in state.stet, panics or gets
// a 500.
test "no sequence of requests breaks a rule" (seed: request_search.Seed) with scenarios {
  request_search.run(with_server, seed, set_up_customer)
}
