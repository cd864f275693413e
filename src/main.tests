// These tests run the real server on a simulated network, disk and clock.
import server/access_test { Customer }
import server/request_search
import server/scenarios { Reply, TestClient, anonymous, as_user, kill, start }

const usual_shop = `{"tolerance":0.1,"sheets":[`
  + `{"thickness":2,"min_hole_spacing":4,"min_flange_width":8},`
  + `{"thickness":5,"min_hole_spacing":10,"min_flange_width":20}]}`

fn with_new_server(scenario: fn()) {
  scenarios.run(main, settings: ["OWNER_NAME=olga", "OWNER_PASSWORD=olga password"], scenario)
}

// Olga owns the shop, and Ed is its estimator.
fn with_server(scenario: fn()) {
  with_new_server(() => {
    olga = log_in("olga")
    _ = sign_up("ed")
    expect olga.put("/shop", usual_shop).status() == 200
    expect olga.put("/estimators/ed", "").status() == 204
    scenario()
  })
}

fn sign_up(name: Str) -> TestClient {
  as_user(name).with_login(anonymous().post("/join", "name={name}&password={name}+password", :form))
}

fn log_in(name: Str) -> TestClient {
  as_user(name)
    .with_login(anonymous().post("/login", "name={name}&password={name}+password", :form))
}

// An order of one cut, which ends at this x.
fn one_line(x: Str) -> Text {
  segment = `{"kind":"cut","from":{"x":0,"y":0},"to":{"x":X,"y":0}}`.replace("X", x)
  `{"reference":"job","drawings":[{"name":"a","thickness":2,"segments":[S]}]}`.replace("S", segment)
}

test "an order is saved once for each idempotency key, and survives a crash" with scenarios {
  with_server(() => {
    ann = sign_up("ann").with_header("idempotency-key", "k")
    first = ann.post("/orders", one_line("5"))
    expect first.status() == 201

    kill()
    start([])
    expect ann.post("/orders", one_line("5")).text_at("id") == first.text_at("id")
  })
}

test "a coordinate is refused unless it's in range and in whole micrometers" with scenarios {
  with_server(() => {
    ann = sign_up("ann")
    for x in ["100000", "-100000", "0.001", "1.25000", "1e2"] {
      expect ann.post("/orders", one_line(x)).status() == 201
    }

    for x in ["100000.001", "-100000.001", "0.0001", "1e300", "null"] {
      expect ann.post("/orders", one_line(x)).status() == 400
    }
  })
}

test "only the owner sets the limits, and any customer can read them" with scenarios {
  with_server(() => {
    (ann, olga) = (sign_up("ann"), log_in("olga"))
    looser = usual_shop.replace("0.1", "0.5")
    for client in [ann, log_in("ed")] { expect client.put("/shop", looser).status() == 403 }
    expect olga.put("/shop", looser).status() == 200
    expect ann.get("/shop").json_at("tolerance") == "0.500"

    twice = usual_shop.replace("]", `,{"thickness":2.0,"min_hole_spacing":1,"min_flange_width":1}]`)
    for bad in [twice, usual_shop.replace("0.1", "-0.1")] {
      expect olga.put("/shop", bad).status() == 400
    }
  })
}

test "only the owner appoints estimators, and can't be demoted" with scenarios {
  with_server(() => {
    (ann, olga) = (sign_up("ann"), log_in("olga"))
    for client in [ann, log_in("ed")] { expect client.put("/estimators/ann", "").status() == 403 }
    expect olga.put("/estimators/nobody", "").status() == 404
    expect olga.delete("/estimators/olga").status() == 403
  })
}

fn set_up_customer(name: Str) -> Customer {
  (owner, spare) = (sign_up(name), log_in(name))
  expect owner.post("/orders", one_line("5").replace("job", "{name}'s job")).status() == 201
  expect log_in("olga").put("/shop", usual_shop).status() == 200
  Customer {
    people: [owner],
    staff: [log_in("olga"), log_in("ed")],
    staff_only: ["PUT /shop", "/estimators/*"],
    leavers: [(spare, spare.new_request("POST", "/logout", ""))],
  }
}

test "each route keeps customers apart" with scenarios {
  set_time_limit(5m)
  access_test.run(with_server, set_up_customer, [:shared_reply("GET /shop")])
}

// This sends generated requests, and fails if one breaks a rule in state.stet, panics or gets
// a 500.
test "no sequence of requests breaks a rule" (seed: request_search.Seed) with scenarios {
  request_search.run(with_server, seed, set_up_customer)
}
