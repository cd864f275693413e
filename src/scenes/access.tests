// Who may see and do what.
import server/access_test { Customer }
import server/request_search
import server/scenarios { anonymous }
import server/two_worlds
import ../main { log_in, sign_up, with_server }
import ./requests {
  accept_both, mixed_order, one_line, send_order, shop_with, usual_sheets, usual_shop,
}

with scenarios

test "an order is seen by its customer, and by an estimator until they're dismissed" {
  with_server(() => {
    (path, ed) = (send_order(sign_up("ann")), log_in("ed"))
    expect sign_up("bo").get(path).status() == 404 and anonymous().get(path).status() == 401
    expect ed.get(path).text_at("customer") == "ann"
    expect log_in("olga").delete("/estimators/ed").status() == 204
    expect ed.get(path).status() == 404
  })
}

test "only the owner sets the limits, and any customer can read them" {
  with_server(() => {
    (ann, olga) = (sign_up("ann"), log_in("olga"))
    looser = shop_with(tolerance: "0.5")
    for client in [ann, log_in("ed")] { expect client.put("/shop", looser).status() == 403 }
    expect olga.put("/shop", looser).status() == 200
    expect ann.get("/shop").json_at("tolerance") == "0.500"

    again = `{"thickness":2.0,"min_hole_spacing":1,"min_flange_width":1}`
    twice = shop_with(sheets: usual_sheets + [again])
    for bad in [twice, shop_with(tolerance: "-0.1")] {
      expect olga.put("/shop", bad).status() == 400
    }
  })
}

test "only the owner appoints estimators, and can't be demoted" {
  with_server(() => {
    (ann, olga) = (sign_up("ann"), log_in("olga"))
    for client in [ann, log_in("ed")] { expect client.put("/estimators/ann", "").status() == 403 }
    expect olga.put("/estimators/nobody", "").status() == 404
    expect olga.delete("/estimators/olga").status() == 403
  })
}

test "an account that's named by an email address stays a customer, and the owner is told why" {
  with_server(() => {
    (ed, olga) = (sign_up("ed@shop.com"), log_in("olga"))
    for name in ["ed@shop.com", "ed%40shop.com", "ed@shop", "nobody@shop.com"] {
      for refusal in [olga.put("/estimators/{name}", ""), olga.delete("/estimators/{name}")] {
        expect refusal.status() == 400 and refusal.text_at("error") == "name_is_address"
        expect refusal.text_at("message").contains("email address")
      }

      expect ed.put("/estimators/{name}", "").status() == 403
    }

    again = log_in("ed@shop.com")
    expect again.post("{send_order(again)}/recheck", "").status() == 403

    _ = sign_up("ed.smith")
    for name in ["ed.smith", "nobody"] { expect ed.put("/estimators/{name}", "").status() == 403 }
    expect olga.put("/estimators/ed.smith", "").status() == 204
    expect olga.put("/estimators/nobody", "").status() == 404
  })
}

// The library decides which names are addresses, and says so at sign-up. These are all the names of
// three characters from a few.
test "each account is either appointed, or refused as an address" {
  with_server(() => {
    olga = log_in("olga")
    name = "{each("a", "é", "@")}{each("b", ".", "@")}{each("c", "@")}"
    joined =
      anonymous().post("/join", "name={name.percent_encode()}&password=a+long+password", :form)
    reply = olga.put("/estimators/{name.percent_encode()}", "")
    if joined.json_at("unconfirmed") == "true" {
      expect reply.status() == 400 and reply.text_at("error") == "name_is_address"
    } else {
      expect reply.status() == 204
    }
  })
}

fn set_up_customer(name: Str) -> Customer {
  (owner, spare) = (sign_up(name), log_in(name))
  expect owner.post("/orders", mixed_order("{name}'s job")).status() == 201
  expect log_in("ed").post("{send_order(owner)}/decision", accept_both).status() == 200
  expect log_in("olga").put("/shop", usual_shop).status() == 200
  Customer {
    people: [owner],
    staff: [log_in("olga"), log_in("ed")],
    staff_only: [
      "PUT /shop",
      "/estimators/*",
      "POST /orders/:id/decision",
      "POST /orders/:id/recheck",
    ],
    leavers: [(spare, spare.new_request("POST", "/logout", ""))],
  }
}

test "each route keeps customers apart" {
  set_time_limit(5m)
  access_test.run(with_server, set_up_customer, [:shared_reply("GET /shop")])
}

// This sends generated requests, and fails if one breaks a rule in state.stet, panics or gets
// a 500.
test "no sequence of requests breaks a rule" (seed: request_search.Seed) {
  set_time_limit(5m)
  request_search.run(with_server, seed, set_up_customer)
}

// Ann sends her order in only one of two worlds, and the others have to see the same in both.
test "nobody else can tell that Ann has an order" {
  set_time_limit(5m)
  two_worlds.run(with_server, worlds => {
    (ann, bo) = (set_up_customer("ann").people[0], set_up_customer("bo").people[0])
    _ = worlds.secretly(
      owner: ann,
      outsiders: [bo, anonymous()],
      () => ann.post("/orders", one_line("5")),
    )
  })
}
