// One drawing that needs every kind of repair.
import server/scenarios
import ../main { log_in, sign_up, with_server }
import ./requests { one_drawing, send, trimming_shop, usual_shop, written_bend, written_cut }

with scenarios

// The plate, with an overlap, a rounded end that leaves a gap, a double, a bend that runs over and
// a speck.
const messy_order = one_drawing([
  written_cut(("0", "0"), ("70", "0")),
  written_cut(("40", "0"), ("100", "0")),
  written_cut(("100", "0"), ("100", "49.9504")),
  written_cut(("100", "50"), ("0", "50")),
  written_cut(("0", "50"), ("0", "0")),
  written_cut(("0", "0"), ("0", "50")),
  written_bend(("20", "-3"), ("20", "53")),
  written_cut(("60", "25"), ("60.05", "25")),
])

// Turns trimming on, and returns the order's path.
fn send_for_trimming() -> Text {
  expect log_in("olga").put("/shop", trimming_shop).status() == 200
  send(sign_up("ann"), messy_order)
}

test "with trimming on, every repair is made and listed" {
  with_server(() => {
    order = log_in("ed").get(send_for_trimming())
    expect order.int_at("drawings.0.parts.size") == 1
    expect order.text_at("drawings.0.parts.0.status") == "good"
    expect order.int_at("drawings.0.parts.0.bends.size") == 1
    expect order.json_at("drawings.0.parts.0.cut_length") == "300.000"

    expect order.int_at("drawings.0.repairs.rounded") == 1
    expect order.json_at("drawings.0.repairs.duplicates") == "[5]"
    expect order.json_at("drawings.0.repairs.moves")
      == `[{"segment":2,"from":{"x":100.000,"y":49.950},"to":{"x":100.000,"y":50.000}}]`
    expect order.json_at("drawings.0.repairs.trims")
      == `[{"segment":1,"from":{"x":40.000,"y":0.000},"to":{"x":70.000,"y":0.000}},`
        + `{"segment":6,"from":{"x":20.000,"y":-3.000},"to":{"x":20.000,"y":0.000}},`
        + `{"segment":6,"from":{"x":20.000,"y":50.000},"to":{"x":20.000,"y":53.000}},`
        + `{"segment":7,"from":{"x":60.000,"y":25.000},"to":{"x":60.050,"y":25.000}}]`

    expect order.text_at("drawings.0.segments.7.status") == "faulty"
    expect order.int_at("drawings.0.errors.size") == 1
    expect order.text_at("drawings.0.errors.0.code") == "speck"
  })
}

test "a recheck with trimming off keeps only the rounding and the duplicate" {
  with_server(() => {
    (path, olga) = (send_for_trimming(), log_in("olga"))
    expect olga.put("/shop", usual_shop).status() == 200
    expect olga.post("{path}/recheck", "").status() == 200

    order = olga.get(path)
    for field in ["parts", "repairs.trims", "repairs.moves"] {
      expect order.json_at("drawings.0.{field}") == "[]"
    }

    expect order.int_at("drawings.0.repairs.rounded") == 1
    for at in 0..8 {
      expect order.text_at("drawings.0.segments.{at}.status")
        == if at == 5 { "duplicate" } else { "faulty" }
    }
  })
}
