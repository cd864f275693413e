// Opening what earlier releases saved, oldest first. Their files in test/releases/ are just as
// those releases wrote them, so never change them.
import server/scenarios { kill, start }
import ../main { after_upgrade, log_in }
import ./requests {
  accept_both, accept_none, accepting, noisy_plate, one_drawing, send, send_order, shop_with,
  trimming_shop, usual_shop,
}

with scenarios

// What the last release whose reports had no version saved, in a scene under `with_server`. Ann
// sent three orders, each of a part with a notch near the end of its bend and then a mitered one.
// Both were good, and Ed accepted the notched part of the third order, which she was then shown.
const data_before_versions = embed "../../test/releases/before_versions/data/"
const reply_before_versions: [u8] = embed "../../test/releases/before_versions/decided.json"

test "after an upgrade, no part is accepted until its order has been rechecked" {
  after_upgrade(data_before_versions, paths => {
    (path, olga) = (paths[0], log_in("olga"))
    before = olga.get(path)
    expect before.text_at("status") == "waiting" and before.int_at("revision") == 1
    for drawing in 0..2 {
      refusal = olga.post("{path}/decision", accepting([(drawing, 0)]))
      expect refusal.status() == 409 and refusal.text_at("error") == "rules_changed"
      expect refusal.contains("drawing {drawing} ")
    }

    expect olga.get(path).body == before.body

    expect olga.post("{path}/recheck", "").int_at("revision") == 2
    refusal = olga.post("{path}/decision", accepting([(0, 0)], revision: 2))
    expect refusal.status() == 409 and refusal.text_at("error") == "part_rejected"
    expect olga.post("{path}/decision", accepting([(1, 0)], revision: 2)).status() == 200
  })
}

test "an outdated order can be declined or withdrawn, and a decided one stays as it was" {
  after_upgrade(data_before_versions, paths => {
    ann = log_in("ann")
    expect log_in("olga").post("{paths[0]}/decision", accept_none).status() == 200
    expect ann.delete(paths[1]).status() == 204
    expect ann.get(paths[2]).bytes()
      == reply_before_versions
        .replace(`},"repairs"`, `,"trim":false},"repairs"`)
        .replace(`,"approved"`, `,"trims":[],"rounded":0,"approved"`)
    expect ann.get(paths[2]).text_at("drawings.0.parts.0.status") == "accepted"
  })
}

test "a part that doesn't exist, and then new limits, are named before new rules" {
  after_upgrade(data_before_versions, paths => {
    (path, olga) = ("{paths[0]}/decision", log_in("olga"))
    expect olga.post(path, accepting([(0, 1)])).text_at("error") == "no_such_part"
    expect olga.put("/shop", shop_with(tolerance: "0.2")).status() == 200
    expect olga.post(path, accepting([(1, 0)])).text_at("error") == "limits_changed"
    expect olga.put("/shop", usual_shop).status() == 200
    expect olga.post(path, accepting([(1, 0)])).text_at("error") == "rules_changed"
  })
}

test "a restart needs no recheck" {
  after_upgrade(data_before_versions, paths => {
    sent = send_order(log_in("ann"))
    expect log_in("olga").post("{paths[0]}/recheck", "").status() == 200

    kill()
    start([])
    olga = log_in("olga")
    expect olga.post("{sent}/decision", accept_both).status() == 200
    expect olga.post("{paths[0]}/decision", accepting([(1, 0)], revision: 2)).status() == 200
  })
}

// What the last release without trimming saved, in a scene under `with_server`. Ann sent two
// orders, each of the plain plate and then a plate whose bottom side is in two overlapping pieces.
const data_before_trimming = embed "../../test/releases/before_trimming/data/"

test "trimming is off after an upgrade, and turning it on calls for a recheck" {
  after_upgrade(data_before_trimming, paths => {
    olga = log_in("olga")
    expect olga.get("/shop").json_at("trim") == "false"
    expect olga.post("{paths[0]}/decision", accepting([(0, 0)])).text_at("error") == "rules_changed"
    expect olga.post("{paths[0]}/recheck", "").status() == 200
    expect olga.post("{paths[0]}/decision", accepting([(0, 0)], revision: 2)).status() == 200
    decided = olga.get(paths[0])

    expect olga.put("/shop", trimming_shop).status() == 200
    refusal = olga.post("{paths[1]}/decision", accepting([(0, 0)]))
    expect refusal.status() == 409 and refusal.text_at("error") == "limits_changed"
    expect olga.get(paths[1]).json_at("drawings.0.limits.trim") == "false"

    expect olga.post("{paths[1]}/recheck", "").status() == 200
    order = olga.get(paths[1])
    expect order.json_at("drawings.0.limits.trim") == "true"
    expect order.text_at("drawings.0.parts.0.status") == "good"
    expect order.text_at("drawings.1.parts.0.status") == "good"
    expect olga.get(paths[0]).body == decided.body
  })
}

// What the last release without rounding saved, in a scene under `with_server`. Ann sent one order,
// of the plain plate.
const data_before_rounding = embed "../../test/releases/before_rounding/data/"

test "an order from before rounding needs a recheck, but no approval" {
  after_upgrade(data_before_rounding, paths => {
    olga = log_in("olga")
    expect olga.get(paths[0]).int_at("drawings.0.repairs.rounded") == 0
    expect olga.post("{paths[0]}/decision", accepting([(0, 0)])).text_at("error") == "rules_changed"
    expect olga.post("{paths[0]}/recheck", "").status() == 200
    decision = olga.post("{paths[0]}/decision", accepting([(0, 0)], revision: 2))
    expect decision.int_at("accepted_parts") == 1
  })
}

test "rounding still needs approval after a restart and a recheck" {
  after_upgrade(data_before_rounding, _ => {
    path = send(log_in("ann"), one_drawing(noisy_plate))

    kill()
    start([])
    olga = log_in("olga")
    expect olga.post("{path}/recheck", "").int_at("revision") == 2
    expect olga.get(path).int_at("drawings.0.repairs.rounded") == 8
    decision = accepting([(0, 0)], revision: 2)
    expect olga.post("{path}/decision", decision).text_at("error") == "repairs_not_approved"
    approval = accepting([(0, 0)], approve_repairs: [0], revision: 2)
    expect olga.post("{path}/decision", approval).status() == 200
  })
}

// What the last release that judged folds a hole at a time saved, in a scene under `with_server`.
// Ann sent a part with a crooked fold, a plate whose bottom side ends at 99.8996, and the crooked
// part again. All were good, and Ed accepted the last, which she was then shown.
const data_before_folds = embed "../../test/releases/before_folds/data/"
const reply_before_folds: [u8] = embed "../../test/releases/before_folds/decided.json"

test "a stored part with a crooked fold or a move too far can no longer be accepted" {
  after_upgrade(data_before_folds, paths => {
    (olga, approval) = (log_in("olga"), accepting([(0, 0)], approve_repairs: [0]))
    for path in paths[..2] {
      refusal = olga.post("{path}/decision", approval)
      expect refusal.status() == 409 and refusal.text_at("error") == "rules_changed"
      expect olga.post("{path}/recheck", "").status() == 200
    }

    (crooked, short) = (olga.get(paths[0]), olga.get(paths[1]))
    expect crooked.text_at("drawings.0.parts.0.errors.0.code") == "bend_incomplete"
    refusal =
      olga.post("{paths[0]}/decision", accepting([(0, 0)], approve_repairs: [0], revision: 2))
    expect refusal.status() == 409 and refusal.text_at("error") == "part_rejected"
    expect short.int_at("drawings.0.parts.size") == 0
    expect short.int_at("drawings.0.repairs.rounded") == 1
    expect log_in("ann").get(paths[2]).bytes() == reply_before_folds
  })
}

// What the last release that paired a hole's bends in several ways saved, in a scene under
// `with_server`. Ann sent a frame with two folds side by side, which was rejected, and then two
// with three folds that cross in the window. Ed accepted the last, which she was then shown.
const data_before_pairing = embed "../../test/releases/before_pairing/data/"
const reply_before_pairing: [u8] = embed "../../test/releases/before_pairing/decided.json"

test "a recheck clears stored folds that lie side by side, and rejects those that cross" {
  after_upgrade(data_before_pairing, paths => {
    olga = log_in("olga")
    for path in paths[..2] {
      refusal = olga.post("{path}/decision", accepting([(0, 0)]))
      expect refusal.status() == 409 and refusal.text_at("error") == "rules_changed"
      expect olga.post("{path}/recheck", "").status() == 200
    }

    decision = accepting([(0, 0)], revision: 2)
    expect olga.get(paths[0]).text_at("drawings.0.parts.0.status") == "good"
    expect olga.post("{paths[0]}/decision", decision).json_at("accepted_cut_length") == "8600.000"

    expect olga.get(paths[1]).text_at("drawings.0.parts.0.errors.0.code") == "bends_cross"
    refusal = olga.post("{paths[1]}/decision", decision)
    expect refusal.status() == 409 and refusal.text_at("error") == "part_rejected"
    expect log_in("ann").get(paths[2]).bytes() == reply_before_pairing
  })
}

// What the last release before the code was tidied saved, in a scene under `with_server`. It has
// today's rules. With `trim` on, Ann sent the order of repairs.tests, which she was then shown.
const data_before_tidying = embed "../../test/releases/before_tidying/data/"
const reply_before_tidying: [u8] = embed "../../test/releases/before_tidying/waiting.json"

test "an order from a release with the same rules reads as it did, and needs no recheck" {
  after_upgrade(data_before_tidying, paths => {
    (path, olga) = (paths[0], log_in("olga"))
    expect log_in("ann").get(path).bytes() == reply_before_tidying
    refusal = olga.post("{path}/decision", accepting([(0, 0)]))
    expect refusal.status() == 409 and refusal.text_at("error") == "repairs_not_approved"
    expect olga.post("{path}/decision", accepting([(0, 0)], approve_repairs: [0])).status() == 200
  })
}
