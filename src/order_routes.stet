// The routes for orders.
import error
import json { Json }
import server/http { Created, Reply, Request, Response, SignedIn }
import server/saved_state { Tx }
import server/verbs { Verbs }
import ./access { Estimator }
import ./drawing { Name }
import ./new_drawing { NewDrawing }
import ./order { Checked, Decision, Order, PartId, Refusal, Status }
import ./shop { Shop }
import ./state { State, database, list_key }
import ./views { OrderView, SummaryView, decision_view, order_view, summary_view }

const max_order_segments = 50_000

pub fn add_routes(edit router: http.Router<Text>) {
  router.with(http.Options { max_body: 16 << 20, cpu: 60s, time_limit: 120s }, group => {
    group.write("POST /orders", submit)
    group.write("POST /orders/:id/recheck", recheck)
  })

  router.read("GET /orders", list)
  router.read("GET /orders/:id", show)
  router.write("DELETE /orders/:id", withdraw)
  router.with(
    http.Options { max_body: 1 << 20 },
    group => group.write("POST /orders/:id/decision", decide),
  )
}

type Drawings = List<NewDrawing> where 1 <= it.size <= 500
data NewOrder is Json { reference: Name, drawings: Drawings }

fn submit(caller: SignedIn<Text>, request: Request, new: NewOrder) -> Response {
  if new.drawings.sum(drawing => drawing.segments.size) > max_order_segments {
    fail error.bad_request("an order may have 50,000 segments", code: "too_many_segments")
  }

  // This can take seconds, so it's done before the change, which other writers wait for.
  shop = current_shop(database.state())
  drawings = request.compute(() => new.drawings.map(drawing => Checked(drawing.to_drawing(), shop)))

  database.write(request, caller, (state, tx) => {
    id = tx.new_id()
    customer = caller_name(tx)
    order = Order(new.reference, customer, tx.now, drawings) catch refusal {
      fail to_error(refusal)
    }

    response = Created(summary_view(id, order.summary())).respond()
    state.add_order(id, tx.user_id, order)
    response
  })
}

fn current_shop(state: State) -> Shop {
  state.shop else fail error.conflict("the shop hasn't set its limits yet", code: "shop_not_set_up")
}

type PageSize = Int where 1 <= it <= 200
data Wanted is http.Query { status: Status? = none, from: Text = "", limit: PageSize = 50 }

data OrderList { orders: List<SummaryView>, next: Text? }
OrderList is Json { writes_null = true }

// Ids increase, so this is oldest first.
fn list(caller: SignedIn<Text>, request: Request, wanted: Wanted) -> OrderList {
  database.read(request, state => {
    rows = state.summaries.all_with_key(
      it => it.lists,
      list_key(access.listed_customer(caller), wanted.status),
    )
    page = rows.page(
      wanted.from,
      wanted.limit,
      (id, stored) => summary_view(id, try access.read_row(caller, stored)),
    )
    OrderList { orders: page.items, next: page.next }
  })
}

fn show(caller: SignedIn<Text>, request: Request, id: Str) -> OrderView {
  database.read(request, state => order_view(id, find(state, caller, id).1))
}

fn withdraw(caller: SignedIn<Text>, request: Request, id: Str) -> Response {
  database.write(request, caller, (state, tx) => {
    (owner, order) = find(state, caller, id)
    access.permit_withdrawal(tx, owner)
    if order.status() == :decided { fail to_error(:already_decided) }
    state.remove_order(id)
    http.empty(204)
  })
}

type Note = Text where it.size <= 4_000
data PartChoice { drawing: Size, part: Size }

data NewDecision is Json {
  revision: Int,
  approve_repairs: List<Size>,
  accept: List<PartChoice>,
  note: Note? = none,
}

fn decide(estimator: Estimator, request: Request, id: Str, new: NewDecision) -> Response {
  database.write(request, estimator.caller, (state, tx) => {
    access.confirm_role(tx, access.estimator_role)
    decision = Decision {
      estimator: caller_name(tx),
      decided_at: tx.now,
      approved_drawings: Set.of(new.approve_repairs),
      accepted: Set.of(new.accept.map(choice => PartId {
        drawing: choice.drawing,
        part: choice.part,
      })),
      note: new.note,
    }

    (owner, found) = find(state, estimator.caller, id)
    var order = take found
    shop = current_shop(state)
    order.decide(new.revision, decision, shop) catch refusal { fail to_error(refusal) }
    response = http.json_of(200, decision_view(order))
    state.save_order(id, owner, order)
    response
  })
}

fn recheck(estimator: Estimator, request: Request, id: Str) -> Response {
  (_, seen) = database.read(request, state => find(state, estimator.caller, id))
  shop = current_shop(database.state())
  order = request.compute(() => seen.rechecked(shop) catch refusal { fail to_error(refusal) })

  database.write(request, estimator.caller, (state, tx) => {
    access.confirm_role(tx, access.estimator_role)
    (owner, current) = find(state, estimator.caller, id)
    current.confirm_unchanged(seen.revision) catch refusal { fail to_error(refusal) }
    if not order.is_revision_of(current) { panic("an order changed within one revision") }
    state.save_order(id, owner, order)
    http.json_of(200, summary_view(id, order.summary()))
  })
}

fn to_error(refusal: Refusal) -> error.Error {
  match refusal {
    :already_decided => error.conflict("the order has been decided", code: "already_decided")
    :revision_changed =>
      error.conflict("the order has been checked again", code: "revision_changed")
    :no_such_drawing(drawing) =>
      error.bad_request("there's no drawing {drawing}", code: "no_such_drawing")
    :no_such_part(id) =>
      error.bad_request("drawing {id.drawing} has no part {id.part}", code: "no_such_part")
    :part_rejected(id) =>
      error.conflict("part {id.part} of drawing {id.drawing} has errors", code: "part_rejected")
    :repairs_not_approved(drawing) =>
      error.conflict("drawing {drawing} has repairs to approve", code: "repairs_not_approved")
    :limits_changed(drawing) => error.conflict(
      "drawing {drawing} needs a recheck under the new limits",
      code: "limits_changed",
    )
    :rules_changed(drawing) => error.conflict(
      "drawing {drawing} needs a recheck under this release's rules",
      code: "rules_changed",
    )
    :rounding_beyond_tolerance(drawing) => error.bad_request(
      "drawing {drawing} needs rounding, which a tolerance of 0 doesn't allow",
      code: "rounding_beyond_tolerance",
    )
  }
}

fn caller_name(tx: Tx) -> Text { error.found(tx.members.get(tx.user_id)).name }

// Returns the customer's id and the order. Someone else's order gets 404, as if it didn't exist.
pub fn find(state: State, caller: SignedIn<Text>, id: Str) -> (Text, Order) {
  stored = error.found(state.orders.get(id))
  (stored.owner, error.found(access.read_row(caller, stored)))
}
