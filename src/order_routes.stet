// The routes for orders.
import error
import json { Json }
import server/http { Created, Reply, Request, Response, SignedIn }
import server/private_rows { Private }
import server/verbs { Verbs }
import ./access
import ./drawing { Drawing, Name }
import ./order { Checked, Order }
import ./shop { Shop }
import ./state { State, database }
import ./views { OrderView, order_view }

const max_order_segments = 50_000

pub fn add_routes(edit router: http.Router<Text>) {
  router.with(http.Options { max_body: 16 << 20, cpu: 60s, time_limit: 120s }, group => {
    group.write("POST /orders", submit)
  })

  router.read("GET /orders/:id", show)
}

type Drawings = List<Drawing> where 1 <= it.size <= 500
data NewOrder is Json { reference: Name, drawings: Drawings }
data Receipt is Json { id: Text }

fn submit(caller: SignedIn<Text>, request: Request, new: NewOrder) -> Response {
  if new.drawings.sum(drawing => drawing.segments.size) > max_order_segments {
    fail error.bad_request("an order may have 50,000 segments", code: "too_many_segments")
  }

  // This can take seconds, so it's done before the change, which other writers wait for.
  shop = current_shop(database.state())
  drawings = request.compute(() => new.drawings.map(drawing => Checked(drawing, shop)))

  database.write(request, caller, (state, tx) => {
    id = tx.new_id()
    customer = error.found(tx.members.get(tx.user_id)).name
    order = Order { reference: new.reference, customer, received_at: tx.now, drawings }
    state.orders.insert(id, Private(tx.user_id, order))
    Created(Receipt { id }).respond()
  })
}

fn current_shop(state: State) -> Shop {
  state.shop else fail error.conflict("the shop hasn't set its limits yet", code: "shop_not_set_up")
}

fn show(caller: SignedIn<Text>, request: Request, id: Str) -> OrderView {
  database.read(request, state => order_view(id, find(state, caller, id)))
}

// Someone else's order gets 404, as if it didn't exist.
fn find(state: State, caller: SignedIn<Text>, id: Str) -> Order {
  stored = error.found(state.orders.get(id))
  error.found(access.read_row(caller, stored))
}
