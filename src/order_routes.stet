// The routes for orders.
import error
import json { Json }
import server/http { Created, Reply, Request, Response, SignedIn }
import server/private_rows { Private }
import server/verbs { Verbs }
import ./drawing { Drawing, Name }
import ./order { Order }
import ./state { database }

const max_order_segments = 50_000

pub fn add_routes(edit router: http.Router<Text>) {
  router.with(http.Options { max_body: 16 << 20 }, group => group.write("POST /orders", submit))
}

type Drawings = List<Drawing> where 1 <= it.size <= 500
data NewOrder is Json { reference: Name, drawings: Drawings }
data Receipt is Json { id: Text }

fn submit(caller: SignedIn<Text>, request: Request, new: NewOrder) -> Response {
  if new.drawings.sum(drawing => drawing.segments.size) > max_order_segments {
    fail error.bad_request("an order may have 50,000 segments", code: "too_many_segments")
  }

  database.write(request, caller, (state, tx) => {
    id = tx.new_id()
    order = Order { reference: new.reference, received_at: tx.now, drawings: new.drawings }
    state.orders.insert(id, Private(tx.user_id, order))
    Created(Receipt { id }).respond()
  })
}
