// The routes for the shop's limits.
import error
import server/http { Request, Response, SignedIn }
import server/verbs { Verbs }
import ./access { Owner }
import ./shop { Shop }
import ./state { database }

pub fn add_routes(edit router: http.Router<Text>) {
  router.read("GET /shop", show)

  // allow(mass-assignment): the owner sets every field.
  router.write("PUT /shop", set)
}

// Customers may see the limits, so that they can draw to them.
fn show(_: SignedIn<Text>) -> Shop { error.found(database.state().shop) }

fn set(owner: Owner, request: Request, shop: Shop) -> Response {
  database.write(request, owner.caller, (state, tx) => {
    access.confirm_role(tx, access.owner_role)
    state.shop = shop
    http.json_of(200, shop)
  })
}
