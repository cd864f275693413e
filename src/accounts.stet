// Signing up, logging in and out, and appointing estimators.
import error
import server/http { Anyone, NoLimit, Request, Response, SignedIn }
import server/members
import server/verbs { Verbs }
import ./access { Owner }
import ./state { database }

pub fn add_routes(edit router: http.Router<Text>) {
  router.write("POST /logout", log_out)
  router.write("PUT /estimators/:name", appoint)
  router.write("DELETE /estimators/:name", dismiss)

  // These hash a password, so they get a longer time limit.
  router.with(members.slow, group => {
    group.write("POST /join", join)
    group.write("POST /login", log_in)
  })
}

// server/members limits these two itself.
fn join(_: Anyone<NoLimit>, request: Request) -> Response {
  members.sign_up_by_name(request, database)
}

fn log_in(_: Anyone<NoLimit>, request: Request) -> Response {
  members.log_in_by_name(request, database)
}

fn log_out(caller: SignedIn<Text>, request: Request) -> Response {
  members.log_out(request, caller, database)
}

fn appoint(owner: Owner, request: Request, name: Str) -> Response {
  set_role(owner, request, name, access.estimator_role)
}

fn dismiss(owner: Owner, request: Request, name: Str) -> Response {
  set_role(owner, request, name, access.customer_role)
}

fn set_role(owner: Owner, request: Request, name: Str, role: Int) -> Response {
  // A stranger can sign up with anyone's address, so such an account stays a customer.
  if is_address(name) {
    fail error.bad_request(
      "an estimator needs a name that isn't an email address",
      code: "name_is_address",
    )
  }

  database.write(request, owner.caller, (_, tx) => {
    member = error.found(tx.members.by_name(name))
    if member.role >= access.owner_role { fail error.forbidden("an owner's role can't be changed") }
    members.set_role(edit tx, member.id, role, members.allowed_by_app(), database)
    tx.withhold_stored_responses(member.id)
    http.empty(204)
  })
}

// These are the names that server/members leaves unconfirmed, and that `by_name` doesn't find.
fn is_address(name: Str) -> Bool { name.find('@') is some(at) and at > 0 }
