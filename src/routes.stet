// The server's routes.
import calls
import error
import json
import server/auth
import server/backend
import server/http
import ./account
import ./account_mail
import ./announcements
import ./budgets
import ./closing
import ./divisions
import ./people
import ./reset
import ./roles { Role }
import ./state { database }
import ./treasury
import ./turnout

// To keep one user from filling the server, add `calls_per_tenant` (`stet doc OVERLOAD`).
pub fn config() -> http.Config {
  http.Config {
    logged_params: ["id"],  // The log shows each mutation's id, so it mustn't be a secret.
  }
}

// A file's add_routes serves its queries and mutations.
pub fn add(edit router: backend.Router) {
  account.add_routes(edit router)
  budgets.add_routes(edit router)
  closing.add_routes(edit router)
  divisions.add_routes(edit router)
  people.add_routes(edit router)
  reset.add_routes(edit router)
  treasury.add_routes(edit router)
  turnout.add_routes(edit router)
  backend.add_sign_out(edit router, database)
  router.background(() => account_mail.send_codes(database))
  router.background(() => account_mail.send_links(database))
  router.background(() => closing.close_at_deadlines())
  router.background(() => announcements.send_queued())
}

// Says who sent each request. It also stops a newcomer short of the mutations that take `edit db`,
// since the server keeps a key for each call of one, even if it's refused. `Staff` does that for
// those that aren't in divisions.stet.
pub fn identify(request: backend.Credentials) -> backend.Identity {
  identity = backend.identify(request, database.members())
  if identity is :known(caller)
      and caller.role < Role.member.rank()
      and request.without_body().path.starts_with("/_calls/divisions/") {
    return auth.bad_with_reason("waiting")
  }

  identity
}

// Without this, a newcomer whom `identify` stops would be told that they're signed out.
pub fn error_response(request: backend.Request, failure: error.Error) -> http.Response {
  if failure.cause is not :sign_in_refused("waiting") {
    return backend.error_response(request, failure)
  }

  calls.CallError { kind, message, code, .. } = roles.not_let_in()
  http.json(403, json.encode(calls.RefusalBody { kind: kind.name, message, code }))
}
