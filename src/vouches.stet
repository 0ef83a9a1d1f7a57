// Giving, renewing and withdrawing vouches.
import error
import server/http { Request, Response, SignedIn }
import server/rules
import server/verbs { Verbs }
import ./access
import ./news { AboutVouch }
import ./notices
import ./state { Vouch, database, vouch_lifetime }
import ./vouch_lists

pub fn add_routes(edit router: http.Router<Text>) {
  router.write("PUT /vouches/:name", give)
  router.write("DELETE /vouches/:name", withdraw)
}

// A reply that's kept under an idempotency key takes memory for a day, and anyone may send these.
fn ignoring_idempotency_key(caller: SignedIn<Text>) -> rules.Actor<Text> {
  rules.caller(caller).ignore_idempotency_key()
}

// Vouching again renews the vouch.
fn give(caller: SignedIn<Text>, request: Request, name: Str) -> Response {
  database.write(request, ignoring_idempotency_key(caller), (state, tx) => {
    sponsor = access.writer_for(state, tx)
    sponsor.permit_acting()
    _ = error.found(state.accounts.get(name))
    if sponsor.name == name {
      fail error.conflict("You can't vouch for yourself.", code: "own_account")
    }

    vouch = Vouch { expires_at: tx.now + vouch_lifetime }
    state.vouches.put((sponsor.name, name), vouch)
    http.json_of(200, vouch_lists.view(state, sponsor, :given, (sponsor.name, name), vouch))
  })
}

fn withdraw(caller: SignedIn<Text>, request: Request, name: Str) -> Response {
  database.write(request, ignoring_idempotency_key(caller), (state, tx) => {
    tx.allow_when_full()
    sponsor = access.writer_for(state, tx).name
    _ = error.found(state.vouches.get((sponsor, name)))
    state.vouches.remove((sponsor, name))
    about = AboutVouch { sponsor, member: name }
    state.unreviewed_losses.insert(tx.new_id(), :vouch_withdrawn(about))
    notices.send(edit state, edit tx, name, :vouch_withdrawn(about))
    http.empty(204)
  })
}
