// Giving, renewing and withdrawing vouches.
import error
import json { Json }
import server/http { Request, Response, SignedIn }
import server/verbs { Verbs }
import ./access
import ./state { Vouch, database, vouch_lifetime }

pub fn add_routes(edit router: http.Router<Text>) {
  router.write("PUT /vouches/:name", give)
  router.write("DELETE /vouches/:name", withdraw)
}

data VouchView is Json { sponsor: Text, member: Text, expires_at: Moment }

// Vouching again renews the vouch.
fn give(caller: SignedIn<Text>, request: Request, name: Str) -> Response {
  database.write(request, caller, (state, tx) => {
    sponsor = access.writer_for(state, tx)
    sponsor.permit_acting()
    _ = error.found(state.accounts.get(name))
    if sponsor.name == name {
      fail error.conflict("You can't vouch for yourself.", code: "own_account")
    }

    vouch = Vouch { expires_at: tx.now + vouch_lifetime }
    state.vouches.put((sponsor.name, name), vouch)
    http.json_of(200, VouchView {
      sponsor: sponsor.name,
      member: name,
      expires_at: vouch.expires_at,
    })
  })
}

fn withdraw(caller: SignedIn<Text>, request: Request, name: Str) -> Response {
  database.write(request, caller, (state, tx) => {
    tx.allow_when_full()
    sponsor = access.writer_for(state, tx).name
    _ = error.found(state.vouches.get((sponsor, name)))
    state.vouches.remove((sponsor, name))
    http.empty(204)
  })
}
