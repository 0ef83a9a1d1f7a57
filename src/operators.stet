// The routes by which operators name founders.
import error
import server/http { Request, Response, Staff }
import server/verbs { Verbs }
import ./state { Account, database }

pub fn add_routes(edit router: http.Router<Text>) {
  router.write("PUT /founders/:name", name_founder)
  router.write("DELETE /founders/:name", retire_founder)
}

fn name_founder(caller: Staff<Text>, request: Request, name: Str) -> Response {
  database.write(request, caller, (state, _) => {
    account = error.found(state.accounts.get(name))
    state.accounts.put(name, Account { ..account, is_founder: true })
    http.empty(204)
  })
}

fn retire_founder(caller: Staff<Text>, request: Request, name: Str) -> Response {
  database.write(request, caller, (state, _) => {
    account = error.found(state.accounts.get(name))
    state.accounts.put(name, Account { ..account, is_founder: false })
    http.empty(204)
  })
}
