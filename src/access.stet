// Who may do what. Handlers don't test the caller themselves.
import server/http
import ./state { State }

// Who is asking.
pub check Viewer { pub readonly name: Text }

pub fn viewer_for(state: State, caller: http.SignedIn<Text>) -> Viewer {
  Viewer { name: name_of(state, caller.id) }
}

fn name_of(state: State, id: Str) -> Text {
  (name, _) = state.accounts.find(it => it.id, id) else panic("signing up saves an account")
  name
}
