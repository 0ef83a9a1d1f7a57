// The routes that show members.
import json { Json }
import server/http { Request, SignedIn }
import server/verbs { Verbs }
import ./access
import ./state { database }

pub fn add_routes(edit router: http.Router<Text>) { router.read("GET /me", show_own) }

data Profile is Json { name: Text }

fn show_own(caller: SignedIn<Text>, request: Request) -> Profile {
  database.read(request, state => Profile { name: access.viewer_for(state, caller).name })
}
