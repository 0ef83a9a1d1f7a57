// The routes by which operators name founders and suspend members.
import json { Json }
import server/http { Request, Response }
import server/verbs { Verbs }
import ./access { Operator }
import ./actions { Action, Grounds }
import ./record
import ./state { Reason, database }

pub fn add_routes(edit router: http.Router<Text>) {
  router.with(access.open_to_operator_keys, group => {
    group.write("PUT /founders/:name", name_founder)
    group.write("DELETE /founders/:name", retire_founder)
    group.write("PUT /suspensions/:name", suspend)
    group.write("DELETE /suspensions/:name", reinstate)
  })
}

fn act_on(caller: Operator, request: Request, name: Text, action: Action) -> Response {
  database.write(request, caller.staff, (state, tx) => {
    access.permit_action(state, tx.user_id, action, [name])
    record.carry_out(edit state, edit tx, action, [name])
    http.empty(204)
  })
}

fn name_founder(caller: Operator, request: Request, name: Str) -> Response {
  act_on(caller, request, name, :founder_named)
}

fn retire_founder(caller: Operator, request: Request, name: Str) -> Response {
  act_on(caller, request, name, :founder_retired)
}

data NewSuspension is Json { reason: Reason }

// The member's vouches are kept, and count again if they're reinstated in time.
fn suspend(caller: Operator, request: Request, name: Str, new: NewSuspension) -> Response {
  act_on(caller, request, name, :suspended(Grounds { reason: new.reason }))
}

fn reinstate(caller: Operator, request: Request, name: Str) -> Response {
  act_on(caller, request, name, :reinstated)
}
