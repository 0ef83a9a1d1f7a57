// The routes by which operators name founders and suspend members.
import error
import json { Json }
import server/http { Request, Response }
import server/saved_state { Tx }
import server/verbs { Verbs }
import ./access { Operator }
import ./news { AboutMember, News }
import ./notices
import ./standing
import ./state { Account, Reason, State, Suspension, account_id_of, database }

pub fn add_routes(edit router: http.Router<Text>) {
  router.with(access.open_to_operator_keys, group => {
    group.write("PUT /founders/:name", name_founder)
    group.write("DELETE /founders/:name", retire_founder)
    group.write("PUT /suspensions/:name", suspend)
    group.write("DELETE /suspensions/:name", reinstate)
  })
}

// The operator may have been suspended since they were admitted.
fn account_to_manage(state: State, tx: Tx, name: Str) -> Account {
  access.permit_managing(state, tx.user_id)
  error.found(state.accounts.get(name))
}

// Tells the member, and those whom they vouch for.
fn announce(edit state: State, edit tx: Tx, name: Str, news: News) {
  notices.send(edit state, edit tx, name, news)
  for member in standing.vouched_by(state, name, tx.now) {
    notices.send(edit state, edit tx, member, news)
  }
}

fn name_founder(caller: Operator, request: Request, name: Str) -> Response {
  database.write(request, caller.staff, (state, tx) => {
    account = account_to_manage(state, tx, name)
    state.accounts.put(name, Account { ..account, is_founder: true })
    http.empty(204)
  })
}

fn retire_founder(caller: Operator, request: Request, name: Str) -> Response {
  database.write(request, caller.staff, (state, tx) => {
    account = account_to_manage(state, tx, name)
    if account.is_founder {
      state.accounts.put(name, Account { ..account, is_founder: false })
      about = AboutMember { member: name }
      state.unreviewed_losses.insert(tx.new_id(), :founder_retired(about))
      announce(edit state, edit tx, name, :founder_retired(about))
    }

    http.empty(204)
  })
}

data NewSuspension is Json { reason: Reason }

// The member's vouches are kept, and count again if they're reinstated in time.
fn suspend(caller: Operator, request: Request, name: Str, new: NewSuspension) -> Response {
  database.write(request, caller.staff, (state, tx) => {
    account = account_to_manage(state, tx, name)

    // This always leaves an operator who can undo it.
    if account.id == account_id_of(tx.user_id) {
      fail error.conflict("You can't suspend yourself.", code: "own_account")
    }

    suspension = Suspension { reason: new.reason, since: account.suspension?.since else tx.now }
    state.accounts.put(name, Account { ..account, suspension })
    if account.suspension is none {
      about = AboutMember { member: name }
      state.unreviewed_losses.insert(tx.new_id(), :member_suspended(about))
      announce(edit state, edit tx, name, :member_suspended(about))
    }

    http.empty(204)
  })
}

fn reinstate(caller: Operator, request: Request, name: Str) -> Response {
  database.write(request, caller.staff, (state, tx) => {
    account = account_to_manage(state, tx, name)
    if account.suspension is not none {
      state.accounts.put(name, Account { ..account, suspension: none })
      announce(edit state, edit tx, name, :member_reinstated(AboutMember { member: name }))
    }

    http.empty(204)
  })
}
