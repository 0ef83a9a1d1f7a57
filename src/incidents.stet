// The routes by which operators suspend several members at once, and undo that.
import error
import json { Json }
import system { no_limit }
import server/http { Request, Response }
import server/jobs
import server/saved_state { Tx }
import server/verbs { Verbs }
import ./access { Operator }
import ./actions { Action, Closing, Opening }
import ./community
import ./paging { Page, Wanted }
import ./record
import ./state { Hold, Incident, Reason, State, database }

pub fn add_routes(edit router: http.Router<Text>) {
  router.with(access.open_to_operator_keys, group => {
    group.write("POST /incidents", post)
    group.write("DELETE /incidents/:id", delete)
    group.read("GET /incidents", list)
    group.read("GET /incidents/:id", show)
  })

  router.background(
    () => jobs.when_due(database, state => state.incidents.times(it => it.due), close_on_time)
  )
}

pub type Suspects = List<Text>
  where 1 <= it.size <= 200 and Set.of(it).size == it.size, "must be 1 to 200 different names"

data NewIncident is Json { members: Suspects, reason: Reason, until: Moment? }

// Returns the incident's id.
fn open(edit state: State, edit tx: Tx, new: NewIncident) -> Int {
  claim if succeeds { community.has_suspended(old state, state, new.members) }
  claim if succeeds {
    state.incidents.differs_only_at(old state.incidents, result)
      and state.incidents.row(result) is some(incident)
      and every name in incident.members { community.is_held_by(state, name, :incident(result)) }
  }

  NewIncident { members: names, reason, until } = new
  if until is some(time) and time <= tx.now {
    fail error.bad_request("`until` has to be in the future.")
  }

  (id, members) = (state.incidents.size() + 1, names.sorted())
  action = Action.incident_opened(Opening { incident: id, reason })
  access.permit_action(state, tx.user_id, action, members)
  operator = state.name_of(tx.user_id) else panic("an operator has an account")
  state.incidents.insert(id, Incident { operator, opened_at: tx.now, reason, until, members })
  record.carry_out(edit state, edit tx, action, members)
  id
}

fn close(edit state: State, edit tx: Tx, id: Int) {
  claim every name: Text {
    every hold: Hold {
      if hold != :incident(id) and community.is_held_by(old state, name, hold) {
        community.is_suspended(state, name)
      }
    }
  }

  members = state.incident(id).members
  record.carry_out(edit state, edit tx, :incident_closed(Closing { incident: id }), members)
}

// If the clock has just been set back, this fails and is tried again.
fn close_on_time(edit state: State, edit tx: Tx, id: Int) {
  incident = state.incident(id)
  if not incident.is_due(tx.now) { fail error.unavailable() }
  tx.allow_when_full()
  state.incidents.put(id, Incident { ..incident, has_timer_run: true })
  close(edit state, edit tx, id)
}

fn post(caller: Operator, request: Request, new: NewIncident) -> Response {
  database.write(request, caller.staff, (state, tx) => {
    id = open(edit state, edit tx, new)
    http.json_of(201, view(state, id, state.incident(id)))
  })
}

fn delete(caller: Operator, request: Request, id: Int) -> Response {
  database.write(request, caller.staff, (state, tx) => {
    access.permit_managing(state, tx.user_id)
    _ = error.found(state.incidents.get(id))
    close(edit state, edit tx, id)
    http.empty(204)
  })
}

data IncidentView is Json {
  id: Int,
  operator: Text,
  opened_at: Moment,
  reason: Reason,
  until: Moment?,
  members: List<Text>,
  holds: List<Text>,
}

fn view(state: State, id: Int, incident: Incident) -> IncidentView {
  Incident { operator, opened_at, reason, until, members, has_timer_run: _ } = incident
  holds = members.filter(name => state.account(name).holds().has(:incident(id)))
  IncidentView { id, operator, opened_at, reason, until, members, holds }
}

// Newest first.
fn list(_: Operator, request: Request, wanted: Wanted) -> Page<IncidentView> {
  database.read(request, state => {
    rows = state.incidents.all().reversed()
    Page(rows.page(wanted.from, wanted.limit, max_bytes: no_limit, (id, incident) => {
      view(state, id, incident)
    }))
  })
}

fn show(_: Operator, request: Request, id: Int) -> IncidentView {
  database.read(request, state => view(state, id, error.found(state.incidents.get(id))))
}
