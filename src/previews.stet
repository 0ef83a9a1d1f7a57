// Shows an operator whose levels an incident would change.
import json { Json }
import server/http { Request }
import server/verbs { Verbs }
import ./access { Operator }
import ./actions { Action, Opening }
import ./incidents { Suspects }
import ./levels { Feature, Level }
import ./profiles
import ./record
import ./state { State }
import ./trust { Network }

pub fn add_routes(edit router: http.Router<Text>) {
  router.with(http.Options { slow: :finish }, group => {
    group.with(access.open_to_operator_keys, keyed => keyed.read("POST /previews", preview))
  })
}

data NewPreview is Json { members: Suspects }
data Change { name: Text, level: Level, new_level: Level, loses: List<Feature> }
data Preview is Json { changes: List<Change> }

fn preview(caller: Operator, request: Request, new: NewPreview) -> Preview {
  id = caller.staff.id
  profiles.read_in_turn(id, request, (state, now) => preview_of(state, id, new.members, now))
}

// This does to a copy of the accounts what opening the incident would do to the real ones.
fn preview_of(state: State, operator_id: Str, members: [Text], now: Moment) -> Preview {
  action = Action.incident_opened(Opening { incident: 0, reason: "a preview" })
  access.permit_action(state, operator_id, action, members)
  var after = copy state
  record.apply(edit after, action, members, now)
  Preview { changes: changes_between(state, after, now) }
}

fn changes_between(before: State, after: State, now: Moment) -> List<Change> {
  (earlier, later) = (Network(before, now), Network(after, now))
  var changes = List<Change>()
  for name in before.accounts.all().keys() {
    (level, new_level) = (earlier.level(name), later.level(name))
    if level != new_level {
      changes.push(Change { name, level, new_level, loses: level.features_lost_at(new_level) })
    }
  }

  changes
}
