// Shows an operator whose levels an incident would change.
import json { Json }
import server/http { Request }
import server/verbs { Verbs }
import ./access { Operator }
import ./actions { Action, Opening }
import ./community
import ./incidents { Suspects }
import ./levels { Feature, Level }
import ./profiles
import ./record
import ./state { State }
import ./trust { Network }

pub fn add_routes(edit router: http.Router<Text>) {
  router.with(http.Options { slow: :finish }, group => {
    group.with(access.open_to_operator_keys, keyed => keyed.read("POST /previews", preview))
  })
}

data NewPreview is Json { members: Suspects }
data Change { name: Text, level: Level, new_level: Level, loses: List<Feature> }
data Preview is Json { changes: List<Change> }

fn preview(caller: Operator, request: Request, new: NewPreview) -> Preview {
  claim if succeeds {
    any preview_of(_, _, members, moment) returned reply {
      reply == result and members == new.members and Clock.now returned moment
    }
  }

  id = caller.staff.id
  profiles.read_in_turn(id, request, (state, now) => preview_of(state, id, new.members, now))
}

spec fn Change.is_true(self, before: State, after: State, now: Moment) -> Bool {
  @level == community.level(before, now, @name)
    and @new_level == community.level(after, now, @name)
    and @level != @new_level
    and every feature: Feature {
      @loses.has(feature)
        == (@level.features().has(feature) and not @new_level.features().has(feature))
    }
}

spec fn are_the_changes(changes: [Change], before: State, after: State, now: Moment) -> Bool {
  (every change in changes { change.is_true(before, after, now) }) and every name: Text {
    before.accounts.row(name) is none
      or community.level(before, now, name) == community.level(after, now, name)
      or any change in changes { change.name == name }
  }
}

// This does to a copy of the accounts what opening the incident would do to the real ones.
fn preview_of(state: State, operator_id: Str, members: [Text], now: Moment) -> Preview {
  // `incidents.open` claims to leave such a state.
  claim if succeeds {
    every opened: State {
      if community.has_suspended(state, opened, members) {
        are_the_changes(result.changes, state, opened, now)
      }
    }
  }

  action = Action.incident_opened(Opening { incident: 0, reason: "a preview" })
  access.permit_action(state, operator_id, action, members)
  var after = copy state

  // allow(lost-edit): a preview saves nothing
  record.apply(edit after, action, members, now)
  changes = changes_between(state, after, now)
  prove every opened: State {
    if community.has_suspended(state, opened, members) {
      are_the_changes(changes, state, opened, now)
    }
  } by {
    community.suspending_settles_levels(state, after, opened, members, now)
  }

  Preview { changes }
}

fn changes_between(before: State, after: State, now: Moment) -> List<Change> {
  claim are_the_changes(result, before, after, now)

  (earlier, later) = (Network(before, now), Network(after, now))
  var changes = List<Change>()
  names = before.accounts.all().keys()
  for done, name in names {
    invariant every change in changes { change.is_true(before, after, now) }
    invariant every at in 0..done {
      community.level(before, now, names[at]) == community.level(after, now, names[at])
        or any change in changes { change.name == names[at] }
    }

    (level, new_level) = (earlier.level(name), later.level(name))
    if level != new_level {
      changes.push(Change { name, level, new_level, loses: level.features_lost_at(new_level) })
    }
  }

  changes
}
