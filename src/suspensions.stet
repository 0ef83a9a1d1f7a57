// How a suspension is shown.
import json { Json }
import ./state { Reason, State, Suspension }

// The member sees this, so it names no incident and nobody else.
pub data SuspensionView { reason: Reason, since: Moment }
pub SuspensionView is Json

pub fn view(state: State, suspension: Suspension) -> SuspensionView {
  Suspension { since, holds } = suspension
  reason = match holds[holds.size - 1] {
    :single(given) => given
    :incident(id) => state.incident(id).reason
  }

  SuspensionView { reason, since }
}
