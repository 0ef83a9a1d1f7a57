// Finds everyone whose support has weakened, however far downstream of a loss they are, and tells
// them. That means going through the whole network, so it's a job of its own. If it were part of
// the change that caused it, a large or tangled network could make a suspension fail.
import cores
import error
import tasks
import server/http
import server/jobs { Queue }
import server/rules
import server/saved_state { Tx }
import ./levels
import ./news { AboutVouch, Loss, Weakening }
import ./notices
import ./standing { Standings }
import ./state { Reviews, State, Summary, database }

const batch_size = 1_000

// A member at the end of a long line depends on everyone in it, and a notice names the nearest.
const max_named_bottlenecks = 20

pub fn add_job(edit router: http.Router<Text>) {
  router.background(() => {
    options = jobs.Options {
      give_up: :not_ever,
      try_timeout: 1h,
      limits: tasks.Limits { cpu: :total(1h) },
    }

    Reviews {}.run(database, :exact, _ => review(), finish, options)
  })
}

// Returns the revision that it reviewed. A member's notice and their new summary are saved
// together, so a review that's cut off and run again tells nobody twice.
fn review() -> Int {
  (snapshot, now) = (database.state(), Clock.now())
  findings = cores.compute(() => find_changes(snapshot, now)) else fail error.unavailable()
  for batch in findings.chunks(batch_size) {
    database.change(rules.no_caller(), (state, tx) => {
      for finding in batch { save(edit state, edit tx, finding) }
    })
  }

  loss_ids = snapshot.unreviewed_losses.all().keys()
  for batch in loss_ids.chunks(batch_size) {
    database.change(rules.no_caller(), (state, _) => {
      for id in batch { state.unreviewed_losses.remove(id) }
    })
  }

  snapshot.revision
}

fn finish(edit state: State, edit tx: Tx, _job: Text, reviewed: Int) {
  if state.revision != reviewed { Reviews {}.add(edit tx, "", "") }
}

// `summary` is none for a member who no longer has any support.
data Finding { name: Text, summary: Summary?, weakening: Weakening? }

fn save(edit state: State, edit tx: Tx, finding: Finding) {
  match finding.summary {
    some(summary) => state.summaries.put(finding.name, summary)
    none => state.summaries.remove(finding.name)
  }

  if finding.weakening is some(weakening) {
    notices.send(edit state, edit tx, finding.name, :support_weakened(weakening))
  }
}

fn find_changes(state: State, now: Moment) -> List<Finding> {
  (standings, causes) = (standing.at(state, now), nearest_losses(state, now))
  names = Set.of(state.summaries.all().keys() + standings.network.names)
  names.filter_map(name => {
    (earlier, summary) = (state.summaries.get(name), summarize(standings, name))
    if earlier == summary { return none }

    weakening = if earlier is some(previous) and has_weakened(previous, summary) {
      some(Weakening {
        previous_level: previous.level,
        level: summary.level,
        narrows_to: summary.narrows_to,
        nearest_loss: causes.get(name),
      })
    } else {
      none
    }

    has_support = not summary.level.is_below(:vouched)
    Finding { name, summary: if has_support { summary } else { none }, weakening }
  })
}

fn summarize(standings: Standings, name: Str) -> Summary {
  bottlenecks = standings.network.bottlenecks(name)
  Summary {
    level: standings.level(name),
    narrows_to: bottlenecks.first_items(max_named_bottlenecks),
    bottleneck_count: bottlenecks.size,
  }
}

fn has_weakened(before: Summary, after: Summary) -> Bool {
  // A suspended member has already been told of that.
  if after.level is :suspended { return false }

  names_all = before.narrows_to.size == before.bottleneck_count
  after.level.is_below(before.level)
    or after.bottleneck_count > before.bottleneck_count
    or (names_all and after.narrows_to.any(person => not before.narrows_to.has(person)))
}

// For each member who had support, the recent loss that is the fewest vouches upstream of them.
fn nearest_losses(state: State, now: Moment) -> Map<Text, Loss> {
  var nearest = Map<Text, Loss>(), queue = Deque<(Text, Loss)>()
  for loss in recent_losses(state, now) {
    (giver, receiver) = loss.ends()
    if state.summaries.has(giver) and not nearest.has(receiver) {
      nearest[receiver] = loss
      queue.push_back((receiver, loss))
    }
  }

  while queue.pop_front() is some((sponsor, loss)) {
    for member in standing.vouched_by(state, sponsor, now) {
      if not nearest.has(member) and state.summaries.has(member) {
        nearest[member] = loss
        queue.push_back((member, loss))
      }
    }
  }

  nearest
}

// This includes the vouches that have expired but that their job hasn't removed yet.
fn recent_losses(state: State, now: Moment) -> List<Loss> {
  var losses = state.unreviewed_losses.all().values()
  for row in state.vouches.all_by(it => it.due.index).through(now) {
    (sponsor, member) = row.key()
    if not row.value().is_live(now) { losses.push(:vouch_expired(AboutVouch { sponsor, member })) }
  }

  losses
}
