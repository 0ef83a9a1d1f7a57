// Finds everyone whose support has weakened, however far downstream of a loss they are, and tells
// them. That means going through the whole network, so it's a job of its own. If it were part of
// the change that caused it, a large or tangled network could make a suspension fail.
import cores
import error
import graph
import tasks
import server/http
import server/jobs { Queue }
import server/rules
import server/saved_state { Tx }
import ./announcements
import ./community
import ./history
import ./levels
import ./news { AboutVouch, Loss, Weakening }
import ./notices
import ./standing
import ./state { Account, Reviews, State, Summary, database }
import ./trust { Network }

// How many of a review's steps one change saves. Other writers wait while it does.
pub const usual_batch_size = 1_000

// A member at the end of a long line depends on everyone in it, and a notice names the nearest.
const max_named_bottlenecks = 20

pub fn add_job(edit router: http.Router<Text>, batch_size: Int) {
  router.background(() => {
    options = jobs.Options {
      give_up: :not_ever,
      try_timeout: 1h,
      limits: tasks.Limits { cpu: :total(1h) },
    }

    Reviews {}.run(database, :exact, _ => review(batch_size), finish, options)
  })
}

// Returns the revision that it reviewed.
fn review(batch_size: Int) -> Int {
  (snapshot, now) = (state_once_announced(), Clock.now())
  steps = cores.compute(() => plan(snapshot, now)) else fail error.unavailable()
  for batch in steps.chunks(batch_size) {
    database.change(rules.no_caller(), (state, tx) => {
      for step in batch { save(edit state, edit tx, step) }
    })
  }

  snapshot.revision
}

// Members hear of a suspension before they hear what it has cost them.
fn state_once_announced() -> Frozen<State> {
  loop {
    snapshot = database.state()
    if snapshot.unsent_announcements.size() == 0 { return snapshot }
    database.change(
      rules.no_caller(),
      (state, tx) => announcements.send_next_batch(edit state, edit tx),
    )
  }
}

fn finish(edit state: State, edit tx: Tx, _job: Text, reviewed: Int) {
  if state.revision != reviewed { Reviews {}.add(edit tx, "", "") }
}

// A member's notice and their new summary are saved together, so a review that's cut off and run
// again tells nobody twice.
data Finding { name: Text, summary: Summary, weakening: Weakening? }

type Step =
  | report(Finding)
  | note_past_support(name: Text)
  | forget_loss(id: Text)
  | forget_summary(name: Text)
  | set_aside(name: Text)
  | mark_reviewed(fingerprint: [u8; 32]?)

// Many changes leave the network as it was, such as a renewal or a stranger's vouch. Anyone can
// make those, so they mustn't cost a search for each member's chains.
fn plan(state: State, now: Moment) -> List<Step> {
  network = Network(state, now)
  fingerprint = network.fingerprint()
  gains = past_support(state, network).map(name => Step.note_past_support(name))
  forgetting = state.unreviewed_losses.all().keys().map(id => Step.forget_loss(id))
  if state.reviewed_network == fingerprint { return gains + forgetting }

  // The losses are forgotten last, since a review that's cut off needs them to start again.
  findings = look_at_everyone(state, network, nearest_losses(state, now))
  [Step.mark_reviewed(none)] + findings + gains + forgetting + [Step.mark_reviewed(fingerprint)]
}

// Those who may have gained support since the last review, and have lost it again.
fn past_support(state: State, network: Network) -> List<Text> {
  history.reached_but_for_losses(state).keys().filter(name => {
    not network.roster.numbers.has(name) and not had_support_before_losses(state, name)
  })
}

// A loss is traced downstream by the members' summaries. So nothing is forgotten or set aside until
// everyone has been told, or a review that was cut off couldn't tell the rest what they had lost.
fn look_at_everyone(state: State, network: Network, causes: Map<Text, Loss>) -> List<Step> {
  dominators = network.dominators()
  var reports = List<Step>(), tidying = List<Step>()
  for name in Set.of(state.summaries.all().keys() + network.roster.names) {
    (earlier, summary) = (state.summaries.get(name), summarize(network, dominators, name))
    if summary.level is :suspended {
      if had_support_before_losses(state, name) { tidying.push(:set_aside(name)) }
      continue
    }

    if not summary.has_support() { tidying.push(:forget_summary(name)) }
    if earlier == summary { continue }

    weakening = weakening_of(network, name, earlier, summary, causes.get(name))
    reports.push(:report(Finding { name, summary, weakening }))
  }

  reports + tidying
}

fn save(edit state: State, edit tx: Tx, step: Step) {
  match step {
    :report(finding) => {
      if finding.summary.has_support() { history.note_support(edit state, finding.name, tx.now) }
      state.summaries.put(finding.name, finding.summary)
      if finding.weakening is some(weakening) {
        notices.send(edit state, edit tx, finding.name, :support_weakened(weakening))
      }
    }
    :note_past_support(name) => history.note_support(edit state, name, tx.now)
    :forget_loss(id) => state.unreviewed_losses.remove(id)
    :forget_summary(name) => state.summaries.remove(name)
    :set_aside(name) => _ = state.summaries.update(name, summary => { summary.is_set_aside = true })
    :mark_reviewed(fingerprint) => state.reviewed_network = fingerprint
  }
}

fn summarize(network: Network, dominators: graph.Dominators, name: Str) -> Summary {
  bottlenecks = network.bottlenecks_by(dominators, name)
  Summary {
    level: network.level(name),
    narrows_to: bottlenecks.first_items(max_named_bottlenecks),
    bottleneck_count: bottlenecks.size,
  }
}

fn weakening_of(
  network: Network,
  name: Str,
  earlier: Summary?,
  summary: Summary,
  cause: Loss?,
) -> Weakening? {
  proved require summary.level == community.level(network.state, network.now, name)
  proved require summary.level is not :suspended
  spec level = community.level(network.state, network.now, name)

  // A fall in level always makes a notice.
  claim if earlier is some(previous) and Int(level) < Int(previous.level) { result is not none }

  // What a notice says is true.
  claim if result is some(notice) {
    notice.level == level and every person in notice.narrows_to {
      community.narrows_to(network.state, network.now, name, person)
    }
  }

  // It says where they fell from, and leaves nobody out unless it's full.
  claim if result is some(notice) {
    notice.previous_level == earlier?.level and every person: Text {
      if community.narrows_to(network.state, network.now, name, person) {
        notice.narrows_to.has(person) or notice.narrows_to.size == 20
      }
    }
  }

  previous = try earlier
  if not has_weakened(previous, summary) { return none }
  Weakening {
    previous_level: previous.level,
    level: summary.level,
    narrows_to: network.bottlenecks(name).first_items(max_named_bottlenecks),
    nearest_loss: cause,
  }
}

fn has_weakened(before: Summary, after: Summary) -> Bool {
  // A first chain is narrow, but it's a gain.
  if not before.has_support() { return false }

  names_all = before.narrows_to.size == before.bottleneck_count
  after.level.is_below(before.level)
    or after.bottleneck_count > before.bottleneck_count
    or (names_all and after.narrows_to.any(person => not before.narrows_to.has(person)))
}

// Whether the member had support before the losses that are under review. One whose loss was
// reported by a review that was cut off still counts, so that the next can trace it past them.
fn had_support_before_losses(state: State, name: Str) -> Bool {
  history.last_seen(state, name) is :supported | :just_lost
}

// A loss only spreads through such members. A founder has nobody upstream.
fn relied_on_vouches(state: State, name: Str) -> Bool {
  had_support_before_losses(state, name)
    and state.accounts.get(name) is not some(Account { is_founder: true, suspension: none, .. })
}

// For each member who had support, the recent loss that is the fewest vouches upstream of them.
fn nearest_losses(state: State, now: Moment) -> Map<Text, Loss> {
  var nearest = Map<Text, Loss>(), queue = Deque<(Text, Loss)>()
  for loss in recent_losses(state, now) {
    (giver, receiver) = loss.ends()
    if had_support_before_losses(state, giver)
        and relied_on_vouches(state, receiver)
        and not nearest.has(receiver) {
      nearest[receiver] = loss
      queue.push_back((receiver, loss))
    }
  }

  while queue.pop_front() is some((sponsor, loss)) {
    for member in standing.vouched_by(state, sponsor, now) {
      if not nearest.has(member) and relied_on_vouches(state, member) {
        nearest[member] = loss
        queue.push_back((member, loss))
      }
    }
  }

  nearest
}

// This includes the vouches that have expired but that their job hasn't removed yet.
fn recent_losses(state: State, now: Moment) -> List<Loss> {
  var losses = state.unreviewed_losses.all().values()
  for row in state.vouches.all_by(it => it.due.index).through(now) {
    (sponsor, member) = row.key()
    if not row.value().is_live(now) { losses.push(:vouch_expired(AboutVouch { sponsor, member })) }
  }

  losses
}
