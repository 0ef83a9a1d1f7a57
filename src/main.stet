// A membership service in which trust flows from founders through members' vouches.
//
// What must never happen, and what stops it:
// - A level, a chain or a bottleneck is wrong, a ring promotes itself, or an expired vouch or a
//   suspended sponsor still counts. The claims in profiles.stet and trust.stet tie each answer to
//   what community.stet says the rows mean. They rest on evidence.stet's check of each search.
// - An account is deleted, someone changes another's vouch, a member suspends someone or names a
//   founder, or a suspended member vouches or uses an operator's powers. rules.stet refuses those,
//   whichever route or job tries.
// - Someone joins under a reserved name. rules.stet refuses that too.
// - A founder or a suspension changes off the record or under another's name, or an entry is
//   changed or dropped. rules.stet refuses those too.
// - An incident is half applied, or a suspension ends without an operator before its time.
//   rules.stet refuses those too.
// - A preview differs from its incident, or a closing frees someone whom something else holds. The
//   claims in previews.stet and incidents.stet rule those out.
// - Support weakens without notice. `State.add_to_change`, in rules.stet, asks for a review after
//   every change that could weaken it.
// - Someone reads another's notices or chains. access.stet refuses that, and the claims below leave
//   no other way to them.
// - A vouch hides or misdates the suspension at its other end, or tells another member its reason.
//   The claims in suspensions.stet and vouch_lists.stet rule those out of each list, and one below
//   leaves no other way to a suspension's view.
// - A guesser keeps an operator or the shared computer out. They have keys, which `access.sign_in`
//   checks apart from logins, and which are too long for any limit on guesses to apply.
// - A key is accepted at the start, and then doesn't sign in. `Keyring.add` refuses any that a
//   request couldn't carry.
// - A key does more than it should. A route refuses every key unless it's added under one of
//   access.stet's `open_to_` options, and scenes/helpers/routes.tests lists those routes.
//   rules.stet treats an operator's key as that operator, and lets no key vouch.
// - A stranger's flood erases a notice about a real sponsor. shelves.stet only makes room on the
//   new notice's own shelf, and among those whose sponsors have turned out alike.
// - Strangers' reminders fill the memory, or someone who ever had support isn't warned of an
//   expiry. `expiry.audience_of` decides who is told, and `expiry.catch_up` follows each gain in
//   support.
// - One account takes the server's time from the rest. `profiles.read_in_turn` limits its reads,
//   and `review.plan` skips a network that hasn't changed.

import cores
import settings
import system
import server/config
import server/http
import server/members
import server/private_rows
import server/saved_state
import server/slots
import ./access
import ./accounts
import ./expiry
import ./incidents
import ./keyring
import ./notices
import ./operators
import ./previews
import ./profiles
import ./record
import ./reserved_names
import ./review
import ./state { database, operator_role }
import ./suspensions
import ./trust
import ./vouch_lists
import ./vouches

// With the claims in src/access.stet, this means that a notice is only read for its own member.
claim never uses private_rows.read_as except [access.viewer_for, access.writer_for]

// `support_of` refuses everyone but the member and the operators, and a review tells just the
// member.
claim never uses trust.Network.chains except [
  trust.Network.level,
  trust.Network.bottlenecks,
  profiles.support_of,
]

claim never uses trust.Network.bottlenecks except [profiles.support_of, review.plan]
claim never uses trust.Network.dominators except [review.plan]

// This view has the reason, and each of these gives that only to the member or to an operator.
claim never uses suspensions.view except [
  profiles.support_of,
  suspensions.list,
  suspensions.shown_to,
]

// rules.stet keeps an account's row, and this keeps its login.
claim never uses members.remove_account
claim never uses members.delete_account
claim never uses members.disable
claim never uses members.set_name
claim never uses members.change_name
claim never uses members.set_password

// Only the server's settings make an operator, and no job acts as a member.
claim never uses members.set_role
claim never uses saved_state.Tx.act_for

fn add_routes(edit router: http.Router<Text>, review_batch_size: Int) {
  accounts.add_routes(edit router)
  incidents.add_routes(edit router)
  notices.add_routes(edit router)
  operators.add_routes(edit router)
  previews.add_routes(edit router)
  profiles.add_routes(edit router)
  record.add_routes(edit router)
  suspensions.add_routes(edit router)
  vouch_lists.add_routes(edit router)
  vouches.add_routes(edit router)
  expiry.add_jobs(edit router)
  review.add_job(edit router, review_batch_size)
  router.health("/healthz", () => true)
}

pub fn main() {
  system.private_file_modes()  // so that this machine's other users can't read what it saves
  host = settings.host("HOST") else "127.0.0.1"
  port = settings.port("PORT") else 8080
  review_batch_size = settings.int("REVIEW_BATCH_SIZE", 1, 10_000) else review.usual_batch_size
  reserved = reserved_names.from_settings()
  keys = keyring.from_settings()
  http_config = http.Config { max_body: 65_536, logged_params: ["name"], staff_role: operator_role }

  // Check the settings first, since opening the data may upgrade it, and that can't be undone.
  http_config.validate(host)
  with settings.Given = settings.give(reserved),
      saved_state.Store = database.open(),
      slots.Slots = slots.SlotTable.new() {
    accounts.add_operator()
    keys.check_names(name => access.operator_named(name) is not none)
    reserved_names.warn_of_accounts(name => database.state().accounts.has(name))
    cores.each(config.core_count(port), _ => {
      http.serve(
        host,
        port,
        http_config,
        request => access.sign_in(keys, request),
        access.respond_to_error,
        router => add_routes(edit router, review_batch_size),
        store: database.upkeep(),
      )
    })
  }
}
