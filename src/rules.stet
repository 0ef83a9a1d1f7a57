// The rules that every change to the stored data follows, whichever route or job makes it.
//
// Each rule is a function, and `State.rules` lists them. A change that breaks one saves nothing. A
// rule that ends with `proved require` is also proved of every route and job.
part of state

pub State is saved_state.Stored {
  keeps_members = true
  keeps_jobs = true

  // A key only ends at a restart, so it can't have been revoked since its request began.
  fn check_caller(self, _user: saved_state.AppUser, _now: Moment) {}

  // Asking for a review here means that no route or job can forget to.
  fn add_to_change(before: State, edit after: State, edit tx: Tx) {
    has_same_support = after.accounts.all_old_rows(before.accounts, _ => false)
      and after.vouches.all_changes(
        before.vouches,
        (_, earlier, later) => later?.expires_at == earlier?.expires_at,
      )

    if has_same_support { return }
    after.revision += 1
    if Reviews {}.count_for(tx, "") == 0 { Reviews {}.add(edit tx, "", "") }
  }

  fn rules(before: State, after: State, edit tx: Tx) {
    // This names every field, so that whoever adds one has to decide whether it needs a rule.
    State {
      accounts: _,
      record: _,
      incidents: _,
      vouches: _,
      notices: _,
      summaries: _,
      gains: _,
      unreviewed_losses: _,
      revision: _,
      unsent_announcements: _,
      reviewed_network: _,
    } = after

    accounts_stay(before, after, edit tx)
    names_are_not_reserved(before, after, edit tx)
    only_operators_change_accounts(before, after, edit tx)
    suspended_operators_have_no_powers(before, after, edit tx)

    account_changes_are_recorded(before, after, edit tx)
    record_only_grows(before, after, edit tx)
    entries_are_signed(before, after, edit tx)

    incidents_begin_whole(before, after, edit tx)
    incident_terms_stay(before, after, edit tx)

    only_sponsors_change_vouches(before, after, edit tx)
    suspended_members_give_no_vouches(before, after, edit tx)
    vouches_are_for_other_members(before, after, edit tx)
    vouches_last_one_term(before, after, edit tx)
    vouches_are_within_quota(before, after, edit tx)

    notices_belong_to_their_readers(before, after, edit tx)

    // A function only hands its callees' `proved require` lines on to its callers if it has one too
    // (`stet doc 18.2`). Without this, the rules would have to hold of any two states.
    proved require true
  }
}

// What several rules ask about a change

// It does nothing to the accounts but add ordinary ones, if that.
fn has_only_sign_ups(before: State, after: State) -> Bool {
  after.accounts.all_changes(before.accounts, (_, earlier, later) => {
    earlier is none and later is some(Account { is_founder: false, suspension: none, .. })
  })
}

// The entry that it adds to the record. `record_only_grows` allows no second one.
fn new_entry(before: State, after: State) -> Entry? { after.record.get(before.record.size()) }

// A job is closing an incident at the time that an operator set. `account_changes_are_recorded`
// lets such a change do nothing else to an account.
fn is_timed_closing(before: State, after: State, tx: Tx) -> Bool {
  tx.user_id == ""
    and new_entry(before, after) is some(Entry { action: :incident_closed(closing), .. })
    and before.incidents.get(closing.incident)?.until is some(until)
    and until <= tx.now
}

// The name and the account of whoever makes it, as they were before it. A job has none.
fn author(before: State, tx: Tx) -> (Text, Account)? {
  before.accounts.find(it => it.id, account_id_of(tx.user_id))
}

// Accounts

fn accounts_stay(before: State, after: State, edit tx: Tx) {
  holds = after.accounts.all_changes(before.accounts, (_, earlier, later) => {
    earlier is none or later?.id == earlier?.id
  })

  kept = tx.keeps_rule("an account is never deleted or given away", holds)
  proved require kept
}

// An operator's account comes from the server's settings, and may have any name.
fn names_are_not_reserved(before: State, after: State, edit tx: Tx) {
  holds = tx.role >= operator_role
    or after.accounts.all_changes(before.accounts, (name, earlier, _) => {
      earlier is not none or not reserved_names.is_reserved(name)
    })

  kept = tx.keeps_rule("nobody joins under a reserved name", holds)
  proved require kept
}

fn only_operators_change_accounts(before: State, after: State, edit tx: Tx) {
  holds = has_only_sign_ups(before, after)
    or is_timed_closing(before, after, tx)
    or tx.role >= operator_role

  kept = tx.keeps_rule("only an operator changes who is a founder or is suspended", holds)
  proved require kept
}

// This looks at the account as it was, or a suspended operator could reinstate themselves.
fn suspended_operators_have_no_powers(before: State, after: State, edit tx: Tx) {
  holds = has_only_sign_ups(before, after)
    or is_timed_closing(before, after, tx)
    or author(before, tx) is some((_, Account { suspension: none, .. }))

  kept = tx.keeps_rule("a suspended operator has no powers", holds)
  proved require kept
}

// The record

fn account_changes_are_recorded(before: State, after: State, edit tx: Tx) {
  added = new_entry(before, after)
  holds = has_only_sign_ups(before, after)
    or after.accounts.all_changes(before.accounts, (name, earlier, later) => {
      added is some(entry)
        and entry.members.has(name)
        and earlier is some(account)
        and later == entry.action.applied_to(account, entry.at)
    })

  kept = tx.keeps_rule("the record says what was done to each account", holds)
  proved require kept
}

fn record_only_grows(before: State, after: State, edit tx: Tx) {
  holds = after.record.all_changes(before.record, (number, earlier, _) => {
    earlier is none and number == before.record.size()
  })

  kept = tx.keeps_rule("the record only grows, by one entry at a time", holds)
  proved require kept
}

fn entries_are_signed(before: State, after: State, edit tx: Tx) {
  holds = after.record.all_changes(before.record, (_, _, later) => {
    later is some(entry) and entry.operator == author(before, tx)?.0 and entry.at == tx.now
  })

  kept = tx.keeps_rule("an entry says who made the change, and when", holds)
  proved require kept
}

// Incidents

fn incidents_begin_whole(before: State, after: State, edit tx: Tx) {
  holds = after.incidents.all_changes(before.incidents, (id, earlier, later) => {
    earlier is not none
      or (later is some(incident) and incident.members.all(name => {
        after.accounts.get(name) is some(account) and account.holds().has(:incident(id))
      }))
  })

  kept = tx.keeps_rule("an incident begins by holding all of its members", holds)
  proved require kept
}

fn incident_terms_stay(before: State, after: State, edit tx: Tx) {
  holds = after.incidents.all_changes(before.incidents, (_, earlier, later) => {
    earlier is none
      or later == earlier.map(incident => Incident { ..incident, has_timer_run: true })
  })

  kept = tx.keeps_rule("an incident's terms never change", holds)
  proved require kept
}

// Vouches

fn only_sponsors_change_vouches(before: State, after: State, edit tx: Tx) {
  holds = after.vouches.all_changes(before.vouches, ((sponsor, _), earlier, later) => {
    has_expired = later is none and earlier is some(vouch) and vouch.expires_at <= tx.now
    has_same_term = later?.expires_at == earlier?.expires_at
    after.accounts.get(sponsor)?.id == tx.user_id or has_expired or has_same_term
  })

  kept = tx.keeps_rule("only its sponsor gives, renews or withdraws a vouch", holds)
  proved require kept
}

fn suspended_members_give_no_vouches(before: State, after: State, edit tx: Tx) {
  holds = after.vouches.all_changes(before.vouches, ((sponsor, _), earlier, later) => {
    later is none
      or later?.expires_at == earlier?.expires_at
      or before.accounts.get(sponsor) is some(Account { suspension: none, .. })
  })

  kept = tx.keeps_rule("a suspended member gives and renews no vouches", holds)
  proved require kept
}

// A vouch for a free name would go to whichever stranger took it.
fn vouches_are_for_other_members(before: State, after: State, edit tx: Tx) {
  holds = after.vouches.all_changes(before.vouches, ((sponsor, member), earlier, _) => {
    earlier is not none or (member != sponsor and after.accounts.has(member))
  })

  kept = tx.keeps_rule("a vouch is for another member", holds)
  proved require kept
}

fn vouches_last_one_term(before: State, after: State, edit tx: Tx) {
  holds = after.vouches.all_new_values(
    before.vouches,
    vouch => vouch.expires_at,
    time => time == tx.now + vouch_lifetime,
  )

  kept = tx.keeps_rule("a vouch lasts one term from when it's given or renewed", holds)
  proved require kept
}

// The route leaves this refusal to the rule, so it has a message and no proof.
fn vouches_are_within_quota(before: State, after: State, edit tx: Tx) {
  holds = after.vouches.all_changes(before.vouches, ((sponsor, _), earlier, _) => {
    earlier is not none or after.vouches.count_under(sponsor) <= max_vouches_given
  })

  tx.guard_rule(
    "a member's vouches are within their quota",
    holds,
    message: "You vouch for too many members. Withdraw a vouch first.",
  )
}

// Notices

fn notices_belong_to_their_readers(before: State, after: State, edit tx: Tx) {
  holds = after.notices.all_changes(before.notices, ((name, _), _, later) => {
    later is none or later?.owner == after.accounts.get(name)?.id
  })

  kept = tx.keeps_rule("a notice belongs to the member whose inbox it's in", holds)
  proved require kept
}
