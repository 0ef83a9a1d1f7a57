import server/saved_state
import ./fixtures/states { live, news_of, state_with, today }
import ./state { Summary }

test "a member with many sponsors who gains support is reminded of each, in several changes" {
  vouches: List<VouchKey> = List.filled_by(2 * catch_up_batch_size + 1, at => ("s{at}", "vic"))
  var state = state_with(vouches: vouches), tx = saved_state.fake_tx("", today)
  for key in vouches { remind_or_expire(edit state, edit tx, key) }
  expect state.notices.size() == 0
  history.note_support(edit state, "vic", today)
  for is_last in [false, false, true] {
    catch_up(edit state, edit tx, "vic")
    expect (state.gains.get("vic")?.catch_up_at is none) == is_last
  }

  // A notice's id counts those that were sent to its inbox.
  expect state.notices.all().keys().last() == ("vic", vouches.size.hex(14))
  expect state.notices.size() == state.notices.count_under("vic")
}

test "data from before there were gains is reminded by the support that it shows" {
  var state = state_with(["sam", "vic"]), tx = saved_state.fake_tx("", today)
  shown_by = each("summary", "set-aside summary", "notice of its loss")
  if shown_by == "notice of its loss" {
    notices.send(edit state, edit tx, "sam", news_of(:support_weakened, "fay", "sam"))
  } else {
    is_set_aside = shown_by == "set-aside summary"
    summary = Summary { level: :vouched, narrows_to: [], bottleneck_count: 0, is_set_aside }
    state.summaries.insert("sam", summary)
  }

  before = state.notices.size()
  state.vouches.insert(("sam", "vic"), live)
  remind_or_expire(edit state, edit tx, ("sam", "vic"))
  expect state.notices.size() == before + 2 and state.notices.count_under("vic") == 1
}

test "a gain in support brings no reminder that's been sent, or that isn't due yet" {
  reminded: Audience? = each(some(Audience.both), none)
  var state = state_with(["sam", "vic"]), tx = saved_state.fake_tx("", today)
  state.vouches.insert(("sam", "vic"), Vouch { ..live, reminded })
  history.note_support(edit state, "sam", today)
  catch_up(edit state, edit tx, "sam")
  expect state.notices.size() == 0
}
