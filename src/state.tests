const today = Moment.epoch()

expect Vouch { expires_at: today + 1ms }.is_live(today)
expect not Vouch { expires_at: today }.is_live(today)

test "a suspension from before there were incidents is a single one" {
  upgraded = Suspension.upgrade(SuspensionV1 { reason: "spam", since: today + 1h })
  expect upgraded == Suspension { since: today + 1h, holds: [:single("spam")] }
}
