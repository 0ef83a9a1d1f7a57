import ./fixtures/states { today }

expect Vouch { expires_at: today + 1ms }.is_live(today)
expect not Vouch { expires_at: today }.is_live(today)

test "a suspension from before there were incidents is a single one" {
  upgraded = Suspension.upgrade(SuspensionV1 { reason: "spam", since: today + 1h })
  expect upgraded == Suspension { since: today + 1h, holds: [:single("spam")] }
}

test "an older vouch keeps its expiry, and who has been reminded of it" {
  (expires_at, reminded) = (today + 1h, each(Audience.all))
  expect Vouch.upgrade(VouchV1 { expires_at }) == Vouch { expires_at, reminded: none }
  expect Vouch.upgrade(VouchV1 { expires_at, is_reminder_sent: true, reminded })
    == Vouch { expires_at, reminded }

  // This is from before any reminder was held back.
  expect Vouch.upgrade(VouchV1 { expires_at, is_reminder_sent: true })
    == Vouch { expires_at, reminded: :both }
}
