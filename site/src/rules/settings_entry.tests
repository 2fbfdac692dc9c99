import ./helpers { date }

const usual = Settings { week_one: date("2027-03-01") }

test "settings read back from their entry, and the usual lunch isn't stored" {
  saved = each(usual, Settings {
    work: WorkWeek { days: [:friday], day_minutes: 300, drive_minutes: 5, lunch: 45 },
    start_minute: 9 * 60,
    unit_price: 2.5,
    currency: "€",
    week_one: date("2027-02-17"),
    lunch_by: 11 * 60,
  })

  expect SettingsEntry.of(saved).to_settings(usual) == saved
}

test "with no lunch, a blank time for it stays as it's saved" {
  saved = Settings { ..usual, lunch_by: 7 * 60 }
  expect SettingsEntry { ..SettingsEntry.of(saved), lunch_by: none }.to_settings(saved) == saved
}

test "of several mistakes, the first in the form is given" {
  entry = SettingsEntry { ..SettingsEntry.of(usual), lunch: 121, price: none, week_one: none }
  expect entry.to_settings(usual) fails Mistake { reason: "Lunch must take from 0 to 120 minutes." }
}
