// Setting a lunch, and what the page then shows.
import test_tabs { BrowserTab, css, open_blank_tab, open_tab, role }
import ./fixture { choose_backup, download_backup, figures, left_out, lost, to_tell }

with test_tabs

// As the page from before there was lunch wrote it. Mondays and Tuesdays run from 8:00 to 16:00,
// a drive takes 20 minutes, and the four weekly shops are closed on Tuesdays.
fn old_board(is_anna_pinned: Bool = false) -> Text {
  [
    `{"shops":[{"id":1,"name":"Anna","neighborhood":"Harbor",STOCK,"call_minutes":60,DAYS`,
    if is_anna_pinned { `,"pinned_to":0},` } else { `},` },
    `{"id":2,"name":"Bo","neighborhood":"Harbor",STOCK,"call_minutes":90,DAYS},`,
    `{"id":3,"name":"Cy","neighborhood":"Hill",STOCK,"call_minutes":60,DAYS},`,
    `{"id":4,"name":"Dee","neighborhood":"Hill",STOCK,"call_minutes":45,DAYS}],`,
    `"settings":{"work":{"days":["monday","tuesday"],"day_minutes":480,"drive_minutes":20},`,
    `"start_minute":480,"unit_price":5.00,"currency":"$","week_one":"2027-03-01"},`,
    `"next_id":5,"is_sample":false,`,
    `"told":[{"id":1,SLOT},{"id":2,SLOT},{"id":3,SLOT},{"id":4,SLOT}]}`,
  ].join("")
    .replace("STOCK", `"weekly_sales":10,"shelf":10`)
    .replace("DAYS", `"closed":["tuesday"],"frequency":"weekly","is_locked":false,"first_day":0`)
    .replace("SLOT", `"slot":{"frequency":"weekly","first":0}`)
}

fn open_board(saved: Str = old_board()) -> BrowserTab {
  tab = open_blank_tab()
  tab.store(:local, "territory", saved)
  tab.visit("/")
  tab.click(role(:tab, "Calendar"))
  tab
}

fn set_lunch(tab: BrowserTab, minutes: Str, by: Str) {
  tab.click("Hours and prices")
  tab.type("Minutes for lunch", minutes)
  tab.type("Lunch by", by)
  tab.click("Save")
}

fn lunch_in_form(tab: BrowserTab) -> (Text, Text) {
  tab.click("Hours and prices")
  shown = (tab.value("Minutes for lunch"), tab.value("Lunch by"))
  tab.click("Cancel")
  shown
}

fn rows_in(tab: BrowserTab, sheet: Str) -> Text {
  tab.texts(css("{sheet} p, {sheet} h3, {sheet} li"))
    .join("; ")
    .replace(" Weekly", "")
    .replace(" 20 min drive", "")
}

fn monday(tab: BrowserTab) -> Text { rows_in(tab, ".day") }

const no_lunch = "4 visits, 8:00 to 12:55; Harbor; 8:20 Anna; 9:20 Bo; Hill; 11:10 Cy; 12:10 Dee"
const before_dee = "4 visits, 8:00 to 13:25; Harbor; 8:20 Anna; 9:20 Bo; Hill; 11:10 Cy; 12:10 Lunch 30 min; 12:40 Dee"

test "an old board has no lunch, and one that's set delays the sheets but isn't time on the route" {
  tab = open_board()
  expect monday(tab) == no_lunch and lunch_in_form(tab) == ("0", "12:30")
  set_lunch(tab, "30", "12:30")
  expect monday(tab) == before_dee
  expect tab.texts(css("[data-day='0'] .length")) == ["4 h 55"]
  expect figures(tab)[1..3] == ["19 h 40", "4 h 55"]
  expect tab.count(css(".bar .lunch")) == 4 and tab.count(css(".bar .drive")) == 8
  tab.click(css("[data-day='1']"))
  expect rows_in(tab, ".day") == "There are no visits on this day."
  tab.set_printing(true)
  expect rows_in(tab, ".sheets")
    == List.filled(4, "{before_dee}; There are no visits on this day.").join("; ")
}

test "lunch comes before the first visit that would end too late, and before its drive" {
  (minutes, by, sheet) = each(
    ("30", "12:10", before_dee),
    (
      "30",
      "12:09",
      "4 visits, 8:00 to 13:25; Harbor; 8:20 Anna; 9:20 Bo; 10:50 Lunch 30 min; Hill; 11:40 Cy; 12:40 Dee",
    ),
    ("30", "12:55", no_lunch),
    ("30", "12:54", before_dee),
    (
      "45",
      "12:54",
      "4 visits, 8:00 to 13:40; Harbor; 8:20 Anna; 9:20 Bo; Hill; 11:10 Cy; 12:10 Lunch 45 min; 12:55 Dee",
    ),
    ("30", "15:30", no_lunch),
    ("0", "07:00", no_lunch),
  )
  tab = open_board()
  set_lunch(tab, minutes, by)
  expect tab.count(css("dialog")) == 0 and monday(tab) == sheet
  tab.reload()
  expect lunch_in_form(tab) == (minutes, by)
}

test "a later start to the day leaves lunch due at the same time" {
  tab = open_board()
  set_lunch(tab, "30", "12:30")
  tab.click("Hours and prices")
  tab.type("Day starts", "09:00")
  tab.type("Day ends", "17:00")
  tab.click("Save")
  expect monday(tab)
    == "4 visits, 9:00 to 14:25; Harbor; 9:20 Anna; 10:20 Bo; 11:50 Lunch 30 min; Hill; 12:40 Cy; 13:40 Dee"
}

test "a lunch that makes no sense is refused with the reason, and changes nothing" {
  (minutes, by, reason) = each(
    ("121", "12:30", "Lunch must take from 0 to 120 minutes."),
    ("-1", "12:30", "Lunch must take from 0 to 120 minutes."),
    ("", "12:30", "Say how long lunch takes, or 0 for no lunch."),
    ("30", "", "Say what time lunch is by."),
    ("30", "08:00", "“Lunch by” must be after the day starts."),
    ("30", "15:31", "A lunch that began at 15:31 wouldn't be over when the day ends."),
  )
  tab = open_board()
  set_lunch(tab, minutes, by)
  expect tab.texts(css("dialog [role=alert]")) == [reason]
  expect tab.stored(:local, "territory") == old_board()
}

test "saving the form as it is, or with no lunch and no time for it, changes nothing" {
  tab = open_board()
  set_lunch(tab, "0", each("12:30", ""))
  expect tab.count(css("dialog")) == 0 and tab.is_disabled("Undo")
}

test "lunch is undone and redone, and survives a reload and a backup" {
  tab = open_board()
  set_lunch(tab, "30", "12:30")
  tab.click("Undo")
  expect monday(tab) == no_lunch
  tab.click("Redo")
  expect monday(tab) == before_dee
  tab.reload()
  tab.click(role(:tab, "Calendar"))
  expect monday(tab) == before_dee

  other = open_tab("/", browser: "laptop")
  choose_backup(other, download_backup(tab).body)
  other.click("Restore")
  other.click(role(:tab, "Calendar"))
  expect monday(other) == before_dee and lunch_in_form(other) == ("30", "12:30")
}

test "a backup from before there was lunch restores with its pin, and with no lunch" {
  tab = open_board()
  set_lunch(tab, "30", "12:00")
  old_backup = `{"title":"Shop Rounds backup","checksum":2232031534,"board":BOARD}`
  choose_backup(tab, old_backup.replace("BOARD", old_board(is_anna_pinned: true)))
  tab.click("Restore")
  expect monday(tab) == no_lunch and lunch_in_form(tab) == ("0", "12:30")
  expect tab.texts(css(".day li:has(.pin) .shop-name")) == ["Anna"]
}

test "lunch doesn't take a day past the working hours" {
  tab = open_board(saved: old_board().replace(`"day_minutes":480`, `"day_minutes":325`))
  set_lunch(tab, "30", "12:30")
  expect monday(tab) == before_dee
  set_lunch(tab, "31", "12:30")
  expect tab.texts(css("section.left-out li")) == ["No day has room: Bo"]
  expect monday(tab) == "3 visits, 8:00 to 11:25; Harbor; 8:20 Anna; Hill; 9:40 Cy; 10:40 Dee"
}

test "a lunch that the pinned shops leave no time for is refused" {
  saved = old_board()
    .replace(`"day_minutes":480`, `"day_minutes":325`)
    .replace(`"first_day":0`, `"first_day":0,"pinned_to":0`)
  tab = open_board(saved: saved)
  set_lunch(tab, "31", "12:30")
  expect tab.is_visible(
    "Monday, week 1 would run over with just its pinned shops: Anna, Bo, Cy, Dee."
  )
  expect tab.stored(:local, "territory") == saved
}

test "the sample has time for lunch on every day, with nobody to tell" {
  set_time_limit(120s)
  tab = open_tab("/")
  set_lunch(tab, "30", "12:30")
  expect figures(tab)[..2] == ["$7,248", "139 h 35"]
  expect to_tell(tab).is_empty()
  tab.click(role(:tab, "Calendar"))
  tab.set_printing(true)
  for nth in 1..=20 {
    sheet = ".sheets .run-sheet:nth-of-type({nth})"
    lunches = tab.texts(css("{sheet} .lunch time"))
    expect lunches.size == 1 and lunches[0].size == 5 and "12:00" <= lunches[0] <= "12:30"
    hours = tab.texts(css("{sheet} p"))[0]
    expect hours.ends_with("to 15:25") or hours.ends_with("to 15:30")
  }
}

test "a long lunch moves few of the sample's shops, and a replan moves more to lose less" {
  set_time_limit(120s)
  tab = open_tab("/")
  tab.click(role(:tab, "Calendar"))
  set_lunch(tab, "75", "12:30")
  expect left_out(tab).size == 10 and lost(tab) == "$9,660" and tab.is_visible("15 shops to tell")
  tab.click("Replan")
  expect left_out(tab).size == 14 and lost(tab) == "$9,372" and tab.is_visible("56 shops to tell")
}
