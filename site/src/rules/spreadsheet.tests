import random
import unicode
import ./helpers { ShopSketch, shop_in, shops_from }

const headings = "Name,Neighborhood,Units sold a week,Shelf space"

fn problems(text: Str) -> List<Text> { read(text, []).problems }

test "shops read back as they were written" (sketches: List<ShopSketch>) {
  awkward = Shop { ..shop_in("=Café \"Hill\", East", 99, :weekly), name: "+1; Mart" }
  shops = (shops_from(sketches) + [awkward]).filter_map(shop => Entry.of(shop).to_shop(0))
  expect read(write(shops), []) == Reading { shops }
}

test "cells that are pasted from a spreadsheet can be in any order, among others" {
  text = "SHELF\tPhone\t Shop \tArea\tSales\tClosed\n40\t555\tAlba\tHarbor\t30\tSundays, tues\n\t\t\t\t\t\n"
  expect problems(text) == ["Row 2: “Sundays” isn't a day of the week."]
  expect read(text.replace("Sundays", "Sunday"), []).shops == [
    Shop {
      id: 0,
      name: "Alba",
      neighborhood: "Harbor",
      weekly_sales: 30,
      shelf: 40,
      closed: [:tuesday, :sunday],
    },
  ]
}

test "closed days are read under any of their headings, however it's capitalized" {
  for heading in ["Closed on", "Closed days", "CLOSED DAYS", "closed Day", "closed"] {
    reading = read("{headings},{heading}\nA,H,1,1,Mon", [])
    expect reading.shops[0].closed == [:monday] and reading.skipped.is_empty()
  }
}

test "“Never suggest” takes a yes or a no" {
  rows = "A,H,1,1,Yes\nB,H,1,1,x\nC,H,1,1,No\nD,H,1,1,FALSE\nE,H,1,1,"
  expect read("{headings},Never suggest\n{rows}", []).shops.map(shop => shop.is_locked)
    == [true, true, false, false, false]
}

test "a known shop keeps what the file doesn't mention" {
  known = Shop { ..shop_in("Harbor", 7, :monthly, minutes: 25), closed: [:friday] }
  expect read("{headings}\nShop 7,Harbor,3,4", [known]).shops
    == [Shop { ..known, weekly_sales: 3, shelf: 4 }]
}

test "each bad row is named" {
  expect problems(
    "{headings},Visits\nA,H,1,1,\nB,H,x,1\n\nC,H,1,1,daily\na,h,2,2\nD,H,1,200,5,weekly"
  )
    == [
      "Row 3: Sales must be a whole number from 0 to 100,000.",
      "Row 5: Visits must be weekly, fortnightly, monthly or blank.",
      "Row 6: a is listed twice.",
      "Row 7: It has more cells than there are headings.",
    ]
}

test "a file that isn't a list of shops is refused" {
  expect problems("") == ["There are no shops under the headings."]
  expect problems("Name,Area,Sales\nA,H,1") == ["The first row needs the heading “Shelf space”."]
  expect problems("{headings},Sales\nA,H,1,1,1") == ["Two columns are for “Units sold a week”."]
  expect problems("{headings}\n\"A,H,1,1").size == 1
  expect problems("{headings}\n{"A,H,x,1\n".repeat(2001)}") == ["There are more than 2,000 rows."]
}

test "any text gives shops or a reason" (text: Text) {
  expect read(text, []) != Reading {} and read("{headings}\n{text}", []) != Reading {}
}

// A column to put among the four that a file needs.
type Heading = phone | shut_on | near_miss | empty | spaces
data Extra { place: u8, heading: Heading, is_filled: (Bool, Bool) }

table text_of(heading: Heading) -> Str {
  :phone     => "PHONE no."
  :shut_on   => "Shut on"
  :near_miss => "Closed, on"
  :empty     => ""
  :spaces    => " \u{a0}"
}

test "every column that isn't read is named, in order, and changes no shop" (extras: List<Extra>) {
  needed = [["Name", "A", "B"], ["Area", "H", "H"], ["Sales", "1", "2"], ["Shelf", "3", "4"]]
  var file: List<(List<Text>, Bool)> = needed.map(cells => (cells.map(it => Text(it)), true))
  for extra in extras {
    cells = [extra.is_filled.0, extra.is_filled.1].map(it => Text(if it { "Mon" } else { " " }))
    file.insert(Int(extra.place) % (file.size + 1), ([Text(text_of(extra.heading))] + cells, false))
  }

  var out = csv.Writer.for_programs(','), expected = List<Text>()
  for row in 0..3 { out.write_row(file.map(((cells, _)) => cells[row])) }

  for at, (cells, is_read) in file {
    if is_read or cells.all(cell => cell.is_blank()) { continue }
    expected.push(if cells[0].is_blank() { "column {at + 1} (no heading)" } else { "“{cells[0]}”" })
  }

  expect read(out.take_text(), [])
    == Reading { shops: read("{headings}\nA,H,1,3\nB,H,2,4", []).shops, skipped: expected }
}

test "a cell changes its shop or is reported, unless it says what a blank one does" (
  column: Column,
  is_known: Bool,
  cell: Text,
) {
  heading = if is_known and not column.is_required { column.heading } else { "Notes" }
  var out = csv.Writer.for_programs(',')
  out.write_row(["A", "H", "1", "1", cell])
  reading = read("{headings},{heading}\n{out.take_text()}", [])

  // A spreadsheet's leading ' isn't part of what the cell says.
  said = csv.unescape_formula(cell)
  says_nothing = said.replace(",", "").replace(";", "").replace("/", "").is_blank()
  says_the_usual = said.trim().lower_ascii() is "not ranked" | "no" | "n" | "false" | "0"
    or unicode.trim(said).to_int() == 15
  expect reading != read("{headings}\nA,H,1,1", []) or says_nothing or says_the_usual
}

test "a stray comma is reported, though the cell that it pushes off the end is blank" {
  expect problems("{headings},Minutes\nA,H,1,200,36,")
    == ["Row 2: It has more cells than there are headings."]
}

// Any cell under the last three headings may be blank.
test "a stray separator anywhere in a full row stops the import" (is_blank: (Bool, Bool, Bool)) {
  separator = each(",", ";", "\t")
  names = ["Name", "Area", "Sales", "Shelf", "Minutes", "Notes", "Phone"].join(separator)
  rest = [is_blank.0, is_blank.1, is_blank.2].map(it => if it { "" } else { "55" })
  row = (["11", "22", "33", "44"] + rest).join(separator)
  expect problems("{names}\n{row}").is_empty()
  for at in 0..=row.size {
    expect not problems("{names}\n{row[..at]}{separator}{row[at..]}").is_empty()
  }
}

test "any pin reads back as it was written, whatever its capitals" {
  for slot in cycle.ranked.flat_map(slots_in) {
    shop = Shop { ..shop_in("H", 0, slot.frequency), name: "A", pinned_to: slot.first }
    expect read(write([shop]), []).shops == [shop]
    expect read(write([shop]).upper_ascii(), []).shops == [shop]
  }
}

test "a pin can be pasted with its comma, and before its column" {
  text = "Pinned to\tName\tArea\tSales\tShelf\tVisits\ntue,  WK 2 & 4\tA\tH\t1\t1\tfortnightly"
  expect read(text, []).shops.map(shop => shop.pinned_to) == [some(8)]
}

test "a blank cell unpins, and a file without the column keeps a pin unless its column changes" {
  known = Shop { ..shop_in("H", 7, :weekly), pinned_to: 1 }
  for (heading, cell, pin) in [
    ("Pinned to", " ", none), ("Minutes", "9", some(1)), ("Visits", "weekly", some(1)),
    ("Visits", "monthly", none),
  ] {
    expect read("{headings},{heading}\nShop 7,H,1,1,{cell}", [known]).shops[0].pinned_to == pin
  }
}

test "a pin that's unreadable, or wrong for its column, is named" {
  rows = `A,H,1,1,monthly,Every Mon|B,H,1,1,,Every Mon|C,H,1,1,fortnightly,"Mon, wk 1 & 4"`
  expect problems("{headings},Visits,Pinned to\n{rows.replace("|", "\n")}") == [
    "Row 2: “Every Mon” is for the Weekly column, and this shop is in Monthly.",
    "Row 3: “Every Mon” is for the Weekly column, and this shop is in Not ranked.",
    "Row 4: Pinned to must be blank, or days such as “Every Tue”, “Tue, wk 2 & 4” or “Tue, wk 3”.",
  ]
}

// Each is as a spreadsheet would write it, with `|` for the separator.
const notes: List<Text> = [
  "", "Lee", `"12 Quay St|back door"`, "\"12 Quay St,\nback door\"", `"Joe ""Big"" Deli"`, `""`,
  `""""`, `"Smith|"`, `"| and sons"`, "\"\nback door\"", "\"a|b|c|d\n\"",
]

table Mark | cell: Str {
  plain    | "\""
  spaced   | " \" "
  trailing | "\" "
  curly    | "”"
}

data Ditto { row: u8, column: u8, mark: Mark }

// There's a column of notes on each side of the four that are needed.
fn cells_with(picks: [(u8, u8)]) -> List<List<Text>> {
  List.filled_by(picks.size, at => {
    (left, right) = (Int(picks[at].0) % notes.size, Int(picks[at].1) % notes.size)
    [notes[left], "Shop {at}", "Harbor", "{at}", "9", notes[right]]
  })
}

fn file_of(rows: [List<Text>], separator: Str, line_end: Str) -> Text {
  lines = rows.map(cells => cells.join("|")).join(line_end)
  "Owner|Name|Area|Sales|Shelf|Address{line_end}{lines}".replace("|", separator)
}

test "every row is read as its own shop, or else the first one with a ditto mark is named" (
  first: (u8, u8),
  rest: List<(u8, u8)>,
  dittos: List<Ditto>,
) {
  (separator, line_end) = (each(",", "\t", ";"), each("\n", "\r\n"))
  var rows = cells_with([first] + rest)
  reading = read(file_of(rows, separator, line_end), [])
  expect reading.problems.is_empty()
  expect reading.shops.map(shop => "{shop.name} {shop.weekly_sales}")
    == List.filled_by(rows.size, at => "Shop {at} {at}")

  count = rows.size
  for it in dittos { rows[Int(it.row) % count][Int(it.column) % 6] = it.mark.cell }

  named = dittos.map(it => Int(it.row) % count + 2).min() else return
  expect problems(file_of(rows, separator, line_end))
    == ["Row {named}: A quotation mark stands alone in a cell. Write the cell out in full."]
}

test "a download is read back, whatever marks and commas its names have" (
  name: List<u8>,
  neighborhood: List<u8>,
) {
  spell = [",", "\"", " ", "a", ";", "\t"]
  shop = Entry {
    ..Entry.of(shop_in("H", 0, :weekly)),
    name: name.map(pick => spell[Int(pick) % spell.size]).join(""),
    neighborhood: neighborhood.map(pick => spell[Int(pick) % spell.size]).join(""),
  }.to_shop(0) else return

  expect read(write([shop]), []) == Reading { shops: [shop] }
}

test "a ditto mark is found in the headings, in a row of nothing else, and before a measure in inches" {
  (text, row) = each(
    (`Name,Area,Sales,Shelf,",Notes,"|A,H,1,1`, 1),
    (`Name,Area,Sales,Shelf|A,H,1,1||",",","|B,H,1,1`, 4),
    (`Name,Area,Sales,Shelf,Depth|A,H,1,1,"|B,H,1,1,12"`, 2),
    (`Name,Area,Sales,Shelf,Owner,Depth|A,H,1,1,",12"`, 2),
    (`Name,Area,Sales,Shelf,Owner|A,H,1,1,","`, 2),
    (`Name,Area,Sales,Shelf,Notes|A,H,1,1,"two|lines"|B,",1,1,"one, two"`, 3),
  )
  expect problems(text.replace("|", each("\n", "\r\n", "\r")))
    == ["Row {row}: A quotation mark stands alone in a cell. Write the cell out in full."]
}

test "a quote that's out of place for another reason isn't called a ditto mark" {
  expect problems("{headings}\nJoe \"Big\" Deli,H,1,1")
    == ["Line 2: an unquoted cell contains a quote."]
}

test "any jumble of marks and line breaks gives shops or a reason" (picks: List<u8>) {
  pieces = ["\"", ",", "\n", "\r", " ", "1", "\u{feff}"]
  text = picks.map(pick => pieces[Int(pick) % pieces.size]).join("")
  expect read(text, []) != Reading {} and read("{headings}\n{text}", []) != Reading {}
}

fn written(rows: [List<Text>]) -> Text {
  var out = csv.Writer.for_programs(',')
  for row in rows { out.write_row(row) }

  out.take_text()
}

test "a row that's cut short reads as it would if the file had no more columns" (
  known: ShopSketch,
  changed: ShopSketch,
  seed: u8,
) {
  var was = Shop { ..shops_from([known])[0], id: 7 }, rng = random.new(seed)
  if was.frequency != :unranked { was.pinned_to = 0 }
  now = Shop { ..shops_from([changed])[0], name: was.name, neighborhood: was.neighborhood }
  var rest = Column.all.filter(column => not column.is_required)
  rng.shuffle(edit rest)
  order = Column.all.filter(column => column.is_required) + rest
  names = order.map(column => Text(column.heading))
  row = order[..each(4..=9)].map(column => cell_of(now, column))
  shops = read(written([names, row]), [was]).shops
  expect shops.size == 1 and shops == read(written([names[..row.size], row]), [was]).shops
}
