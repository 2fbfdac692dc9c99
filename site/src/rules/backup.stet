// Writes the whole board to one file, and reads it back. Nothing in a backup is ever mended, so
// it's either the board that was downloaded or it's refused.
import crc
import json { Json }
import ./cycle { Day, weekday_of }
import ./saved_territory { SavedTerritory }
import ./shop { Shop }
import ./territory { Territory }
import ./work_week { WorkWeek }

const title = "Shop Rounds backup"
const damaged = "That backup is damaged, or has been edited."

// The checksum shows damage that leaves the file readable, such as a changed digit or a lost field.
data Backup { title: Text, checksum: u32, board: SavedTerritory }

Backup is Json { is_saved = true }

pub data Refusal { reason: Text }

pub fn write(territory: Territory) -> Text {
  board = territory.saved()
  json.encode(Backup { title, checksum: checksum_of(board), board })
}

pub fn read(text: Str) -> Territory {
  claim if succeeds {
    json.try_decode<Backup>(text) is some(backup)
      and result.saved()
        == SavedTerritory { ..backup.board, told: backup.board.told else result.told }
  }

  backup = json.try_decode<Backup>(text) else {
    began_as_one = text.starts_with("\{") and text.contains(title)
    fail Refusal { reason: if began_as_one { damaged } else { "That file isn't a {title}." } }
  }

  territory = Territory.open(backup.board) else fail Refusal { reason: damaged }

  // Opening a board only changes days that break a rule.
  if territory.shops != backup.board.shops {
    fail Refusal {
      reason: "That backup breaks a rule of the calendar. {broken_rule(backup.board, territory.shops)}",
    }
  }

  if backup.checksum != checksum_of(backup.board) { fail Refusal { reason: damaged } }
  territory
}

pub proof fn a_backup_restores_the_board_that_was_downloaded(territory: Territory) {
  claim read(write(territory)) == territory
}

fn checksum_of(board: SavedTerritory) -> u32 { crc.crc32(0, json.encode(board)) }

// `opened` has the board's shops with the days that the calendar gave them.
fn broken_rule(board: SavedTerritory, opened: [Shop]) -> Text {
  var problem = ""
  for at, shop in board.shops {
    if shop.first_day == opened[at].first_day { continue }

    // A shop that has lost its day may have left room for others, which aren't at fault.
    if shop.first_day is some(first) { return why_not(shop, first, board.settings.work) }
    problem = "{shop.name} has no day, though there's room for it."
  }

  problem
}

fn why_not(shop: Shop, first: Day, work: WorkWeek) -> Text {
  weekday = weekday_of(first)
  if shop.closed.has(weekday) {
    return "{shop.name} is booked on a {weekday.label}, when it's closed."
  }

  if not work.days.has(weekday) {
    return "{shop.name} is booked on a {weekday.label}, which isn't a working day."
  }

  if not work.can_start(shop, first) { return "{shop.name} has days that don't match its column." }
  "{shop.name} is booked on a {weekday.label} that runs past the working hours."
}
