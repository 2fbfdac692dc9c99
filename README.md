# Shop Rounds

A board that ranks shops into weekly, fortnightly and monthly visits, and turns those columns into a repeating four-week calendar for a route salesperson. It has no server, and keeps everything in the browser. It's written in Stet, whose pages are experimental, and has only been tried in Chromium.

    stet run --watch    # serves it at http://127.0.0.1:8080, and needs Node 22.15 or later
    stet test           # runs the tests
    stet prove          # proves the claims
    stet release        # writes the site to site/dist

## Using it

It opens on a sample of 200 shops. Add your own one at a time, or import them from a spreadsheet. An import offers to replace the sample, unless the board has a shop that you named when it's opened.

- **Board.** Drag a shop to a column, or click its name to change it. Each card draws the shelf over four weeks, in red while it's empty. The suggestions beside the board say what each promotion or demotion would save.
- **Calendar.** Click a day for its run sheet, search for a shop to see its days, or print all the sheets. It always opens on this cycle, which is the one that has the next working day. "Next cycle" dates the tiles and sheets 28 days later, to print them early. "Shops to tell" lists the shops whose days have changed.
- **Shops.** Sort and filter every shop's figures.
- **Hours and prices** has the working days and hours, the time for a drive, lunch, and the price of a unit.

Any change can be undone, up to 100 steps, until the page is reloaded or another tab changes the board. The ⋯ menu downloads the shops and their columns as CSV, with their pins, though not the other shops' days or the settings.

The ⋯ menu also downloads a **backup**, which has every shop with its column, days and pin, what each was last told, the cards' order and all the settings. Restoring one asks first, and one Undo takes it back. A file is refused, with the reason, if it isn't a backup, is damaged, or has days that break a rule of the calendar. A checksum shows the damage, so a backup that's been edited is refused too.

An open form takes another tab's changes to the fields that you haven't touched. A tab that has missed a save shows the newer board, and asks you to make your change again.

An import understands these headings, however they're capitalized, and needs the first four. Any other column is named before you press Import, and skipped. One with no heading is named by its number, unless it's all blank.

| Heading | Or |
|-|-|
| Name | Shop |
| Neighborhood | Neighbourhood, Area |
| Units sold a week | Weekly sales, Sales |
| Shelf space | Shelf |
| Minutes a visit | Minutes |
| Closed on | Closed days, Closed day, Closed |
| Visits | Frequency |
| Never suggest | |
| Pinned to | |

A cell that a row doesn't reach counts as if the file had no such column, so a known shop keeps what it has. Before you press Import, a warning names the first five rows that end before a column that's read, and counts the rest. A row that lacks one of the four needed cells stops the import. A cell that's there but blank clears the closed days, "Never suggest" or pin, and leaves the minutes or visits as they are.

A quotation mark that stands alone in a cell's place, for "the same as above", stops the import, whichever column it's in. The message names the first such row. A curly one counts too. Cells that are properly quoted may have commas, marks and several lines in them.

### Lunch

"Minutes for lunch" is from 0, which means no lunch, to 120. It begins as 0 and "Lunch by" as 12:30, on an older page's board or backup too.

- Lunch comes just before the first visit that would otherwise end later than "Lunch by", and before that visit's drive. The visits keep their order, and everything after lunch is that much later. A day has no lunch if it has no visits, or if its last one ends by that time.
- The run sheets, their finishing times and the tiles' bars show it. It isn't time on the route, so it adds nothing to that figure, to "Longest day" or to the length on a tile.
- "Lunch by" must be after the day starts, and a lunch that began then must be over by the time that the day ends. With no lunch, that isn't checked, and a blank time stays as it was.
- **No day runs past the working hours, lunch included.** So lunch comes out of the time that a day has for visits and drives, and out of the hours that are shown as available.
- If every day still ends in time, a new lunch moves nobody. Otherwise shops move off the days that would run over, and others move only to make room. If no room is found, some are left out, and listed. A lunch that the pinned shops alone leave no time for is refused.
- **A lunch leaves out no shop that would fit, on any of its open days, in place of one unpinned shop that saves less in a cycle.** The lesser shop is left out instead. If they save the same, neither gives way. A longer shuffle may still be missed.
- A shorter lunch books the shops that now fit, and moves nobody. Of those that it could book, a lesser one gives way in the same manner.
- New hours that are saved with a lunch are still a replan, unless they grow or shrink by just as much as lunch does.

### Pins

To promise a shop its days, choose them in its form, or drag it from a run sheet to a tile. Cards, the table and run sheets mark it with a pin.

- A pinned shop is visited on just those days, until you unpin it, pin it elsewhere, change its column or delete it. Replans, suggestions and changes to other shops work around it.
- If it fits there, no other booked shop moves. Otherwise unpinned shops move to make room, and none is dropped. If no room is found, or it's a closed day or a day off, the pin is refused with the reason, and nothing changes. New minutes, a new neighborhood or new closed days for a pinned shop are judged in the same way.
- Unpinning moves nobody. A new column unpins a shop and says so, unless you choose new days too.
- New hours, working days or drives are refused if the pinned shops alone wouldn't fit.
- An import reads "Pinned to" in the cards' words. A blank cell unpins, and a row without the cell keeps its pin, unless it has new visits. A file's pins are judged together, before its new shops. One that's refused, unreadable or wrong for its column stops the import.

### Shops to tell

These are the shops whose days aren't those that they had when you last pressed "Mark all as told". The calendar counts them, and lists them by neighborhood and then name, with their old and new days, which you can download as CSV. A new shop was last told "No visits". The sample starts with nobody to tell, and so does a board or a backup from before there were pins.

## What it assumes

The brief leaves these open.

- **Losses.** A visit fills the shelf, which sells evenly over all seven days of the week until it's empty. All units have one price. A shop with no visits loses all its sales, whether it's unranked or didn't fit.
- **A day's length** is its visits, and one drive for each neighborhood. Every drive takes the same time, and there's no map. No holidays are planned, and no break but lunch.
- **A neighborhood** is the same one whatever its capitals, and any run of spaces in it counts as one, as does a tab or a no-break space. A board that was saved with two spacings opens as it was, and a shop joins the single-spaced one when it's next saved or imported. The drive that this saves may make room for a shop that was left out.
- **Monthly** means once in four weeks. A shop may close on several days.
- **Shops keep their days.** A new name, sales, shelf or "Never suggest" changes nobody's days, and nor does an import that has nothing else. Nor does adding, changing or deleting a shop that's unranked throughout. Any other change finds a day for the shop that changed, and moves others only to make room, relieve a long day or save driving. It takes none of them off the calendar, and the changed shop comes before any that was left out. A replan that finds a better plan may move or leave out any shop that isn't pinned, and new working days, hours or drives are replans too. When time is short, a replan favors the shops whose visits save the most. A card's place in its column isn't a priority: the planner takes equal shops in the order that they were entered.
- **A file that changes many shops** has room sought for each of them, however many rows it has, before any that was left out is booked. Those that had days come first, then those that had none, and then new shops and the ones that were left out. A shop counts as changed if it has a new neighborhood, column, minutes or closed days. The same goes for "Rank them for me".
- **"Try to fit them in"** only makes room, by giving booked shops other days, and says how many it booked and moved. It may miss a way to make room that Replan finds.
- **Pins.** The form offers the working days on which the shop is open. A row with a new column and its old "Pinned to" cell stops the import, as wrong for its column, so blank the cell or give new days. A pinned row needs its column too, from the file or the board. A file that changes or adds unpinned shops as well as pinning may move others, as any such import may. Its pins don't push out a shop that it has changed, but a pin to the days that a shop already has comes first.
- **Suggestions** are trades that take no more time, then promotions that use spare hours, and then demotions that lose nothing. They leave unranked and pinned shops alone. Shops that no trade can help don't hide the trades among the others, however many there are: every promotion is considered, and if those that use spare hours fill the list, its last place goes to a trade. A shop that didn't fit is booked as soon as there's room, and its time counts against the suggestion that made the room. So "See all trades" gives up its last few trades if it must, to take no more time.
- **An import** has up to 2,000 rows, and one bad row stops it. A row is bad if a cell under a known heading can't be read, such as a "Never suggest" that isn't yes, no or blank, or if it runs past the end of the first row, even by a blank cell, since a stray comma may have shifted its cells. A row with a known name and neighborhood updates that shop.

## Its limits

- "See all trades" spends no time on evening out days, and can leave them nearly three hours apart. Replan evens them out, but may move most shops.
- A trade has up to three demotions, from among the 150 that lose least for their minutes, and "See all trades" makes up to 150 trades at a time. The search for a trade to end a full list stops after 24 whose time a left-out shop would take.
- The cards' order may affect which suggestions are offered.
- A quoted cell that *begins* with a separator or a line break can't always be told from a ditto mark, and is then refused as one. That's if it also ends with one, if its row is cut short, or if it has several lines and three or more separators. Under the download's own headings, one on a single line is taken as written. So a download is only refused for a name like that which has several lines, or for a name or neighborhood that's just a curly mark.
- A spreadsheet that saves a ditto mark as `""""` has quoted it properly, so it's read as a cell that says `"`. No row is lost, but a neighborhood may get that name.
- A row that runs past the headings stops an import, so in a CSV file "Tue, wk 3" needs its quotes.
- Room for a pin is made by moving shops to days that have time, or by having them change places. A pin may be refused though a longer shuffle would fit it.
- Room for a changed shop is made by moving others straight to days that have time. It may be left out, and listed, though a longer shuffle would fit it.
- An import's pins are only tried on the calendar when you press Import.
- A saved board whose pins have been edited so that they can't hold counts as damaged, and isn't mended.
- The page from before there were pins forgets them, and what was told, if it saves the board. It refuses the new backups.
- The page from before there was lunch forgets it if it saves the board, and refuses a backup that has a lunch or another "Lunch by".
- Room for lunch is made as it is for a pin, or by one shop taking the place of one other. So it may leave out a shop that a longer shuffle, or Replan, would fit. A shop that was left out already, even by an earlier lunch, doesn't take the place of one that was booked.
- A neighborhood that several shops share keeps its capitals, so they can't be corrected.
- On a board that was saved with two spacings of a neighborhood, a save that would otherwise change no days doesn't join the single-spaced one if leaving a neighbor behind would make a day too long. A new name mustn't cost anyone a day, so the shop waits, and so does the rest of its import. Importing the neighbors together joins them all. Shops that share a double-spaced name keep it while there's no single-spaced one to join.
- A browser that's killed can lose its last minute of saves, and one whose data is cleared loses all but the backups that you've downloaded.

### What can cost a shop, a pin or a day unnoticed

[REVIEWS.md](REVIEWS.md) has an example of each.

- An import that was opened on the sample keeps "Remove the shops on the board first" ticked after another tab has saved your own shops, and removes them. Undo brings them back, until the page is reloaded.
- Importing with that box ticked forgets what the same shops were told, and any pins and closed days that the file doesn't give. A shop that has lost its visits then isn't among the shops to tell.
- An older CSV file's blank cells unpin every shop that has been pinned since, and nothing says so.
- A name that differs by a space or an apostrophe is another shop, and a neighborhood that's respelled in the file is another place. The import adds a second copy of each such shop, without its pin.
- A shop that a file only demotes can lose all its visits, if another row asks for more time on the same day. It's listed among those that didn't fit, but the import doesn't say so.
- Choosing days in another column in a shop's form, and then going back to its own, unpins it with no notice.
- Saving a form brings back a shop that another tab has just deleted, and doesn't say so.
- A saved board that can't be read gives way to the sample, with a notice, and the first change saves over it. The page offers no way to get it back, except from a backup.
- A new "A date in week 1" can change the real dates of every visit, even a pinned one, with nobody to tell.
- Run sheets go by name, so renaming a shop can shift its neighbors' times, with nobody to tell.
- A deleted shop isn't among the shops to tell, though it still expects its visits. Restoring a backup also restores what was told, so shops go back to their old days with nobody to tell.
- New hours, even longer ones, and Replan can move most shops for a gain that doesn't show. Nothing asks first, and only "Shops to tell" says how many moved. Taking a lunch off doesn't put the route back either, though Undo does.
- Printing the Board cuts off some of its cards. The run sheets print whole.

## The rules

The planner only proposes days. A small calendar decides, and these are **proved** of it for any shops, any hours and any proposal ([promises.stet](site/src/rules/promises.stet)):

- A shop gets exactly its column's number of visits, or it gets none and is in the list of those that didn't fit. That list has nobody else, and nobody twice.
- Its visits are exactly 7, 14 or 28 days apart, from one cycle into the next too.
- No visit is on a shop's closed day, or on the salesperson's day off.
- No day's visits, drives and lunch exceed the working hours.
- A ranked shop is only left out if every day that it could start on would make some day too long, with the other shops where they are. Another arrangement might still fit it.
- A shop's estimated loss is what's asked for beyond one shelf for each visit that it really gets, and more visits never lose more. The total loss and the total time add up every shop and every day.

These are **proved** of the board, through any changes ([territory.stet](site/src/rules/territory.stet)). Here and for pins, a change doesn't mean Undo, Redo, restoring a backup or loading the sample. Those replace the whole board, with its days, its pins and what the shops were told.

- Its calendar is of its own shops and hours, and gives each shop just the day that's saved for it. What it saves opens as the same board.
- Adding, changing, importing, moving or deleting shops leaves every other shop as it was, apart from its day, and takes none of them off the calendar. Nor does "Rank them for me" take any off. For an import, the other shops are those that have no row in the file. So if you download every shop, change one's visits and import them all, it isn't proved that the rest stay on the calendar.
- Saving a shop whose neighborhood, minutes, closed days and column are as they were changes no shop's days, and books nobody, unless it's pinned to other days. So unpinning moves nobody. The same goes for adding, changing or deleting a shop that's unranked throughout, and for an import whose rows are all like those. A neighborhood's capitals and spacing don't count as a change. On a board that has two spellings of one, it's only proved that every booked shop keeps its days, since joining them may make room for another.
- No change gives a neighborhood a second spelling, on a board that has one of each. Which spellings count as the same is only tested.
- "Try to fit them in" changes nothing but days, and takes no shop off the calendar. If it books nobody, it changes nothing.
- Once a form or a file has been read, the board only refuses it if it has a pinned shop. A shop that's saved is on the board as it was entered, apart from its neighborhood's capitals and spacing. So is every row of a file, if no two are for the same shop. Reading the cells, and finding which shop each row updates, are only tested.
- The shop that a row updates keeps its minutes, closed days, visits, "Never suggest" and pin wherever the row has no cell for them, except that new visits unpin it ([spreadsheet.stet](site/src/rules/spreadsheet.stet)). Splitting the file into cells, and the warning, are only tested.
- Sorting the cards, or dragging one within its column, changes no day, no total and nobody in the list of those that didn't fit.
- A replan changes nothing but days. Every shop stays on the board, in the same order, though any that isn't pinned may be left off the calendar.
- New prices, or a new start to a day of the same length, move nobody. A new date for week 1 leaves every shop on its weekday and its weeks' numbers, but those weeks may then fall on other dates, even for a pinned shop.
- A new lunch changes no booked shop's days if every day still ends in time, or if the hours grow or shrink by just as much. Otherwise it isn't proved which shops move or are left out.
- "Rank them for me" gives each unranked shop the fewest visits that lose no more than weekly ones would, unless it's marked never to be suggested. It changes no other shop's column.
- A board that's called a sample has no shop whose name isn't one of the sample's.

These are **proved** of pins and of the shops to tell, through any changes (territory.stet, [pins.stet](site/src/rules/pins.stet) and [told.stet](site/src/rules/told.stet)):

- A pinned shop is visited on just its pinned days, and every rule of the calendar still holds. Its pin and its column only change when that shop is itself saved, imported, pinned, moved to another column or deleted.
- Pinning takes no shop off the calendar, by the form, by a drag or by a file. If the file also adds a ranked shop with no pin, or changes an unpinned shop's visits, that's only proved of the shops that have no row in it.
- If a shop on the board fits on its pinned days as things are, the form or a drag pins it, and no other booked shop moves. For the form, that's proved where each neighborhood is spelled one way, and typed that way. For a file or a new shop it's only tested, as is finding room otherwise.
- The board refuses new hours, working days, drives and lunches just when the pinned shops alone wouldn't fit. Whatever it refuses changes nothing. The form's own refusals, such as a "Lunch by" that's too late, are only tested.
- A shop that's dragged to a new column loses its pin. In the form or a file, a pin only counts in the column that its days are for.
- The shops to tell are exactly those on the board that have a visit on a day that they weren't told, or lack one on a day that they were. A day here is a weekday and a week's number, so a new date or time of day doesn't count, and a deleted shop isn't listed. Only "Mark all as told" changes what they were told, and a new shop has been told nothing. There's nobody to tell after it, on the sample, or on an older page's board. The list's order, its words and its file are only tested.

These are **proved** of backups ([backup.stet](site/src/rules/backup.stet)):

- The backup of any board reads back as exactly that board.
- Any file is either refused, or gives just the board that it holds, whose days keep the calendar's rules. No day is mended or filled in. An older backup's shops count as told.

These are **proved** of suggestions, because each is checked before it's shown ([suggestion.stet](site/src/rules/suggestion.stet)). The check is proved to pass any that keeps the first rule and saves sales, or saves time with no loss.

- A suggestion changes nothing but columns and days. It takes no shop off the calendar, and doesn't change the column of one that's unranked, pinned or marked never to be suggested. Any shop that it moves gets its visits, and one that stays in its column keeps its days.
- It loses no more sales overall. A trade takes no more time, and nor does "See all trades".
- It lists every shop that changes its column or comes on to the calendar, and their figures add up to its saving.
- Applying it changes the total loss and time by just what it said. That it was made for the board as it is now is **checked on every call**, and a stale one is refused.

These are **proved** of what the views are given to draw:

- A run sheet has each of its day's shops once, with one drive to each neighborhood. Each call starts as the call, drive or lunch before it ends, and the last ends at the day's length plus any lunch, within the working hours ([itinerary.stet](site/src/rules/itinerary.stet)).
- A day has a lunch just if one is set and its visits would run past "Lunch by". It has one at most, which comes before the first visit that would end later and that visit's drive. It never starts later than "Lunch by", or overlaps a visit or a drive. Keeping time for it turns down no day that would have ended in time (itinerary.stet and promises.stet).
- Each shop has one card, which the table's row is made from too. It has the shop's loss, and names just the days that the shop is visited on, or says that it has none ([card.stet](site/src/rules/card.stet)).

The proofs stop at those values, and at the record that's handed to the browser's storage. They don't say that a search finds anything good. These are **only tested**:

- Days are balanced, and neighbors share them. The planner is a search, and may miss the best plan. On the sample, tests hold its days to within an hour of each other, and its drives to at most 56, where no plan has fewer than 48. Other boards of 200 shops, with 1 to 60 neighborhoods and 4 to 6 working days, are held to an hour too, and to a limit on drives, as is one of 2,000 ([balance.tests](site/src/rules/balance.tests)). So are shops that are imported or ranked together around a few that have days, except for one board whose days are 80 minutes apart even after a replan.
- Days drift apart between replans. Tests hold them to two hours after many changes, and to three after "See all trades", which can't spend extra drives on evening them out. Replan does that, and moves nobody unless it gains something.
- The cards' order doesn't affect what a later change or replan does, though it can affect which suggestions are offered. A shop stays on the calendar when it's changed in any way that the other booked shops leave room for. A board that was saved without some of its days opens with those that it showed. Tests make random changes to crowded boards to check these ([changes.tests](site/src/rules/changes.tests)).
- No shop that a file changes is left out if it would fit without the shops that come after it. A file of any length drops nobody if each of its shops can change places with one that's as long and open all week ([imports.tests](site/src/rules/imports.tests)).
- A shop joins the single-spaced neighborhood, and an import finds it however that's spaced.
- "Try to fit them in" finds room, and leaves no shop on a new day while its old one could still hold it.
- Room is made for a pin, and no shop is left on a new day while its old one could still hold it. The words of a refusal, the day and the row that it names, the notice that a shop was unpinned, and reading and writing "Pinned to".
- A lunch leaves no shop off its old day while that could still hold it. It leaves out none that would fit in place of one unpinned shop that saves less, which is tested on random crowded boards ([lunch.tests](site/src/rules/lunch.tests)). The visits keep their order. With no lunch, the older tests' days and figures are as they were.
- Good suggestions are found. They don't run out while a promotion fits as things are, shops that no trade can help hide none, and "See all trades" has something to offer whenever a trade is listed.
- That each control makes the right change, and what the page draws: the figures, cards, charts, calendar, clock times, and the names of the shops that didn't fit, with the reason. Page tests read those back against answers that were worked out by hand.
- Downloading and restoring a backup, the reason that's given for a refusal, and that a lost or changed byte doesn't restore as another board.
- Dragging, where a card or a run sheet's shop lands, the forms, both cycles' dates, undo, the saved text, two tabs at once, and CSV, including that an import reads every row, stops at the first ditto mark and names every column that it skips.

## The code

site/src/rules/ has plain functions with no page in them, state.stet has what's saved, and views/ draws it. Only a `Territory`'s own methods can change it, and a new one has to prove that it drops no shop, or be named as an exception. plan.stet and rules/proofs/ have the definitions and lemmas for that, and no code that runs.

The page uses Stet's look, sortable and its dragging, data_table, text_order, undo, uploads, icons, dialog, toasts, tabs, menus, tooltips, shortcuts and combobox. It leaves three parts that might have fitted:

- The calendar isn't a data_table, since it's a grid of days with no rows to sort or filter.
- Days of the week are checkboxes and not a MultiSelect, since all seven fit on a line.
- The side panels aren't panes, since their width is fixed and they move below the rest on a narrow screen.
