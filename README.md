# Shop Rounds

Shop Rounds is a web page for the supervisor of a salesperson who can't visit every shop every week. You rank each shop for weekly, fortnightly or monthly visits. The page estimates the sales that are lost to empty shelves, plans a repeating four-week calendar that keeps neighbors together, and suggests how to use the same hours better.

It has no server, and keeps everything in the browser. It's written in Stet, whose pages are experimental, and has only been tried in Chromium.

    stet run --watch    # serves it at http://127.0.0.1:8080, and needs Node 22.15 or later
    stet test           # runs the tests
    stet prove          # proves the claims
    stet release        # writes the site to site/dist

## Planning a route

The page first opens on a sample of 200 shops. The salesperson works Monday to Friday from 8:00 to 16:00, a drive takes 20 minutes, and a unit sells for $6. You can change those in "Hours and prices", but this example leaves them as they are.

1. **Bring in the shops.** Press "Import your own", paste these rows, and press Import. They replace the sample. No shop has any visits yet, so all $1,560 of four weeks' sales are lost.

       Name,Neighborhood,Units sold a week,Shelf space,Closed on
       Corner Deli,Old Town,30,20,Mon
       Blue Kiosk,Old Town,10,20,
       Quay Mart,Harbor,5,20,
       Net Loft,Harbor,20,25,

2. **Rank them.** Press "Rank them for me". The loss falls to $240, and the route takes 5 h 25 in four weeks.

   | Shop | Column | Days | Lost |
   |-|-|-|-|
   | Corner Deli | Weekly | Every Tue | $240 |
   | Net Loft | Weekly | Every Mon | $0 |
   | Blue Kiosk | Fortnightly | Tue, wk 1 & 3 | $0 |
   | Quay Mart | Monthly | Mon, wk 1 | $0 |

3. **Read the losses.** Each card draws its shelf over four weeks, in red while it's empty. Corner Deli sells 30 units a week from a shelf of 20, so even weekly visits lose 40 units. Drag Net Loft to Fortnightly, and the loss rises to $420. A suggestion beside the board then offers to save $180 by moving it back, so press Apply.

4. **Print the run sheets.** Open Calendar and press Print, which prints a sheet for each working day. The first Monday's has Net Loft at 8:20 and Quay Mart at 8:35, and ends at 8:50.

You can also add one shop at a time, and click any shop's name to change it. On the Calendar, click a day for its run sheet, or search for a shop to see its days. The Shops screen sorts and filters every shop's figures.

## What's proved, and what's only tested

The planner is a search that only proposes days, and a small calendar decides. It's **proved**, for any shops and hours, that each ranked shop gets exactly its column's visits or is listed as not fitting, that its visits are evenly spaced and never on a closed day, and that no day runs past the working hours. It's also proved that the losses add up, that a pinned shop keeps its days, that changing one shop takes no other off the calendar, that a suggestion saves what it says, and that a backup reads back as the same board.

It's **only tested** that the planner does well: that it evens out the days, keeps neighbors together, and finds room and good suggestions. Reading a file, the forms, undo, and all that the page draws are only tested too. Page tests work the controls and read back the figures, and the example above is one of them.

## The rules

Each rule says how much of it is proved, and the rest is only tested. A "change" doesn't mean Undo, Redo, restoring a backup or loading the sample, which replace the whole board. A shop is "booked" if it has days, and "left out" if it's ranked but didn't fit.

### Losses and the calendar

A visit fills the shelf, which sells evenly over all seven days of the week until it's empty. All units have one price. Monthly means once in four weeks, and a shop may close on several days. A day's length is its visits, and one drive for each neighborhood. Every drive takes the same time, there's no map, and no holidays or breaks but lunch are planned.

These are proved, mostly in [promises.stet](site/src/rules/promises.stet):

- A shop gets exactly its column's number of visits, or it gets none and is in the list of those that didn't fit. That list has nobody else, and nobody twice.
- Its visits are exactly 7, 14 or 28 days apart, from one cycle into the next too. None is on its closed day, or on the salesperson's day off.
- No day's visits, drives and lunch exceed the working hours.
- A shop is only left out if every day that it could start on would make some day too long, with the other shops where they are.
- A shop loses what's asked for beyond one shelf for each visit that it really gets, so one with no visits loses all its sales. More visits never lose more. The totals add up every shop and every day.
- A run sheet has each of its day's shops once, with one drive to each neighborhood. Each call starts as the call, drive or lunch before it ends, and the last ends at the day's length plus any lunch.
- Each shop has one card, which its row in the table is made from too. It has the shop's loss, and names just the days that the shop is visited on, or says that it has none.

The proofs stop at the values that the views are given, and at the record that's handed to the browser's storage.

The Calendar always opens on this cycle, which is the one that has the next working day. "Next cycle" dates the tiles and sheets 28 days later, to print them early.

Tests hold the sample's days to within an hour of each other, and its drives to 56, where no plan has fewer than 48. [balance.tests](site/src/rules/balance.tests) holds other boards of 200 or 2,000 shops to an hour and a limit on drives too, except for one whose days are 80 minutes apart. Days drift between replans, by up to two hours in the tests.

### Changing the board

Shops keep their days as far as they can. [territory.stet](site/src/rules/territory.stet) has the claims.

- **A correction changes nobody's days.** That's a new name, sales, shelf or "Never suggest", or adding, changing or deleting a shop that's unranked throughout, by the form or by a file that has nothing else. This is proved.
- **Any other change to a shop** finds it a day, before any shop that was left out. It stays on the calendar if the other booked shops leave room. Others move only to make room, relieve a long day or save driving. It's proved that none of them leaves the calendar, or changes in anything but its day.
- **"Rank them for me"** gives each unranked shop the fewest visits that lose no more than weekly ones would, unless it's marked "Never suggest". It's proved to do that, and to change no other column and drop nobody. It books them as an import does.
- **"Try to fit them in"** gives booked shops other days to make room, and says how many it booked and moved. It leaves none on a new day while its old one could still hold it. It's proved to change nothing but days, to drop nobody, and to change nothing if it books nobody.
- **Replan** may move or leave out any shop that isn't pinned, but moves nobody unless it gains something. When time is short, it favors the shops whose visits save the most. New working days, hours or drives are replans too. It's proved to change nothing but days.
- **New prices move nobody,** and nor does a new start to a day of the same length. A new date for week 1 leaves every shop on its weekday and its weeks' numbers. This is proved.
- **A card's place isn't a priority,** and doesn't affect a later change, since the planner takes equal shops in the order that they were entered. It's proved that sorting the cards, or dragging one within its column, changes no day and no total.
- **What you enter is what's saved.** It's proved that a shop is saved as it was entered, apart from its neighborhood's spelling, that the board only refuses a shop or a file that has a pin, and that a refusal changes nothing.

A neighborhood is the same one whatever its capitals, and any run of spaces, tabs or no-break spaces in it counts as one space. It's proved that no change gives a neighborhood a second spelling on a board that has one of each, but which spellings count as the same is only tested.

An older board may have two spacings of a neighborhood. It opens as it was, and a shop joins the single-spaced one, if there is one, when it's next saved or imported. The drive that this saves may let in a shop that was left out, so there it's only proved that a correction keeps every booked shop's days. If leaving a neighbor behind would make a day too long, a corrected shop waits to join, and so does the rest of its file. Importing the neighbors together joins them all.

### Suggestions

The page lists up to six suggestions. Trades that take no more time come first, then promotions that use spare hours, and then demotions that lose nothing. Every promotion is considered, so shops that no trade can help hide no other trade, and the list doesn't run out while a promotion fits as things are. If spare hours fill the list, its last place goes to a trade.

A shop that was left out is booked as soon as there's room, and its time counts against the suggestion that made the room. So "See all trades" gives up its last few trades if it must, but has something to offer whenever a trade is listed.

Each suggestion is checked before it's shown ([suggestion.stet](site/src/rules/suggestion.stet)), and so the following are proved. The check is also proved to pass any that keeps the first of them and saves sales, or saves time with no loss.

- It changes nothing but columns and days, and drops nobody. It doesn't change the column of a shop that's unranked, pinned or marked "Never suggest". A shop that changes its column gets its visits, and one that doesn't keeps its days.
- It loses no more sales overall. A trade takes no more time, and nor does "See all trades".
- It lists every shop that changes its column or comes on to the calendar, and their figures add up to its saving.
- Applying it changes the total loss and time by just what it said. That it was made for the board as it is now is checked on every call, and a stale one is refused.

### Imports

The ⋯ menu imports up to 2,000 rows, and downloads the shops as CSV, with their columns and pins but not their other days or the settings. An import offers to replace the sample, unless the board has a shop that you named when the dialog opens. It's proved that a board that's called a sample has no such name.

An import understands these headings, in any capitals, and needs the first four. Any other column is named before you press Import, and skipped. One with no heading is named by its number, unless it's all blank.

| Heading | Or |
|-|-|
| Name | Shop |
| Neighborhood | Neighbourhood, Area |
| Units sold a week | Weekly sales, Sales |
| Shelf space | Shelf |
| Minutes a visit | Minutes |
| Closed on | Closed days, Closed day, Closed |
| Visits | Frequency |
| Never suggest | |
| Pinned to (see [Pins](#pins)) | |

- **A row with a known name and neighborhood updates that shop.** A blank cell clears its closed days, "Never suggest" or pin, and leaves its minutes or visits as they are. It's proved that the shop keeps whatever the row has no cell for, except that new visits unpin it. A warning names the first five rows that end before a column that's read, and counts the rest.
- **One bad row stops the import.** A row is bad if it lacks a needed cell, repeats a shop, or has a cell under a known heading that can't be read, such as a "Never suggest" that isn't yes, no or blank. So is one that runs past the headings, even by a blank cell, since a stray comma may have shifted it. In a CSV file, "Tue, wk 3" therefore needs its quotes.
- **A ditto mark stops the import,** and the first row that has one is named. That's a straight or curly quotation mark that stands alone in any column, for "the same as above". Cells that are properly quoted may have commas, marks and several lines in them.
- **Room is sought for every shop that the file changes,** however many there are. Those that had days come first, then those that had none, and then new shops and the ones that were left out. A shop counts as changed if it has a new neighborhood, column, minutes or closed days. None is left out if it would fit without the shops that come after it, and none if each can change places with one that's as long and open all week.
- **Every row is saved.** That's proved once the file has been read, if no two rows are for the same shop. It's also proved that a shop with no row changes in nothing but its day, and stays on the calendar. That isn't proved of a shop whose row is unchanged, if another row asks for something new. Reading the cells, and finding which shop a row updates, are only tested.

#### Limits of imports

The first five can cost a shop, a pin or a day unnoticed.

- An import that was opened on the sample keeps "Remove the shops on the board first" ticked after another tab has saved your own shops, and removes them. Undo brings them back, until the page is reloaded.
- Importing with that box ticked forgets what the same shops were told, and any pins and closed days that the file doesn't give. A shop that has lost its visits then isn't among the shops to tell.
- An older CSV file's blank cells unpin every shop that has been pinned since, and nothing says so.
- A name that differs by a space or a kind of apostrophe is another shop. A neighborhood that's respelled, even by its apostrophe, is another place. The import adds a second copy of each such shop, without its pin.
- A shop that a file only demotes can lose all its visits, if another row asks for more time on the same day. It's listed as not fitting, but the import doesn't say so.
- A quotation mark within an unquoted cell, as in `Joe "Big" Deli`, stops the import, even between tabs.
- A quoted cell that begins with a separator or a line break can't always be told from ditto marks. It's refused on any of three signs:
  1. Its row doesn't have one cell for each heading, or is the headings.
  2. It also ends with a separator or a line break, unless it's a single line under the download's own headings.
  3. It has several lines, and three or more separators.
- So the page's own download is refused if it has such a name on several lines, or a name or neighborhood that's just a curly mark.
- A ditto mark that a spreadsheet has saved as `""""` is properly quoted. No row is lost, but a neighborhood may be named `"`.
- A row that repeats a shop counts twice toward the 2,000, so such a file may be refused as too long instead.
- An import of 2,000 rows can take 10 to 15 seconds.

### Pins

To promise a shop its days, choose them in its form, drag it from a run sheet to a day's tile, or give them under "Pinned to" in a file. The form offers the working days on which the shop is open. Cards, the table and run sheets mark it with a pin.

- **A pinned shop is visited on just those days,** and replans, suggestions and changes to other shops work around it. Its pin and its column only change when that shop is itself saved, imported, pinned, moved to another column or deleted. This is proved.
- **If it fits there, no other booked shop moves.** That's proved of a drag, and of the form for a shop that's on the board, where each neighborhood is spelled and typed one way. Otherwise unpinned shops move to make room, and none stays on a new day while its old one could still hold it.
- **Pinning takes no shop off the calendar.** This is proved. If a file also adds a ranked shop with no pin, or changes an unpinned shop's visits, others may move as in any import, and it's only proved of the shops that have no row.
- **A pin is refused,** with the reason, if it's for a closed day or a day off, or no room is found. New minutes, a new neighborhood or new closed days for a pinned shop are judged in the same way.
- **New hours, working days, drives or lunch are refused** if the pinned shops alone wouldn't fit. It's proved that the board refuses them just then.
- **Unpinning moves nobody, and a new column unpins a shop** unless you choose new days too. Both are proved, though the message that says so is only tested.
- **A file gives pins in the cards' words,** such as "Every Tue". They're judged together, before its new shops. They don't push out a shop that the file has changed, but a pin to the days that a shop already has comes first. A pinned row needs its column too, from the file or the board. A pin that's refused, unreadable or wrong for its column stops the import, so when you give a row new visits, blank its old pin or give new days.

#### Limits of pins

- Room is made by moving shops to days that have time, or by having them change places, so a pin may be refused though a longer shuffle would fit it. Two that each need such an exchange may be refused in one file, and taken from a file each. With an hour for lunch, the sample is so full that nearly every pin to a new day is refused.
- A file's pins are only tried on the calendar when you press Import.
- Choosing days in another column in a shop's form, and then going back to its own, unpins it unnoticed.

### Lunch

"Minutes for lunch" is from 0, which means no lunch, to 120. It begins as 0, and "Lunch by" as 12:30. If there's a lunch, "Lunch by" must be after the day starts, and a lunch that began then must be over when the day ends. With no lunch, a blank time stays as it was.

- **Lunch comes just before the first visit that would otherwise end later than "Lunch by",** and before that visit's drive. A day whose visits end by then has none. That's proved, and so is that a day has one lunch at most, which starts by that time and overlaps nothing. The visits keep their order, and those after lunch are that much later.
- **Lunch is part of the working hours,** so it comes out of the time for visits and drives, and out of the hours that are shown as available. It's proved that this turns down no day that would have ended in time. The run sheets and the tiles' bars show it, but it adds nothing to "Time on the route", "Longest day" or the length on a tile.
- **A new lunch moves nobody if every day still ends in time,** or if the hours grow or shrink by just as much. This is proved. Any other new hours that are saved with it are a replan.
- **Otherwise shops move off the days that would run over,** and others move only to make room. No shop stays off its old day while that could still hold it. If no room is found, some are left out, and listed.
- **A lunch leaves out no shop that would fit in place of one unpinned shop that saves less** in a cycle, on any of its open days. The lesser shop is left out instead, and if they save the same, neither gives way. A shorter lunch books the shops that now fit, and chooses among them in the same way.

#### Limits of lunch

- Room is made as it is for a pin, or by one shop taking the place of one other. So a lunch may leave out a shop that a longer shuffle, or Replan, would fit.
- A shop that was left out already, even by an earlier lunch, doesn't take the place of one that was booked.
- Taking a lunch off doesn't put the route back, though Undo does.

### Shops to tell

The Calendar counts the shops whose days aren't those that they had when you last pressed "Mark all as told". It lists them by neighborhood and then name, with their old and new days, which you can download as CSV. A day here is a weekday and a week's number, and a new shop was last told "No visits".

It's proved that the list has exactly those shops on the board, that only "Mark all as told" changes what they were told, and that there's nobody to tell after it or on the sample.

### Undo, saving and backups

Any change can be undone, up to 100 steps, until the page is reloaded or another tab changes the board. An open form takes another tab's changes to the fields that you haven't touched. A tab that has missed a save shows the newer board, and asks you to make your change again. It's proved that the calendar gives each shop just the day that's saved for it, and that what's saved opens as the same board.

The ⋯ menu downloads a backup, which has every shop with its column, days and pin, what each was last told, the cards' order and the settings. Restoring one asks first, and one Undo takes it back. A file is refused, with the reason, if it isn't a backup, fails its checksum by being damaged or edited, or has days that break a rule of the calendar. It's proved that any board's backup reads back as that board, and that any file is either refused or gives just the board that it holds, with no day mended.

Boards and backups from older pages still open. One from before there was lunch has none, and one from before there were pins is proved to have nobody to tell. A board that was saved without some of its days opens with those that it showed, but one whose pins can't hold counts as damaged.

## Other limits

The limits of [imports](#limits-of-imports), [pins](#limits-of-pins) and [lunch](#limits-of-lunch) are with their rules. These others can cost a shop or a day unnoticed:

- Saving a form brings back a shop that another tab has just deleted.
- A saved board that can't be read gives way to the sample, with a notice, and the first change saves over it. Its text stays in the browser's storage as `territory.unread`, but the page doesn't offer it.
- A browser that's killed can lose its last minute of saves, and one whose data is cleared loses all but the backups that you've downloaded.
- A new "A date in week 1" can change the real dates of every visit, even a pinned one, with nobody to tell.
- Run sheets go by name, so renaming a shop can shift its neighbors' times, with nobody to tell.
- A deleted shop isn't among the shops to tell, though it still expects its visits. Restoring a backup also restores what was told, so shops go back to their old days with nobody to tell.
- New hours, even longer ones, and Replan can move most shops for a gain that doesn't show, and nothing asks first.
- Printing the Board cuts off some of its cards. The run sheets print whole.

The rest are milder:

- Room for a changed shop is made by moving others straight to days that have time, so it may be left out though a longer shuffle would fit it. "Try to fit them in" may likewise miss a way that Replan finds, and Replan may miss the best plan.
- Suggestions can run out while a trade that would save a little remains, and the cards' order may affect which are offered. A trade has up to three demotions, from among the 150 that lose least for their minutes. The search for a trade to end a full list stops after 24 whose time a left-out shop would take.
- "See all trades" makes up to 150 trades at a time. It spends no time on evening out days, and can leave them nearly three hours apart until you replan.
- A neighborhood that several shops share keeps its capitals, so they can't be corrected.
- The page from before there were pins forgets them and what was told if it saves the board, and refuses today's backups. The one from before there was lunch forgets it in the same way, and refuses a backup that has a lunch or another "Lunch by".

## The code

site/src/rules/ has plain functions with no page in them, state.stet keeps the board in the browser's storage, and views/ draws it. Tests sit beside the code, and share rules/helpers.tests and views/fixture.tests.

| In rules/ | What's there |
|-|-|
| territory | The board, and every change to it. A new change has to prove that it drops no shop, or be named as an exception. Start here. |
| shop, settings, work_week, cycle, slot | The values that a board is made of. |
| planning, correction | The way to plan after each kind of change, and the checks on what the planner proposes. |
| planner, workload | The search for days, and the draft that it works in. |
| calendar, pins | What decides whether days and pins are allowed. |
| trades, demotions, time_prices, suggestion | The search for suggestions, and the check that each must pass. |
| entry, settings_entry, merge, spelling | The judging of what's typed, and which spellings are the same. |
| spreadsheet, ditto | Reading and writing CSV. |
| saved_territory, backup | What's saved, and what counts as damage. |
| card, itinerary, told, sample | The cards, the run sheets, the shops to tell and the sample. |
| promises, plan, comparisons, proofs/ | Claims, and the definitions and lemmas that they use. None of this runs. |

A spec function or a test's slow model may look like a copy of the code that it checks, as `asks_the_same` does of `corrects`, and `is_sound` of `is_damaged`. Keep each pair apart, or one slip would change both.

The page uses Stet's look, sortable and its dragging, data_table, text_order, undo, uploads, icons, dialog, toasts, tabs, menus, tooltips, shortcuts and combobox. It leaves three parts that might have fitted:

- The calendar isn't a data_table, since it's a grid of days with no rows to sort or filter.
- Days of the week are checkboxes and not a MultiSelect, since all seven fit on a line.
- The side panels aren't panes, since their width is fixed and they move below the rest on a narrow screen.
