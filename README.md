# Shop Rounds

A board that ranks shops into weekly, fortnightly and monthly visits, and turns those columns into a repeating four-week calendar for a route salesperson. It has no server, and keeps everything in the browser. It's written in Stet, whose pages are experimental, and has only been tried in Chromium.

    stet run --watch    # serves it at http://127.0.0.1:8080, and needs Node 22.15 or later
    stet test           # runs the tests
    stet prove          # proves the claims
    stet release        # writes the site to site/dist

## Using it

It opens on a sample of 200 shops. Add your own one at a time, or import them from a spreadsheet.

- **Board.** Drag a shop to a column, or click its name to change it. Each card draws the shelf over four weeks, in red while it's empty. The suggestions beside the board say what each promotion or demotion would save.
- **Calendar.** Click a day for its run sheet, search for a shop to see its days, or print all the sheets.
- **Shops.** Sort and filter every shop's figures.
- **Hours and prices** has the working days and hours, the time for a drive, and the price of a unit.

Any change can be undone, up to 100 steps, until the page is reloaded or another tab changes the board. The ⋯ menu downloads the shops and their columns as CSV, though not their days or the settings.

An import understands these headings, however they're capitalized, and needs the first four. Any other column is named before you press Import, and skipped. One with no heading is named by its number, unless it's all blank.

| Heading | Or |
|-|-|
| Name | Shop |
| Neighborhood | Neighbourhood, Area |
| Units sold a week | Weekly sales, Sales |
| Shelf space | Shelf |
| Minutes a visit | Minutes |
| Closed on | Closed days, Closed day, Closed |
| Visits | Frequency |
| Never suggest | |

## What it assumes

The brief leaves these open.

- **Losses.** A visit fills the shelf, which sells evenly over all seven days of the week until it's empty. All units have one price. A shop with no visits loses all its sales, whether it's unranked or didn't fit.
- **A day's length** is its visits, and one drive for each neighborhood. Every drive takes the same time, and there's no map. No breaks or holidays are planned.
- **Monthly** means once in four weeks. A shop may close on several days.
- **Shops keep their days.** A change finds a day for the shop that changed, and moves others only to make room, relieve a long day or save driving. It takes none of them off the calendar. A replan may move or leave out any shop, and "Try to fit them in" and new working days, hours or drives are replans too. When time is short, a replan favors the shops whose visits save the most. A card's place in its column isn't a priority: the planner takes equal shops in the order that they were entered.
- **Suggestions** are trades that take no more time, then promotions that use spare hours, and then demotions that lose nothing. They leave unranked shops alone.
- **An import** has up to 2,000 rows, and one bad row stops it. A row is bad if a cell under a known heading can't be read, such as a "Never suggest" that isn't yes, no or blank, or if it runs past the end of the first row, since a stray comma may have shifted its cells. A row with a known name and neighborhood updates that shop.

## The rules

The planner only proposes days. A small calendar decides, and these are **proved** of it for any shops, any hours and any proposal ([promises.stet](site/src/rules/promises.stet)):

- A shop gets exactly its column's number of visits, or it gets none and is in the list of those that didn't fit.
- Its visits are exactly 7, 14 or 28 days apart, from one cycle into the next too.
- No visit is on a shop's closed day, or on the salesperson's day off.
- No day's visits and drives exceed the working hours.
- A ranked shop is only left out if every day that it could start on would make some day too long, with the other shops where they are. Another arrangement might still fit it.

These are **proved** too:

- A shop's estimated loss is what's asked for between visits beyond what its shelf holds, and more visits never lose more.
- "Rank them for me" uses a function that picks the fewest visits which lose no more than weekly ones would.
- No suggestion loses more sales overall, takes a shop off the calendar or changes the column of one that's marked never to be suggested. Its saving and its time are the differences between the two calendars' totals. That holds because each is checked before it's shown. Adding up those totals is only tested.
- The function that saves a plan or a suggestion gives each shop just the day that it has on that calendar, or none if it's left out.

These are **only tested**:

- Days are balanced, and neighbors share them. The planner is a search, and may miss the best plan. On the sample, tests hold its days to within an hour of each other, and its drives to at most 56, where no plan has fewer than 48.
- A shop that's on the calendar stays on it until you change that shop, replan or undo, however it got its day. Sorting the cards, or dragging one within its column, changes no day, no total and nobody in the list of those that didn't fit. Nor does the cards' order affect what a later change or replan does, though it can affect which suggestions are offered. A saved board opens with the days that it showed. Tests make random changes to crowded boards to check these ([changes.tests](site/src/rules/changes.tests)).
- Good suggestions are found, and applying one saves what it said.
- What the page draws: the figures, cards, charts, calendar, run sheets and the names of the shops that didn't fit. Page tests read those back against answers that were worked out by hand.
- Dragging, the forms, dates, undo, saving, two tabs at once, and CSV, including that an import names every column that it skips.

## The code

site/src/rules/ has plain functions with no page in them, state.stet has what's saved, and views/ draws it.

The page uses Stet's look, sortable, data_table, undo, uploads, icons, dialog, toasts, tabs, menus, tooltips, shortcuts and combobox. It leaves three parts that might have fitted:

- The calendar isn't a data_table, since it's a grid of days with no rows to sort or filter.
- Days of the week are checkboxes and not a MultiSelect, since all seven fit on a line.
- The side panels aren't panes, since their width is fixed and they move below the rest on a narrow screen.
