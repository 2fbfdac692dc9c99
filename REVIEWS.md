# Reviews

These describe the page as it was then. Their bugs have since been fixed, except the second review's fourth, which is among README.md's limits.

## 2027-01-09, after lunch was added

I ran the built page in Chromium. I tried the ticket's times and refusals, lunch at both ends of the day, the print view, odd prices, dates and locales, odd names through a download and an import, damaged backups, full storage, two tabs, Undo, and dragging. I also made 1,106 random changes to 79 crowded boards, and after each one compared every run sheet, the loss, the shops left out and the count to tell with a separate model. No proved rule failed. The slowest step on 2,000 shops was an import, at 14 seconds, with neighborhoods in Cyrillic.

### Bugs

**1. A lunch leaves out valuable shops, and keeps those that save the least.**

- Input: on the sample, set "Minutes for lunch" to 61.
- Right answer: README.md says that if no room is found, "those that save the least for their minutes are left out". The least is Olive Branch Store, at 0.6 units a minute, and its day is one of those that would run over.
- What it did: it left out three weekly shops, Green Awning Pantry, Red Bicycle Pantry and Quick Stop Pantry, which save 1.25 to 1.45 units a minute. More than 30 shops that save less all stayed, Olive Branch Store among them. The loss went from $7,248 to $9,144. Replan gets it to $8,256, but with 95 shops to tell.
- A small case: replace the sample with the file below, work only Mondays and Tuesdays, and then set 30 minutes for lunch. Tiny should be left out, with Big on Tuesdays, for a loss of $24. It left out Big and kept Tiny, for a loss of $24,000.

      Name,Neighborhood,Units sold a week,Shelf space,Minutes a visit,Closed on,Visits
      Ace,Town,2000,2000,250,Tue,weekly
      Big,Town,1000,1000,200,,weekly
      Tiny,Town,1,1,400,Mon,weekly

**2. A CSV file that's cut short erases a shop's closed days and pin, with no warning.**

- Input: on the ticket's board, pin Dee to "Every Mon", and download the shops as CSV. Cut the last row, `Dee,Hill,10,10,45,Tue,Weekly,,Every Mon`, down to `Dee,Hill,10,10`, and import the file.
- Right answer: the import stops or warns, or Dee keeps what the row doesn't mention. README.md says that a blank cell unpins, but this row has no such cell. A short row may be fine for a new shop, but here saved data is lost unseen.
- What it did: it said "0 shops will be added, and 4 updated", and then "Imported 4 shops". Dee lost her pin and her closed day, and was moved to every Tuesday, when the shop is shut. She's among the shops to tell, as any moved shop is.

### For the owner to decide

I saw each of these. They look deliberate, or README.md names them, but they could hurt.

- **A new "A date in week 1" changes the real dates of visits, and there's nobody to tell.** On the sample, a shop pinned to "Mon, wk 2" went from January 11 to January 18.
- **A longer day can reshuffle a route that works.** On the sample, apply all the trades, mark all as told, and set 30 minutes for lunch, which moves nobody. Then end the day at 16:30 to make up for it, and 106 shops change their days. Setting 45 minutes and 17:00 in one save does the same. The form says that new hours replan, but nothing asks first or says how many moved.
- **Taking a lunch off doesn't put the route back.** On the sample, 75 minutes and then 0 leaves 8 shops to tell. Undo does put it back.
- **"Shops to tell" misses two cases.** A deleted shop isn't listed, though it still expects its visits. And restoring a backup also restores what was told, so shops that were given new days since then go back to their old ones with "Nobody to tell".
- **An older CSV file unpins every shop that was pinned since it was downloaded.** Its blank cells do that, and neither the preview nor the message mentions pins.
- **A file's pins can be refused though they'd fit.** Two pins that each needed two other shops to change places were refused in one file, and both taken from a file each. And with 60 minutes for lunch the sample is so full that 37 of the 38 pins that I tried were refused.
- **Names that look alike are different shops.** "Corner Deli" with one space, two spaces or a no-break space imports as three shops, and "Al's" and "Al’s" as two. "St Mary's" and "St Mary’s" are two neighborhoods as well.
- **A quotation mark in a pasted cell stops the import,** as in `Joe "Big" Deli` between tabs. It says "an unquoted cell contains a quote".
- **Saving a form brings back a shop that another tab has just deleted,** and doesn't say so.

## 2027-01-09, a second look

I ran the released site in Chromium, and looked where the first review didn't. The code is the same, so that review's two bugs are still open.

I tried imports that change many shops at once, nine boards built from a plan that's known to fit, and suggestions applied until they ran out, which I compared on six boards with a search of every one-for-one trade. I also tried double clicks, Ctrl+Z in forms and during a drag, dragging in a search, touch on a phone-sized screen, the table's sorting and search, printing to PDF, unreadable storage, the largest sums of money, and dates across time zones, a leap day and New Year. Nothing panicked. On 2,000 shops, with up to 2,000 neighborhoods, an import took at most 12 seconds, and any other step less than 3.

### Bugs

**1. An import that changes nine or more shops can drop one that there's room for, and book a left-out shop in its place.**

- Input: work only Mondays and Tuesdays, and replace the sample with the file below, written out in full. Every shop is booked but Tiny, and $24 is lost. Then import the nine A rows again, with Mon in place of Tue.

      Name,Neighborhood,Units sold a week,Shelf space,Minutes a visit,Closed on,Visits
      A1,Town,1000,1000,51,Tue,weekly     (and so on, to A9)
      B1,Town,1000,1000,51,,weekly        (and so on, to B9)
      Tiny,Town,1,1,51,Tue,weekly

- Right answer: the As and Bs change places, and the loss is still $24. README.md says that "the changed shop comes before any that was left out", and that a shop stays on the calendar "when it's changed in any way that the other booked shops leave room for". The same nine changes give that answer in the form, or in a file of eight and a file of one.
- What it did: it took A9 off the calendar, under "No day has room", and booked Tiny. The loss went to $24,000. "Try to fit them in" didn't bring A9 back, though Replan did.
- On the sample: set 30 minutes for lunch, and import Old Town's 24 shops with just Tuesday as their closed day. Daybreak Kiosk is dropped, though "Try to fit them in" then finds it room.

**2. A few big shops that don't fit hide every trade among the others.**

- Input: on the sample, end the day at 15:00. Six trades are listed, and "See all trades" saves $4,440. Then import eight rows like `Big 1,Harbor,1000,1000,120,,weekly` under the headings above, without removing the sample. None of the eight fits.
- Right answer: trades are still offered, since SPEC.md asks for those that use the same hours better, and the eight take no hours. With seven such shops, three trades are listed, and "See all trades" saves $4,392.
- What it did: it listed no trade or promotion, only six demotions that say "Loses no sales", and the "See all trades" button was gone.
- A milder case: on the sample, end the day at 12:00, and apply suggestions until it says that it can't find one. Making Uncle Leo's Bodega fortnightly and Elm Tree Mart monthly would still save $132 in no more time.

**3. Ditto marks in pasted cells lose a shop, and give its figures to another.**

- Input: paste this into the import, with a tab between the cells.

      Name    Neighborhood    Sales   Shelf
      Anna    Harbor          10      10
      Bo      "               20      20
      Cy      "               30      30
      Dee     Hill            40      40

- Right answer: the import stops and names Bo's row, as it does for other stray quotation marks. The two marks can be read as one quoted cell, but no neighborhood has tabs and another shop's row in it.
- What it did: it said "3 shops will be added, and 0 updated", with no warning. Cy wasn't imported, and Bo got Cy's sales and shelf, in a neighborhood called "20 20 Cy".

**4. An import that was opened on the sample removes the shops that another tab has saved since.**

- Input: on the sample, open "Import shops…". In a second tab, replace the sample with four shops of your own. Back in the first, paste one new shop, and press Import.
- Right answer: there are five shops. README.md says that an import only offers to replace the sample "until the board has a shop that you named", and nobody ticked the box.
- What it did: the box stayed ticked, and only its count changed, to "Remove the 4 shops on the board first". It said "1 shop will be added, and 0 updated", and then "Imported 1 shop", and the four were gone. Undo in the first tab brings them back, until that's reloaded.

### For the owner to decide

I saw each of these, and none is in the first review's list.

- **Importing with "Remove the shops on the board first" forgets what the same shops were told.** I marked all as told, and imported the same 200 shops that way, with Penny Lane Pantry now unranked. All 195 booked shops were to be told, with "No visits" as their old days. Penny Lane Pantry, which had lost its visits, wasn't listed.
- **Renaming a shop changes its neighbors' times, with nobody to tell.** Run sheets go by name. On the sample, changing "Amara's Store" to "The Amara Store" moved it from 8:20 to 11:00 on the first Monday, and eleven other shops 15 minutes earlier. The ticket says that shopkeepers are given these times.
- **Correcting a neighborhood's name in the spreadsheet doubles its shops.** With "Harbor" changed to "Harbour", the preview said "20 shops will be added, and 180 updated", and the board then had both copies of each.
- **A shop that a file only demotes can lose all its visits,** if another row asks for more time on the same day. With only Mondays, and two weekly shops of 200 minutes, a file made one 300 minutes and the other monthly. The monthly one was left out.
- **Trying another column in the form can unpin a shop with no notice.** Open a pinned weekly shop, choose Monthly and some days, go back to Weekly, and save. The only sign is that "Pinned to" says "Any day".
- **A saved board that can't be read can't be got back from the page.** The sample is shown with a notice, and the first change saves the sample over it. The old text stays in the browser's storage, as `territory.unread`, but nothing says so or offers it.
- **Replan can move many shops for a gain that doesn't show.** On a new board of 224 shops it moved 65, and the loss, the time on the route, and the longest and shortest days were all as before.
- **Printing the Board cuts it off,** at about nine cards a column, and through the Monthly column. The run sheets print whole.
