# Reviews

## 2027-01-09, after lunch was added

I ran the built page in Chromium. I tried the ticket's times and refusals, lunch at both ends of the day, the print view, odd prices, dates and locales, odd names through a download and an import, damaged backups, full storage, two tabs, Undo, and dragging. I also made 1,106 random changes to 79 crowded boards, and after each one compared every run sheet, the loss, the shops left out and the count to tell with a separate model. No proved rule failed. The slowest step on 2,000 shops was an import, at 14 seconds, with neighborhoods in Cyrillic.

### Bugs

**1. A lunch leaves out valuable shops, and keeps those that save the least.**

- Input: on the sample, set "Minutes for lunch" to 61.
- Right answer: README.md says that if no room is found, "those that save the least for their minutes are left out". The least is Olive Branch Store, at 0.6 units a minute, and its day is one of those that would run over.
- What it did: it left out three weekly shops, Green Awning Pantry, Red Bicycle Pantry and Quick Stop Pantry, which save 1.25 to 1.45 units a minute. More than 30 shops that save less all stayed, Olive Branch Store among them. The loss went from $7,248 to $9,144. Replan gets it to $8,256, but with 95 shops to tell.
- A small case: replace the sample with the file below, work only Mondays and Tuesdays, and then set 30 minutes for lunch. Tiny should be left out, with Big on Tuesdays, for a loss of $24. It left out Big and kept Tiny, for a loss of $24,000.

      Name,Neighborhood,Units sold a week,Shelf space,Minutes a visit,Closed on,Visits
      Ace,Town,2000,2000,250,Tue,weekly
      Big,Town,1000,1000,200,,weekly
      Tiny,Town,1,1,400,Mon,weekly

**2. A CSV file that's cut short erases a shop's closed days and pin, with no warning.**

- Input: on the ticket's board, pin Dee to "Every Mon", and download the shops as CSV. Cut the last row, `Dee,Hill,10,10,45,Tue,Weekly,,Every Mon`, down to `Dee,Hill,10,10`, and import the file.
- Right answer: the import stops or warns, or Dee keeps what the row doesn't mention. README.md says that a blank cell unpins, but this row has no such cell. A short row may be fine for a new shop, but here saved data is lost unseen.
- What it did: it said "0 shops will be added, and 4 updated", and then "Imported 4 shops". Dee lost her pin and her closed day, and was moved to every Tuesday, when the shop is shut. She's among the shops to tell, as any moved shop is.

### For the owner to decide

I saw each of these. They look deliberate, or README.md names them, but they could hurt.

- **A new "A date in week 1" changes the real dates of visits, and there's nobody to tell.** On the sample, a shop pinned to "Mon, wk 2" went from January 11 to January 18.
- **A longer day can reshuffle a route that works.** On the sample, apply all the trades, mark all as told, and set 30 minutes for lunch, which moves nobody. Then end the day at 16:30 to make up for it, and 106 shops change their days. Setting 45 minutes and 17:00 in one save does the same. The form says that new hours replan, but nothing asks first or says how many moved.
- **Taking a lunch off doesn't put the route back.** On the sample, 75 minutes and then 0 leaves 8 shops to tell. Undo does put it back.
- **"Shops to tell" misses two cases.** A deleted shop isn't listed, though it still expects its visits. And restoring a backup also restores what was told, so shops that were given new days since then go back to their old ones with "Nobody to tell".
- **An older CSV file unpins every shop that was pinned since it was downloaded.** Its blank cells do that, and neither the preview nor the message mentions pins.
- **A file's pins can be refused though they'd fit.** Two pins that each needed two other shops to change places were refused in one file, and both taken from a file each. And with 60 minutes for lunch the sample is so full that 37 of the 38 pins that I tried were refused.
- **Names that look alike are different shops.** "Corner Deli" with one space, two spaces or a no-break space imports as three shops, and "Al's" and "Al’s" as two. "St Mary's" and "St Mary’s" are two neighborhoods as well.
- **A quotation mark in a pasted cell stops the import,** as in `Joe "Big" Deli` between tabs. It says "an unquoted cell contains a quote".
- **Saving a form brings back a shop that another tab has just deleted,** and doesn't say so.
