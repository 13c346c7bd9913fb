# Reviews

## 2027-01-09, at bea3f02

**Tried in Chromium, on the built page:** losing, finding, fitting, Undo and Redo; double clicks; a
second tab, and coming back to a page that another tab had outrun; old, cut-off and contradictory
saved records; full storage; all 83 copies lost; 100 Undos; odd searches and snow depths; printing.
**Tried on the rules:** about 110,000 generated lists, most on the opening stock, and some 25,000
after moves, losses, finds and new snow, near midnight. They were compared with every possible
schedule (1,500 short lists), with the shortlist's trips, or with logging each trip in turn. No
proved rule failed. The slowest list that a search for slow ones found took 1.8 s in the browser.

### Bugs, worst first

None of them loses data. Each begins from the opening station.

1. **A long list's schedule can be worse than taking the shortlist's first trip each time.**
   - Input: set the snow to 267 at stack A, 314 at C and 181 at F. Clear the list, and add DR-120,
     two of DR-130, DR-310, DR-450, CR-410, RO-290 and RO-500. Set a limit of 45 and a rest of 35,
     keep "Shared crates", and turn on "Risk parts stored too cold".
   - Right: five trips at most. README.md says that a long list's schedule "is no worse than taking
     the shortlist's first trip each time", and this favor puts fewest trips first. Resting and
     logging the shortlist's first trip each time takes five, and is back in service at 15:19, with
     no too-cold part fitted.
   - Seen: six trips, and back in service at 15:47.
   - README.md named this gap, but said that no test had met it. It's rare: 3 of 12,000 lists on
     changed stock and snow, and none of 88,000 with the opening stock. Those five trips bring in
     copies that go unused, which a schedule may not do, so the owner may have to say which of the
     two rules gives way.
2. **"O ring" adds a bearing.**
   - Input: type `O ring` in "Add a part", and press Enter.
   - Right: an O-ring set, as for `O-ring`, `oring` and `o ring set`. It's a usual way to write it.
   - Seen: "Pinion bearing" is offered above both O-ring sets, and is added to the list.
3. **The schedule gives the wrong reason for a piece, when a sighting ages at midnight.** For these,
   set `now` in the saved "desk" and reload, to save 19 days of waiting. Use a limit of 20.
   - Input: with `now` at 214530 (Day 148, 23:30), list only "Heater tape", and log its scheduled
     trip. At 23:45, with a rest of 20 owed, list only "Drive belt, silicone".
   - Right: README.md says "If a copy fits the limit now, but its sighting will have aged before she
     can go, it says so". #125 takes 19 minutes now, and with a rest of 10 it's scheduled.
   - Seen: "takes at least 21 min outside, even once dug out", with no word of the sighting, just
     above a single trip that fetches it in 19.
   - Input: with `now` at 214550 (23:50) and 300 cm of snow at B, list only two of that belt.
   - Right: one is lost to its sighting's age. The other takes 23 minutes though its sighting stays
     fresh, and README.md gives each piece its own fewest minutes.
   - Seen: "2 × Drive belt, silicone: takes at least 21 min outside, even once dug out, since its
     sighting will have aged before you can go".

### Known gaps, for the owner to decide

Each of these was tried, and could hurt a user.

- **A lost copy misses its box's cold.** This is README.md's open question. Lose #104, move "Do not
  freeze" to A3 and back, and find #104 in it. It's "Dependable", with no warning, beside #105, which
  has the same rating and is now "Stored too cold". SPEC.md's rule on the cold is at stake.
- **Unreadable records forget the cold.** Freeze #104 in A3, cut the saved "desk" short and reload.
  The page warns, but one click on a fault ends the warning for good, and "Timing lost" then
  schedules #104 as "Dependable". Nothing on the page leads to the old text in "desk.unread".
- **Redoing a reset doesn't ask.** After a reset and an Undo, one click on Redo wipes the records and
  the cold marks again. A reload then makes that final.
- **With storage full, logging a trip can lose the card too.** The page says that the change wasn't
  saved, but the card is cleared. After a reload there's neither the trip nor the card and its ticks.
