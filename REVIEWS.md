# Reviews

## 2027-01-09, at bea3f02

**Tried in Chromium, on the built page:** losing, finding, fitting, Undo and Redo; double clicks; a
second tab, and coming back to a page that another tab had outrun; old, cut-off and contradictory
saved records; full storage; all 83 copies lost; 100 Undos; odd searches and snow depths; printing.
**Tried on the rules:** about 110,000 generated lists, most on the opening stock, and some 25,000
after moves, losses, finds and new snow, near midnight. They were compared with every possible
schedule (1,500 short lists), with the shortlist's trips, or with logging each trip in turn. No
proved rule failed. The slowest list that a search for slow ones found took 1.8 s in the browser.

### Bugs, worst first

None of them loses data. Each begins from the opening station.

1. **A long list's schedule can be worse than taking the shortlist's first trip each time.**
   - Input: set the snow to 267 at stack A, 314 at C and 181 at F. Clear the list, and add DR-120,
     two of DR-130, DR-310, DR-450, CR-410, RO-290 and RO-500. Set a limit of 45 and a rest of 35,
     keep "Shared crates", and turn on "Risk parts stored too cold".
   - Right: five trips at most. README.md says that a long list's schedule "is no worse than taking
     the shortlist's first trip each time", and this favor puts fewest trips first. Resting and
     logging the shortlist's first trip each time takes five, and is back in service at 15:19, with
     no too-cold part fitted.
   - Seen: six trips, and back in service at 15:47.
   - README.md named this gap, but said that no test had met it. It's rare: 3 of 12,000 lists on
     changed stock and snow, and none of 88,000 with the opening stock. Those five trips bring in
     copies that go unused, which a schedule may not do, so the owner may have to say which of the
     two rules gives way.
2. **"O ring" adds a bearing.**
   - Input: type `O ring` in "Add a part", and press Enter.
   - Right: an O-ring set, as for `O-ring`, `oring` and `o ring set`. It's a usual way to write it.
   - Seen: "Pinion bearing" is offered above both O-ring sets, and is added to the list.
3. **The schedule gives the wrong reason for a piece, when a sighting ages at midnight.** For these,
   set `now` in the saved "desk" and reload, to save 19 days of waiting. Use a limit of 20.
   - Input: with `now` at 214530 (Day 148, 23:30), list only "Heater tape", and log its scheduled
     trip. At 23:45, with a rest of 20 owed, list only "Drive belt, silicone".
   - Right: README.md says "If a copy fits the limit now, but its sighting will have aged before she
     can go, it says so". #125 takes 19 minutes now, and with a rest of 10 it's scheduled.
   - Seen: "takes at least 21 min outside, even once dug out", with no word of the sighting, just
     above a single trip that fetches it in 19.
   - Input: with `now` at 214550 (23:50) and 300 cm of snow at B, list only two of that belt.
   - Right: one is lost to its sighting's age. The other takes 23 minutes though its sighting stays
     fresh, and README.md gives each piece its own fewest minutes.
   - Seen: "2 × Drive belt, silicone: takes at least 21 min outside, even once dug out, since its
     sighting will have aged before you can go".

### Known gaps, for the owner to decide

Each of these was tried, and could hurt a user.

- **A lost copy misses its box's cold.** This is README.md's open question. Lose #104, move "Do not
  freeze" to A3 and back, and find #104 in it. It's "Dependable", with no warning, beside #105, which
  has the same rating and is now "Stored too cold". SPEC.md's rule on the cold is at stake.
- **Unreadable records forget the cold.** Freeze #104 in A3, cut the saved "desk" short and reload.
  The page warns, but one click on a fault ends the warning for good, and "Timing lost" then
  schedules #104 as "Dependable". Nothing on the page leads to the old text in "desk.unread".
- **Redoing a reset doesn't ask.** After a reset and an Undo, one click on Redo wipes the records and
  the cold marks again. A reload then makes that final.
- **With storage full, logging a trip can lose the card too.** The page says that the change wasn't
  saved, but the card is cleared. After a reload there's neither the trip nor the card and its ticks.

## 2027-01-09, second review, at a4c1dee

This one looked where the first didn't. The code is the same, so all that's above still stands.

**Tried in Chromium, on the built page:** some 1,600 random steps in two tabs, with 88 logged cards
and 35 fittings. After each, the records, the ranking and the shortlist's first trip were compared
with a model written for this review. Also double taps, a doubled or held Enter, small phones,
rehearsals that are interrupted, the table's search, sorting and filters, blocked storage, enormous
saved figures, a card as a real PDF, and ten pieces on rearranged stock (1.3 s at worst).
**Tried on the rules:** 6,000 repairs followed to the end, scheduling afresh after each rest and
trip. None ended worse than its first schedule, and whenever the whole list was in, "Stay indoors"
had the copies that the schedule named. On 1,126 long lists with every sighting aging on one night,
no schedule left out more than a full search did. No proved rule failed.

### Bug

It's small, and loses no data.

1. **Following the schedule can fetch a copy that the repair never uses.**
   - Input: from the opening station, move "Pointing spares" indoors and "Consumables" to F3. Clear
     the list, and add two of CR-300, three of CA-211, DR-901 and two of DR-130. Set a limit of 45.
     Rest and log each scheduled trip, finding everything, and then wait and fit.
   - Right: each copy that she's sent for is fitted. README.md says that a schedule "never fetches a
     copy that the repair won't use".
   - Seen: the first trip opens F3 just for fuse #162, though fuse #135 is indoors. As soon as that
     trip is logged, the schedule has #135 in its place. #162 is left on the workbench at the end.
   - It was 1 of those 6,000, and none of 60,000 shorter lists on the opening stock. The repair ends
     when it said, and the snow that's dug for #162 shortens the later digging at F. So, as with the
     first review's bug 1, the owner may prefer to change the rule.

### Gaps, for the owner to decide

- **Resetting doesn't end the warning about unreadable records.** Cut the saved "desk" short, reload,
  and choose "Reset the station" and "Forget it all". The red warning stays, even after a reload. So
  does the one for an unreadable card. README.md says that they last "until her next change".
- **Undo takes back a fitting without asking.** Fit "Drive stalls", and press Undo once. The five
  parts that are in the telescope are "Already inside" and "Dependable". README.md names this gap.
- **Escape throws away a card's ticks without asking.** Head out, untick #125 and press Escape. The
  card is gone, and Undo can't bring it back. She has to head out again and remember what was missing.
- **The table's search is stricter than "Add a part".** In "All stock", `DR120` and `oring` find
  nothing. `fuses` finds five rows by their boxes' names, one of them a belt, and misses five of the
  nine fuses. She could take that to be all the stock.
