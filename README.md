# Spares in the Snow

At the South Pole, a telescope's spare parts sit in boxes, inside crates, under the snow. This page
helps the technician who has to fetch them. It ranks the copies of a part by the digging, unstacking
and warming that they need, schedules a whole repair, and shortlists single trips that fit her limit
on time outside. The stock and the times are made up.

## Starting it

The page is written in Stet and has no server. Stet's pages are experimental, and this one has been
tried only in Chromium. Run this, and then open http://127.0.0.1:8080.

    stet run --watch

## Doing a repair

The station opens at Day 129, 09:00, with 83 copies in stock, a limit of 50 minutes outside and
rests of 20. If you've used the page before, a private window will begin from there again.

1. Click the fault "Timing lost", which lists four parts. "The whole repair" has #101 already
   inside, a trip at 09:00 to D2 of 43 min for #146 and #147, a rest, and a trip at 10:03 to A1 of
   25 min for #104. It says "Back in service Day 129, 11:21".
2. Press "Head out" on the first scheduled trip. You get a trip card, which you can print and take
   with you. You'd untick any copy that wasn't there, but leave them ticked, and press "Log the
   trip".
3. Press "Rest", then "Head out", and log the second trip. The clock says 10:28.
4. Under "Stay indoors", press "Wait". The parts warm up, and the clock says 11:21.
5. Press "Fit the parts". "All stock" now has 79 copies.

For a repair of your own, add its parts by name or number, untick any alternative that won't do, and
set your limit and your rest. Below the schedule is the shortlist of single trips, and below that
every copy is ranked, with its serial. "Rehearse" plays a trip in the picture. Click a crate or the
station to move a box, record a sighting or correct the depth of the snow. "All stock" is a table of
every copy in stock, under a list of any that are lost, where you record that one has turned up.
"How it works" explains the figures, and has the button that resets the station.

## What's proved, and what's only tested

SPEC.md's rules about opening crates, sharing work, moving boxes and the cold are all proved. So is
much else, and the rules below are grouped as **proved** or **only tested**. A proof covers every
input, and a test covers those that it tries. These commands check them all.

    stet prove --thorough
    stet test --thorough --scripts

The proofs are about the code that works out the answers. They don't show that it never crashes.
It's only tested that the page hands that code the current records, list and terms, saves what it
returns, and draws and says the right things, such as the verdict on each copy's badge. In case the
claims say the wrong thing, tests also compare the shortlist with a list of every possible plan, on
small generated stocks and on the whole stock, and compare losses and finds with a plain model.

## The rules

"She" is the technician. A *copy* is one physical spare, and a *piece* is one copy's worth of the
repair's list. A copy's *coldest figure* is the lowest temperature that the records have for it. Her
*terms* are her limit, her rest, what she favors, and whether she'll risk copies that were stored
too cold. A *step* is one job in a trip, such as lifting a crate.

### The records

**Proved:**

- Moving a box moves it and every copy in it, and loses or adds none. It takes no time, makes no
  copy warm sooner, and changes no other box or copy, and no snow or sighting.
- No two copies share a serial, so none is both in stock and lost, or twice in either.
- Nothing that she records brings in a copy that wasn't in stock or lost. So a fitted copy never
  comes back.
- Fitting succeeds only if each piece has a different, acceptable copy that's indoors and warm at
  that moment. Just those copies are then gone, and they aren't lost. A refusal changes nothing.

**Only tested:** The station has its own clock, which moves only when she logs a trip, rests or
waits. The page has no way to add new stock.

### Cold and warming

**Proved:**

- A copy is marked "Stored too cold" just when its coldest figure is below its part's rating, so
  exactly at the rating is fine. Any other is "Dependable" if it was seen in the last 365 days, and
  "Unconfirmed" if not.
- For a copy in stock, that figure is at least as cold as the place where it's kept. No move, trip,
  fitting, loss or find raises it, so the mark stays even indoors. This covers only the cold that's
  on record, and the ride home on the sled doesn't count as storage.

**Only tested:** A part warms from its crate's coldest, once it's indoors. If it has just come from
a colder crate, the longer wait from there runs down meanwhile, wherever it is.

### Trips and the ranking

**Proved:**

- A crate is opened or lifted only after the digging over it, and while all the crates above it are
  off the stack. The layers that are dug add up to the snow above its lid. Nothing is taken from a
  crate that hasn't been opened, and each crate that's lifted is put back.
- Shared work is counted once. A trip has each step that any of its copies needs, no other, and none
  twice, and its time is the sum of those steps.
- A digging trip only walks to one stack, digs to its depth and walks back.
- A need's ranking has each copy that it accepts, once, and no other. Those stored too cold come
  last, and otherwise the quickest is first. A copy's time is that of its own trip, through the snow
  on record, and the warming that it will have left after that.

**Only tested:**

- The proofs take each step's minutes as given. Finding a copy takes 1 minute if it was seen within
  90 days, 3 within a year, and 6 after that.
- They also take as given which parts a need accepts. Alternatives go one way, so a long hose does
  for a short one, and not the reverse.
- She's at the right stack for each step, and rebuilds it as it was, from the bottom up.

### The shortlist

Trips that get more of the list come first, and then those with fewer parts stored too cold. Next is
what she favors, which is the fewest crates opened, unless she picks the least time outside or the
soonest to be warm. The other two settle ties, and then the fewest alternatives.

**Proved:**

- Each trip fits her limit, through the snow on record. It has only acceptable copies, none twice,
  no more than the list asks for, and none that was stored too cold unless she allowed that.
- No trip that fits her terms beats the first, so if one trip could finish the repair, the first
  does. The second and third are each the best of those that don't open all the crates of one above.
  There are fewer than three only if what's left is no better than staying in. The search always
  ends.
- If the whole list is indoors, in copies that her terms allow, she's offered "Stay indoors" with
  the best of them. If that isn't among the best three, it's a fourth, and nothing else ever is.

**Only tested:**

- Each trip is planned by itself, as if she left now, whether or not she has rested. It gives the
  minutes that sharing saves, and a reason for each piece that it leaves out.
- Parts are waited for and fitted from "Stay indoors", and one Wait is enough.
- The picture shows the selected single trip until she rehearses a scheduled one, and goes back to
  it when that one is no longer in the schedule.

### The schedule

Schedules go in the shortlist's order, over the whole repair. Minutes outside are added up, and
"fewest crates" becomes fewest trips, digging ones included, and then fewest openings of a crate.

**Proved:**

- No trip is over her limit, and no two go for the same copy.
- Each starts just when she has rested from the one before, or from the last that she logged from
  any card, or now if that's later. Any wait counts toward a rest.
- Each trip's minutes are what logging its card would take, if she finds everything. So they go by
  the snow that earlier trips leave, and by the sightings as they'll be when it starts. After the
  last, each copy that the schedule fetches or uses is indoors, and is warm by the time given.

**Checked on every call:** The search for a schedule isn't proved, so proved code checks each one
that it proposes. Besides the rules above, it may have no copy that she didn't ask for or allow, and
no more than the list needs. If that check failed, the page would show no schedule. It doesn't check
that the schedule gets all that it could.

**Only tested:**

- For up to five pieces, the schedule is the best there is. Tests compare it with every schedule,
  for five pieces from small generated stocks, and for three or four from the whole stock.
- For more, it may not be the best, and says so. It still leaves out only what it can't reach, and
  takes a too-cold copy only where it must. That search is cut short, so a great many sightings that
  age on one night could defeat it, though no generated test has. Tests also compare it with taking
  the shortlist's first trip each time.
- The rest is 0 to 60 minutes, in fives. "Rest" moves the clock to the start of the next trip.
- Digging trips come straight before a trip to a single stack that would be over the limit, as few
  as bring it within the limit. Each digs for as long as the limit allows, but no lower than the
  lowest lid that the fetching trip opens.
- Logging any trip schedules afresh. After a digging trip, a trip to several stacks may be possible,
  and her favor can prefer it though the repair ends later.
- The time given is no later than it need be. It's called "Back in service" only if the schedule has
  every piece, and otherwise says when the other pieces are warm.
- Each piece that's left out has a reason. One that's out of reach is given its fewest minutes
  outside once it's dug out. If a copy fits the limit now, but its sighting will have aged before
  she can go, the page says so, with the minutes that it will take then.

### Trip cards and logging

**Proved:**

- A card begins with just the copies that its trip fetches, all ticked. A tick changes one copy, and
  just the unticked ones are listed as not found.
- A card keeps its copies, but its trip goes by the snow, sightings and cold that are on record now.
  It has no trip just when logging it would be refused.
- Logging a fetching trip moves the clock by its time as the records then have it, and begins her
  rest. The snow stays dug to the lowest lid that she opened. What she found is on the workbench,
  seen today and with all its warming to do. What she didn't find is lost as of the trip's end, and
  no other copy or box changes.
- That's refused just when a copy that it fetches has left the stock, or has a different place or
  coldest figure, so it can't be logged twice in a row.
- Each copy that she has from the trip then needs just the warming that was forecast for a trip of
  that length, if its record hasn't changed since the trip was planned.
- Logging a digging trip moves the clock by its minutes and brings that snow to its depth, and
  changes no copy, box or other snow. It's refused just when the snow is that low already.
- A trip that's refused changes nothing.

**Only tested:**

- "Log the trip" goes by the card's ticks, or by its depth to dig to, which stays the same if the
  snow on record changes. The proofs begin once those have been handed over.
- A card stays until she ends it, by logging it, "Not now" or Escape. It's saved with its ticks, and
  there's one at most, which covers the page in every tab. Undo and a reset neither open nor close
  one.
- An open card can grow past the limit, if the snow or the limit changes. It then warns her, and can
  still be logged, since she may have been out already.
- A card prints by itself and in full. The tests use Chromium's print styles, but don't see colors
  or where a sheet ends.

### Losses and finds

A copy is lost when a logged trip doesn't find it, or when she marks it "It isn't there". A *find*
records that it has turned up, in any box or on the workbench.

**Proved:**

- Just the copies named leave the stock. They go to the head of the "Lost" list in order of serial,
  each with its box, the time and the warming that it had left, and the rest of the list is as it
  was. So the latest loss is first, even within one minute.
- For each loss, the records keep the coldest place that each box has been in, from then until now,
  both included. That goes by the order in which things were recorded. A move counts for just its
  own box, and no change makes that place warmer.
- A find takes the copy off the list and puts it in the chosen box, with its old serial and part,
  seen today. Its coldest figure is the lower of its own and that of the box's coldest place, so
  it's marked if that place is below its rating. Its warming, counted from the find, is the longer
  of what that place calls for and what it had when lost.
- A find takes no time, and changes no other copy or loss, and no box, snow or rest. Finding a copy
  that isn't lost changes nothing.

**Only tested:**

- A lost copy counts for nothing in the table, the ranking and the trips, and doesn't move with its
  box. The list is saved, undone, shared by the tabs and reset with the records.
- She's warned first if a find would take a copy below its rating, and told when the box's past is
  the reason.

The records don't say where a lost copy has been, and marking a sound one is the safer mistake. So a
find can mark for good a copy that was put in its box after the cold. It still misses any cold that
the copy met outside that box, even in the one that it went missing from.

### Undo, Redo and resetting

These replace the records whole, so the rules above don't bind them. They can take back a fitting,
and once she has agreed, a move or a find in the cold.

**Proved,** on Stet's experimental model of a page:

- "Reset the station" goes ahead only after she says yes.
- Undo goes ahead only after a yes, or after a check finds that no copy would lose its "Stored too
  cold" mark. That check misses no copy, in stock or lost, and names no other.
- Redo goes ahead only after a yes, or after a check finds that the step wasn't a reset.

**Only tested:**

- Those two checks look at the very step that would be taken, and no other Undo or Redo asks. An
  undone move never happened, so Undo doesn't ask about a cold move that marked no copy, though a
  later find would have counted it.
- Undo's question names the copies, including one that would go back on the "Lost" list without the
  mark that its find gave it. Redo's is the same as a reset's.
- "Keep the record", "Keep the records" and Escape change nothing, and the step can still be taken
  later. If the records change while Undo or Redo is asking, it gives up.
- A toast's Undo asks as the toolbar's does, and takes back only its own change.
- The last 100 changes to the records and the repair's list can be undone, until she reloads or
  another tab changes them.

### Searching

**Only tested:**

- "Add a part" finds the parts that have each typed word somewhere in their name, number or system.
  If there are none, it tries again, ignoring spaces and hyphens in names and numbers, and taking a
  typed word's final "s" as dropped, or its "ies" as "y".
- On either try, parts that have the typed words as whole words come first, and each side of a
  hyphen counts as a word.
- A search in "All stock" shows the rows that have its words, and every copy in stock of each part
  that "Add a part" offers for them. Filters narrow that. If any of the words is a crate's name, as
  in `A2` or `thermostat A2`, it shows just the rows that have the words.

### Saved data

Changes are saved in the browser, if it has room.

**Checked as it's read:** Serials are distinct across the stock and what's lost. Each copy in stock
is in a box, and is on record as at least as cold as its place, and each lost one names a box. The
repair's list isn't too long, and has no part twice. A trip card has either outdoor copies, none
twice, or a depth to dig to.

**Only tested:**

- Records or a list that fail give way to the opening stock, though a tab that's already open keeps
  what it had. Her next change, or her answer to the warning, keeps the old text in the browser
  under "desk.unread".
- A red warning says so in every tab, through changes, Undo and reloads, until she presses "I
  understand", or agrees to a reset or to redoing one. Undo doesn't bring it back.
- A card that fails is dropped, and the records are untouched. The page says so until her next
  change, or until she agrees to a reset or to redoing one.
- Older records still load. Those with no time for her last trip owe no rest, and those with no
  "Lost" list have nothing lost. A loss with no past for the boxes counts from where they are in the
  saved records.

## Limits that stay

- **A long list's schedule can be worse than taking the shortlist's first trip each time,** by
  having one more trip, for instance. That's rare. It happens when the shortlist's trips bring in a
  copy that goes unused, since a schedule has to use every copy that it fetches.
- **A copy that she has fetched can go unused.** The schedule that's made after a trip may prefer
  another copy, such as one that was indoors all along.
- **Around midnight, the reason for leaving a piece out can be wrong about its sighting's age.** It
  may not mention a sighting that will age before she can go. Or it may blame the age for two pieces
  of one part, when that's true of only one.
- **With the browser's storage full, a reload can lose both a logged trip and its card.** The page
  warns that the trip wasn't saved, but it still closes the card.

A repair's list holds ten pieces, which keeps the shortlist's search to milliseconds for most lists.
The slowest that we've found takes about two seconds, with all the stock in one crate and one need
that nothing meets. The schedule adds about 10 ms for a fault, 0.1 s for ten pieces, and a second at
the worst that we've found.

Saved figures have no bounds. If they're edited by hand to be enormous, the picture and the trips go
blank, and "How it works" is still there to reset the station.

## The code

It's all in site/src, with each file's tests and styles beside it. The page's tests share the steps
in helpers.tests, and saved_earlier/ has data from an earlier version, which must still open.

- **The rules** have no vars or views. They're in berm, parts, part_search, spare, records, stock,
  repair, work, trip, ranking, plan, planner, card, logbook, outing and schedule. The plain
  functions that serve the views are in scene, layout and words.
- **The shortlist's claims** use the words that planner_spec defines, and planner_proofs has the
  lemmas that prove them. Neither runs.
- **The search for a schedule** is in scheduler. It weighs drafts (draft, pieces), and for a long
  list also tries the copies that can't wait (race) and the shortlist's trips (trip_by_trip,
  first_trip). For speed, draft repeats the timing of trips, and first_trip the planner's choice.
  Tests hold each to its original, so keep them apart.
- **The saved state** is in station (the records and the list), open_card and planning (her terms).
  Her changes to the station are in commands, and go through history, which has Undo, Redo and the
  reset.
- **The views** are all the rest, from app down.

The page uses Stet's look, icons, data_table, undo, combobox, dialog, tabs, toasts and tooltips. It
leaves out these parts, which might have fit.

- **tree_view** isn't needed for a crate, which is two levels deep and is shown all at once.
  Dragging would also skip the warning about the cold that comes before a move.
- **zoomable** would begin too small to tap on a phone. The picture scrolls sideways at a readable
  size instead, and follows the technician.
- **MultiSelect** has chips, but each need wants a row for its quantity and its alternative.
- **data_table** is for sorting and filtering, but the order of the ranking, the schedule and the
  lost list is given. A schedule's rows also differ in shape, and a lost copy's opens into a form.
- **combobox** isn't needed for the box of a find. There are only 33, so it's a plain select, like
  the one for a move.
- **relative_time** follows the real clock, and sightings age by the station's.
