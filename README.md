# Spares in the Snow

At the South Pole, a telescope's spare parts sit in boxes, inside crates, under the snow. This page
ranks the copies of a part by the digging, unstacking and warming that it takes to get one into
service, schedules the whole repair, and shortlists single trips that fit a limit on time outside.
The stock and the times are made up.

It's written in Stet and has no server. Stet's pages are experimental, and this one has been tried
only in Chromium.

    stet run --watch                  # serves it at http://127.0.0.1:8080
    stet prove --thorough
    stet test --thorough --scripts

## Using it

1. **List what the repair needs,** or start from a fault. Untick any alternative that won't do.
2. **Set your limit and your rest.** "The whole repair" schedules every trip, and says when the
   telescope is back in service. Below it are up to three single trips, and "Stay indoors" if the
   whole list is inside. Below those, every copy is ranked, with its serial.
3. **Rehearse** a trip to watch it in the picture. **Head out** gives a card to print, on which you
   log what you found. What wasn't there is struck off, and the page plans again. **Rest** moves the
   clock to the start of the next scheduled trip.
4. **Wait** for the parts to warm, and **fit** them.

Click a crate or the station to move a box, record a sighting or correct the depth of the snow.
**All stock** is a table of every copy in stock, under a list of any that are **lost**, where you
record that one has turned up. Changes are saved in the browser, if it has room. The last 100
changes to the records and the repair's list can be undone, until you reload or another tab changes
them.

## The rules, and what's proved

"She" is the technician. A *copy* is one physical spare, and its *coldest figure* is the lowest
temperature that the records have for it. If that's below the part's rating, the copy is marked
"Stored too cold". Her *terms* are her limit, her rest, what she favors, and whether she'll risk
such copies. A *step* is one job in a trip, such as lifting a crate.

| Rule | Proved | Where |
|-|-|-|
| A crate is opened only after everything on top of it has been moved. | In every trip, a crate is opened or lifted only while all the crates above it are off the stack, and after the digging over it. The layers that are dug add up to the snow above its lid. Nothing is taken from a crate that hasn't been opened, and each crate that's lifted is put back. | trip.stet, berm.stet |
| Shared work is counted once per trip. | A trip has each step that any of its copies needs, has no other, and has none twice. Its time is the sum of those steps. | trip.stet, work.stet |
| Moving a box moves all its contents. | After a move, the box and every copy in it are at the new place, and no copy is lost or added. No other box or copy has changed, and nor has the clock, the snow or any sighting. No copy is warm any sooner. | records.stet |
| A part stored below its cold rating is never shown as dependable. | A copy is judged "dependable" just when its coldest figure is within its rating and it was seen in the last 365 days. For a copy in stock, that figure is at least as cold as the place where it's kept. No move, trip, fitting, loss or find raises it. This covers only the cold that's on record, which for the time that a copy was lost is that of the box where it turned up. | records.stet, logbook.stet, spare.stet |
| The cold isn't forgotten unasked. | The station is reset only after she says yes. Undo goes ahead only after she says yes, or after a check finds that no copy would lose its "Stored too cold" mark. That check misses no copy, in stock or lost, and names no other. Redo goes ahead only after she says yes, or after a check finds that the step wasn't a reset. | app.stet, records.stet |
| Copies are ranked by time to service. | A need's ranking has each copy that it accepts, once, and no other. Those stored too cold come last, and otherwise the quickest is first. A copy's time is that of its own trip, through the snow on record, and the warming that it will have left after that. | ranking.stet, records.stet |
| A shortlisted trip fits her terms. | Its steps, through the snow on record, fit the limit. It has only acceptable copies, none twice, and no more than the list asks for. It has none that was stored too cold unless she allowed that. | planner.stet |
| The shortlist has the best trips. | No trip that fits her terms beats the first, in "The order of trips" below. So if one trip could finish the repair, the first does. The second and third are each the best of the trips that don't open all the crates of one listed above. There are fewer than three only if what's left is no better than staying in. The search always ends. | planner.stet, planner_spec.stet |
| She can stay in if it's all inside. | If the whole list is indoors, in copies that her terms allow, the shortlist offers "Stay indoors" with the best of those copies. If that isn't among the three best plans, it's added as a fourth. Nothing else is ever a fourth. | planner.stet |
| A scheduled trip fits her limit and her rest. | None is over the limit. Each starts just when she has rested from the one before, or from the last that she logged, or now if that's later. | schedule.stet, scheduler.stet |
| A schedule's times are those that she'll log. | Each trip's minutes are what logging its card would take, after the trips and rests before it, if she finds everything. After the last, each copy that it fetches or uses is indoors, and is warm by the time given. | outing.stet, schedule.stet, logbook.stet |
| No copy is scheduled twice. | No two trips go for the same copy. | schedule.stet |
| A digging trip only digs. | It walks to one stack, digs to its depth and walks back. Logging it moves the clock by its minutes and brings that snow to that depth, and no copy, box or other snow changes. It's refused, and changes nothing, just when the snow is that low already. | trip.stet, logbook.stet |
| Logging a fetching trip records what she did. | The clock moves by the trip's time, going by the snow and sightings on record when it's logged. Her rest begins, and the snow is down to the lowest lid that she opened. What she found is on the workbench, seen today and with all its warming to do. What she didn't find is lost, and no other copy or box changes. It's refused, and changes nothing, just when a copy that it fetches has left the stock, or has a different place or coldest figure. So it can't be logged twice in a row. | logbook.stet |
| A part is warm when its trip said. | Once a trip is logged, each copy that she has from it needs just the warming that was forecast for a trip of that length. That holds if the copy's record hasn't changed since the trip was planned. | logbook.stet, trip.stet |
| A trip card follows the records. | A card keeps the same copies, but its trip goes by the snow, sightings and cold that are on record now. It has no trip just when logging it would be refused. | logbook.stet |
| A trip card has what she marked. | It begins with just the copies that its trip fetches, all ticked. A tick changes one copy, and the card lists just the unticked ones as not found. | card.stet |
| Only warm parts are fitted. | Fitting succeeds only if there's a different, acceptable copy for each piece on the list, and the records have each indoors and warm at that moment. Then just those copies are gone, and they aren't on the lost list. A refusal changes nothing. | logbook.stet |
| A serial names one copy. | No change gives two copies the same serial. So none is both in stock and lost, or twice in either. | records.stet |
| A fitted copy never comes back. | Nothing that she records brings in a copy that wasn't already in stock or on the lost list. | records.stet |
| A loss is kept as it happened. | Just the copies named leave the stock. They go to the head of the list in order of serial, each with its box, the time and the warming that it had left. The rest of the list is as it was. | records.stet |
| A found copy is never dependable if its box has been below its rating since the loss. | For each loss, a box's coldest place begins as where the box is then. A move makes it the colder of that and the new place, for just that box, and no change makes it warmer. A copy that's found in a box whose coldest place is below its rating is marked. | records.stet |
| A find changes just that copy. | It comes off the list and into the chosen box, with its old serial and part, seen today. It goes by the coldest place that this box has been in since the loss. Its warming is the longer of what it had when lost and what that place calls for, and its coldest figure is the lower of its own and that place's. No other copy or loss changes, and no box, snow, clock or rest. Finding a copy that isn't lost changes nothing. | records.stet |

**Where the proofs stop:**

- They're about the code that works out the answers, and not what the page draws. They don't show
  that this code never crashes, as it could on saved figures that were edited to be enormous.
- Undo, Redo and resetting the station replace the records whole, so they can take back a fitting.
  Once she has agreed, they can also take back a move or a find in the cold.
- An open trip card can grow past the limit, if the snow or the limit changes. It then warns her,
  and can still be logged, since she may have been out already.
- The proof that Undo, Redo and resetting ask first rests on Stet's experimental model of a page.

**Checked on every call:** the search for a schedule isn't proved, so proved code checks each
schedule that it proposes. No trip may be over the limit, and every copy must end up indoors. There
may be no copy that she didn't ask for or allow, and no more than the list needs. If that check
failed, the page would show no schedule. It doesn't check that the schedule gets all that it could.

**Checked as saved data is read:** serials are distinct across the stock and what's lost, each copy
in stock is in a box and is on record as at least as cold as its place, each lost one names a box,
and the list has at most ten pieces and no part twice. Data that fails gives way to the opening
stock, though a tab that's already open keeps what it had. A red warning says so in every tab,
through changes, Undo and reloads, until she presses "I understand" or agrees to a reset, or to
redoing one. Undo doesn't bring it back. Her next change or her answer keeps the old text in the
browser under "desk.unread". A trip card has to have either outdoor copies, none twice, or a depth
to dig to. One that fails is dropped, which the page says until her next change or a reset, and the
records are untouched.

**Only tested:**

- The minutes that each step takes, and which parts a need accepts. The proofs take both as given.
- That she's at the right stack for each step, and rebuilds it from the bottom up. A test acts out
  generated trips.
- The reason that's given for each piece that a trip leaves out, and the minutes that sharing saves.
- That "Back in service" is shown only when the schedule has every piece on the list.
- That a schedule is the best, for up to five pieces. It's compared with a list of every schedule,
  for five pieces from small generated stocks, and for three or four from the whole stock.
- That digging trips are as few and as deep as the rules say, that the time given is no later than
  it need be, and the reason and minutes for each piece that a schedule leaves out.
- That a longer list's schedule leaves out no more than it must. Its search is cut short, so a great
  many sightings that age on one night could defeat it, though no generated test has.
- How a longer list's schedule compares with taking the shortlist's first trip each time. See
  "Limits that stay".
- The searches for a part and for a copy, including that the table hides no copy of a part that the
  same words would add.
- That a toast's Undo takes back only its own change.
- That Undo checks the very change that it takes back, what its question says, and that it gives up
  if the records change meanwhile. Likewise that Redo knows which steps were resets, and gives up.
- That the warning about unreadable records stays until she answers it.
- That "Stay indoors" can be fitted after one Wait.
- That a trip card and its ticks are saved, shared by the tabs, and stay until she ends it.
- That the "Lost" list is saved, undone, shared by the tabs and reset with the records, that older
  records load, and the warning before a find in the cold.
- That "Log the trip" goes by the card's ticks, or by its depth to dig to. The proofs about logging
  begin once those have been handed over.
- That the page hands the rules the current records, list and terms, and saves what they return.
- All that the page draws and says, including that each badge shows its copy's verdict, and the
  card's warning about the limit.
- That the trip card prints by itself and in full. The tests use Chromium's print styles, but don't
  see colors or where a sheet ends.

The shortlist is also compared with a list of every possible plan, on small generated stocks and on
the whole stock, in case its claims say the wrong thing. Losses and finds are likewise compared with
a plain model.

## Limits that stay

- **A long list's schedule can be worse than taking the shortlist's first trip each time,** by
  having one more trip, for instance. That's rare. It happens when the shortlist's trips bring in a
  copy that goes unused, since a schedule has to use every copy that it fetches.
- **A copy that she has fetched can go unused.** The schedule is made afresh after each trip, and
  may then prefer another copy, such as one that was indoors all along.
- **Around midnight, the reason for leaving a piece out can be wrong about its sighting's age.** It
  may not mention a sighting that will age before she can go. Or it may blame the age for two pieces
  of one part, when that's true of only one.
- **With the browser's storage full, a reload can lose both a logged trip and its card.** The page
  warns that the trip wasn't saved, but it still closes the card.

## What the brief left open

- **The order of trips.** Those that get more of the list come first, then those with fewer parts
  stored too cold, and then those that open the fewest crates. You can favor the least time outside,
  or the soonest to be warm, in place of that last one. The other two settle ties, and then the
  fewest alternatives. A trip isn't listed if it opens all the crates of a better one. Each trip on
  the shortlist is planned by itself, as if she left now, whether or not she has rested.
- **The best schedule** follows that order over the whole repair. Minutes outside are added up, and
  "fewest crates" becomes fewest trips, digging ones included, and then fewest openings of a crate.
  For up to five pieces it's the best there is. For more it may not be, and says so. It still leaves
  out only what it can't reach, and takes a too-cold copy only where it must.
- **A scheduled trip starts as soon as she has rested** from the one before, or from the last that
  she logged, from any card. The rest is 0 to 60 minutes, in fives, and any wait counts toward it.
  Records from before there were rests owe none. Each trip is timed through the snow that earlier
  ones leave, and by the sightings as they'll be when it starts.
- **Digging trips** come straight before a trip to a single stack that would be over the limit, as
  few as bring it within the limit. Each digs for as long as the limit allows, but no lower than the
  lowest lid that the fetching trip opens. A digging card keeps its depth if the snow on record
  changes, and can't be logged once the snow is that low.
- **Logging a digging trip schedules afresh,** like any other. A trip to several stacks may then be
  possible, and her favor can prefer it though the repair ends later.
- **A piece that's out of reach** is given its fewest minutes outside once it's dug out. The
  schedule then says when the other pieces are warm, and gives no time for being back in service. If
  a copy fits the limit now, but its sighting will have aged before she can go, it says so, with the
  minutes that the copy will take then. That reason can be wrong around midnight.
- **The picture shows the shortlist's trip** until she rehearses a scheduled one, and goes back to
  it when that trip is no longer in the schedule. Parts are still waited for and fitted from "Stay
  indoors".
- **A copy is lost** when it's unticked on a logged card, as of the trip's end, or marked "It isn't
  there". It then counts for nothing in the table, the ranking and the trips, and doesn't move with
  its box. The latest loss is listed first, even within one minute, and one trip's go by serial. A
  fitted copy isn't lost, and nor is one that was struck off before there was a list.
- **A find** puts a lost copy in any box or on the workbench, under its old serial and seen today.
  It takes no time. It counts the coldest place that the chosen box has been in, from the loss to
  the find, both included. That goes by the order in which things were recorded, even within one
  minute. The copy keeps its own coldest figure if that's lower. Its warming is what that place
  calls for or what it had when lost, whichever is longer, counted from the find. She's warned first
  if the find would take it below its rating, and told when the box's past is the reason.
- **The records don't say where a lost copy has been,** and marking a sound copy is the safer
  mistake. So a find can mark for good a copy that was put in its box after the cold. It still
  misses any cold that the copy met outside that box, even in the one that it went missing from. A
  loss that was saved before this rule counts from where the saved records have each box.
- **Warming doesn't mend the cold.** A part that has once been below its rating stays marked, even
  indoors. Exactly at its rating is fine, and the ride home on the sled doesn't count as storage.
- **Undo asks before it forgets the cold.** If it would take the "Stored too cold" mark off any
  copy, it names those copies and asks first, from the toolbar or a toast. That includes putting one
  back on the "Lost" list without the mark that its find gave it. "Keep the record" and Escape
  change nothing, and the step can still be undone later. If the records change while it's asking,
  nothing is undone. No other Undo asks. An undone move never happened, so it doesn't count against
  a later find.
- **"Reset the station" always asks, and redoing a reset asks the same.** "Keep the records" and
  Escape change nothing, and leave the step to be redone. If the records change while Redo is
  asking, nothing is redone. No other Redo asks.
- **A search for a part puts whole words first.** Parts that have the typed words as whole words
  come ahead of the rest, counting each side of a hyphen as a word, also when a plural is dropped.
- **A search for a part that finds nothing tries again,** ignoring spaces and hyphens in names and
  numbers, and taking a typed word's final "s" as dropped, or its "ies" as "y".
- **A search in "All stock"** shows the rows that have its words, and every copy in stock of each
  part that "Add a part" offers for them. Filters narrow that. If any of the words is a crate's
  name, as in `A2` or `thermostat A2`, it shows just the rows that have the words.
- **A trip card stays until she ends it,** by logging it, "Not now" or Escape. It's saved with its
  ticks, unless storage is full, and there's one at most, which covers the page in every tab. Undo
  and resetting the station neither open nor close one. It can't be logged once its copies have
  moved.
- **A stale sighting costs time.** Finding a copy takes 1 minute if it was seen within 90 days, 3
  within a year, and 6 after that, when it's also marked "Unconfirmed".
- **Alternatives go one way.** A long hose does for a short one, and not the reverse.
- **The station has its own clock,** which moves only when you log a trip, rest or wait. Moving a
  box records something that has been done, and takes no time.
- **A part warms from its crate's coldest,** once it's indoors. If it has just come from a colder
  crate, the longer wait from there runs down meanwhile, wherever it is.
- **Crates go back as they were,** but dug snow stays dug.
- **A list holds ten pieces,** which keeps the search to milliseconds for most lists. The slowest
  that we've found takes about two seconds, with all the stock in one crate and one need that
  nothing meets. The schedule adds about 10 ms for each of the four faults and 0.1 s for ten pieces,
  and the most that we've found it to add is about a second. New stock can't be added, but "How it
  works" has a button that resets the station.
- **Saved figures have no bounds.** If they're edited by hand to be enormous, the picture and the
  trips go blank, and "How it works" is still there to reset the station.

## The code

It's all in site/src, with each file's tests and styles beside it.

- **The rules** have no vars or views: berm, parts, spare, records, stock, repair, work, trip,
  ranking, plan, planner, card, logbook, outing and schedule. Nor do scene, layout and words, which
  serve the views.
- **The shortlist's claims** use the words that planner_spec defines, and planner_proofs has the
  lemmas that prove them. Neither runs.
- **The search for a schedule** is in scheduler. It weighs drafts (draft, pieces), and for a long
  list also tries the copies that can't wait (race) and the shortlist's trips (trip_by_trip,
  first_trip). draft repeats the timing of trips, and first_trip the planner's choice, for speed.
  Tests hold each to its original.
- **The saved state** is in station and planning. The rest are views, from app down.

The page uses Stet's look, icons, data_table, undo, combobox, dialog, tabs, toasts and tooltips. It
leaves out these parts, which might have fit:

- **tree_view:** a crate is only two levels deep and is shown all at once, and a move needs a step
  that warns of the cold, which dragging would skip.
- **zoomable:** on a phone the picture scrolls sideways at a readable size and follows the
  technician, where a zoomable one would begin too small to tap.
- **MultiSelect:** each need has a quantity and an alternative to tick, which want a row, not a
  chip.
- **data_table, for the ranking:** that's a numbered list whose order is the answer, so it isn't for
  sorting or filtering.
- **data_table, for the schedule:** likewise, and its trips and rests are rows of different shapes.
- **data_table, for the lost list:** its order is given, and a row opens into a form.
- **combobox, for the box of a find:** the choice begins at one of 33 boxes, few enough for a plain
  select like the one for a move.
- **relative_time:** it follows the real clock, and sightings age by the station's.
