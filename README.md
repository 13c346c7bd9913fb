# Spares in the Snow

At the South Pole, a telescope's spare parts sit in boxes, inside crates, under the snow. This page
ranks the copies of a part by the digging, unstacking and warming that it takes to get one into
service, and shortlists trips that fit a limit on time outside. The stock and the times are made up.

It's written in Stet and has no server. Stet's pages are experimental, and this one has been tried
only in Chromium.

    stet run --watch                  # serves it at http://127.0.0.1:8080
    stet prove --thorough
    stet test --thorough --scripts

## Using it

1. **List what the repair needs,** or start from a fault. Untick any alternative that won't do.
2. **Set your limit,** and compare up to three trips. Below them, every copy is ranked.
3. **Rehearse** a trip to watch it in the picture. **Head out** gives a card to print, on which you
   log what you found. What wasn't there is struck off, and the page plans again.
4. **Wait** for the parts to warm, and **fit** them.

Click a crate or the station to move a box, record a sighting or correct the depth of the snow.
**All stock** is a table of every copy. Changes are saved in the browser. Changes to the records and
the list can be undone, until you reload or another tab changes them.

## The rules, and what's proved

| Rule | Proved | Where |
|-|-|-|
| A crate is opened only after everything on top of it has been moved. | In every trip, a crate is opened or lifted only while all the crates above it are off the stack, and nothing is taken from a crate that hasn't been opened. | trip.stet |
| Shared work is counted once per trip. | A trip has each step that any of its copies needs, has no other, and has none twice. Its time is the sum of those steps. | trip.stet, work.stet |
| Moving a box moves all its contents. | After a move, every copy in the box is at the new place, no other copy has moved, and none is lost or added. | records.stet |
| A part stored below its cold rating is never shown as dependable. | Each copy is on record as having been at least as cold as its place. Moving it, fetching it, seeing it or waiting never raises that figure. Its verdict is "dependable" just when that figure is within its rating and it was seen in the last 365 days. | records.stet, spare.stet |
| Copies are ranked by time to service. | A need's ranking has just the copies that it accepts. Those stored too cold come last, and otherwise the quickest is first. | ranking.stet |

**Checked on every call,** before a trip is offered: it fits the limit, it has only acceptable
copies and none twice, and it has none that was stored too cold unless you allowed that.

**Only tested:**

- That the shortlist has the best trips. It's compared with a list of every possible plan, on small
  generated stocks.
- The minutes that each step takes, the depth of each dig, how long a part warms, and the time to
  service that they add up to.
- Which parts a need accepts, and the age of a sighting.
- That the snow is dug before a crate is opened, and that each stack is rebuilt. A test acts out
  generated trips.
- What logging a trip and fitting the parts do to the records.
- All that the page draws and says, including that each badge shows its copy's verdict.

## What the brief left open

- **The order of trips.** Those that get more of the list come first, then those with fewer parts
  stored too cold, and then those that open the fewest crates. You can favor the least time outside,
  or the soonest to be warm, in place of that last one. A trip isn't listed if it opens all the
  crates of a better one. Each trip is planned by itself, and the next is planned once it's logged.
- **Cold is never forgotten.** A part that has once been below its rating stays marked, even
  indoors. Exactly at its rating is fine, and the ride home on the sled doesn't count as storage.
- **A stale sighting costs time.** Finding a copy takes 1 minute if it was seen within 90 days, 3
  within a year, and 6 after that, when it's also marked "Unconfirmed".
- **Alternatives go one way.** A long hose does for a short one, and not the reverse.
- **The station has its own clock,** which moves only when you log a trip or wait. Moving a box
  records something that has been done, and takes no time.
- **Crates go back as they were,** but dug snow stays dug.
- **A list holds ten pieces,** which keeps the search quick. New stock can't be added, but "How it
  works" has a button that resets the station.

## The code

It's all in site/src, with each file's tests and styles beside it.

- **The rules** have no vars or views: berm, parts, spare, records, stock, repair, work, trip,
  ranking, plan, planner and logbook. Nor do scene, layout and words, which serve the views.
- **The saved state** is in station and planning. The rest are views, from app down.

The page uses Stet's look, icons, data_table, undo, combobox, dialog, tabs, toasts and tooltips. It
leaves out these parts, which might have fit:

- **tree_view:** a crate is only two levels deep and is shown all at once, and a move needs a step
  that warns of the cold, which dragging would skip.
- **zoomable:** on a phone the picture scrolls sideways at a readable size and follows the
  technician, where a zoomable one would begin too small to tap.
- **MultiSelect:** each need has a quantity and an alternative to tick, which want a row, not a chip.
- **data_table, for the ranking:** that's a numbered list whose order is the answer, so it isn't for
  sorting or filtering.
- **relative_time:** it follows the real clock, and sightings age by the station's.
