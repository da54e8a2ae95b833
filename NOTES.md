# Notes

## Rules that must always hold
1. A box is in exactly one outermost location at any moment. On a trolley, it's wherever that
   trolley is.
2. A late scan gives the same answer as one that came on time, for every box that was on the
   trolley, and leaves the other boxes alone. The one limit is two scans that put an item in
   different places in the same second. There the later line counts, and it's listed as a problem.
3. Every second is charged once, from packing to now or to delivery, and in a forecast. So a box's
   history adds up to the days that it has lost, and its forecast leads from "Left" to "At due".
4. Time without a temperature is charged at my cautious rate, and is always marked as estimated.
5. An order never looks safe while one of its boxes is below the promise, or is heading below it by
   the time that it's due.
6. Every row of my files is used, listed under Problems, or named as the mistake that stops the file
   from loading. No row can hide another, and a file that can't be read is never passed over.
7. A reading with extra decimals gives the same answers as that reading rounded.
8. An order that's past its due time and isn't delivered never reads "on track".
9. A route never changes a box's location, history or days left.
10. No second is forecast to cost less than its leg's rate.
11. At the moment that a box is unloaded, its room or truck and its days left stay as they were.
    Wherever the trolley goes afterwards, the box doesn't follow, unless it's scanned back on.
12. An order's figures depend on how warm each second was, and never on how often the thermometer
    repeated it, so long as no reading ran out.
13. What's written in a column that's ignored never changes an answer, so long as its cells are well
    formed. The one exception comes from rule 6: a row with text in any cell isn't blank, even if
    that cell is ignored.
14. Any run of whole letters from a name finds that name.

## Other rules
### The files
- A line is bad if it's over 1 MiB, or if a cell in a column that's used isn't UTF-8. An ignored
  column may be in Latin-1, and a heading that isn't UTF-8 names no column.
- A quote that isn't closed on its own line, such as a ditto mark, is a mistake in the line where it
  opens. That goes for a header and an ignored column too. A lone CR in a cell is a line break.
- Names are matched exactly, apart from spaces around them, so `Unloaded` is a name like any other.
  A box can be called `unloaded`, but can't share its name with another box or a place.
- A box can't be packed after its order was delivered, even by a mistyped year.
- Times are kept to the second. A date alone is refused. So is a local time that the clocks skip, or
  one that they repeat unless it's a scan's.
- Days and hours go from 0 to 1000 with at most 2 decimals, and rates with at most 3. A temperature
  goes from -273.15 to 1000, with at most 4 in aging.csv and routes.csv. The leeway is at least a
  second.
- A reading is rounded to the nearest 0.0001, and an exact half goes to the warmer side. Its range
  is checked after that.
- A mistake in routes.csv counts even in a route that no order uses. An unused route is no problem,
  and nor is an empty `route` column.
- The 180 days for an early scan are of 24 hours each, and apply to a box's scan, a trolley's and an
  unloading. With no boxes, no scan is early.
- A box with a future packing time is only listed for a scan of its own that already counts.

### Boxes and orders
- An unloading takes off even the boxes that aren't packed yet. A late scan from before it can still
  change which boxes came off, and where.
- A box that isn't packed yet has all of its days left, and its time astray only starts at packing.
  With no route it's forecast to keep them, and its forecast's one line says "not packed".
- An order is OVERDUE from the second after it's due, which starts an update at once. It's then
  judged by what its boxes have now. A box's page can still say that it's astray.

### The screen
- Days left are rounded down, and can be negative. A history's "Lost" is the fall in its rounded
  balance, so that the column adds up. Its bars and totals come from the exact losses, so a total
  may differ from the sum of its lines.
- A forecast's line is at the "present rate" only if that's strictly higher than its leg's, or there
  is no route. Its loss has a `~` if a rate that was compared in any of its seconds is an estimate.
- A box's page always opens on its history, and `f` holds for that page through updates.
- A box's page shows its order's status, and then the box's own if that's different. That's what
  the order's would be with this box alone. In a list, a box has the color of its own.
- The top of the screen counts the MISSED, AT RISK, OVERDUE, OFF ROUTE and CLOSE orders, on more
  rows if it has to. OVERDUE and OFF ROUTE have CLOSE's color.
- A scan stars the boxes that it moves as it starts to count, whether it's late or on time. Stars
  stay until other scans move some box.
- If a list is too wide, its longest names lose their middles, so that figures and stars stay whole.
  Elsewhere, a name of more than 60 columns does.
- The selection follows its order or box when the ranking changes, unless it's on the first row.
