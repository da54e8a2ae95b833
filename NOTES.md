# Notes

## Rules that must always hold
1. A box is in exactly one outermost location at any moment. On a trolley, it's wherever that
   trolley is.
2. A late scan gives the same answer as one that came on time, for every box that was on the
   trolley, and leaves the other boxes alone. The one limit is two scans that put an item in
   different places in the same second. There the later line counts, and it's listed as a problem.
3. Every second from packing to now, or to delivery, is charged once, so a box's history adds up to
   the days that it has lost.
4. Time without a temperature is charged at my cautious rate, and is always marked as estimated.
5. An order never looks safe while one of its boxes is below the promise, or is heading below it by
   the time that it's due.
6. Every row of my files is used, listed under Problems, or named as the mistake that stops the file
   from loading. No row can hide another, and a file that can't be read is never passed over.
7. A reading with extra decimals gives the same answers as that reading rounded.
8. An order that's past its due time and isn't delivered never reads "on track".
9. Every second of a forecast is charged once, so its lines lead from "Left" to "At due".
10. A route never changes a box's location, history or days left.
11. No second is forecast to cost less than its leg's rate.
12. At the moment that a box is unloaded, its room or truck and its days left stay as they were.
13. Wherever the trolley goes afterwards, an unloaded box doesn't follow, unless it's scanned back
    on.
14. An order's figures depend on how warm each second was, and never on how often the thermometer
    repeated it, so long as no reading ran out.
15. What's written in a column that's ignored never changes an answer, so long as its cells are well
    formed. The one exception comes from rule 6: a row with text in any cell isn't blank, even if
    that cell is ignored.
16. Any run of whole letters from a name finds that name.

## Other rules
- The forecast follows the order's route, and charges a packed box its present rate where that's
  higher: to the end of its leg, for one leeway if it's astray, or until it's due if it's off route.
  A box that isn't packed yet is forecast from its packing time, by the legs alone.
- Without a route, the forecast carries the present rate all the way, so a warm journey ahead is
  only caught by the margin. A box that isn't packed yet then keeps all of its days, and its
  forecast's one line says "not packed".
- A box is astray while it isn't known to be in its leg's place, and off route once that has lasted
  for the leeway. Time before it was packed doesn't count, and one second in the right place, or on
  a leg that has no place, starts the leeway again. It shows at the next update, within a minute.
- A box can still be astray after its order is due, and its page says so. The order is OVERDUE.
- A forecast's line is "at the present rate" only if that's strictly higher than its leg's, or there
  is no route. Its loss has a `~` if a rate that was compared in any of its seconds is an estimate.
- `f` holds for the page that's open, through updates. A box's page always opens on its history.
- A reading counts until the next one, but for an hour at most, unless that's set.
- A temperature outside the aging table, even one that's too cold, is charged at the cautious rate
  or the nearest row's, whichever is higher, and marked as estimated.
- A box goes on a trolley, and either goes in a room or a truck. A scan can't put a trolley on a
  trolley, or a truck in a room.
- A trolley's scan into `unloaded` leaves its boxes in its room or truck, or nowhere known, even
  those that aren't packed yet. A late scan from before then can still change which boxes, and where.
- No place can be called `unloaded`, though a box can. `Unloaded` is a name like any other.
- Other systems write the files. A forgotten scan is added to its file, and not typed on the screen.
- A bad line in scans.csv or temperatures.csv is skipped, and listed under Problems. It doesn't
  count against any order. A line of more than 1 MiB is a bad one.
- But a scan into a place that's unknown, or can't hold the item, still shows that it left. Its
  location becomes unknown, and the line is listed.
- In those two files, a last line with no line break may be half written, so it's listed. A reading
  doesn't count until its line ends. A scan does, since it shows that the item left.
- A mistake in any other file, or a file that's missing or has no header, stops the program from
  starting. If it's already running, it keeps the last good records and says "Not up to date". Only
  routes.csv may be missing. A mistake in it counts even in a route that no order uses.
- The five files that aren't logs are taken to be saved whole, so replace one by renaming.
- A heading that isn't UTF-8 names no column, so its column is ignored.
- A quote that isn't closed on its own line is a mistake in the line where it opens. A lone CR in a
  cell counts as a line break.
- Of an item's scans in one second, the later line counts, and a disagreement is listed. If
  scanners only write minutes, that's any two in one minute. But an unloading and a move both count.
  Of a site's readings in one second, the warmest counts.
- A scan or a reading that's dated in the future counts once its time comes. If it's more than five
  minutes ahead, it's listed.
- Times are kept to the second. A date alone is refused, and so is a local time that the clocks skip
  or repeat, unless it has an offset. Only a scan may have a repeated one, as README.md says.
- Names in the files are matched exactly, apart from spaces around them. A box can't share its name
  with another box or a place, or be packed after its order was delivered, even by a mistyped year.
- Days and rates go from 0 to 1000, with at most 2 and 3 decimals. A temperature goes from -273.15
  to 1000, with at most 4 in aging.csv and routes.csv. A reading's range is checked after it's
  rounded. The leeway is at least a second.
- Days left are rounded down on the screen, and can be negative. A rate between two rows is rounded
  up. A history's "Lost" is the fall in its rounded balance, so that the column adds up. Its bars
  and totals come from the exact losses, so a total may differ from the sum of its lines.
- An overdue order is judged by what its boxes have now. A box that isn't packed yet has all of
  its days left.
- With 10,000 boxes and a week of readings every second, it starts, shows a scan and turns an order
  OVERDUE within about five seconds each.
- An order is OVERDUE from the second after it's due. That starts an update, without waiting for
  the minute.
- The top of the screen counts the MISSED, AT RISK, OVERDUE, OFF ROUTE and CLOSE orders, on more
  rows if it has to. OVERDUE and OFF ROUTE have CLOSE's color.
- An order's figures have a `~` if any of its boxes' do.
- A box's page shows its order's status, and then the box's own if that's different. That's what
  the order's would be with this box alone. In a list, a box has the color of its own.
- A scan stars the boxes that it moves as it starts to count, whether it's late or on time. Stars
  stay until other scans move some box.
- If a list is too wide, its longest names lose their middles, so that figures and stars stay whole.
  Elsewhere, a name of more than 60 columns does.
- The selection follows its order or box when the ranking changes, unless it's on the first row.

## Limits
- A file that's a link to another folder is refused, as "access is denied". The folder itself may be
  a link.
- The program never clears out old lines, and reads them all each time. After three months of 10,000
  boxes a week, a scan took about 4 seconds to show with one flower, and 13 with 200, in 600 MB.
- Each update goes through a room's readings once for each flower that's in it. With a week of
  readings every second, a scan took 1 second to show with one flower, 3 with 200 and 7 with 1,000.
- Each update charges every box for every leg ahead. With 10,000 boxes on a route of 100,001 legs,
  which is the most that one can have, that took 38 seconds. With 20 legs it isn't noticed.
