# Reviews

## 2027-01-07, after unloading was added (edb2b83)
**No bug found.** All of this was tried on the built program, in a terminal.

- 600 random folders, against a separate model written from README.md and the ticket. They had
  unloadings, reloads, scans in one second, routes, deliveries and unpacked boxes. Every status,
  "Where", "Left", "At due" and `~` agreed.
- Odd files: BOMs, CRs, NULs, escape codes, bad UTF-8, open quotes, a line of over 1 MiB, logs that
  hold everything twice, and about 50 spellings of times and temperatures, from the year 0 to 9999.
- Changes while it runs: a half-written unloading, one whose time comes on the real clock, an
  emptied log, a catalog that's broken and mended, a box removed while its page is open, and the
  folder renamed, removed or relinked. Also 2,800 random keys, resizes and cut files.
- Size: the busy week, 400,000 problems, 100,000 unloadings that each share a second with other
  scans, and a history of 100,000 lines. Nothing took more than about 2 seconds.

### For the owner to decide
These follow README.md and NOTES.md, but each can make an order look safe when it isn't. They start
from the ticket's files and options, without its scans at 06:00, 09:00 and 12:00. The two figures
are "Left" and "At due".

1. **An unloading in the same minute as the trolley's next move takes the boxes along,** if your
   scanners only write minutes. This is the open question in NOTES.md. With `06:00,T1,Dock`,
   `09:00,T1,unloaded` and `09:00,T1,Cold`, the boxes are in "Cold" and O1 is on track, with 9.31
   and 8.81 and no `~`. If the move is 30 seconds later, it's AT RISK, with 8.37 and 6.37. The only
   warning is a line under Problems. Should the order of the lines decide, or the order be marked?
2. **A misspelled unloading leaves the boxes on the trolley.** With `06:00,T1,Dock`,
   `09:00,T1,Unloaded` and `09:05,T1,Cold`, O1 is on track, with ~9.30 and ~8.80, though the boxes
   are on the dock. The line is listed, as a place that isn't known.
3. **A skipped scan counts against no order.** With `2027-01-06 6:00,T1,Dock`, which lacks a zero,
   or with a comma at the end of that scan, O1 is on track, with 9.50 and 9.00 and no `~`. If it's
   well written, O1 is AT RISK, with 8.37 and 6.37. The line is listed, and plainly names T1. Should
   the orders on that trolley be marked?
4. **A boxes.csv that's cut short can drop a box from its order, with no warning.** Give B2 7 days,
   and O1 is MISSED. Cut the file just before B2's `O1`, and O1 is on track, with no problems. Only
   the two logs are checked for a last line break.
5. **A misnamed `route` column turns every route off, with no warning.** Give O1 the route
   `R,12,Van,2` and `R,0,Dock,30`, and add `06:00,T1,Van` and `09:00,T1,unloaded`. It's AT RISK,
   with 6.25 at due. Head the column `routes`, and it's on track, with 9.00. Should a routes.csv with
   no such column in orders.csv be listed?
6. **In the hour that the clocks repeat, an unloading can come before its move.** In Amsterdam on
   2026-10-25, a trolley goes from Cold to Dock at the first 02:50, and is unloaded at the second
   02:10. Its box stays in "Cold" until it's scanned again. Both lines are listed, and offsets avoid
   it.

One harmless case: a trolley that moves and is unloaded in one second is listed ("its boxes moved
too") even if all its boxes were delivered earlier, and just never scanned off.

## 2027-01-07, a second review of the same code (eb8b07f)
**Two bugs found:** one needs a thermometer that reports very often, and the other is small. All of
this was tried on the built program, in a terminal, and is what the first review left out.

- 300 random folders, each with late scans added while it ran, against a separate model of the stars
  and of each box's two pages. They had six zones and dates, four with a change of the clocks, and
  random tables and options. Every star, astray or off-route line, and about 5,000 history and
  forecast lines agreed, once the model started a new line at a repeated scan, as the program does.
- Options in any order and at their limits, odd folder names, ten settings of the zone and the
  terminal, no terminal, linked files, a pipe in a file's place, and line numbers after bad lines.
- The mouse, pastes, typing ahead, searches in several alphabets, a list that shrinks under the
  selection, a file that breaks during a search, Ctrl-Z, SIGTERM, and quitting during an update.
- Frequent readings, and memory over 100 seconds of updates, which stayed under 35 MB.

### Bugs
1. **With a reading every second, the screen is minutes behind, and a late order reads "on track".**
   - Input: 10,000 boxes, packed a week ago, on 400 trolleys in one room. Its thermometer has
     reported every second since (604,800 lines, against the busy week's 400,000). Run it on the
     real clock, with one order due 100 seconds ahead, and add a late scan of a trolley.
   - Right: the scan shows in seconds, as in the busy week, which has as many boxes and days.
     README.md says that it recalculates at least once a minute, and NOTES.md that an order is
     OVERDUE from the second after it's due (also rule 8). Its limits name no such case.
   - Seen: it took 28 seconds to start on four cores, and then about 65 for each update, on one. The
     scan, which made three orders MISSED, showed after 98 seconds. The order that fell due turned
     OVERDUE 129 seconds late. The only sign was the old time at the top. With a reading every 10
     seconds and the clock stopped, a scan took 8 seconds to show.
2. **A search can miss a name that's typed just as it's written.**
   - Input: an order for the customer `ΚΩΣΤΑΣ ΑΝΘΗ`. Press `/`, and type `ΚΩΣ`.
   - Right: it's found, as it is by `ΚΩ` and by `ΚΩΣΤ`.
   - Seen: "0 found". Less clearly wrong, `istanbul` doesn't find `İstanbul`, and `Céline` doesn't
     find that name if the file has its accent as a separate character.

### For the owner to decide
These go on from the first review's six, with the same files and options. Each can make an order
look safe when it isn't, and **7 to 10 list nothing under Problems.**

7. **A scan that's dated too early does nothing.** With `06:00,T1,Dock`, O1 is AT RISK, with 8.37
   and 6.37. Date that scan 2026-01-06, an easy slip in January, or 1970, as a scanner that was
   reset might. O1 is on track, with 9.50 and 9.00 and no `~`. Only dates in the future are listed.
   Should a scan be listed if it's long before any box was packed?
8. **A room's second thermometer can hide its first.** Each hour, let Cold read 20 on the hour and 2
   a second later. O1 is on track, with 9.49 and 8.99 and no `~`. If both report in the same second,
   it's AT RISK, with 8.00 and 6.00. Only "2..20" in a box's history shows it. Do any of your rooms
   or trucks have two?
9. **Frozen flowers can be on track.** Let Cold read -18 from 06:00 to 09:00. That's off the table,
   so it costs the cautious rate, and O1 is on track, with ~9.18 and ~8.68. The `!` is only in a
   box's history. Should frost mark the order? Today it takes a row for it in aging.csv.
10. **A delivery that's entered too early hides the scans after it.** With `06:00,T1,Van` and
    `07:00,B1,Dock`, O1 is AT RISK, with 8.43 and 6.43. Enter it as delivered at 05:00, and it's
    "delivered", with 9.89. Should a box that's scanned after its delivery be listed?
11. **An accent in a column that's ignored can drop a scan,** if the file isn't UTF-8, which
    README.md doesn't ask for. With `06:00,T1,Dock,José` in Latin-1, O1 is on track, with 9.50 and
    9.00. The line is listed, but as in 3, no order is marked.

Two harmless cases. The chart's "up to" is its highest column, which is an average: a week with 15
minutes at 6 days a day says "up to 1.138". And a delivered order that has no boxes, as when old ones
are cleared out, reads "not packed", above those on track.
