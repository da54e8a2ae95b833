# Reviews

## 2027-01-07, after unloading was added (edb2b83)
**No bug found.** All of this was tried on the built program, in a terminal.

- 600 random folders, against a separate model written from README.md and the ticket. They had
  unloadings, reloads, scans in one second, routes, deliveries and unpacked boxes. Every status,
  "Where", "Left", "At due" and `~` agreed.
- Odd files: BOMs, CRs, NULs, escape codes, bad UTF-8, open quotes, a line of over 1 MiB, logs that
  hold everything twice, and about 50 spellings of times and temperatures, from the year 0 to 9999.
- Changes while it runs: a half-written unloading, one whose time comes on the real clock, an
  emptied log, a catalog that's broken and mended, a box removed while its page is open, and the
  folder renamed, removed or relinked. Also 2,800 random keys, resizes and cut files.
- Size: the busy week, 400,000 problems, 100,000 unloadings that each share a second with other
  scans, and a history of 100,000 lines. Nothing took more than about 2 seconds.

### For the owner to decide
These follow README.md and NOTES.md, but each can make an order look safe when it isn't. They start
from the ticket's files and options, without its scans at 06:00, 09:00 and 12:00. The two figures
are "Left" and "At due".

1. **An unloading in the same minute as the trolley's next move takes the boxes along,** if your
   scanners only write minutes. This is the open question in NOTES.md. With `06:00,T1,Dock`,
   `09:00,T1,unloaded` and `09:00,T1,Cold`, the boxes are in "Cold" and O1 is on track, with 9.31
   and 8.81 and no `~`. If the move is 30 seconds later, it's AT RISK, with 8.37 and 6.37. The only
   warning is a line under Problems. Should the order of the lines decide, or the order be marked?
2. **A misspelled unloading leaves the boxes on the trolley.** With `06:00,T1,Dock`,
   `09:00,T1,Unloaded` and `09:05,T1,Cold`, O1 is on track, with ~9.30 and ~8.80, though the boxes
   are on the dock. The line is listed, as a place that isn't known.
3. **A skipped scan counts against no order.** With `2027-01-06 6:00,T1,Dock`, which lacks a zero,
   or with a comma at the end of that scan, O1 is on track, with 9.50 and 9.00 and no `~`. If it's
   well written, O1 is AT RISK, with 8.37 and 6.37. The line is listed, and plainly names T1. Should
   the orders on that trolley be marked?
4. **A boxes.csv that's cut short can drop a box from its order, with no warning.** Give B2 7 days,
   and O1 is MISSED. Cut the file just before B2's `O1`, and O1 is on track, with no problems. Only
   the two logs are checked for a last line break.
5. **A misnamed `route` column turns every route off, with no warning.** Give O1 the route
   `R,12,Van,2` and `R,0,Dock,30`, and add `06:00,T1,Van` and `09:00,T1,unloaded`. It's AT RISK,
   with 6.25 at due. Head the column `routes`, and it's on track, with 9.00. Should a routes.csv with
   no such column in orders.csv be listed?
6. **In the hour that the clocks repeat, an unloading can come before its move.** In Amsterdam on
   2026-10-25, a trolley goes from Cold to Dock at the first 02:50, and is unloaded at the second
   02:10. Its box stays in "Cold" until it's scanned again. Both lines are listed, and offsets avoid
   it.

One harmless case: a trolley that moves and is unloaded in one second is listed ("its boxes moved
too") even if all its boxes were delivered earlier, and just never scanned off.
