# Flower Freshness Ledger
This is a terminal screen for a flower exporter that has thermometers in its rooms and trucks, but
none in its boxes. It follows each box through trolleys, rooms and trucks, and charges it for the
warmth that it met. It estimates the vase days left in every box, puts the orders that are about to
miss their promise first, and opens any box to show where its days went.

You need a folder with six CSV files: places.csv, aging.csv, orders.csv, boxes.csv, scans.csv and
temperatures.csv. A seventh, routes.csv, is optional. "The files" gives their columns, and example/
has one of each. Read "Limits" before you rely on an order that's on track.

## Running it
Run these commands from the top of the project. They open a copy of the example with the clock
stopped, and charge 3 vase days for each day that has no temperature. Press `q` to quit.

    stet build
    cp -r example tmp/demo
    tmp/main tmp/demo --cautious-rate 3 --at "2027-01-07 12:00"

The list of orders begins like this.

```
 Status     Order  Customer           Due          Boxes   Left At due Promise
 AT RISK    A-1042 Bloom & Stem       08 Jan 09:00     3  ~8.13  ~7.81    8.00
 AT RISK    A-1043 De Vries Bloemen   08 Jan 18:00     4 ~10.80  ~8.78    9.00
 OFF ROUTE  A-1044 Fleurs du Nord     09 Jan 06:00     3  11.49 ~10.43   10.00
 CLOSE      A-1045 Nordmarkt          09 Jan 12:00     3  13.70  13.27   13.00
 not packed A-1047 Casa Flora         11 Jan 09:00     0      -      -    9.00
 on track   A-1046 Kew Weddings       09 Jan 15:00     3  11.61  10.71    9.00
```

While it runs, send it a late scan from another terminal. The four boxes on that trolley are
recalculated and starred, and order A-1043 is back on track.

    echo "2027-01-07 05:00,T-03,Cold room" >> tmp/demo/scans.csv

For your own folder, leave out `--at`, and the screen follows the real time.

| Option | Meaning |
|-|-|
| `--cautious-rate 3` | The vase days that a day without a temperature costs. It's required |
| `--reading-lasts 1h` | The longest that a reading counts, if no other follows it sooner |
| `--leeway 2h` | How long a box can be astray before it's off route |
| `--margin 0.5` | The days to spare below which an order is CLOSE |
| `--at TIME` | The time at which to stop the clock |

The values shown for `--reading-lasts`, `--leeway` and `--margin` are their defaults.

## The files
| File | Columns | Notes |
|-|-|-|
| places.csv | place, kind | The kind is trolley, room or truck. No place can be called `unloaded` |
| aging.csv | flower, celsius, rate | The rate is the vase days lost in a day at that temperature |
| orders.csv | order, customer, due, promised_days, delivered, route | `delivered` is empty, or the time at which its boxes stop being charged. `route` may be empty, or the column left out |
| boxes.csv | box, flower, packed, vase_days, order | `vase_days` is what it had when packed. `order` may be empty |
| scans.csv | time, item, into | A box joins a trolley, or a box or a trolley enters a room or a truck. An empty `into` means that it left for nowhere known, and `unloaded` takes every box off a trolley |
| temperatures.csv | time, place, celsius | The place is a room or a truck. `celsius` may have any number of decimals |
| routes.csv | route, hours_before_due, place, celsius | `place` is a room or a truck, or empty for anywhere. `celsius` may be empty |

Your other systems write the files, and the program only reads them. So if a scan was forgotten, add
it to scans.csv. The program looks for changes every second, and recalculates at least once a
minute.

Rows and columns can be in any order, and other columns are ignored. Write the columns above in
UTF-8, keep each row on one line, and end every scan and reading with a line break. Quoted commas
and doubled quotes work, as in `"tall, ""red"""`. A time such as `2027-01-07 12:00` is local, unless
it has an offset, as in `2027-01-07T12:00+03:00`.

Between two rows of a flower's aging table, its rate follows a straight line. A temperature outside
the table costs the cautious rate or the nearest row's, whichever is higher, and is marked as
estimated.

## The screen
It's laid out for 80 columns or more. A `~` marks a figure that includes estimated time, and a `?`
an unknown place or temperature. A `*` marks what the latest scans recalculated.

| Key | What it does |
|-|-|
| `1` `2` `3` | Shows the orders, the boxes, or the problems in the files |
| Up, Down, Page Up, Page Down, Home, End | Moves through a list |
| Enter, Esc | Opens an order's boxes or a box's history, and goes back |
| `f` | On a box's page, swaps its history for its forecast, and back |
| `/` | Finds an order or a customer, or boxes by name, flower, order, trolley or place |
| `+` `-` | Changes the cautious rate by 0.25, for this run |
| `q` | Quits |

A search ignores case, takes Σ, σ and ς as one letter, and takes an accented letter as the same
whether it's one character or two. Accents still count, so `celine` doesn't find Céline.

An order is judged by its weakest box. "At due" is what that will have when the order is due, if it
follows its route. With no route, it's taken to keep aging at its present rate, so a warm journey
ahead is only caught by the margin. Until it's delivered, an order has the first status that fits.

| Status | Meaning |
|-|-|
| MISSED | A box is already below the promise |
| AT RISK | A box will be below it when the order is due |
| OVERDUE | Its due time has passed, even if it has no boxes |
| OFF ROUTE | A box has been away from where its route puts it for the leeway or longer |
| CLOSE | A box will have less than the margin to spare |
| not packed | The order has no boxes, or has one whose packing time hasn't come |
| on track | None of those |
| delivered, went short | It has arrived, and kept its promise or didn't |

## Unloading a trolley
Scan a trolley into the word `unloaded`, spelled just so, and every box on it comes off. Each stays
in the room or truck that the trolley is in, or nowhere known if that's where the trolley is, until
it's scanned again. The trolley stays where it is, and can be loaded, moved and unloaded again.
Unloading an empty one does nothing. In the example, five boxes stay in the cold room while T-04 goes
out to the dock. B-113's history shows it.

    2027-01-07 08:15,T-04,unloaded
    2027-01-07 08:30,T-04,Dock

Within one second, a trolley moves first, then it's unloaded, and then boxes go on, whatever the
order of the lines. If that decides where a box is, it's listed under Problems, and giving the scans
different seconds settles it. A box that's scanned into `unloaded` is nowhere known, and is listed.

## Routes
A route says where an order's boxes should be, and how warm you expect that to be. Each row of
routes.csv is a leg, which **ends** that many hours before the order is due. The first leg covers
all earlier time, and the last has to end at 0 and runs on until delivery. No two legs of a route
may end together. This is the example's route for A-1046 and A-1047, which name it in orders.csv.

    route,hours_before_due,place,celsius
    London,73,Packing hall,19
    London,12,Cold room,3
    London,10.5,Dock,22
    London,0,Truck 1,5

A packed, undelivered box is **astray** while its leg names a place and it isn't known to be there.
Its page then says where it should be. Once that has lasted for the leeway without a break, even
across legs, it's **off route**, until it's no longer astray.

Each second until the order is due is forecast at its leg's rate, by the box's own aging table. A
leg with no temperature costs the cautious rate, and one that's off the table costs what such a
reading would. A box that isn't packed yet is forecast from its packing time. A packed one is
charged its present rate instead, wherever that's higher, for this long:

| The box is | Its present rate counts |
|-|-|
| not astray | Until its present leg ends |
| astray | For one leeway from now |
| off route | Until the order is due |

"At due" has a `~` if "Left" has, or if any rate that was charged or compared is an estimate. On a
box's page, `f` shows each leg ahead, and marks any time that's charged at the "present rate".

```
 From             For Planned                                   °C Lost   Left
 07 Jan 12:00  1d 15h Cold room                                  3 0.52  11.09
 09 Jan 03:00  1h 30m Dock                                      22 0.21  10.88
 09 Jan 04:30 10h 30m Truck 1                                    5 0.17  10.71
```

## Problems
A mistake in any file but scans.csv and temperatures.csv stops the program from starting. So does a
required file that's missing, or any file that has no header. If the program is already running, it
keeps the last good records and says "Not up to date".

A bad line in scans.csv or temperatures.csv is skipped, and is listed on the Problems page. That
page also lists these, which may be mistakes.

| What's listed | What the program does with it |
|-|-|
| A scan into a place that's unknown, or that can't hold its item | The item's location becomes unknown |
| A last scan or reading with no line break, which may be half written | A scan counts, but a reading doesn't until its line ends |
| Two scans that put an item in different places in one second | The later line counts |
| An unloading in the same second as another scan, if that decides where a box is | It follows the order in "Unloading a trolley" |
| A scan with no offset, in the hour that the clocks repeat | It counts at the earlier of the two moments |
| A scan more than 180 days before the first box was packed, as with last year's date | It counts at the time that it gives |
| A scan or a reading more than five minutes in the future | It counts once its time comes |
| A box that has been scanned, but is packed more than 24 hours from now | The box stays "not packed", and isn't charged |
| A routes.csv that has a leg, when orders.csv has no `route` column | Every order is forecast with no route |

## Limits
**These are listed under Problems, but their order isn't marked.** It may still read "on track", so
look at Problems whenever its tab shows a count.
- A scan that's skipped, such as one with a mistyped time, leaves its item where it was. Correct the
  line.
- A misspelled `Unloaded` leaves the boxes on the trolley, and they follow its next move. Spell the
  word `unloaded`.
- If a scanner writes only minutes, an unloading can share its minute with the trolley's next move.
  The boxes then go along on that move. Add seconds to the two times, to show which came first.
- In the hour that the clocks repeat, an unloading can be counted before the move that it followed.
  The boxes then stay behind. Give both times an offset.

**These aren't listed at all.**
- A boxes.csv that's cut short can drop a box from its order. Write the new file under another name,
  and then rename it. Do the same for places.csv, aging.csv, orders.csv and routes.csv.
- If a place has two thermometers, each reading replaces the other's, so the colder can hide the
  warmer. Log only the warmer one. Or give both readings the same second, and the warmer counts.
- Frost is just a temperature outside the aging table, so frozen flowers can be on track, with a
  `~`. Add a row such as `Rose,-1,1000` to aging.csv. The rate then climbs steeply from the next
  row down, so have a row for the coldest temperature that's safe too.
- A delivery that's entered too early stops the charging then, and hides the scans after it. Enter a
  delivery only once it has happened, and compare its time with the last scan.
- A reading with last year's date is lost. The reading before it counts until it runs out. Check the
  thermometers' clocks, and keep `--reading-lasts` short, so that the gap soon shows as a `~`.

**Clearing out old boxes** leaves their delivered orders reading "not packed", and lists the scans
that were kept for them. Remove an order, its boxes and their scans together. A trolley's scans are
listed too, once they're more than 180 days older than every box that's left.

**Large files are slower.** With 10,000 boxes and a week of readings every second, the program
starts, shows a scan and turns an order OVERDUE within about five seconds each. These go further.
- It never clears out old lines, and reads them all each time. After three months of 10,000 boxes a
  week, a scan took about 4 seconds to show with one flower, and 13 with 200, in 600 MB. Move old
  weeks out of the files.
- It goes through a room's readings once for each flower that's in it. With a week of readings every
  second, a scan took 1 second to show with one flower, 3 with 200 and 7 with 1,000. Log less often.
- It charges every box for every leg ahead. With 10,000 boxes on a route of 100,001 legs, which is
  the most that one can have, an update took 38 seconds. Use fewer legs, as 20 aren't noticed.

**A link to a file in another folder is refused,** as "access is denied". Link the whole folder
instead.

## What's proved
The proofs start from the catalog, scans and readings as they've been read, and from the options as
they've been passed in. So they know nothing of a line that was skipped and listed under Problems,
and its order may still read "on track". They stop at the figures and statuses, before those are
drawn. The rules that cross several modules are in src/rules.stet.

**Where a box is**
- At each second a box has one location, given by its most recent scan and its trolley's scans.
  Boxes on one trolley are in one place.
- At the moment that a packed box is unloaded, its room or truck, days left and forecast are what
  they'd be without the unloading. It stays there until it's scanned again, and is never on that
  trolley again unless it's scanned back on. A move in the same second counts as coming first, so
  the box does go along on that one.
- The order in which scans arrived makes no difference to a box's location, days left, forecast,
  marks or being off route, unless two of an item's scans in one second name different places. Then
  the later arrival counts.
- Adding or changing a trolley's scans leaves a box's location and figures alone, unless it changes
  where the trolley carried that box, or when or where the box was unloaded.
- A box is picked for a star exactly when the scans that count now put it somewhere else than those
  at the earlier update did, at any time from packing to now, or to delivery.

**What it's charged**
- A box's history covers every second from packing to now, or to delivery, exactly once. Its days
  left are what it was packed with, less each second's rate by its own flower's table, and time
  never gives days back.
- The history's lines add up to the days that the box has lost, and so do its totals by place. The
  last line ends on the box's own figure. Each place's total, and the estimated part, is within a
  hundredth of a day of the exact loss.
- A second with no temperature is charged at the cautious rate. One outside the aging table is
  charged that or the nearest row's rate, whichever is higher. A box is marked as estimated exactly
  when it has such a second.
- How often a thermometer repeats a temperature makes no difference to a box's days left, forecast
  or marks, so long as the box is never in a place whose last reading has run out.
- A temperature that's in the table gets that row's rate, and one between two rows gets the rate on
  the straight line between them, rounded up to a thousandth.

**What's ahead of it**
- A box is astray or off route exactly when "Routes" says so, and has the place where it should be.
- Its forecast is its days left, less the rate that "Routes" gives each second until it's due, and
  is marked as it says there. With no route, a packed box's rate is its present one.
- The forecast's lines cover each of those seconds exactly once. Their losses add up to the gap
  between "Left" and "At due", and the last line ends on "At due".
- No second is forecast to cost less than its leg's rate. A box that's off route is never forecast
  to have more than it would with no route.
- Giving an order another route, or none, doesn't change a box's location, its days left, or the
  time that its history covers.

**How an order is judged**
- Every order and every box is in the ledger once, and an order is judged by all of its own boxes
  and no others. Each status means what the table above says.
- If an order is "on track" or "delivered", it has boxes, and every one is packed and has the
  promised days. If it's "on track", every one is also forecast to have them when it's due, and
  none is off route.
- An order that's past its due time and isn't delivered is never "on track", as of the time at the
  top of the screen.
- An order's figures are the lowest of its boxes', and are marked if any of theirs is. Orders are
  ranked by status and then by due time, and an order's boxes by forecast.

## What's only tested
- **Reading the files** is only tested. The tests check that every bad line and bad file is
  reported, that no row hides another, and that an ignored column changes nothing. They cover how a
  reading is rounded, and which of a place's readings in one second counts. They also check that
  each scan goes to the right item at the right time, and that each order gets its route.
- **The whole path** from the files' text to the figures, statuses, forecast lines and stars is
  compared with a minute-by-minute model. It has two orders, two flowers, a route, and trolleys that
  are unloaded.
- **Everything that's listed under Problems** is only tested, and so is the order of that list.
- **The options** are tested from the command line to the screen.
- **Following changes** is tested, also while the disk fails. That includes updating as soon as an
  order is overdue, and how long stars stay.
- **All that's drawn** is only tested, including the colors, each `~` and `*`, the temperatures, the
  chart and the bars, and how long names are fitted. So are the searches, the ranking of the list of
  all boxes, a box's own status, and naming the outermost place.
- **A single line of a history or a forecast** is only tested, though the sum of "Lost" and the last
  "Left" are proved. That covers its "Lost", the "Left" on earlier lines, and splitting a leg only
  where its rate changes.
- **Size** is tested by scripts. One runs a week of 10,000 boxes and 400,000 readings, which takes
  under half a second on four cores, and 70 MB. It then puts them on routes, one with the most legs
  there can be, and unloads every trolley at every stop. Two more give as many boxes a reading every
  second, and allow five seconds to start, to show a scan and to turn an order OVERDUE.

## What's checked at run time
The program checks as it runs that a box's flower has a table. It also checks for overflow and bad
indexes, where those aren't proved. The proofs say nothing about a calculation that such a check
stops.

To run the proofs and the tests, use `stet prove --thorough` and `stet test --thorough --scripts`.
