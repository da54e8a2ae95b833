# Notes

## Open questions
SPEC.md leaves these open. Each says what the program does until the owner decides.

1. **When is an order "about to miss"?** Nothing says where a box will go next, so the forecast
   supposes that it keeps aging at its present rate until the order is due. A box that's cold now
   and has a warm journey ahead is only caught by the margin (half a day, unless it's set).
2. **How long does a reading count?** Until the next one, but for an hour at most, unless that's set.
3. **What if a temperature is outside the aging table?** It's charged at the cautious rate or the
   nearest row's, whichever is higher, and marked as estimated. That includes one that's too cold.
4. **How deep do locations nest?** A box goes on a trolley, and either goes in a room or a truck. A
   scan can't put a trolley on a trolley, or a truck in a room.
5. **Where does the data come from?** From CSV files that other systems write. The program only
   reads them, so a forgotten scan is added to the file, and not typed on the screen.

## Rules that must always hold
1. A box is in exactly one outermost location at any moment. On a trolley, it's wherever that
   trolley is.
2. A late scan gives the same answer as one that came on time, for every box that was on the
   trolley, and leaves the other boxes alone.
3. Every second from packing to now, or to delivery, is charged once, so a box's history adds up to
   the days that it has lost.
4. Time without a temperature is charged at my cautious rate, and is always marked as estimated.
5. An order never looks safe while one of its boxes is below the promise, or is heading below it by
   the time that it's due.
6. A line that can't be read, or a file that can't be, is never passed over in silence.
