// What one line of scans.csv says.
import zone { Zone }
import ./catalog { Catalog }
import ./scans { Holder }
import ./sheet { BadRow, Row }
import ./units { Instant }

// A trolley that's scanned into this is unloaded.
pub const unloading_word = "unloaded"

// A trolley moves to a site, or to nowhere known.
pub type Action = move_box(Holder) | move_trolley(Text?) | unload_trolley

// If the clocks showed its time twice, `time` is the earlier.
pub data ScanLine { time: Instant, is_time_repeated: Bool, item: Str, into: Str, action: Action }

// A scan into the wrong place isn't refused, since it still shows that the item has left. If it
// were dropped, the item would seem to stay where it was, which may be in the cold.
pub fn ScanLine.read(row: Row, catalog: Catalog, local: Zone) -> ScanLine {
  (time, is_time_repeated) = row.earliest_time("time", local)
  (item, into) = (row.name("item"), row.text("into"))
  holder: Holder = match catalog.places.get(into) {
    some(:trolley) => :trolley(into)
    some(:room | :truck) => :site(into)
    none => :unknown
  }

  action: Action = if catalog.boxes.has(item) {
    :move_box(holder)
  } else if catalog.places.get(item) is not some(:trolley) {
    fail BadRow { message: "{item} isn't a known box or trolley" }
  } else if into == unloading_word {
    :unload_trolley
  } else {
    :move_trolley(if holder is :site(_) { into } else { none })
  }

  ScanLine { time, is_time_repeated, item, into, action }
}

// It names a place that's unknown, or that can't hold its item.
pub fn ScanLine.has_wrong_place(self) -> Bool {
  not @into.is_empty() and @action is :move_box(:unknown) | :move_trolley(none)
}
