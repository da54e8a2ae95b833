// The state of the screen, and what the user can do to it.
import zone { Zone }
import ./snapshot { Snapshot }
import ./units { Instant }
import ./words

pub data App { snapshot: Frozen<Snapshot>, local: Zone, selected: Size = 0 }

pub fn App.new(snapshot: Frozen<Snapshot>, local: Zone) -> App { App { snapshot, local } }

pub fn App.when(self, time: Instant) -> Text { words.when(time, @snapshot.now, @local) }
