// The file of every registration and reading, from which a restart rebuilds the wells.
import bytes { Bytes }
import logging
import tasks
import server/wal
import ./drawdown { Drawdown }
import ./reading { Reading }
import ./site { Refusal, Site, WellId }

const sync_timeout = 5s

pub type Entry = registered(WellId, Drawdown) | filed(WellId, Reading)
pub Entry is Bytes

// Replays the journal into `site`, and announces nothing.
pub fn open(folder: Path, edit site: Site) -> wal.Writer {
  var writer = wal.open(folder, "journal", record => replay(edit site, record))
  writer.disable_checkpoints()  // Every reading is kept, so a checkpoint would save no room.
  writer
}

// Returns false for a record that the server couldn't have written, and then it doesn't start.
fn replay(edit site: Site, record: [u8]) -> Bool {
  match bytes.try_decode<Entry>(record) else return false {
    :registered(id, drawdown) => {
      if not site.can_register(id, drawdown) { return false }
      site.register(id, drawdown)
    }
    :filed(id, reading) => _ = site.file(id, reading)
  }

  true
}

// Syncs what's appended until this task is canceled, and then closes the journal.
pub fn run_writer() { wal.run_writer(_ => false, _ => false) }

// Make the change to the wells straight after this, or not at all if it fails.
pub fn append(entry: Entry) fails Refusal {
  _ = wal.write(bytes.encode(entry)) catch e {
    logging.error("can't write the journal", [("why", "{e}")])
    fail :unavailable
  }
}

// Returns whether all that has been appended is on disk. A shutdown waits for this, since an
// announcement may be due.
pub fn wait_until_saved() -> Bool {
  tasks.uncanceled(sync_timeout, () => wal.wait_synced(wal.last_seq()))
}
