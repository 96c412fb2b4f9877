// The file of every registration, reading, resync, hold and drop, from which a restart rebuilds the
// wells.
import bytes { Bytes }
import logging
import tasks
import server/wal
import ./drawdown { Drawdown }
import ./reading { Reading }
import ./site { Refusal, Site, WellId }
import ./well { Hold }

const sync_timeout = 5s

// A restart judges each reading again, so a change to the rules needs a new kind of record.
pub type Entry =
  | registered(WellId, Drawdown)
  | heard(WellId, Reading)
  | resynced(WellId)
  | hold_set(WellId, Hold)
  | dropped(WellId)
  | legacy_filed(WellId, Reading)  // only written by earlier builds

pub Entry is Bytes { legacy_filed as "filed" }

// Replays the journal into `site`, and announces nothing.
pub fn open(folder: Path, edit site: Site) -> wal.Writer {
  var writer = wal.open(folder, "journal", record => replay(edit site, record))
  writer.disable_checkpoints()  // Every reading is kept, so a checkpoint would save no room.
  writer
}

// What an entry does to the wells, for claims. The clerk and a restart both claim to do just this.
pub fn after_entry(site: Site, entry: Entry) -> Site? {
  var after = copy site
  match entry {
    :registered(id, drawdown) => {
      after.check_register(id, drawdown) catch _ { return none }
      after.register(id, drawdown)
    }
    :heard(id, reading) => _ = after.file(id, reading)
    :legacy_filed(id, reading) => _ = after.file(id, reading, :legacy)
    :resynced(id) => {
      after.check_resync(id) catch _ { return none }
      after.resync(id)
    }
    :hold_set(id, hold) => {
      after.check_hold(id, hold) catch _ { return none }
      after.set_hold(id, hold)
    }
    :dropped(id) => {
      after.check_drop(id) catch _ { return none }
      after.drop(id)
    }
  }

  after
}

// Returns false for a record that the server couldn't have written, and then it doesn't start.
fn replay(edit site: Site, record: [u8]) -> Bool {
  // No record is skipped, and no good one is refused.
  claim if bytes.try_decode<Entry>(record) is some(entry)
      and after_entry(old site, entry) is some(after) {
    result and identical(site, after)
  } else {
    not result
  }

  match bytes.try_decode<Entry>(record) else return false {
    :registered(id, drawdown) => {
      site.check_register(id, drawdown) catch _ { return false }
      site.register(id, drawdown)
    }
    :heard(id, reading) => _ = site.file(id, reading)
    :legacy_filed(id, reading) => _ = site.file(id, reading, :legacy)
    :resynced(id) => {
      site.check_resync(id) catch _ { return false }
      site.resync(id)
    }
    :hold_set(id, hold) => {
      site.check_hold(id, hold) catch _ { return false }
      site.set_hold(id, hold)
    }
    :dropped(id) => {
      site.check_drop(id) catch _ { return false }
      site.drop(id)
    }
  }

  true
}

// Syncs what's appended until this task is canceled, and then closes the journal.
pub fn run_writer() { wal.run_writer(_ => false, _ => false) }

// Make the change to the wells straight after this, or not at all if it fails.
pub fn append(entry: Entry) fails Refusal {
  claim before wal.write(record) { bytes.try_decode<Entry>(record) == entry }
  claim succeeds == (wal.write returned _)
  claim wal.write.calls.size == 1

  _ = wal.write(bytes.encode(entry)) catch e {
    logging.error("can't write the journal", [("why", "{e}")])
    fail :unavailable
  }
}

// Returns whether all that has been appended is on disk. A shutdown waits for this, since an
// announcement may be due.
pub fn wait_until_saved() -> Bool {
  claim any wal.last_seq() returned last {
    any wal.wait_synced(record) returned is_synced { record == last and result == is_synced }
  }

  tasks.uncanceled(sync_timeout, () => wal.wait_synced(wal.last_seq()))
}
