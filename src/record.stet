// Where a run keeps what it does, so that a later one can go on from there.
import ./ledger { Entry }

pub port Record {
  // The entry survives a kill, but not yet a power cut. If it can't be written, `sync` says so.
  add(entry: Entry) keeps

  // Returns whether every entry so far is safely on disk.
  sync() keeps -> Bool
}

// For a run that keeps no record.
pub data NoRecord {}

pub NoRecord is Record {
  fn add(self, _entry: Entry) {}
  fn sync(self) -> Bool { true }
}

default Record = NoRecord {}
