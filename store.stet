// What a sorter needs of the place where it keeps its runs. folder_store.stet has one that uses
// files.

pub module

// A store serves one sorter. Runs are numbered from 0, and each is complete before the next begins
// and before it's read. A run is read once, in order, though several are read side by side, while
// another is being added to.
//
// A call that fails must have done nothing. The sorter may make it again, or go on as if it had
// never been made. So if a run's first `add` fails, the run before it may still get more records.
pub trait Store: Owned {
  type Failure

  // Adds a record to the end of a run. A run begins with its first record.
  add(edit self, run: Int, record: [u8]) fails Self.Failure

  // Returns the run's next record, or none once they've all been read.
  read_next(edit self, run: Int) -> List<u8>? fails Self.Failure

  // Forgets a run. If the sort is being given up, that may be one that's half written or half read.
  discard(edit self, run: Int) fails Self.Failure

  // Removes whatever a failed `add` couldn't undo, such as an empty file. Only a sort in which one
  // failed calls this, at its end, when every run has been discarded. A store may leave it out.
  discard_leftovers(edit self) fails Self.Failure {}
}

// A run that read back out of order, or with more or fewer records or bytes than were written.
pub data DamagedRun { run: Int }

DamagedRun is Shown {
  fn text(self) -> Text { "run {@run} didn't read back as it was written" }
}
