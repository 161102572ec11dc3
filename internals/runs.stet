// Makes all of a sorter's calls to its store, and checks what's read back against what was written.
// Nothing is counted until the store's call has succeeded, so one that fails can be made again.

import ../store { DamagedRun, Store }
import ./order { Order }

pub type Run { unread_records: Int = 0, unread_bytes: Int = 0, pub readonly is_stored: Bool = true }

pub type Runs {
  pub readonly order: Order,
  pub readonly all: List<Run> = [],
  pub readonly written_records: Int = 0,
  pub readonly written_bytes: Int = 0,
  pub readonly longest: Size = 0,
  // The store has moved past the record that was wrong, so reading on might find nothing amiss.
  damage: DamagedRun? = none,
}

pub fn Runs.new(take order: Order) -> Runs { Runs { order } }

// Adds a record to the newest run, or begins the next.
pub fn Runs.add<S: Store>(edit self, edit storage: S, run: Int, record: [u8]) fails S.Failure {
  storage.add(run, record)
  if run == @all.size { @all.push(Run {}) }
  @all[run].unread_records += 1
  @all[run].unread_bytes += record.size
  @written_records += 1
  @written_bytes += record.size
  @longest = max(@longest, record.size)
}

// Returns the run's next record, which can't come before the `previous` one, or none at its end.
pub fn Runs.read_next<S: Store>(edit self, edit storage: S, run: Int, previous: [u8]?) -> List<u8>?
    fails DamagedRun | S.Failure {
  if @damage is some(damage) { fail damage }
  next = storage.read_next(run)
  if not @could_be_next(@all[run], previous, next) {
    @damage = DamagedRun { run }
    fail DamagedRun { run }
  }

  if next is some(record) {
    @all[run].unread_records -= 1
    @all[run].unread_bytes -= record.size
  }

  next
}

fn Runs.could_be_next(self, run: Run, previous: [u8]?, next: List<u8>?) -> Bool {
  record = next else return run.unread_records == 0
  has_its_size = match run.unread_records {
    0 => false
    1 => record.size == run.unread_bytes
    else => record.size <= run.unread_bytes
  }

  is_early = previous is some(other) and @order.key_in(record).less(@order.key_in(other))
  has_its_size and record.size <= @longest and not is_early
}

pub fn Runs.discard<S: Store>(edit self, edit storage: S, run: Int) fails S.Failure {
  storage.discard(run)
  @all[run].is_stored = false
}

pub fn Runs.discard_all<S: Store>(edit self, edit storage: S) fails S.Failure {
  for run in 0..@all.size {
    if @all[run].is_stored { @discard(edit storage, run) }
  }
}
