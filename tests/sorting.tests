// Drives a sorter, whichever store it has.

import io
import ../sorter { Sorter }
import ../store { Store }
import ./memory_store { Faltered }

// Finishes the sort, and returns what that emitted.
pub fn finished<S: Store>(edit sorter: Sorter<S>) -> List<List<u8>> {
  var emitted = List<List<u8>>()
  sorter.finish(record => emitted.push(record))
  emitted
}

// Makes a call until the memory store or the disk stops failing it, and returns how often it
// failed.
pub fn retried<E>(call: fn() fails Faltered | io.Error | E) -> Int fails E {
  var failures = 0
  loop {
    call() catch Faltered | io.Error {
      failures += 1
      continue
    }

    return failures
  }
}
