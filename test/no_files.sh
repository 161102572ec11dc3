#!/bin/sh
# Adds the package to a new program, which grants it nothing. That can sort with a store of its own,
# and needs a grant only once it uses the folder store.
. test/helpers.sh
stet new program tool empty
cd program
stet add "$package" local/workspace
rm -f src/*.tests

cat > src/main.stet <<'END'
import local/workspace/sorter { Sorter }
import local/workspace/store { Store }

type Queues { runs: Map<Int, Deque<List<u8>>> = Map() }

Queues is Store {
  fn add(edit self, run: Int, record: [u8]) { @runs.get_or_insert(run, Deque()).push_back(record) }
  fn read_next(edit self, run: Int) -> List<u8>? { @runs[run].pop_front() }
  fn discard(edit self, run: Int) { @runs.swap_remove(run) }
}

fn main() {
  var words = Sorter.new(96, Queues {})
  for word in "pear fig plum apple quince kiwi".words() { words.push(word) }
  words.finish(word => Console.print(word.utf8_lossy()))
}
END
printf '%s\n' apple fig kiwi pear plum quince > expected
stet run src/main.stet | cmp - expected

cat > src/main.stet <<'END'
import grants
import local/workspace/folder_store { FolderStore }
import local/workspace/sorter { Sorter }

fn main() {
  var words = Sorter.new(96, FolderStore.new(grants.writable("runs")))
  for word in "pear fig plum apple quince kiwi".words() { words.push(word) }
  words.finish(word => Console.print(word.utf8_lossy()))
}
END
stet check 2>&1 | grep -q package-not-granted
echo "  may use Random, files" >> package.stet
stet needs --fix
mkdir runs
stet run src/main.stet | cmp - expected
