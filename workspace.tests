fn add_to_run(edit runs: List<List<Text>>, run: Int, record: [u8]) {
  if run == runs.size { runs.push([]) }
  runs[run].push(record.utf8_lossy())
}

// Presorts the words of a text, and shows the runs with bars between them.
fn presort(take workspace: Workspace, words: Str) -> Text {
  var runs = List<List<Text>>()
  for word in words.words() {
    workspace.push(word, (run, record) => add_to_run(edit runs, run, record))
  }

  workspace.drain((run, record) => add_to_run(edit runs, run, record))
  runs.map(run => run.join(" ")).join(" | ")
}

// The heaps take 48 bytes, and a record of up to eight bytes takes 16.
const three_records = 96

fn presort_by_threes(words: Str) -> Text { presort(Workspace.new(three_records), words) }

test presort_by_threes {
  ""                  => ""
  "c a b"             => "a b c"
  "a b c d e f g"     => "a b c d e f g"
  "g f e d c b a"     => "e f g | b c d | a"
  "d f b e a g c h"   => "b d e f g h | a c"
  "a a a a a a a"     => "a a a a a a a"
  "abc ab b a abd ab" => "ab abc abd b | a ab"
}

test "a newcomer that needs no room can still join the current run" {
  // The long record leaves room for both b and m, and m is smaller than anything that's still held.
  expect presort_by_threes("kkkkkkkkkkkkkkkkkkkkkkkk z b m") == "kkkkkkkkkkkkkkkkkkkkkkkk m z | b"
}

test "a long newcomer waits for neighboring holes to merge" {
  var workspace = Workspace.new(three_records), emitted = List<Text>()
  (words, expected) = each(("a b c", "a b"), ("a c b", "a b c"))
  for word in words.words() { workspace.push(word, (_, _) => panic("there was room")) }
  workspace.push("more than eight", (_, record) => emitted.push(record.utf8_lossy()))
  expect emitted.join(" ") == expected
}

test "a long newcomer doesn't empty a workspace whose holes are scattered" {
  // There's room for twelve short records, and these leave from every other block.
  var workspace = Workspace.new(288), emitted = List<Text>()
  for word in "a z b y c x d w e v f u".words() {
    workspace.push(word, (_, _) => panic("there was room"))
  }

  workspace.push("more than eight", (_, record) => emitted.push(record.utf8_lossy()))
  expect emitted.join(" ") == "a b c d e f"
  expect workspace.stats.compactions == 1 and workspace.stats.moved_bytes == 6
  expect presort(workspace, "a") == "more than eight u v w x y z | a"
}

test "a record that's too large is refused at once, and the held ones stay" {
  var workspace = Workspace.new(three_records)
  workspace.push("held", (_, _) => panic("there was room"))
  expect workspace.push(
    "x".repeat(41),
    (_, _) => panic("nothing should be emitted"),
  ) fails TooLarge { size: 41, max_size: 40 }
  expect presort(workspace, "") == "held"
}

test "the longest record is accepted, at any capacity" {
  var workspace = Workspace.new(each(64..300)), sizes = List<Int>()
  longest = workspace.max_record_size()
  for size in [0, longest, longest, 1] {
    workspace.push(List.filled(size, u8(1)), (_, record) => sizes.push(record.size))
  }

  workspace.drain((_, record) => sizes.push(record.size))
  expect longest >= 8 and sizes == [0, longest, longest, 1]
}

data DiskFull {}

test "a failed emit loses nothing, and doesn't use up a run's number" {
  var workspace = Workspace.new(64), runs = List<List<Text>>()
  for word in ["b", "a", "c"] {
    workspace.push(word, (_, _) => fail DiskFull {}) catch DiskFull {
      workspace.push(word, (run, record) => add_to_run(edit runs, run, record))
    }
  }

  expect workspace.drain((_, _) => fail DiskFull {}) fails DiskFull {}
  workspace.drain((run, record) => add_to_run(edit runs, run, record))
  expect runs == [["b"], ["a", "c"]]
}

test "a drained workspace carries on from where it was" {
  var workspace = Workspace.new(three_records), runs = List<List<Text>>()
  for word in ["b", "c", "a"] {
    workspace.push(word, (_, _) => panic("there was room"))
    workspace.drain((run, record) => add_to_run(edit runs, run, record))
  }

  expect runs == [["b", "c"], ["a"]]
}

test "the statistics follow a short stream" {
  var workspace = Workspace.new(three_records + 2)
  for word in ["mmmmmmmmmm", "nnn"] { workspace.push(word, (_, _) => panic("there was room")) }
  workspace.push("x".repeat(41), (_, _) => {}) catch TooLarge {}

  // The blocks need 20 and 16 bytes, and the second absorbs the 12 that are left.
  expect workspace.space() == Space {
    record_bytes: 13,
    overhead_bytes: 25,
    absorbed_bytes: 12,
    heap_bytes: 48,
    hole_bytes: 0,
  }

  expect workspace.stats.runs == 0 and workspace.stats.mean_occupancy() is none

  // This displaces both, so the space is sampled with no holes, and then with one of 20 bytes.
  workspace.push("a".repeat(20), (_, _) => {})
  expect workspace.stats.held() == 1 and workspace.stats.held_bytes() == 20
  workspace.drain((_, _) => {})

  totals = workspace.stats
  expect (totals.accepted, totals.refused, totals.emitted, totals.runs) == (3, 1, 3, 2)
  expect (totals.accepted_bytes, totals.emitted_bytes, totals.key_bytes_copied) == (33, 33, 33)
  expect totals.mean_occupancy() == 1.0 - 10.0 / 98.0 and totals.mean_payload() == 8.0 / 98.0
  expect workspace.space() == Space {
    record_bytes: 0,
    overhead_bytes: 2,
    absorbed_bytes: 0,
    heap_bytes: 48,
    hole_bytes: 48,
  }
}
