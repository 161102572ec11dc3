import ../tests/fixtures { as_words, records_in }
import ../tests/memory_store { MemoryStore }

// Merges runs that have bars between them. It shows what's emitted, and then what's written again.
fn merged(width: plan.Width, text: Str) -> (Text, Text) {
  var stored = Runs.new(Order.new(order.whole_record)), storage = MemoryStore {}
  for run, words in text.split('|').list() {
    for record in records_in(words) { stored.add(edit storage, run, record) }
  }

  storage.given.clear()
  var merge = Merge.new(Plan.new(width, 96, stored.longests())), emitted = List<List<u8>>()
  var log: ProofOnly<RecordLog> = proof_only(RecordLog { records: [] })
  merge.finish(edit stored, edit storage, record => emitted.push(record), edit log)
  expect storage.unread.is_empty() and storage.most_read_at_once <= width
  (as_words(emitted), as_words(storage.given))
}

test merged {
  2, ""                                  => ("", "")
  2, "a b c"                             => ("a b c", "")
  2, "a c c | b c"                       => ("a b c c c", "")
  2, "b e | a d | c"                     => ("a b c d e", "a b d e")
  3, "b e | a d | c"                     => ("a b c d e", "")
  3, "d | c | b | a"                     => ("a b c d", "c d")
  2, "e | d | c | b | a"                 => ("a b c d e", "d e b c a d e")
  3, "a | zzzzzzzzzzzz2 | zzzzzzzzzzzz1" => ("a zzzzzzzzzzzz1 zzzzzzzzzzzz2", "")
}
