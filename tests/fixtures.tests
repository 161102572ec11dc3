// The records that many tests sort, and a capacity that suits them.

pub fn records_in(words: Str) -> List<List<u8>> { words.words().map(word => copy word.bytes) }

pub fn as_words(records: [List<u8>]) -> Text {
  records.map(record => record.utf8_lossy()).join(" ")
}

// The heaps take 48 bytes, and a record of up to eight bytes takes 16.
pub const three_records = 96

// These make two runs in a workspace that holds three of them.
pub fn six_words() -> List<List<u8>> { records_in("pear fig plum apple quince kiwi") }

// These make nine runs in a workspace that holds three of them.
pub fn countdown() -> List<List<u8>> { List.filled_by(27, i => (27 - i).zero_pad(2).into_bytes()) }
