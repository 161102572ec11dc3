// Sorts the longest records that the largest region takes, through the folder store. It needs about
// 4 GiB of memory and 8 GiB of disk, so the gate doesn't run it.

import folder_store { FolderStore }
import grants
import io
import sorter { Sorter }

fn first_byte(record: [u8]) -> [u8] { record.first_items(1) }

fn main() -> u8 {
  io.with_temp_folder(folder => {
    var sort = Sorter.by_key(1 << 31, first_byte, FolderStore.new(grants.writable(folder)))
    limit = sort.max_record_size()
    var bytes = List.filled(limit, u8(0)), seen = List<Text>()
    for mark in [u8(3), 2, 1] {
      (bytes[0], bytes[limit - 1]) = (mark, mark)
      sort.push(bytes)
    }

    sort.finish(record => seen.push("{record.size} from {record[0]} to {record[record.size - 1]}"))
    for line in seen { Console.print(line) }
    is_right = seen == [1, 2, 3].map(mark => "{limit} from {mark} to {mark}")
    u8(Int(not is_right or not io.list_names(folder).is_empty()))
  })
}
