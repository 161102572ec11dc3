// A store that keeps each run as a file in a folder. A file has each record's length in four bytes,
// and then the record. Nothing is synced, since a run is of no use after a crash.
//
// This is the only module that uses files, so a program that doesn't use it needs no access to
// them.

pub module

import grants { Writable }
import io
import ./store { DamagedRun, Store }

const length_size = 4
const buffer_size = 64 << 10

pub unique type FolderStore {
  folder: Writable,
  files: Map<Int, RunFile> = Map(),
  writer: Writer? = none,
  // No record of any run is longer, so a file that gives a greater length is damaged.
  max_length: Size = 0,
}

type RunFile {
  run: Int,
  tag: Int,  // This tells its name from those of other sorters' files.
  // What to allocate for each record that's too long for a buffer: enough for this run's longest.
  allocation: Size = 0,
  read_to: Size = 0,
  buffer: List<u8> = [],
  buffer_at: Size = 0,
}

// The run that's being added to. Its records are the file's first `size` bytes, and then the
// buffer. A write that fails may leave more in the file, but that's never counted.
type Writer { run: Int, file: io.File, size: Size = 0, buffer: List<u8> = [] }

// The folder has to exist by the time that a run is stored. Others may use it too.
pub fn FolderStore.new(take folder: Writable) -> FolderStore { FolderStore { folder } }

pub FolderStore is Store {
  fn add(edit self, run: Int, record: [u8]) fails io.Error uses Random, files {
    if @writer?.run == run {
      @append(run, record)
    } else if @files.has(run) {
      @reopen(run)
      @append(run, record)
    } else {
      @begin(run, record)
    }
  }

  fn read_next(edit self, run: Int) -> List<u8>? fails io.Error | DamagedRun uses files {
    if @writer?.run == run { @close_writer() }
    @files[run].read_next(edit @folder, @max_length)
  }

  fn discard(edit self, run: Int) fails io.Error uses files {
    @folder.remove(@files[run].name(), durable: false)
    if @writer?.run == run { @writer = none }
    @files.swap_remove(run)
  }

  fn discard_leftovers(edit self) fails io.Error uses files {
    for run in @files.keys() { @discard(run) }
  }
}

// Makes the run's file and adds its first record, or else removes the file again.
fn FolderStore.begin(edit self, run: Int, record: [u8]) {
  @close_writer()
  var entry = RunFile { run, tag: Random.below(1 << 48) }
  file = create(edit @folder, edit entry)
  @files[run] = entry
  @writer = Writer.new(run, file, size: 0)
  @append(run, record) catch e {
    // If this fails too, the file stays for the run's next `add`, or for `discard_leftovers`.
    as_cleanup(() => @discard(run)) catch _ {}
    fail e
  }
}

// A run's file may have been closed for a next run that then failed to begin.
fn FolderStore.reopen(edit self, run: Int) {
  @close_writer()
  file = @folder.open(@files[run].name(), :write, none)
  size = file.size()
  @writer = Writer.new(run, file, size)
}

inline fn FolderStore.append(edit self, run: Int, record: [u8]) {
  edit writer = @writer else panic("the run's writer is open")
  writer.add(record)
  @max_length = max(@max_length, record.size)
  if record.size > buffer_size {
    @files[run].allocation = max(@files[run].allocation, record.size)
  }
}

// Creates the run's file, under a name that no other file has.
fn create(edit folder: Writable, edit entry: RunFile) -> io.File {
  loop {
    return folder.open(entry.name(), :create_new, none) catch io.Error { reason: :exists, .. } {
      entry.tag += 1
      continue
    }
  }
}

fn FolderStore.close_writer(edit self) {
  if edit @writer is some(writer) {
    writer.flush()
    writer.file.resize(writer.size)
  }

  if take @writer.take() is some(writer) { writer.file.close() }
}

fn Writer.new(run: Int, take file: io.File, size: Size) -> Writer {
  var writer = Writer { run, file, size }
  writer.buffer.reserve_exact(buffer_size)
  writer
}

// Whatever can fail comes before the record is counted.
fn Writer.add(edit self, record: [u8]) {
  needed = length_size + record.size
  if @buffer.size + needed > buffer_size { @flush() }
  if needed <= buffer_size {
    @buffer.put_le32(u32(record.size))
    @buffer.extend(record)
  } else {
    @write_at(@size, u32(record.size).le_bytes())
    @write_at(@size + length_size, record)
    @size += needed
  }
}

fn Writer.flush(edit self) {
  @write_at(@size, @buffer)
  @size += @buffer.size
  @buffer.clear()
}

fn Writer.write_at(self, at: Size, bytes: [u8]) {
  @file.write_at(at, bytes) catch e {
    // This gives a full disk its space back. If it fails too, `close_writer` cuts the file.
    @file.resize(@size) catch _ {}
    fail e
  }
}

fn RunFile.name(self) -> Text { "run-{@run}-{@tag.hex(12)}" }

// A file that ends inside a record is damaged. So is one with a length that was never written,
// which mustn't decide how much is allocated.
fn RunFile.read_next(edit self, edit folder: Writable, max_length: Size) -> List<u8>? {
  @load(folder, @read_to, length_size)
  header = @buffered(@read_to)
  if header.is_empty() { return none }
  length = Int(header.le32(0) else fail DamagedRun { run: @run })
  if length > max_length { fail DamagedRun { run: @run } }
  start = @read_to + length_size
  record = if length <= buffer_size {
    @load(folder, start, length)
    copy @buffered(start).first_items(length)
  } else {
    read_long(folder.open(@name(), :read, none), start, length, max(length, @allocation))
  }

  if record.size < length { fail DamagedRun { run: @run } }
  @read_to = start + length
  record
}

// A run's long records all take the same allocation, so that each can reuse an earlier one's. The
// allocator would keep freed blocks of other sizes, beyond the merge's limit on memory. That limit
// only allows for each run's own longest record, so `max_length` could be too much.
fn read_long(file: io.File, at: Size, length: Size, allocation: Size) -> List<u8> {
  var record = List<u8>()
  record.reserve_exact(allocation)
  record.grow_to(length, 0)
  record.truncate(file.read_at(at, edit record))
  record
}

// Buffers at least these bytes, unless the file ends first. It's only open for each read, so the
// system's limit on open files doesn't limit the width.
fn RunFile.load(edit self, folder: Writable, at: Size, count: Size) {
  if at < @buffer_at or at + count > @buffer_at + @buffer.size {
    @buffer = []  // Otherwise there would be two at once.
    @buffer = folder.readable.read_bytes_at(@name(), at, buffer_size)
    @buffer_at = at
  }
}

fn RunFile.buffered(self, at: Size) -> [u8] { @buffer[at - @buffer_at..] }
