import cli
import folder_store { FolderStore }
import grants
import io
import sorter { Sorter, Width }
import workspace { Capacity, Stats, TooLarge, Workspace }

const output_buffer_size = 64 << 10
const closed_pipe_code = 141

// Presorts the lines of standard input. Each is printed after its run's number and a tab, and the
// statistics go to standard error.
data Presort {
  capacity: Capacity = 1 << 20,  // the size of the workspace's region
  sort: Bool,  // merge the runs, and print just the lines, in order
  width: Width?,  // the most runs to read at once, in place of 64
  temp: cli.File?,  // where the runs are kept (the system's temporary folder by default)
} where sort or (width is none and temp is none), "--width and --temp need --sort"

Presort is cli.Cli {
  capacity as "--capacity BYTES", width as "--width N", temp as "--temp FOLDER"
}

// Passes each line to `push`. One that's longer than `max_size` is refused, and is never held
// whole.
fn read_lines<E>(max_size: Size, push: fn([u8]) fails E | TooLarge) fails TooLarge | io.Error | E {
  var input = io.stdin()
  loop {
    next = input.read_until('\n', max_size + 1) catch io.Error { reason: :too_large, .. } {
      fail TooLarge { size: skip_line(edit input), max_size }
    }

    push(next else return)
  }
}

// Reads up to the end of the line, and returns its length.
fn skip_line(edit input: io.Reader) -> Size {
  start = input.position()
  while input.fill(1) > 0 and input.buffered()[0] != '\n' {
    input.skip(input.buffered().find_or_end('\n'))
  }

  input.position() - start
}

fn write_line(write: fn([u8]) fails io.Error, run: Int, line: [u8]) {
  write("{run}\t")
  write(line)
  write("\n")
}

fn print_stats(stats: Stats) {
  io.print_error(
    "{stats.emitted.with_noun("line", "lines")} in {stats.runs.with_noun("run", "runs")}"
  )
  if stats.mean_occupancy() is some(share) {
    io.print_error("the region was {(100.0 * share).to_fixed(0)}% full when room had to be made")
  }

  io.print_error("{stats.accepted_bytes} bytes were accepted, and {stats.moved_bytes} moved")
}

fn presort_lines(capacity: Capacity) {
  // Unless a read or a write fails, no line that was accepted is left in the workspace.
  claim if not (fails io.Error { .. }) {
    after Workspace.push returned _ { Workspace.drain returned _ }
  }

  var presorter = Workspace.new(capacity)
  io.with_stdout(write => {
    read_lines(presorter.max_record_size(), line => {
      presorter.push(line, (run, record) => write_line(write, run, record))
    }) catch TooLarge(refusal) {
      presorter.drain((run, record) => write_line(write, run, record))
      fail refusal
    }

    presorter.drain((run, record) => write_line(write, run, record))
  })

  print_stats(presorter.stats)
}

// With `io.with_stdout`, a closed pipe would end the program before it had removed its files.
fn print_sorted(edit lines: Sorter<FolderStore>) {
  var buffer = List<u8>()
  lines.finish(line => {
    if buffer.size + line.size < output_buffer_size {
      buffer.extend(line)
    } else {
      io.write_stdout(buffer)
      io.write_stdout(line)
      buffer.clear()
    }

    buffer.push('\n')
  })

  io.write_stdout(buffer)
}

fn sort_lines(edit lines: Sorter<FolderStore>) {
  // The lines that were accepted are printed, even if one is refused.
  claim if succeeds or (fails TooLarge { .. }) { Sorter.finish returned _ }

  read_lines(lines.max_record_size(), line => lines.push(line)) catch TooLarge(refusal) {
    print_sorted(edit lines)
    fail refusal
  }

  print_sorted(edit lines)
}

fn sort_and_clean_up(options: Presort) {
  // Whatever fails, it finishes the sort or gives it up, and either of those removes the files.
  claim Sorter.finish returned _ or Sorter.give_up called

  folder = grants.writable(if options.temp is some(temp) { temp.path() } else { io.temp_folder() })
  var lines =
    Sorter.new(options.capacity, FolderStore.new(folder), options.width else sorter.default_width)
  sort_lines(edit lines) catch e {
    as_cleanup(() => lines.give_up()) catch left { Log.line("couldn't remove a run: {left}") }
    fail e
  }
}

fn main() -> u8 {
  options = cli.read<Presort>("presort") catch e { return cli.report(e) }
  if options.sort {
    sort_and_clean_up(options) catch io.Error { reason: :closed, .. } { return closed_pipe_code }
  } else {
    presort_lines(options.capacity)
  }

  0
}
