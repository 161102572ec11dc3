import cli
import io
import workspace { Capacity, Stats, TooLarge, Workspace }

// Presorts the lines of standard input. Each is printed after its run's number and a tab, and the
// statistics go to standard error.
data Presort {
  capacity: Capacity = 1 << 20,  // the size of the workspace's region
}

Presort is cli.Cli { capacity as "--capacity BYTES" }

fn write_line(write: fn([u8]) fails io.Error, run: Int, line: [u8]) {
  write("{run}\t")
  write(line)
  write("\n")
}

fn print_stats(stats: Stats) {
  io.print_error(
    "{stats.emitted.with_noun("line", "lines")} in {stats.runs.with_noun("run", "runs")}"
  )
  if stats.mean_occupancy() is some(share) {
    io.print_error("the region was {(100.0 * share).to_fixed(0)}% full when room had to be made")
  }

  io.print_error("{stats.accepted_bytes} bytes were accepted, and {stats.moved_bytes} moved")
}

fn main() -> u8 {
  // Unless a read or a write fails, no line that was accepted is left in the workspace.
  claim if not (fails io.Error { .. }) {
    after Workspace.push returned _ { Workspace.drain returned _ }
  }

  options = cli.read<Presort>("presort") catch e { return cli.report(e) }
  var sorter = Workspace.new(options.capacity), input = io.stdin()
  io.with_stdout(write => {
    while input.read_until('\n') is some(line) {
      sorter.push(line, (run, record) => write_line(write, run, record)) catch TooLarge(refusal) {
        sorter.drain((run, record) => write_line(write, run, record))
        fail refusal
      }
    }

    sorter.drain((run, record) => write_line(write, run, record))
  })

  print_stats(sorter.stats)
  0
}
