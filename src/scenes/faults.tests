// A rebuild that meets a kill, a power cut, a bad disk, another rebuild or a file that changes.
import sim
import server/scenarios {
  check_all_or_nothing, check_concurrent, main_host, run_command, write_file,
}
import ./stage {
  all_confirmed, delivered, expect_unchanged, rebuild_command, refusal, reported, sample,
  sample_loose, stage,
}

with scenarios

// A read error makes a smaller tree on purpose, so disk errors are left to the next test.
test "after a kill or a power cut, the tree is whole or isn't there" {
  stage(sample, sample_loose, () => check_all_or_nothing(rebuild_command, except: [:error]))
}

// What a read error leaves of the job. A run can save one of these and then fail to report it.
const trees_after_loss: List<List<Text>> = [
  ["notes/c", "notes/d", "notes/empty", "z.pat"],
  ["a.pat", "b.pat", "notes/empty"],
  ["notes/empty"],
]

test "a kill after a read error leaves the whole of the smaller tree" {
  stage(sample, sample_loose, () => {
    faults = "error(Disk.read_at_yielding, 1, failed(other)), crash(FileControl.remove_in, 3)"
    expect simulate(replay: faults, () => run_command(rebuild_command)).exit_code == 137
    expect delivered(sample, "tree") == ["a.pat", "b.pat", "notes/empty"]
  })
}

test "whatever fails, the tree is what the report says, or isn't there" {
  stage(sample, sample_loose, () => {
    result = simulate(() => run_command(rebuild_command))
    paths = delivered(sample, "tree")
    confirmed = result.stdout.lines().filter(line => line.starts_with("confirmed\t"))
    match result.exit_code {
      0 => {
        // The empty file is the only one that can be skipped and not be missed.
        stdout = result.stdout.replace("skipped\tloose/1\tthe system reported an error\n", "")
        expect paths == sample.paths() and stdout == reported(0, all_confirmed).stdout
      }
      1 => {
        expect paths.map(path => some(path[..])) == confirmed.map(line => line.split('\t').get(1))
        expect result.stdout.contains("\nskipped\t")
      }
      else => expect paths.is_empty() or paths == sample.paths() or trees_after_loss.has(paths)
    }

    expect_unchanged(sample_loose)
  })
}

test "two rebuilds at once act as if one ran after the other" {
  stage(sample, sample_loose, () => check_concurrent(rebuild_command, rebuild_command, busy: [
    "busy",
  ]))
}

test "a loose file that changes during the run never gets into the tree" {
  stage(sample, sample_loose, () => {
    (operation, changed) = (each(1..=400), each("BB?BBB", "BBBBB", "BBBBBBB"))
    (result, change) = sim.pause_at_file_operation(
      operation,
      1m,
      () => run_command(rebuild_command),
      _ => write_file("loose/4", changed),
    )

    if operation == 400 { expect change is none }  // So no operation was left out.
    paths = delivered(sample, "tree")
    match result.exit_code {
      0 => expect paths == sample.paths()
      1 => expect paths == ["notes/c", "notes/d", "notes/empty", "z.pat"]
      else => {
        expect paths.is_empty()
        expect result == refusal("\"loose/4\": it has changed since it was read")
      }
    }
  })
}

test "a picked file that can't be read again stops the run, and is named" {
  stage(sample, sample_loose, () => {
    write_file("loose/copy", "BBBBBB")
    operation = each(1..=400)
    (result, change) = sim.pause_at_file_operation(
      operation,
      1m,
      () => run_command(rebuild_command),
      _ => main_host().edit_disk(disk => disk.denied = ["loose/4"]),
    )

    if operation == 400 { expect change is none }  // So no operation was left out.
    if result.exit_code == 0 {
      // It was skipped from the start, or was already copied.
      expect delivered(sample, "tree") == sample.paths()
    } else {
      expect delivered(sample, "tree").is_empty()
        and result == refusal("\"loose/4\": access is denied")
    }
  })
}
