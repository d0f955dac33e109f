import sim
import system { FakeDisk }
import tasks
import ./jobs
import ./search { Pick }

fn disk_with_loose_files() -> FakeDisk {
  var disk = FakeDisk.new()
  disk.files["loose/0"] = copy "a".bytes
  disk.files["loose/1"] = copy "bc".bytes
  disk
}

with Fs, Disk, FileInfo, FileControl = disk_with_loose_files()

test "files of the wrong sizes are never judged, even if they make up the right stream" {
  right = jobs.manifest_of(4, ["a", "bc"])
  var loose = Loose.list([io.Folder.open_to_read("loose")])
  pool = loose.survey(Plan.new(right))
  picks = List.filled_by(2, content => some(Pick { content, has_rivals: false }))
  proposal = Proposal { picks, over_limit: Map() }
  expect read_sums(right, proposal, loose, pool).sums == [some(right.checksums[0])]

  wrong = jobs.manifest_of(4, ["ab", "c"])
  sim.allow_panics(1)
  expect tasks.isolated(() => read_sums(wrong, proposal, loose, pool).sums) fails tasks.StopReport {
    ..,
  }
}
