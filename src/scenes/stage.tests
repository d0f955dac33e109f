// The tests in this folder run the real main on a simulated machine, and each file has one subject.
// This one has what they share.
import server/scenarios { CommandResult, read_file_bytes, write_file }
import ../jobs { File, Job, files }
import ../main

// Runs the scene with the intact job in job/, its manifest in m, the loose files in loose/ and the
// hints in h. In `hints`, " | " stands for a tab.
pub fn stage(job: Job, loose: [File], hints: Str = "", scene: fn()) {
  scenarios.run(main.main, autostart: false, () => {
    for file in job.files { write_file("job/{file.path}", file.bytes) }
    for file in loose { write_file("loose/{file.path}", file.bytes) }
    write_file("m", job.manifest().text())
    write_file("h", hints.replace(" | ", "\t"))
    scene()
  })
}

// Returns the job's paths that are in the folder, each of which has to have the right bytes.
pub fn delivered(job: Job, folder: Str) -> List<Text> {
  var paths = List<Text>()
  for file in job.files {
    found = read_file_bytes("{folder}/{file.path}") else continue
    expect found == file.bytes
    paths.push(file.path)
  }

  paths
}

pub fn expect_unchanged(loose: [File]) {
  for file in loose { expect read_file_bytes("loose/{file.path}") == file.bytes }
}

pub const rebuild_command = "rebuild m loose --out tree"

// Its blocks are AAAA AABB BBBB cdDD DDDD.
pub const sample = Job {
  block_size: 4,
  files: files("a.pat=AAAAAA b.pat=BBBBBB notes/c=c notes/d=d notes/empty= z.pat=DDDDDD"),
}

pub const sample_loose = files("5=AAAAAA 4=BBBBBB 3=c 2=d 1= 0=DDDDDD")

pub const all_confirmed = """
  confirmed | a.pat | loose/5
  confirmed | b.pat | loose/4
  confirmed | notes/c | loose/3
  confirmed | notes/d | loose/2
  confirmed | notes/empty | (empty)
  confirmed | z.pat | loose/0
  Confirmed 6 of 6 files.
  """

// It has one folder in each block.
pub const two_folders = Job {
  block_size: 4,
  files: files("p/a=A p/b=B p/c=C p/d=D q/e=E q/f=F q/g=G q/h=H"),
}

pub const scrambled = files("1=G 2=E 3=H 4=F 5=C 6=A 7=B 8=D")

pub const version_1_warning =
  "reblock: warning: this manifest is of version 1, whose checksums can confirm wrong "
    + "files where three or more of one size share a block, as they do here. If the job is still "
    + "intact, make a new manifest.\n"

// In `lines`, " | " stands for a tab.
pub fn reported(exit_code: Int, lines: Str) -> CommandResult {
  CommandResult { exit_code, stdout: lines.replace(" | ", "\t") + "\n" }
}

pub fn refusal(message: Str) -> CommandResult {
  CommandResult { exit_code: 2, stderr: "reblock: {message}\n" }
}
