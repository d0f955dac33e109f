// Runs the three commands, and gives their exit codes.
import cli
import error
import file_trees
import io
import sockets
import ./command_line { Command }
import ./describe
import ./folders
import ./hazards
import ./recovery { Recovery }
import ./report
import ./request { Request, texts_of }
import ./selection { Selection }
import ./tree

// The only files that are ever written are those of the new tree, and each of those is added by a
// function that requires it to be confirmed.
claim never uses files except [files.read, tree.check_can_save, tree.save]
claim never uses file_trees.TreeWriter.add_file except [tree.add_file]
claim never uses tree.check_can_save except [rebuild]
claim never uses tree.save except [rebuild]

const success: u8 = 0
const incomplete: u8 = 1
const could_not_run: u8 = 2
const limit_reached: u8 = 3

// The exit code is 0 just if every chosen file is confirmed. Otherwise it's 3 just if the search
// limit was reached. For the whole job, reaching the limit always gives 3.
spec fn is_exit_code(code: u8, outcome: Recovery, chosen: Selection) -> Bool {
  verdicts = outcome.findings.verdicts
  has_reached_limit = not outcome.findings.evidence.proposal.over_limit.is_empty()
  code is 0 | 1 | 3
    and (code == 0) == chosen.files.all(file => verdicts.get(file) is some(:confirmed))
    and if code != 0 or not chosen.is_given { (code == 3) == has_reached_limit }
}

// Returns the exit code.
fn print_report(outcome: Recovery, chosen: Selection) -> u8 {
  proved require chosen.files_in_job == outcome.findings.verdicts.size
  claim if succeeds {
    io.printed() == report.text(outcome, chosen) and is_exit_code(result, outcome, chosen)
  }

  io.write_stdout(report.text(outcome, chosen))
  findings = outcome.findings
  if findings.count_confirmed_among(chosen.files) == chosen.files.size { return success }
  if findings.has_reached_limit() { limit_reached } else { incomplete }
}

fn check(request: Request) -> u8 {
  inputs = request.read()
  print_report(request.recover(inputs.job, inputs.hints), inputs.chosen)
}

fn rebuild(request: Request, out: Path) -> u8 {
  // Nothing is written until the current folder, and all that's given to be read, are known to be
  // out of the way.
  claim before tree.check_can_save(to) { to == out and hazards.are_ruled_out(request, to) }

  claim before tree.save(to, _, _) { to == out and hazards.are_ruled_out(request, to) }

  // Nor until --only is known to be right, and then the tree gets just what it chose.
  claim before tree.check_can_save(_) { selection.select returned _ }
  claim before tree.save(_, saved, chosen) { is_chosen_by(request.only, saved, chosen) }

  // A job that no tree can hold is refused before anything is written or searched.
  claim before tree.check_can_save(_) { tree.check_can_hold returned _ }
  claim before tree.save(_, _, _) { tree.check_can_hold returned _ }
  claim before recovery.recover(searched, _, _, _) {
    any tree.check_can_hold(paths) returned _ { paths == searched.paths }
  }

  hazards.rule_out(request, out)
  inputs = request.read()
  tree.check_can_hold(inputs.job.paths)
  tree.check_can_save(out)
  outcome = request.recover(inputs.job, inputs.hints)

  // A signal makes the save fail and remove its hidden folder. Before this, there's nothing to
  // undo.
  _ = sockets.until_signal([:int, :term, :hup], 30s, () => tree.save(out, outcome, inputs.chosen))
  print_report(outcome, inputs.chosen)
}

// Whether it's what those arguments of --only chose, from the job that was searched.
spec fn is_chosen_by(arguments: [cli.AnyText], outcome: Recovery, chosen: Selection) -> Bool {
  any selection.select(only, paths) returned selected {
    only == texts_of(arguments)
      and paths == outcome.findings.evidence.manifest.paths
      and selected == chosen
  }
}

spec fn only_of(command: Command) -> [cli.AnyText] {
  match command {
    :manifest(_, _) => []
    :check(_, _, options) => options.only
    :rebuild(_, _, options) => options.only
  }
}

fn run(command: Command) -> u8 {
  // Unless they fail, check and rebuild print the report on what they found, and nothing else.
  claim if succeeds and command is not :manifest(_, _) {
    any recovery.recover(_, _, _, _) returned outcome {
      any selection.select(_, _) returned chosen {
        is_chosen_by(only_of(command), outcome, chosen)
          and io.printed() == report.text(outcome, chosen)
          and is_exit_code(result, outcome, chosen)
      }
    }
  }

  // A wrong --only stops the run before the search.
  claim before recovery.recover(_, _, _, _) { selection.select returned _ }

  // Whatever is chosen, the search is of the whole job, with all of the hints.
  claim before recovery.recover(job, _, _, hints) {
    (any request.read_manifest(_) returned whole { identical(job, whole) })
      and any request.read_hints(_, _) returned all { hints == all }
  }

  // The search has the limit that the user gave.
  claim before recovery.recover(_, _, limit, _) {
    match command {
      :manifest(_, _) => false
      :check(_, _, options) => limit == options.search.limit
      :rebuild(_, _, options) => limit == options.search.limit
    }
  }

  // A rebuild checks the hints that the user gave, and writes where the user said.
  claim before rebuild(given, out) {
    command is :rebuild(_, _, options)
      and identical(given.search, options.search)
      and out == options.out_path()
  }

  // A rebuild saves the very files that it reports, and the other commands write nothing.
  claim if succeeds and command is :rebuild(_, _, _) {
    any tree.save(_, saved, chosen) returned _ { io.printed() == report.text(saved, chosen) }
  }

  claim if command is not :rebuild(_, _, _) {
    tree.save never called and tree.check_can_save never called
  }

  match command {
    :manifest(intact, options) => {
      output = io.stat("/dev/stdout")
      io.write_stdout(describe.describe(intact.path(), options.block_size, output).text())
      success
    }
    :check(manifest_file, loose, options) =>
      check(Request { manifest_file, loose, search: options.search, only: options.only })
    :rebuild(manifest_file, loose, options) => {
      given = Request { manifest_file, loose, search: options.search, only: options.only }
      rebuild(given, options.out_path())
    }
  }
}

pub fn main() -> u8 {
  claim after cli.read<Command>(_, _, _, _, _) returned _ { run called }
  claim every run(_) returned code { result == code }
  claim if run failed _ { result == 2 }

  command = cli.read<Command>("reblock", prints_help: false) catch e {
    if e.reason is not :help { return cli.report(e) }
    command_line.print_help(e.help)
    return success
  }

  // Our own failures word their whole line, since a LogLine would quote a path that came first.
  run(command) catch failure {
    io.report(could_not_run, match failure {
      io.Error(e) => "reblock: {folders.message_for(e)}"
      error.Error(e) => "reblock: {e.detail()}"
      else => "{failure}"
    })
  }
}
