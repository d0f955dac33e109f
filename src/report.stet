// The report: a line of tab-separated fields for each file, and then a summary.
import ./names
import ./recovery { Recovery }
import ./verdict { Evidence, Findings }

pub const limit_notice = "The search limit was reached. A higher --limit may confirm more files.\n"

pub fn text(recovery: Recovery) -> Text {
  // When the search limit is reached, the report says so.
  claim if not recovery.findings.evidence.proposal.over_limit.is_empty() {
    result.ends_with(limit_notice)
  }

  findings = recovery.findings
  confirmed = findings.confirmed_count()
  lines = file_lines(recovery) + leftover_lines(recovery)
  summary = "Confirmed {confirmed.with_commas()} of {findings.verdicts.size.with_noun("file")}.\n"
  lines + summary + if findings.has_reached_limit() { limit_notice } else { "" }
}

fn file_lines(recovery: Recovery) -> Text {
  findings = recovery.findings
  paths = findings.evidence.manifest.paths
  gaps = missing_files_by_block(findings)
  used = used_contents(findings)

  var lines = ""
  for file, verdict in findings.verdicts {
    (status, detail) = match verdict {
      :confirmed => {
        content = findings.confirmed_content(file)
        ("confirmed", content.map(each => source(recovery, each)) else "(empty)")
      }
      :missing => ("missing", "no loose file fits")
      :ambiguous => ("unproven", "different loose files have the same checksums")
      :over_limit(block, tries) => {
        ("unproven", "over the search limit: block {block} needs at least {tries} tries")
      }
      :mismatch(block) => if gaps.get(block) is some(gap) {
        ("unproven", "block {block} needs the missing {names.escape(paths[gap])}")
      } else {
        ("unproven", "block {block} doesn't check out")
      }
    }

    lines.add("{status}\t{names.escape(paths[file])}\t{detail}")
    if findings.evidence.proposal.choices[file] is some(choice)
        and not choice.has_rivals
        and not used.has(choice.content) {
      lines.add("\tclosest: {source(recovery, choice.content)}, {score(findings.evidence, file)}")
    }

    lines.add("\n")
  }

  lines
}

fn source(recovery: Recovery, content: Size) -> Text {
  names.escape(recovery.loose.name(recovery.pool.contents[content].copies[0]))
}

fn score(evidence: Evidence, file: Size) -> Text {
  blocks = evidence.manifest.layout.blocks_of(file)
  var good = 0
  for block in blocks.start..blocks.end { good += Int(evidence.checks_out(block)) }
  "with {good.with_commas()} of {blocks.size().with_noun("block")} good"
}

fn missing_files_by_block(findings: Findings) -> Map<Size, Size> {
  var gaps = Map<Size, Size>()
  for file, verdict in findings.verdicts {
    if verdict is not :missing { continue }
    blocks = findings.evidence.manifest.layout.blocks_of(file)
    for block in [blocks.start, blocks.end - 1] { gaps[block] = file }
  }

  gaps
}

fn used_contents(findings: Findings) -> Set<Size> {
  var used = Set<Size>()
  for file in 0..findings.verdicts.size {
    if findings.confirmed_content(file) is some(content) { used.add(content) }
  }

  used
}

// Lists the loose files whose bytes are in no confirmed file, and then what couldn't be read.
fn leftover_lines(recovery: Recovery) -> Text {
  loose = recovery.loose
  var is_used = List.filled(loose.files.size, false)
  for content in used_contents(recovery.findings) {
    for number in recovery.pool.contents[content].copies { is_used[number] = true }
  }

  has_empty_file = recovery.findings.evidence.manifest.layout.has_empty_file()
  skipped = Set.of(loose.skipped.map(e => e.path))
  var lines = ""
  for number, file in loose.files {
    if is_used[number] or (file.found.size == 0 and has_empty_file) { continue }
    name = loose.name(number)
    if not skipped.has(name) { lines.add("unused\t{names.escape(name)}\n") }
  }

  for e in loose.skipped { lines.add("skipped\t{names.escape(e.path)}\t{e.reason}\n") }
  lines
}
