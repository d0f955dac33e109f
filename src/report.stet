// The report: a line of tab-separated fields for each chosen file, and then a summary.
part proofs/report

import ./combination { too_many_to_count }
import ./folders
import ./names
import ./recovery { Recovery }
import ./selection { Selection }
import ./verdict { Evidence, Findings, Verdict }

pub fn text(recovery: Recovery, chosen: Selection) -> Text {
  spec verdicts = recovery.findings.verdicts
  spec paths = recovery.findings.evidence.manifest.paths
  spec over_limit = recovery.findings.evidence.proposal.over_limit

  proved require chosen.files_in_job == paths.size

  // Line n is about chosen file n, and calls it confirmed if it is.
  claim every number, file in chosen.files {
    result.parts('\n').get(number) is some(line)
      and line.starts_with(status_of(verdicts[file]) + "\t" + names.escape(paths[file]) + "\t")
  }

  // No other line says that anything is confirmed, however the files are named.
  claim every number, line in result.parts('\n') {
    if line.starts_with("confirmed") {
      chosen.files.get(number) is some(file) and verdicts[file] is :confirmed
    }
  }

  // No other file has a line, and with --only, nor has any unused loose file.
  claim every number, line in result.parts('\n') {
    if line.starts_with("missing") or line.starts_with("unproven") { number < chosen.files.size }
  }

  claim every line in result.parts('\n') {
    if line.starts_with("unused") { not chosen.is_given }
  }

  // One line gives the count, and it's right.
  claim result.parts('\n').has(summary_of(verdicts, chosen.files))
  claim every line in result.parts('\n') {
    if line.starts_with("Confirmed") { line == summary_of(verdicts, chosen.files) }
  }

  // When the search limit is reached, the report ends by saying so, and at no other time. That's
  // so whichever files are chosen.
  claim if not over_limit.is_empty() {
    any line in result.parts('\n') {
      is_notice(line, over_limit) and result.ends_with(line + "\n")
    }
  }

  claim every line in result.parts('\n') {
    if line.starts_with("The search limit") { is_notice(line, over_limit) }
  }

  findings = recovery.findings
  unused = if chosen.is_given { List<Text>() } else { unused_lines(recovery) }
  var lines = file_lines(recovery, chosen) + unused + skipped_lines(recovery) + hint_lines(recovery)
  prove every line in lines { not line.starts_with("The search limit") }
  confirmed = findings.count_confirmed_among(chosen.files)
  lines.push("Confirmed {confirmed.with_commas()} of {chosen.files.size.with_noun("file")}.")
  if findings.has_reached_limit() {
    lines.push(limit_notice(findings.evidence.proposal.over_limit))
  }

  joined(lines)
}

// The cheapest block is the one to try, since its match can make the others cheaper.
fn limit_notice(over_limit: Map<Size, Int>) -> Text {
  proved require not over_limit.is_empty()
  claim is_notice(result, over_limit)

  (tries, block) = over_limit.map((block, tries) => (tries, block)).min() else panic("it has one")
  advice = if tries == too_many_to_count {
    "No --limit is high enough."
  } else {
    "Try --limit {tries}, which block {block} needs."
  }

  "The search limit was reached. {advice}"
}

spec fn status_of(verdict: Verdict) -> [u8] {
  match verdict {
    :confirmed => "confirmed"
    :missing => "missing"
    :ambiguous | :contested(_) | :over_limit(_, _) | :mismatch(_) => "unproven"
  }
}

spec fn summary_of(verdicts: [Verdict], files: [Size]) -> [u8] {
  confirmed = files.count(file => verdicts.get(file) is some(:confirmed))
  "Confirmed "
    + decimal_with_commas(confirmed)
    + " of "
    + decimal_with_commas(files.size)
    + if files.size == 1 { " file." } else { " files." }
}

// The notice names a block that's over the limit, and its tries. No such block needs fewer, and no
// lower one needs as few. It only gives up if none of them can be counted.
spec fn is_notice(line: [u8], over_limit: Map<Size, Int>) -> Bool {
  any block, tries in over_limit {
    (every other, needed in over_limit { tries < needed or (tries == needed and block <= other) })
      and line == "The search limit was reached. " + advice_of(block, tries)
  }
}

spec fn advice_of(block: Int, tries: Int) -> [u8] {
  if tries == too_many_to_count { return "No --limit is high enough." }
  "Try --limit " + signed_decimal(tries) + ", which block " + signed_decimal(block) + " needs."
}

fn joined(lines: [Text]) -> Text {
  proved require every line in lines { not line.has('\n') }
  claim result.parts('\n') == lines.map(line => line.bytes) + [[]]
  claim if lines.last() is some(last) { result.ends_with(last + "\n") }

  var text = ""
  for line in lines {
    proof add_line(text, line)
    text.add("{line}\n")
  }

  text
}

// Every field is escaped here, so nothing else in this module has to think about names.
fn line_of(status: Str, name: Str, details: [Text]) -> Text {
  claim if not status.has('\n') { not result.has('\n') }
  claim result.starts_with(
    status + "\t" + names.escape(name) + if details.is_empty() { "" } else { "\t" }
  )

  var line = "{status}\t{names.escape(name)}"
  for detail in details { line.add("\t{names.escape(detail)}") }
  line
}

fn file_lines(recovery: Recovery, chosen: Selection) -> List<Text> {
  spec verdicts = recovery.findings.verdicts
  spec paths = recovery.findings.evidence.manifest.paths
  proved require chosen.files_in_job == paths.size
  claim result.size == chosen.files.size
  claim every number, file in chosen.files {
    not result[number].has('\n')
      and result[number].starts_with(
        status_of(verdicts[file]) + "\t" + names.escape(paths[file]) + "\t"
      )
  }

  findings = recovery.findings
  gaps = missing_files_by_block(findings)
  used = used_contents(findings)

  var lines = List<Text>()
  for file in chosen.files {
    (status, detail) = match findings.verdicts[file] {
      :confirmed => {
        content = findings.confirmed_content(file)
        ("confirmed", content.map(each => source(recovery, each)) else "(empty)")
      }
      :missing => ("missing", "no loose file fits")
      :ambiguous => ("unproven", "different loose files have the same checksums")
      :contested(block) => ("unproven", "several combinations of loose files fit block {block}")
      :over_limit(block, tries) => {
        ("unproven", "over the search limit: block {block} needs at least {tries} tries")
      }
      :mismatch(block) => if gaps.get(block) is some(gap) {
        ("unproven", "block {block} needs the missing {findings.evidence.manifest.paths[gap]}")
      } else {
        ("unproven", "block {block} doesn't check out")
      }
    }

    var details: List<Text> = [detail]
    if findings.evidence.proposal.picks[file] is some(pick)
        and not pick.has_rivals
        and not used.has(pick.content) {
      details.push("closest: {source(recovery, pick.content)}, {score(findings.evidence, file)}")
    }

    lines.push(line_of(status, findings.evidence.manifest.paths[file], details))
  }

  lines
}

fn source(recovery: Recovery, content: Size) -> Text {
  recovery.loose.name(recovery.pool.contents[content].copies[0])
}

fn score(evidence: Evidence, file: Size) -> Text {
  blocks = evidence.manifest.layout.blocks_of(file)
  var good = 0
  for block in blocks.start..blocks.end { good += Int(evidence.checks_out(block)) }
  "with {good.with_commas()} of {blocks.size().with_noun("block")} good"
}

fn missing_files_by_block(findings: Findings) -> Map<Size, Size> {
  var gaps = Map<Size, Size>()
  for file, verdict in findings.verdicts {
    if verdict is not :missing { continue }
    blocks = findings.evidence.manifest.layout.blocks_of(file)
    for block in [blocks.start, blocks.end - 1] { gaps[block] = file }
  }

  gaps
}

fn used_contents(findings: Findings) -> Set<Size> {
  var used = Set<Size>()
  for file in 0..findings.verdicts.size {
    if findings.confirmed_content(file) is some(content) { used.add(content) }
  }

  used
}

// Lists the loose files whose bytes are in no confirmed file.
fn unused_lines(recovery: Recovery) -> List<Text> {
  claim every line in result { not line.has('\n') and line.starts_with("unused\t") }

  loose = recovery.loose
  var is_used = List.filled(loose.files.size, false)
  for content in used_contents(recovery.findings) {
    for number in recovery.pool.contents[content].copies { is_used[number] = true }
  }

  has_empty_file = recovery.findings.evidence.manifest.layout.has_empty_file()
  skipped = Set.of(loose.skipped.map(e => e.path))
  var lines = List<Text>()
  for number, file in loose.files {
    if is_used[number] or (file.found.size == 0 and has_empty_file) { continue }
    name = loose.name(number)
    if not skipped.has(name) { lines.push(line_of("unused", name, [])) }
  }

  lines
}

fn skipped_lines(recovery: Recovery) -> List<Text> {
  claim every line in result { not line.has('\n') and line.starts_with("skipped\t") }

  recovery.loose.skipped.map(e => line_of("skipped", e.path, [folders.reason_for(e)]))
}

fn hint_lines(recovery: Recovery) -> List<Text> {
  claim every line in result { not line.has('\n') and line.starts_with("hint\t") }

  misfits = recovery.findings.evidence.proposal.misfits.keys().sorted()
  recovery.hints.left_out.map(number => line_of("hint", "line {number}", ["no loose file there"]))
    + misfits.map(block => line_of("hint", "block {block}", ["doesn't fit"]))
}
