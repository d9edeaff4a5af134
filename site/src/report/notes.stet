// The candidates as plain text, to keep or to send to a relative. The cautions travel with them.
import ../rules/register { number_text }
import ./findings { Finding, Observation, verdict_label }
import ./outlook { absences, caution, invented, outlook, tells_whom_a_lacks }
import ./report { Candidate, Member, Report }

pub fn notes(report: Report) -> Text {
  // Nothing is done to the lines on their way into the file.
  claim result == note_lines(report).flat_map(line => "{line}\n".bytes)

  var text = ""
  for line in note_lines(report) { text.add("{line}\n") }
  text
}

pub fn note_lines(report: Report) -> List<Text> {
  claim result.size >= 3 and result[1] == invented and result[2] == outlook(report)
  claim tells_whom_a_lacks(result.get(3) else "", report)
  claim every candidate in report.candidates {
    any at in 0..result.size { has_candidate(result, at, candidate) }
  }

  var lines: List<Text> = ["Searching for an Arrival", invented, outlook(report)]
  if absences(report) is some(sentence) { lines.push(sentence) }
  for done, candidate in report.candidates {
    invariant lines.size >= 3 and lines[1] == invented and lines[2] == outlook(report)
    invariant every earlier in report.candidates[..done] {
      any at in 0..lines.size { has_candidate(lines, at, earlier) }
    }

    lines.append(candidate_lines(candidate))
  }

  lines
}

// Whether the candidate begins at that line, with its caution, and has each of its travelers below.
pub spec fn has_candidate(lines: [Text], at: Int, candidate: Candidate) -> Bool {
  0 <= at
    and at + 2 < lines.size
    and lines[at] == candidate.title()
    and lines[at + 2] == caution
    and every member in candidate.members {
      any below in at..lines.size { has_member(lines, below, member) }
    }
}

// Whether that line names the traveler's entry, and those below it quote each of its fields.
pub spec fn has_member(lines: [Text], at: Int, member: Member) -> Bool {
  if not 0 <= at < lines.size - member.findings.size { return false }
  entry = member.entry else return lines[at] == "{member.role}: no entry found on this voyage"
  lines[at] == "{member.role}: entry X{entry.number}"
    and every place, finding in member.findings { quotes(lines[at + 1 + place], finding) }
}

pub spec fn quotes(line: Str, finding: Finding) -> Bool {
  if finding.written == "" {
    "  {finding.field.label}: blank".is_prefix_of(line)
  } else {
    "  {finding.field.label}: written “{finding.written}”".is_prefix_of(line)
  }
}

fn candidate_lines(candidate: Candidate) -> List<Text> {
  claim has_candidate(result, 1, candidate)

  var lines: List<Text> = ["", candidate.title(), candidate.voyage_text(), caution]
  lines.append(candidate.observations.map(observation_line))
  for done, member in candidate.members {
    invariant every earlier in candidate.members[..done] {
      any at in 1..lines.size { has_member(lines, at, earlier) }
    }

    lines.append(member_lines(member))
  }

  lines
}

fn member_lines(member: Member) -> List<Text> {
  claim has_member(result, 1, member)

  entry = member.entry else return ["", "{member.role}: no entry found on this voyage"]
  var lines: List<Text> = ["", "{member.role}: entry {number_text(entry.number)}"]
  lines.append(member.findings.map(finding_line))
  if entry.remark is some(remark) { lines.push("  Remark: written “{remark.text()}”.") }
  lines.append(member.ties.map(observation_line))
  if member.rivals_text() is some(text) { lines.push("  {text}") }
  lines
}

fn finding_line(finding: Finding) -> Text {
  claim quotes(result, finding)

  written: Text = if finding.written == "" { "blank" } else { "written “{finding.written}”" }
  remembered: Text = if finding.remembered == "" {
    ""
  } else {
    ", remembered “{finding.remembered}”"
  }

  "  {finding.field.label}: {written}{remembered}. {verdict_label(finding.verdict)}."
}

fn observation_line(observation: Observation) -> Text {
  "  {observation.label}: {observation.note} {verdict_label(observation.verdict)}."
}
