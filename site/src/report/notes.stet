// The candidates as plain text, to keep or to send to a relative. The cautions travel with them.
import ../rules/register { number_text }
import ./findings { Finding, Observation, verdict_label }
import ./outlook { caution, invented, outlook }
import ./report { Candidate, Member, Report }

pub fn notes(report: Report) -> Text {
  var lines: List<Text> = ["Searching for an Arrival", invented, outlook(report)]
  for candidate in report.candidates { lines.append(candidate_lines(candidate)) }
  lines.join("\n") + "\n"
}

fn candidate_lines(candidate: Candidate) -> List<Text> {
  var lines: List<Text> = ["", candidate.title(), candidate.voyage_text(), caution]
  lines.append(candidate.observations.map(observation_line))
  for member in candidate.members { lines.append(member_lines(member)) }
  lines
}

fn member_lines(member: Member) -> List<Text> {
  entry = member.entry else return ["", "{member.role}: no entry found on this voyage"]
  var lines: List<Text> = ["", "{member.role}: entry {number_text(entry.number)}"]
  lines.append(member.findings.map(finding_line))
  if entry.remark is some(remark) { lines.push("  Remark: written “{remark.text()}”.") }
  lines.append(member.ties.map(observation_line))
  if member.rivals_text() is some(text) { lines.push("  {text}") }
  lines
}

fn finding_line(finding: Finding) -> Text {
  written: Text = if finding.written == "" { "blank" } else { "written “{finding.written}”" }
  remembered: Text = if finding.remembered == "" {
    ""
  } else {
    ", remembered “{finding.remembered}”"
  }

  "  {finding.field.label}: {written}{remembered}. {verdict_label(finding.verdict)}."
}

fn observation_line(observation: Observation) -> Text {
  "  {observation.label}: {observation.note} {verdict_label(observation.verdict)}."
}
