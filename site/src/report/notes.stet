// The candidates as plain text, to keep or to send to a relative. The cautions travel with them.
import ../rules/evidence { Verdict }
import ../rules/register { number_text }
import ../rules/spellings { Spellings }
import ../rules/story { Story }
import ./changes { change_lines, tells_of_changes }
import ./findings { Finding, Observation, verdict_label }
import ./outlook { absences, caution, chosen_by_number, invented, outlook, tells_whom_a_lacks }
import ./report { Candidate, Member, Report }

pub fn notes(report: Report, story: Story, spellings: Spellings) -> Text {
  // Nothing is done to the lines on their way into the file.
  claim result == note_lines(report, story, spellings).flat_map(line => "{line}\n".bytes)

  var text = ""
  for line in note_lines(report, story, spellings) { text.add("{line}\n") }
  text
}

pub fn note_lines(report: Report, story: Story, spellings: Spellings) -> List<Text> {
  claim result.size >= 3 and result[1] == invented and result[2] == outlook(report)
  claim tells_whom_a_lacks(result.get(3) else "", report)
  claim tells_of_changes(result, story, spellings)
  claim every candidate in report.candidates {
    any at in 0..result.size { has_candidate(result, at, candidate) }
  }

  var lines: List<Text> = ["Searching for an Arrival", invented, outlook(report)]
  if absences(report) is some(sentence) { lines.push(sentence) }
  lines.append(change_lines(story, spellings))
  for done, candidate in report.candidates {
    invariant lines.size >= 3 and lines[1] == invented and lines[2] == outlook(report)
    invariant every earlier in report.candidates[..done] {
      any at in 0..lines.size { has_candidate(lines, at, earlier) }
    }

    lines.append(candidate_lines(candidate))
  }

  lines
}

// Whether the candidate begins at that line, with its caution and the clues of its voyage, and has
// each of its travelers below.
pub spec fn has_candidate(lines: [Text], at: Int, candidate: Candidate) -> Bool {
  0 <= at
    and at + 2 < lines.size
    and lines[at] == candidate.title()
    and lines[at + 2] == caution
    and has_observations(lines, at + 3, candidate.observations)
    and every member in candidate.members {
      any below in at..lines.size { has_member(lines, below, member) }
    }
}

// Whether that line names the traveler's entry, and those below it say if its number was given, and
// have each of its fields and each of its ties, with their verdicts.
pub spec fn has_member(lines: [Text], at: Int, member: Member) -> Bool {
  first = at + if member.entry is not none and member.is_numbered { 2 } else { 1 }
  if at < 0 or first > lines.size - member.findings.size { return false }
  entry = member.entry else return lines[at] == "{member.role}: no entry found on this voyage"
  remark_lines = if entry.remark is none { 0 } else { 1 }
  lines[at] == "{member.role}: entry X{entry.number}"
    and (not member.is_numbered or lines[at + 1] == "  {chosen_by_number}")
    and has_observations(lines, first + member.findings.size + remark_lines, member.ties)
    and every place, finding in member.findings {
      quotes(lines[first + place], finding) and has_verdict(lines[first + place], finding.verdict)
    }
}

// Whether each has a line from there on, with its reason and its verdict.
pub spec fn has_observations(lines: [Text], at: Int, observations: [Observation]) -> Bool {
  0 <= at <= lines.size - observations.size
    and every place, observation in observations { states(lines[at + place], observation) }
}

pub spec fn states(line: Str, observation: Observation) -> Bool {
  "  {observation.label}: {observation.note}".is_prefix_of(line)
    and has_verdict(line, observation.verdict)
}

// The words are written out, so that a slip in `verdict_label` can't hide a conflict.
pub spec fn has_verdict(line: Str, verdict: Verdict) -> Bool {
  match verdict {
    :agrees => line.ends_with(" Agrees.")
    :close => line.ends_with(" Close.")
    :conflicts => line.ends_with(" Conflicts.")
    :unknown => line.ends_with(" Not counted.")
  }
}

pub spec fn quotes(line: Str, finding: Finding) -> Bool {
  if finding.written == "" {
    "  {finding.field.label}: blank".is_prefix_of(line)
  } else {
    "  {finding.field.label}: written “{finding.written}”".is_prefix_of(line)
  }
}

fn candidate_lines(candidate: Candidate) -> List<Text> {
  claim has_candidate(result, 1, candidate)

  var lines: List<Text> = ["", candidate.title(), candidate.voyage_text(), caution]
  lines.append(candidate.observations.map(observation_line))
  for done, member in candidate.members {
    invariant every earlier in candidate.members[..done] {
      any at in 1..lines.size { has_member(lines, at, earlier) }
    }

    lines.append(member_lines(member))
  }

  lines
}

fn member_lines(member: Member) -> List<Text> {
  claim has_member(result, 1, member)

  var lines: List<Text> = [""]
  if member.entry is some(entry) {
    lines.push("{member.role}: entry {number_text(entry.number)}")
    if member.is_numbered { lines.push("  {chosen_by_number}") }
    lines.append(member.findings.map(finding_line))
    if entry.remark is some(remark) { lines.push("  Remark: written “{remark.text()}”.") }
    lines.append(member.ties.map(observation_line))
  } else {
    lines.push("{member.role}: no entry found on this voyage")
  }

  if member.rivals_text() is some(text) { lines.push("  {text}") }
  lines
}

fn finding_line(finding: Finding) -> Text {
  claim quotes(result, finding) and has_verdict(result, finding.verdict)

  written: Text = if finding.written == "" { "blank" } else { "written “{finding.written}”" }
  remembered: Text = if finding.remembered == "" {
    ""
  } else {
    ", remembered “{finding.remembered}”"
  }

  "  {finding.field.label}: {written}{remembered}. {verdict_label(finding.verdict)}."
}

fn observation_line(observation: Observation) -> Text {
  claim states(result, observation)

  "  {observation.label}: {observation.note} {verdict_label(observation.verdict)}."
}
