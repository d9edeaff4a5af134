// The short lines that sum up a candidate or a traveler, on the page and in the notes.
part of report

const rivals_listed = 5

pub fn Candidate.title(self) -> Text { "Candidate {@letter}: the {@voyage.ship}" }

pub fn Candidate.voyage_text(self) -> Text {
  "{@voyage.port.label} to Port Louis, arrived {@voyage.day} {@voyage.year}"
}

// As in "9 agreements", "1 close" and "2 conflicts". A verdict that no clue has is left out.
pub fn Candidate.tally(self) -> List<(Verdict, Text)> {
  var parts = List<(Verdict, Text)>()
  (agreements, near, conflicts) = (@count(:agrees), @count(:close), @count(:conflicts))
  if agreements > 0 {
    parts.push((:agrees, agreements.with_noun("agreement", "agreements")))
  }

  if near > 0 { parts.push((:close, "{near} close")) }
  if conflicts > 0 {
    parts.push((:conflicts, conflicts.with_noun("conflict", "conflicts")))
  }

  parts
}

pub fn Candidate.count(self, verdict: Verdict) -> Int {
  @observations.count(it => it.verdict == verdict) + @members.sum(member => {
    member.findings.count(it => it.verdict == verdict)
      + member.ties.count(it => it.verdict == verdict)
  })
}

pub fn Member.rivals_text(self) -> Text? {
  if @rivals.is_empty() { return none }
  listed = @rivals.first_items(rivals_listed).map(number_text).join(", ")
  more = if @rivals.size > rivals_listed { " and {@rivals.size - rivals_listed} more" } else { "" }
  "Fitting about as well on this voyage: {listed}{more}."
}
