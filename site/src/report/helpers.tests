// For tests that search the invented registers, and read the report.
import ../archive/archive { invent_voyages }
import ../rules/fixtures { judge }
import ../rules/register { Relation, number_text }
import ../rules/spellings { Spellings }
import ../rules/story { Story, Traveler }
import ./notes { notes }
import ./report { Candidate, Report, report }

pub const by_number = "A has the number that you gave, but it could still be another family."

// The report on the story, once the relatives are added to it.
pub fn report_on(take story: Story, relatives: List<(Relation, Traveler)> = []) -> Report {
  for (relation, traveler) in relatives { _ = story.add(relation, traveler) }
  report(invent_voyages(), story, judge())
}

// The notes, without any lines on what the person changed.
pub fn plain_notes(result: Report) -> Text { notes(result, Story {}, Spellings.usual()) }

// A candidate's ship, its points and its entries.
pub fn outline(candidate: Candidate) -> Text {
  numbers =
    candidate.members.map(member => member.entry.map(it => number_text(it.number)) else "nobody")
  "{candidate.voyage.ship} {candidate.points}: {numbers.join(", ")}"
}
