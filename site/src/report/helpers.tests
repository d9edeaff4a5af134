// For tests that make a search, and read its report.
import ../archive/archive { invent_voyages }
import ../rules/fixtures { judge, test_ship }
import ../rules/names { Name }
import ../rules/register { Entry, Relation, number_text }
import ../rules/spellings { Spellings }
import ../rules/story { Story, Traveler }
import ./notes { notes }
import ./report { Candidate, Report, report }

pub const by_number = "A has the number that you gave, but it could still be another family."

// The report on the story, once the relatives are added to it.
pub fn report_on(take story: Story, relatives: List<(Relation, Traveler)> = []) -> Report {
  for (relation, traveler) in relatives { _ = story.add(relation, traveler) }
  report(invent_voyages(), story, judge())
}

// The notes, without any lines on what the person changed.
pub fn plain_notes(result: Report) -> Text { notes(result, Story {}, Spellings.usual()) }

// A candidate's ship, its points and its entries.
pub fn outline(candidate: Candidate) -> Text {
  numbers =
    candidate.members.map(member => member.entry.map(it => number_text(it.number)) else "nobody")
  "{candidate.voyage.ship} {candidate.points}: {numbers.join(", ")}"
}

// Searches one ship of men, who are given as a name and a father's name, for Kalu and a brother.
pub fn search_for_kalu(men: List<(Str, Str)>) -> Report {
  entries = List.filled_by(men.size, line => {
    Entry {
      number: 10 * line,
      name: Name.read(men[line].0),
      father: Name.read(men[line].1),
      sex: :male,
    }
  })

  var story = Story { ancestor: Traveler { name: "Kalu" } }
  _ = story.add(:brother, Traveler { name: "Hari" })
  report([test_ship(entries)], story, judge())
}
