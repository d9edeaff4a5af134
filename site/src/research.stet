// The page's state: a story, the allowances for comparing it, and what they find.
import ./archive/archive { invent_voyages }
import ./archive/samples { sample_story }
import ./report/report { report }
import ./rules/evidence { Judge }
import ./rules/likeness { Matcher }
import ./rules/spellings { Spellings }

pub live voyages = invent_voyages()

pub live story = sample_story(:sister)
pub live judge = Judge { matcher: Matcher(Spellings.usual()), leeway: 3 }
pub live found = report(@voyages, @story, @judge)

// The open candidate is known by its number, so it stays open as a change of story moves it.
var opened_number: Int? = none

pub live opened =
  @found.candidates.first_where(it => it.number == @opened_number) else @found.candidates.first()

pub fn open_candidate(number: Int) { @opened_number = number }
