// The page's state: a story, and what it finds.
import storage
import ./allowances
import ./archive/archive { invent_voyages }
import ./archive/samples { sample_story }
import ./report/report { report }
import ./rules/register { Port, Relation, Sex }
import ./rules/story { Relative, Story, Typed, Who }

pub live voyages = invent_voyages()

live saved_story = storage.slot("arrival.story", sample_story(:sister))

pub live story = @saved_story.value
pub live found = report(@voyages, @story, allowances.judge)

// The open candidate is known by its number, so it stays open as a change of story moves it.
var opened_number: Int? = none

pub live opened =
  @found.candidates.first_where(it => it.number == @opened_number) else @found.candidates.first()

pub fn open_candidate(number: Int) { @opened_number = number }

pub fn replace_story(story: Story) {
  @saved_story.set(story)
  @opened_number = none
}

pub fn set_text(who: Who, field: Typed, text: Str) {
  @saved_story.change(story => if edit story.traveler(who) is some(traveler) {
    traveler.set(field, text)
  })
}

pub fn set_sex(who: Who, sex: Sex?) {
  @saved_story.change(story => if edit story.traveler(who) is some(traveler) { traveler.sex = sex })
}

pub fn set_arrival(text: Str) { @saved_story.change(story => story.arrival = text) }

pub fn set_port(port: Port?) { @saved_story.change(story => story.port = port) }

// A companion assumes nothing, so it's the safe start until a relation is chosen.
pub fn add_relative() -> Int? { @saved_story.change(story => story.add(:companion)) }

pub fn set_relation(id: Int, relation: Relation) {
  @saved_story.change(story => story.set_relation(id, relation))
}

pub fn remove_relative(shown: Relative) -> Bool {
  @saved_story.change(story => story.remove(shown))
}

// The open candidate stays open if it can, to show who takes the entry's place.
pub fn rule_out(who: Who, number: Int) {
  @opened_number = @opened?.number
  @saved_story.change(story => if edit story.traveler(who) is some(traveler) {
    traveler.ruled_out.push_unique(number)
  })
}

pub fn put_back(who: Who, number: Int) {
  @saved_story.change(story => if edit story.traveler(who) is some(traveler) {
    traveler.ruled_out.retain(other => other != number)
  })
}
