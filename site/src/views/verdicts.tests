import test_tabs { BrowserTab, css }
import ../archive/archive { invent_voyages }
import ../report/findings { Observation, verdict_label }
import ../report/report { report }
import ../rules/fixtures { judge }
import ../rules/story { Story, Traveler }
import ./page_helpers { expect_caution, open_story, saved_lines, section }

with test_tabs

fn lakhia() -> Story {
  var story = Story { ancestor: Traveler { name: "Lakhia", sex: :female, age: "19" } }
  _ = story.add(:brother, Traveler { name: "Ramdin", age: "25" })
  story
}

test "a brother who has another father is shown to conflict, on the page and in the notes" {
  tab = open_story(lakhia())
  expect tab.texts(css("[aria-label=Ancestor] tr:has(.is-conflicts) .on-paper")) == ["Sookhia"]
  tab.click(css(".letter", text: "C"))
  expect tab.texts(css(".entry-number")) == ["Entry X2613", "Entry X2635"]
  note = "Their fathers are written “Ramdin” and “Jagan”."
  expect tab.texts(css("[aria-label=Brother] .observations li")) == [
    "Family line Conflicts {note}",
    "Shared district Conflicts Their districts are written “Azumgurh” and “Putna”.",
  ]
  expect section(saved_lines(tab), "Candidate C: the Paper Crown", "Brother: entry X2635")
    .has("  Family line: {note} Conflicts.")
}

fn sakhu() -> Story {
  var story = Story {
    ancestor: Traveler { name: "Sakhu", sex: :female, age: "6" },
    arrival: "1850s",
  }

  _ = story.add(:father, Traveler { age: "30" })
  _ = story.add(:mother, Traveler { name: "Tany", father: "Tukaram", age: "28" })
  story
}

test "a mother's clues with the father are shown under her, and are in the tally" {
  tab = open_story(sakhu())
  expect tab.texts(css("[aria-label=Mother] .observations li")) == [
    "Age gap Agrees Aged 30 when the ancestor was 6. A parent is taken to be 14 or more years older.",
    "Place in line Agrees Written 3 lines apart.",
    "Shared district Conflicts Their districts are written “Tannah” and “Malwan”.",
    "Clerk’s remark, with the father Conflicts The clerk wrote “Wife of X1303”.",
  ]
  expect tab.texts(css("[aria-selected=true] .tally .verdict"))
    == ["16 agreements", "1 close", "2 conflicts"]
  expect_caution(tab, "A and other groups that have the same ancestor fit about equally well.")
}

// The boy on the Paper Peacock is taken for his own father's father, and the voyage is wrong too.
fn upside_down() -> Story {
  var story = Story {
    ancestor: Traveler { name: "Ramasamy", father: "Cooppen", age: "35", district: "Tanjavoor" },
    arrival: "1890",
    port: :bombay,
  }

  _ = story.add(:father, Traveler { name: "Mooroogen", father: "Ramsamy", age: "8" })
  story
}

// The son is described as a grown man who's no kin to the husband.
fn stepfamily() -> Story {
  var story = Story { ancestor: Traveler { name: "Bhagi", age: "25" }, arrival: "1856" }
  _ = story.add(:husband, Traveler { name: "Pundoo" })
  _ = story.add(:son, Traveler {
    name: "Toucaram",
    father: "Bicou",
    age: "35",
    district: "Malvan",
    ruled_out: [1335],
  })

  story
}

// Only their numbers make a group of these.
fn strangers() -> Story {
  var story = Story { ancestor: Traveler { name: "Lakhia", age: "40", number: "X1307" } }
  _ = story.add(:father, Traveler { number: "X1303" })
  _ = story.add(:mother, Traveler { name: "Janki", number: "X1306" })
  story
}

fn expect_observations(tab: BrowserTab, place: Str, saved: [Text], observations: [Observation]) {
  expect tab.texts(css("{place} > .observations li"))
    == observations.map(it => "{it.label} {verdict_label(it.verdict)} {it.note}")
  for it in observations {
    expect saved.has("  {it.label}: {it.note} {verdict_label(it.verdict)}.")
  }
}

// The report is proved to have the verdict on every clue.
test "every verdict in the report reaches the page and the notes, whichever clue conflicts" {
  set_time_limit(120s)
  var conflicting = Set<Text>()
  for story in [lakhia(), upside_down(), sakhu(), stepfamily(), strangers()] {
    tab = open_story(story)
    lines = saved_lines(tab)
    for candidate in report(invent_voyages(), story, judge()).candidates {
      tab.click(css(".letter", text: candidate.letter))
      title = candidate.title()
      expect_observations(tab, ".candidate", section(lines, title, title), candidate.observations)
      for member in candidate.members {
        entry = member.entry else continue
        place = ".member[aria-label='{member.role}']"
        below = section(lines, title, "{member.role}: entry X{entry.number}")
        saved = below[if member.is_numbered { 1 } else { 0 }..]
        verdicts = member.findings.map(it => Text(verdict_label(it.verdict)))
        expect tab.texts(css("{place} .finding .verdict")) == verdicts
        for row, verdict in verdicts { expect saved[row].ends_with(". {verdict}.") }
        expect_observations(tab, place, saved, member.ties)
        for it in candidate.observations + member.ties {
          if it.verdict == :conflicts { conflicting.add(it.label) }
        }
      }
    }
  }

  expect conflicting.keys().sorted() == [
    "Age gap",
    "Age gap, with the husband",
    "Arrival",
    "Clerk’s remark",
    "Clerk’s remark, with the father",
    "Family line",
    "Family line, with the husband",
    "Port",
    "Shared district",
  ]
}
