import json
import test_tabs { BrowserTab, css, open_tab }
import ../archive/archive { invent_voyages }
import ../report/findings { Observation, verdict_label }
import ../report/helpers { by_number }
import ../report/report { report }
import ../report/wording { allowed_words, unapproved }
import ../rules/fixtures { judge }
import ../rules/register { Relation }
import ../rules/story { Story, Traveler }

with test_tabs

test "the saved notes have each candidate's entries, and each carries the caution" {
  tab = open_tab("/")
  tab.click("Save notes")
  [file] = tab.downloads() else panic("there should be one download")
  text = file.body.utf8_lossy()
  expect text.lines().count(line => line.starts_with("This is a possibility, not a proof.")) == 4
  expect text.lines()[1] == "Every ship, name and number in these registers is invented."
  expect text.contains("""
    Brother: entry X2535
      Name: written “Ramdeen”, remembered “Ramdin”. Agrees.
      Father’s name: written “Budhoo”. Not counted.
      Sex: written “M”, remembered “Male”. Agrees.
      Age: written “25”, remembered “Aged 14–18”. Conflicts.
      District: blank. Not counted.
      Remark: written “Brother of X2534”.
      Family line: Their fathers are written “Boodhoo” and “Budhoo”. Agrees.
    """)
}

test "even a story that agrees in everything isn't called a proven match" {
  tab = open_tab("/")
  tab.type("Ancestor: Father’s name", "Boodhoo")
  tab.type("Brother: Father’s name", "Budhoo")
  tab.type("Brother: Age then, or birth year", "25")
  expect tab.texts(css("[aria-selected=true] .tally .verdict")) == ["14 agreements"]
  expect tab.is_visible("A fits better than the others, but it could still be another family.")
  expect tab.count(css(".caution")) == 1
  for word in ["proven", "confirmed", "certain", "match", "%"] {
    expect not tab.screen().lower_ascii().contains(word)
  }

  // Approved words could still be made into a bold sentence, so nothing else may be said here.
  expect tab.texts(
    css(
      ".outlook > *, .candidate > :not(.member, .observations), .member > :not(:has(table), .observations)"
    )
  )
    == [
      "A fits better than the others, but it could still be another family.",
      "Candidate A: the Paper Heron Calcutta to Port Louis, arrived 14 August 1872 Save notes See in the register",
      "This is a possibility, not a proof. Many people shared these names, and the right family may be missing from the registers.",
      "Ancestor Entry X2534 Rule out",
      "Brother Entry X2535 Brother of X2534 Rule out",
    ]
}

test "each candidate's card has its ship, its year, its entries and its tally" {
  tab = open_tab("/")
  expect tab.texts(css(".ship"))
    == ["Paper Heron 1872", "Paper Lotus 1877", "Paper Monsoon 1868", "Paper Lotus 1877"]
  expect tab.texts(css(".summary-names .written"))
    == ["Sookhia", "Ramdeen", "Soukia", "Ram Dhin", "Sukhiya", "Ramdhun", "Sookhia", "Ram Dhin"]
  expect tab.texts(css(".summary-names small"))
    == ["X2534", "X2535", "X2817", "X2818", "X2212", "X2213", "X2821", "X2818"]

  // In C the year, her age and his name are each a little out.
  tab.click(css(".letter", text: "C"))
  expect tab.texts(css("[aria-selected=true] .tally .verdict")) == ["7 agreements", "3 close"]
  expect tab.is_visible("Calcutta to Port Louis, arrived 28 November 1868")
  expect tab.is_visible("1868 is 2 years outside the remembered range, 1870–1879.")
}

test "what's remembered is shown beside each field, with the reason for its finding" {
  tab = open_tab("/")
  expect tab.texts(css("[aria-label=Brother] td:nth-child(2)"))
    == ["Ramdin", "not known", "Male", "Aged 14–18", "not known"]
  expect tab.is_visible("So born 1846–1847: 7 years outside the range.")
  expect tab.texts(css(".question")) == [
    "Does anyone remember the ancestor’s father’s name? It’s “Boodhoo” in A, and “Gopaul” in B.",
  ]
}

test "the father's name isn't asked for when he's a named traveler" {
  tab = open_tab("/")
  tab.type("Sample story", "A boy with his parents")
  expect tab.count(css(".question")) == 1
    and not tab.has_text(css(".question"), "ancestor’s father’s name")
}

// Opens each candidate and saves the notes, and expects nothing but cautious words in either.
fn expect_caution(tab: BrowserTab, outlook: Str, typed: Str = "") {
  allowed = allowed_words(typed)
  expect tab.texts(css(".outlook [role=status] > :first-child")) == [outlook]
  letters = tab.texts(css(".letter"))
  for letter in letters {
    tab.click(css(".letter", text: letter))
    expect tab.is_visible(caution) and caution.starts_with("This is a possibility, not a proof.")
    expect unapproved(tab.texts(css("section.results")).join(" "), allowed) == []
  }

  tab.click("Save notes")
  saved = (tab.downloads().last() else panic("nothing was saved")).body.utf8_lossy()
  expect saved.lines()[2] == outlook
  expect saved.lines().count(line => line == caution) == letters.size
  expect unapproved(saved, allowed) == []
}

test "whatever the outlook, the page and its notes use only approved words" {
  tab = open_tab("/")
  expect_caution(tab, "A and B fit about equally well.")

  tab.type("Ancestor: Father’s name", "Boodhoo")
  tab.type("Brother: Father’s name", "Budhoo")
  tab.type("Brother: Age then, or birth year", "25")
  expect_caution(tab, "A fits better than the others, but it could still be another family.")

  tab.click("Start blank")
  tab.click("Replace")
  tab.type("Ancestor: Sex", "Female")
  expect_caution(
    tab,
    "325 groups fit about equally well, and these are only 4 of them. Add anything else that’s remembered.",
  )

  tab.type("Ancestor: Sex", "Not known")
  tab.type("Ancestor: Name", "Nursoo")
  expect_caution(tab, "Only A fits, but it could still be another family.")
}

test "the other samples, with parents and a missing brother, use only approved words" {
  tab = open_tab("/")
  tab.type("Sample story", "Three brothers from Bombay")
  outlook = "A fits better than the others, but it could still be another family."
  expect_caution(tab, outlook, typed: "Narsu")

  // Two more women on the boy's ship have his mother's name, but neither is his father's wife.
  tab.type("Sample story", "A boy with his parents")
  expect tab.texts(css(".rivals")) == []
  expect_caution(tab, outlook)
}

test "each card and each table has the spellings of the entry whose number it shows" {
  tab = open_tab("/")
  tab.type(
    "Sample story",
    each("A young woman and her brother", "A boy with his parents", "Three brothers from Bombay"),
  )
  voyages = invent_voyages()
  for letter in ["A", "B", "C", "D"] {
    tab.click(css(".letter", text: letter))
    [title] = tab.texts(css(".candidate h3")) else panic("one candidate is open")
    voyage = voyages.first_where(it => title == "Candidate {letter}: the {it.ship}")
      else panic("no such ship")
    numbers = tab.texts(css("[aria-selected=true] .summary-names small"))
    expect numbers.size >= 1 and Set.of(numbers).size == numbers.size
    expect tab.texts(css(".entry-number")) == numbers.map(number => "Entry {number}")

    entries = numbers.map(
      number => voyage.entries.first_where(it => "X{it.number}" == number)
        else panic("{number} isn't aboard")
    )
    expect tab.texts(css("[aria-selected=true] .summary-names > span:has(small) > span"))
      == entries.map(it => Text(it.name?.written else "blank"))
    expect tab.texts(css(".member .on-paper")) == entries.flat_map(it => [
      Text(it.name?.written else "blank"),
      Text(it.father?.written else "blank"),
      Text(it.sex?.letter else "blank"),
      it.age.map(age => "{age}") else "blank",
      Text(it.district?.written else "blank"),
    ])
  }
}

test "a browser that translates the page is told to leave every clerk's spelling alone" {
  tab = open_tab("/")
  expect tab.texts(css(".member .on-paper [translate=no]"))[..2] == ["Sookhia", "Boodhoo"]
  expect tab.count(css(".written:not([translate=no])")) == 0
  expect tab.texts(css(".question [translate=no]")) == ["“Boodhoo”", "“Gopaul”"]
  expect tab.texts(css(".observations [translate=no]"))
    == ["“Boodhoo”", "“Budhoo”", "“Brother of X2534”"]
}

test "finding nobody isn't presented as a proof either" {
  tab = open_tab("/")
  tab.click("Start blank")
  tab.type("Ancestor: Name", "Wilhelmina")
  expect tab.texts(css(".nothing > *")) == [
    "No group in these registers fits.",
    "That doesn’t make the story wrong. Try clearing the detail that you’re least sure of, allowing more spellings, or putting back an entry that you ruled out.",
  ]
}

test "A isn't singled out when several people on its ship could be the companion" {
  tab = open_tab("/")
  tab.click("Start blank")
  tab.type("Ancestor: Name", "Nursoo")
  tab.type("Ancestor: Father’s name", "Dhondu")
  tab.type("Ancestor: Age then, or birth year", "22")
  tab.click("Add someone who traveled with them")
  expect tab.count(css(".rivals")) == 1
  expect_caution(
    tab,
    "A and other groups that have the same ancestor fit about equally well.",
    typed: "Dhondu",
  )
}

fn saved_lines(tab: BrowserTab) -> List<Text> {
  tab.click("Save notes")
  saved = (tab.downloads().last() else panic("nothing was saved")).body.utf8_lossy()
  saved.lines().map(line => Text(line))
}

// The page and the notes both open with just these sentences, and the notes go on with the
// `changes`.
fn expect_outlook(tab: BrowserTab, sentences: List<Text>, changes: List<Text> = []) {
  expect tab.texts(css(".outlook p:not(.question)")) == sentences
  expect saved_opening(tab) == sentences + changes
}

fn whole_ship_ruled_out(role: Str, first: Int) -> Text {
  "Ruled out as the {role}: {List.filled_by(99, line => "X{first + line}").join(", ")}."
}

test "when A has no brother aboard, that's said after the outlook" {
  better = "A fits better than the others, but it could still be another family."
  tab = open_tab("/")
  expect_outlook(tab, ["A and B fit about equally well."])
  tab.type("Sample story", "Three brothers from Bombay")
  expect_outlook(tab, [better, "A has no entry for the second brother."])

  tab.click("Start blank")
  tab.type("Ancestor: Name", "Nursoo")
  tab.type("Ancestor: Father’s name", "Dhondu")
  tab.type("Ancestor: Age then, or birth year", "22")
  tab.click("Add someone who traveled with them")
  tab.type("Companion: Relation", "brother")
  tab.type("Brother: Name", "Ramdin")
  expect tab.texts(css(".entry-number")) == ["Entry X1913"]
  expect_outlook(tab, [better, "A has no entry for the brother."])
}

fn open_story(story: Story) -> BrowserTab {
  tab = open_tab("/")
  tab.store(:local, "arrival.story", json.encode(story))
  tab.reload()
  tab
}

test "whoever A lacks is named after the outlook, in the story's order, and nobody else is" {
  set_time_limit(120s)

  // These two namesakes have whole families, which would come before the boy with half of his.
  var story = Story {
    ancestor: Traveler { name: "Murugan", father: "Ramsamy", age: "8", ruled_out: [2011, 3018] },
    arrival: "1863",
  }

  var missing = List<Text>()
  var changes: List<Text> = ["Ruled out as the ancestor: X2011, X3018."]
  for (relation, role) in [
    (Relation.companion, "first companion"),
    (Relation.mother, "mother"),
    (Relation.father, "father"),
    (Relation.companion, "second companion"),
  ] {
    var traveler = Traveler {}
    if each(false, true) {
      // These are all the numbers on the boy's ship.
      traveler.ruled_out = List.filled_by(99, line => 1801 + line)
      missing.push("the {role}")
      changes.push(whole_ship_ruled_out(role, 1801))
    }

    _ = story.add(relation, traveler)
  }

  told: List<Text> = match missing {
    [] => []
    [a] => ["A has no entry for {a}."]
    [a, b] => ["A has no entry for {a} or {b}."]
    [a, b, c] => ["A has no entry for {a}, {b} or {c}."]
    else => [
      "A has no entry for the first companion, the mother, the father or the second companion.",
    ]
  }

  tab = open_story(story)
  expect tab.is_visible("Candidate A: the Paper Peacock")
  expect_outlook(tab, tab.texts(css(".outlook p")).first_items(1) + told, changes: changes)
}

fn lakhia() -> Story {
  var story = Story { ancestor: Traveler { name: "Lakhia", sex: :female, age: "19" } }
  _ = story.add(:brother, Traveler { name: "Ramdin", age: "25" })
  story
}

// The saved lines under a heading of one candidate, as far as the next empty line.
fn section(lines: [Text], title: Str, heading: Str) -> List<Text> {
  start = lines.find(title) else panic("the notes have no {title}")
  rest = lines[start + (lines[start..].find(heading) else panic("there's no {heading}")) + 1..]
  rest.first_items(rest.find("") else rest.size).list()
}

test "a brother who has another father is shown to conflict, on the page and in the notes" {
  tab = open_story(lakhia())
  expect tab.texts(css("[aria-label=Ancestor] tr:has(.is-conflicts) .on-paper")) == ["Sookhia"]
  tab.click(css(".letter", text: "C"))
  expect tab.texts(css(".entry-number")) == ["Entry X2613", "Entry X2635"]
  note = "Their fathers are written “Ramdin” and “Jagan”."
  expect tab.texts(css("[aria-label=Brother] .observations li")) == [
    "Family line Conflicts {note}",
    "Shared district Conflicts Their districts are written “Azumgurh” and “Putna”.",
  ]
  expect section(saved_lines(tab), "Candidate C: the Paper Crown", "Brother: entry X2635")
    .has("  Family line: {note} Conflicts.")
}

// The boy on the Paper Peacock is taken for his own father's father, and the voyage is wrong too.
fn upside_down() -> Story {
  var story = Story {
    ancestor: Traveler { name: "Ramasamy", father: "Cooppen", age: "35", district: "Tanjavoor" },
    arrival: "1890",
    port: :bombay,
  }

  _ = story.add(:father, Traveler { name: "Mooroogen", father: "Ramsamy", age: "8" })
  story
}

fn sakhu() -> Story {
  var story = Story {
    ancestor: Traveler { name: "Sakhu", sex: :female, age: "6" },
    arrival: "1850s",
  }

  _ = story.add(:father, Traveler { age: "30" })
  _ = story.add(:mother, Traveler { name: "Tany", father: "Tukaram", age: "28" })
  story
}

test "a mother's clues with the father are shown under her, and are in the tally" {
  tab = open_story(sakhu())
  expect tab.texts(css("[aria-label=Mother] .observations li")) == [
    "Age gap Agrees Aged 30 when the ancestor was 6. A parent is taken to be 14 or more years older.",
    "Place in line Agrees Written 3 lines apart.",
    "Shared district Conflicts Their districts are written “Tannah” and “Malwan”.",
    "Clerk’s remark, with the father Conflicts The clerk wrote “Wife of X1303”.",
  ]
  expect tab.texts(css("[aria-selected=true] .tally .verdict"))
    == ["16 agreements", "1 close", "2 conflicts"]
  expect_caution(tab, "A and other groups that have the same ancestor fit about equally well.")
}

test "a father who's left missing for the mother's sake is said to be, and has his rivals" {
  var story = Story { ancestor: Traveler { name: "Hurry", age: "7" }, arrival: "1861" }
  _ = story.add(:father, Traveler { ruled_out: [1750] })
  _ = story.add(:mother, Traveler { name: "Mangri" })
  _ = story.add(:sister, Traveler {
    name: "Janki",
    ruled_out: List.filled_by(99, line => 1701 + line),
  })

  tab = open_story(story)
  outlook = "A and other groups that have the same ancestor fit about equally well."
  rivals = "Fitting about as well on this voyage: X1749."
  expect_outlook(tab, [outlook, "A has no entry for the father or the sister."], changes: [
    "Ruled out as the father: X1750.",
    whole_ship_ruled_out("sister", 1701),
  ])
  expect tab.texts(css("[aria-label=Father] p")) == [
    "An entry that’s left on this voyage could be his, but the others fit better without it.",
    rivals,
  ]
  expect tab.has_text(css("[aria-label=Sister] p"), "No entry that’s left on this voyage fits.")
  expect section(
    saved_lines(tab),
    "Candidate A: the Paper Moon",
    "Father: no entry found on this voyage",
  ) == ["  {rivals}"]
  expect_caution(tab, outlook)
}

// The son is described as a grown man who's no kin to the husband.
fn stepfamily() -> Story {
  var story = Story { ancestor: Traveler { name: "Bhagi", age: "25" }, arrival: "1856" }
  _ = story.add(:husband, Traveler { name: "Pundoo" })
  _ = story.add(:son, Traveler {
    name: "Toucaram",
    father: "Bicou",
    age: "35",
    district: "Malvan",
    ruled_out: [1335],
  })

  story
}

// Only their numbers make a group of these.
fn strangers() -> Story {
  var story = Story { ancestor: Traveler { name: "Lakhia", age: "40", number: "X1307" } }
  _ = story.add(:father, Traveler { number: "X1303" })
  _ = story.add(:mother, Traveler { name: "Janki", number: "X1306" })
  story
}

fn expect_observations(tab: BrowserTab, place: Str, saved: [Text], observations: [Observation]) {
  expect tab.texts(css("{place} > .observations li"))
    == observations.map(it => "{it.label} {verdict_label(it.verdict)} {it.note}")
  for it in observations {
    expect saved.has("  {it.label}: {it.note} {verdict_label(it.verdict)}.")
  }
}

// The report is proved to have the verdict on every clue.
test "every verdict in the report reaches the page and the notes, whichever clue conflicts" {
  set_time_limit(120s)
  var conflicting = Set<Text>()
  for story in [lakhia(), upside_down(), sakhu(), stepfamily(), strangers()] {
    tab = open_story(story)
    lines = saved_lines(tab)
    for candidate in report(invent_voyages(), story, judge()).candidates {
      tab.click(css(".letter", text: candidate.letter))
      title = candidate.title()
      expect_observations(tab, ".candidate", section(lines, title, title), candidate.observations)
      for member in candidate.members {
        entry = member.entry else continue
        place = ".member[aria-label='{member.role}']"
        below = section(lines, title, "{member.role}: entry X{entry.number}")
        saved = below[if member.is_numbered { 1 } else { 0 }..]
        verdicts = member.findings.map(it => Text(verdict_label(it.verdict)))
        expect tab.texts(css("{place} .finding .verdict")) == verdicts
        for row, verdict in verdicts { expect saved[row].ends_with(". {verdict}.") }
        expect_observations(tab, place, saved, member.ties)
        for it in candidate.observations + member.ties {
          if it.verdict == :conflicts { conflicting.add(it.label) }
        }
      }
    }
  }

  expect conflicting.keys().sorted() == [
    "Age gap",
    "Age gap, with the husband",
    "Arrival",
    "Clerk’s remark",
    "Clerk’s remark, with the father",
    "Family line",
    "Family line, with the husband",
    "Port",
    "Shared district",
  ]
}

const chosen = "Chosen by the number that you gave."

test "an entry that's chosen by its number says so, and can't be ruled out" {
  tab = open_tab("/")
  tab.type("Ancestor: Entry number", "X2817")
  expect_outlook(tab, [by_number])
  expect_caution(tab, by_number)
  expect tab.texts(css(".member > :is(header, p)"))
    == ["Ancestor Entry X2817", chosen, "Brother Entry X2818 Rule out"]
  (lines, title) = (saved_lines(tab), "Candidate A: the Paper Lotus")
  expect section(lines, title, "Ancestor: entry X2817")[0] == "  {chosen}"
  expect lines.count(line => line.contains(chosen)) == 1

  tab.type("Ancestor: Entry number", "")
  tab.type("Brother: Entry number", "X2818")
  expect tab.texts(css(".member > :is(header, p)"))
    == ["Ancestor Entry X2817 Rule out", "Brother Entry X2818", chosen]
  expect section(saved_lines(tab), title, "Brother: entry X2818")[0] == "  {chosen}"
}

test "no group fits while the entry with a traveler's number is ruled out for them" {
  (role, number) = each(("Ancestor", "X2534"), ("Brother", "X2535"))
  tab = open_tab("/")
  tab.click("Rule out {number} as the {role.lower_ascii()}")
  tab.type("{role}: Entry number", number)
  expect tab.is_visible("No group in these registers fits.")
  tab.click("{role}: Put back {number}")
  expect tab.texts(css(".entry-number")) == ["Entry X2534", "Entry X2535"]
  expect tab.texts(css(".candidate h3")) == ["Candidate A: the Paper Heron"]
}

test "a story with nothing but a number that's ruled out isn't taken for a blank one" {
  tab = open_story(Story { ancestor: Traveler { number: "1307", ruled_out: [1307] } })
  expect tab.is_visible("No group in these registers fits.")
}

test "a father who's missing for the sake of relatives with numbers is said to be" {
  var story = Story { ancestor: Traveler { number: "X1752" } }
  _ = story.add(:father, Traveler { ruled_out: [1750] })
  _ = story.add(:mother, Traveler { number: "X1751" })
  _ = story.add(:brother, Traveler { number: "X1753" })
  tab = open_story(story)
  expect_outlook(tab, [by_number, "A has no entry for the father."], changes: [
    "Ruled out as the father: X1750.",
  ])
  expect tab.texts(css("[aria-label=Father] p"))
    == ["An entry that’s left on this voyage could be his, but the others fit better without it."]
  expect tab.count(css(".rivals")) == 0
}

// The saved lines from the outlook to the first candidate.
fn saved_opening(tab: BrowserTab) -> List<Text> {
  lines = saved_lines(tab)
  lines[2..lines.find("") else panic("the notes have no candidate")].list()
}

test "the notes name the entries that are ruled out, until they're put back" {
  tab = open_tab("/")
  before = saved_lines(tab)
  tab.click("Rule out X2534 as the ancestor")
  tab.click(css(".ship", showing: "Paper Monsoon"))
  tab.click("Rule out X2212 as the ancestor")
  tab.click("Rule out X2818 as the brother")
  expect tab.texts(css(".summary-names small"))[..2] == ["X2817", "X2814"]
  expect saved_opening(tab) == [
    "A, B and C fit about equally well.",
    "Ruled out as the ancestor: X2212, X2534.",
    "Ruled out as the brother: X2818.",
  ]
  expect_caution(tab, "A, B and C fit about equally well.")

  tab.click("Ancestor: Put back X2534")
  tab.click("Ancestor: Put back X2212")
  tab.click("Brother: Put back X2818")
  expect saved_lines(tab) == before
}

test "an entry stays ruled out for a relative whose role changes, and is open to another" {
  tab = open_tab("/")
  tab.click("Rule out X2535 as the brother")
  tab.click("Add someone who traveled with them")
  tab.type("Brother: Relation", "companion")
  expect saved_lines(tab)[3] == "Ruled out as the first companion: X2535."
  tab.click(css(".letter", text: "D"))
  expect tab.texts(css(".member h4")) == ["Ancestor", "First companion", "Second companion"]
  expect tab.texts(css(".entry-number")) == ["Entry X2534", "Entry X2501", "Entry X2535"]
}

test "the notes name two spellings that are treated as the same, in any story, while that's on" {
  treated = "Treated as the same: “Lakhia”, “Sookhia”."
  tab = open_tab("/")
  tab.type("Ancestor: Name", "Lakhia")
  tab.type("Ancestor: Entry number", "X2534")
  tab.click("Ancestor: Name: Treat as the same")
  expect saved_opening(tab) == [by_number, treated]
  expect_caution(tab, by_number, typed: "Lakhia")

  tab.type("Sample story", "A boy with his parents")
  tab.click("Replace")
  expect saved_opening(tab)[1..] == [treated]

  tab.click("Spellings and ages")
  tab.click("Your own 1")
  expect saved_opening(tab).size == 1
}

test "the notes name a usual equivalence that's changed, and not one with a single spelling" {
  tab = open_tab("/")
  tab.click("Spellings and ages")
  tab.type("Spellings of V and w", "b")
  tab.press("enter")
  tab.click("Add an equivalence")
  tab.type("Spellings of Your own 1", "x")
  tab.press("enter")
  expect saved_opening(tab)[1..] == ["Treated as the same: “v”, “w”, “b”."]
}

const usual_advice = "That doesn’t make the story wrong. Try clearing the detail that you’re least sure of, allowing more spellings, or putting back an entry that you ruled out."

fn expect_no_group(tab: BrowserTab, sentences: List<Text>) {
  expect tab.texts(css(".nothing h2")) == ["No group in these registers fits."]
  expect tab.texts(css(".nothing p")) == sentences
}

test "when two numbers leave no group, the page says whose they are, and why" {
  tab = open_tab("/")
  tab.type("Ancestor: Entry number", "X2818")
  tab.type("Brother: Entry number", "2818")
  expect_no_group(tab, [
    "The ancestor and the brother both have X2818, but one entry can’t stand for two travelers. Change or clear one of those numbers.",
  ])
  tab.type("Ancestor: Entry number", "2534")
  expect_no_group(tab, [
    "The ancestor’s X2534 is on the Paper Heron, and the brother’s X2818 is on the Paper Lotus, but a group has to share one ship. Change or clear one of those numbers.",
  ])
}

test "when a number's entry is ruled out, the page says that it can be put back" {
  tab = open_tab("/")
  tab.click("Rule out X2534 as the ancestor")
  tab.type("Ancestor: Entry number", "X2534")
  expect_no_group(tab, [
    "X2534 is ruled out as the ancestor, though it’s the number that you gave. It can be put back in the family’s story, or you can clear the number.",
  ])
}

test "when no group fits, clearing a number is suggested just if one was searched" {
  tab = open_tab("/")
  tab.type("Brother: Entry number", "1307")
  expect_no_group(tab, [usual_advice, "You could also try clearing the brother’s number (X1307)."])

  for number in ["", "X9999"] {
    expect_no_group(open_story(Story { ancestor: Traveler { name: "Ram Singh Dhin", number } }), [
      usual_advice,
    ])
  }
}
