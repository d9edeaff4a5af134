import ../rules/fixtures { judge, test_ship }
import ../rules/register { Entry }
import ../rules/story { Traveler }
import ./helpers { search_for_kalu }
import ./report { report }

test "the outlook says how far the best group is from the rest" {
  expect outlook(search_for_kalu([("Gopal", "")])) == "No group in these registers fits."
  expect outlook(search_for_kalu([("Kalu", "")]))
    == "Only A fits, but it could still be another family."
  expect outlook(search_for_kalu([("Kalu", ""), ("Kalut", "")]))
    == "A and B fit about equally well."
  expect outlook(search_for_kalu(List.filled(3, ("Kalu", ""))))
    == "A, B and C fit about equally well."
  expect outlook(search_for_kalu(List.filled(5, ("Kalu", ""))))
    == "5 groups fit about equally well, and these are only 4 of them. Add anything else that’s remembered."
  expect outlook(search_for_kalu([("Kalu", "Gopal"), ("Hari", "Gopal"), ("Kalu", "Budhu")]))
    == "A fits better than the others, but it could still be another family."
}

test "a brother who's behind only by a blank is shown, and A isn't said to be the only fit" {
  entries: List<Entry> = [
    Entry { number: 10, name: Name.read("Kalu"), sex: :male },
    Entry { number: 20, name: Name.read("Hari"), sex: :male },
    Entry { number: 30, name: Name.read("Hurry") },
  ]
  var story = Story { ancestor: Traveler { name: "Kalu" } }
  _ = story.add(:brother, Traveler { name: "Hari" })
  found = report([test_ship(entries)], story, judge())
  expect found.candidates[0].members[1].rivals == [30]
  expect outlook(found) == "A and other groups that have the same ancestor fit about equally well."
}

// None of these stories has a father among its travelers.
fn question(found: Report) -> Text? { question_to_ask(found, Story {}, judge()) }

test "a question is suggested only if its answer would tell A from B" {
  expect question(search_for_kalu([("Kalu", "Gopal"), ("Kalu", "Budhu")]))
    == "Does anyone remember the ancestor’s father’s name? It’s “Gopal” in A, and “Budhu” in B."
  expect question(search_for_kalu([("Kalu", "Gopal"), ("Kalu", each("Gopaul", ""))])) is none
}

test "an age is worth asking about only if the two differ by more than the leeway" {
  questions = [23, 24].map(age => {
    entries: List<Entry> = [
      Entry { number: 1, sex: :male, age: 20 },
      Entry { number: 2, sex: :male, age },
    ]
    question(report([test_ship(entries)], Story { ancestor: Traveler { sex: :male } }, judge()))
      else "none"
  })

  expect questions
    == ["none", "Does anyone remember the ancestor’s age? It’s “20” in A, and “24” in B."]
}

test "a question quotes odd spellings unchanged" {
  expect question(search_for_kalu([("Kalu", " go  PÁL"), ("Kalu", "Bud-hu ")]))
    == "Does anyone remember the ancestor’s father’s name? It’s “ go  PÁL” in A, and “Bud-hu ” in B."
}
