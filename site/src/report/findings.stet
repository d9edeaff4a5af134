// Puts each verdict into words, beside what was remembered and what was written.
import fields
import ../rules/clues { pair_verdict }
import ../rules/evidence {
  Field, Judge, Person, Tie, Verdict, head_to, is_filled, judge_port, least_parent_age,
  relevant_remarks,
}
import ../rules/likeness { Likeness, Swap }
import ../rules/names { Name }
import ../rules/query { Query }
import ../rules/register { Entry, Relation, StatedAge, Voyage, Year, birth_years }
import ../rules/years { Age, Span }

// One field of an entry. A blank is "".
pub data Finding { field: Field, remembered: Text, written: Text, verdict: Verdict, note: Text }
pub Finding is fields.Fields

// Whether it has just what the clerk wrote in that field of the entry.
pub spec fn Finding.copies(self, entry: Entry) -> Bool {
  match @field {
    :name => is_spelled(@written, entry.name)
    :father => is_spelled(@written, entry.father)
    :district => is_spelled(@written, entry.district)
    :sex => if entry.sex is some(sex) { @written == sex.letter } else { @written == "" }
    :age => if entry.age is some(age) { @written == signed_decimal(age) } else { @written == "" }
  }
}

spec fn is_spelled(text: Str, name: Name?) -> Bool {
  if name is some(original) { text == original.written } else { text == "" }
}

pub fn Finding.is_of_a_name(self) -> Bool { @field is :name | :father | :district }

pub fn Finding.is_respellable(self) -> Bool { @is_of_a_name() and @verdict is :close | :conflicts }

// Something about the voyage, or about two entries together.
pub data Observation { key label: Text, verdict: Verdict, note: Text }

pub table verdict_label(verdict: Verdict) -> Str {
  :agrees    => "Agrees"
  :close     => "Close"
  :conflicts => "Conflicts"
  :unknown   => "Not counted"
}

pub fn finding(judge: Judge, field: Field, person: Person, entry: Entry, year: Year) -> Finding {
  // The clerk's spelling is passed on unchanged.
  claim result.field == field and result.copies(entry)
  claim if field == :name { is_spelled(result.remembered, person.name) }
  claim if field == :father { is_spelled(result.remembered, person.father) }
  claim if field == :district { is_spelled(result.remembered, person.district) }
  claim result.verdict == judge.field(field, person, entry, year)
  claim if not is_filled(entry, field) { result.verdict == :unknown }

  (remembered, written, comparison) = match field {
    :name => names(judge, person.name, entry.name)
    :father => names(judge, person.father, entry.father)
    :district => names(judge, person.district, entry.district)
    :sex => (Text(person.sex?.label else ""), Text(entry.sex?.letter else ""), Text(""))
    :age => ages(person.age, entry.age, year)
  }

  note = if is_filled(entry, field) { comparison } else { "The clerk left it blank." }
  Finding { field, remembered, written, verdict: judge.field(field, person, entry, year), note }
}

fn names(judge: Judge, remembered: Name?, written: Name?) -> (Text, Text, Text) {
  var note = ""
  if remembered is some(first) and written is some(second) {
    note = explain(judge.matcher.compare(first, second))
  }

  (remembered?.written else "", written?.written else "", note)
}

pub fn explain(likeness: Likeness) -> Text {
  match likeness {
    :same_letters => "The same letters."
    :same_sound(swaps) => {
      var used = List<Text>()
      for swap in swaps { used.push_unique(swap_text(swap)) }
      "Same sound: {used.join(", ")}."
    }
    :one_letter_apart => "One letter apart, after the equivalences."
    :shares_a_word => "One is a word of the other."
    :shares_words => "One is several neighboring words of the other."
    :different => "No equivalence joins these."
  }
}

fn swap_text(swap: Swap) -> Text {
  (first, second) = (swap.first.utf8_lossy(), swap.second.utf8_lossy())
  if first == "" or second == "" { "doubled “{first}{second}”" } else { "“{first} = {second}”" }
}

fn ages(remembered: Age?, written: StatedAge?, year: Year) -> (Text, Text, Text) {
  text = remembered.map(age_text) else ""
  age = written else return (text, "", "")
  born = birth_years(age, year)
  gap = match remembered {
    none => return (text, "{age}", "So born {born.text()}.")
    some(:aged(span)) => span.gap(Span { low: age, high: age })
    some(:born(span)) => span.gap(born)
  }

  (text, "{age}", "So born {born.text()}: {gap_text(gap)} the range.")
}

pub fn age_text(age: Age) -> Text {
  match age {
    :aged(span) => "Aged {span.text()}"
    :born(span) => "Born {span.text()}"
  }
}

fn gap_text(gap: Int) -> Text {
  if gap == 0 { "inside" } else { "{gap.with_noun("year", "years")} outside" }
}

pub fn voyage_observations(judge: Judge, query: Query, voyage: Voyage) -> List<Observation> {
  claim tells_of_voyage(result, judge, query, voyage)

  var observations = List<Observation>()
  if query.arrival is some(span) {
    gap = span.gap(Span { low: voyage.year, high: voyage.year })
    note = "{voyage.year} is {gap_text(gap)} the remembered range, {span.text()}."
    observations.push(Observation { label: "Arrival", verdict: judge.arrival(span, voyage), note })
  }

  if query.port is some(port) {
    ending = if port == voyage.port { "as remembered" } else { "and not {port.label}" }
    note = "Sailed from {voyage.port.label}, {ending}."
    observations.push(Observation { label: "Port", verdict: judge_port(port, voyage), note })
  }

  observations
}

pub spec fn tells_of_voyage(
  shown: [Observation],
  judge: Judge,
  query: Query,
  voyage: Voyage,
) -> Bool {
  tells(shown, "Arrival", judge.arrival(query.arrival, voyage))
    and tells(shown, "Port", judge_port(query.port, voyage))
}

pub spec fn tells_of_ties(
  shown: [Observation],
  judge: Judge,
  relation: Relation,
  relative: Entry,
  ancestor: Entry,
  register: [Entry],
) -> Bool {
  every tie: Tie {
    tells(shown, tie.label, judge.tie(tie, relation, relative, ancestor, register))
  }
}

// Whether the relative's clues with the father or the husband are shown, given his entry. If
// there's no such head, or he's missing, none may be.
pub spec fn tells_of_pair(
  shown: [Observation],
  judge: Judge,
  relation: Relation,
  relative: Entry,
  head: Relation,
  his: Entry?,
  register: [Entry],
) -> Bool {
  every tie: Tie {
    verdict: Verdict = if his is some(entry) {
      pair_verdict(judge, tie, relation, relative, entry, register)
    } else {
      :unknown
    }

    tells(shown, pair_label(tie, head), verdict)
  }
}

// Whether the clue is shown with that verdict and no other, unless there was nothing to go on.
spec fn tells(shown: [Observation], label: Str, verdict: Verdict) -> Bool {
  (verdict != :unknown) == (any one in shown { one.label == label })
    and every one in shown { one.label != label or one.verdict == verdict }
}

// A tie with nothing to go on is left out.
pub fn tie_observations(
  judge: Judge,
  relation: Relation,
  relative: Entry,
  ancestor: Entry,
  register: [Entry],
) -> List<Observation> {
  claim tells_of_ties(result, judge, relation, relative, ancestor, register)
  claim every one in result {
    any tie: Tie { one.label == tie.label }
  }

  Tie.all.filter_map(tie => {
    verdict = judge.tie(tie, relation, relative, ancestor, register)
    if verdict == :unknown { return none }
    Observation {
      label: tie.label,
      verdict,
      note: tie_note(tie, relation, relative, ancestor, register),
    }
  })
}

pub fn pair_label(tie: Tie, head: Relation) -> Text { "{tie.label}, with the {head.name}" }

// The ties between a relative and the story's father or husband, who has the entry `his`.
pub fn pair_observations(
  judge: Judge,
  relation: Relation,
  relative: Entry,
  head: Relation,
  his: Entry,
  register: [Entry],
) -> List<Observation> {
  proved require head is :father | :husband
  claim tells_of_pair(result, judge, relation, relative, head, his, register)
  claim every one in result {
    any tie: Tie { one.label == pair_label(tie, head) }
  }

  Tie.all.filter_map(tie => {
    verdict = judge.pair_tie(tie, relation, relative, his, register)
    if verdict == :unknown { return none }
    note = match tie {
      :fathers => "The father here is {quoted(relative.father)}, and the {head.name}’s own entry has {quoted(his.name)}."
      :generation => age_gap_note(relative, head.name, his)
      else => tie_note(tie, head_to(relation), his, relative, register)
    }

    Observation { label: pair_label(tie, head), verdict, note }
  })
}

fn age_gap_note(relative: Entry, role: Str, other: Entry) -> Text {
  (some(own), some(theirs)) = (relative.age, other.age) else panic("a blank age gives no verdict")
  "Aged {own} when the {role} was {theirs}. A parent is taken to be {least_parent_age} or more years older."
}

fn tie_note(
  tie: Tie,
  relation: Relation,
  relative: Entry,
  ancestor: Entry,
  register: [Entry],
) -> Text {
  match tie {
    :fathers => match relation.bond {
      some(:parent) => "This man is {quoted(relative.name)}, and the ancestor’s father is {quoted(ancestor.father)}."
      some(:child) =>
        "The father here is {quoted(relative.father)}, and the ancestor is {quoted(ancestor.name)}."
      else => "Their fathers are written {quoted(ancestor.father)} and {quoted(relative.father)}."
    }
    :generation => age_gap_note(relative, "ancestor", ancestor)
    :remark => {
      remarks = relevant_remarks(relation, relative, ancestor, register)
      "The clerk wrote {remarks.map(remark => "“{remark.text()}”").join(" and ")}."
    }
    :neighbors => {
      distance = (relative.number - ancestor.number).abs()
      if distance == 1 {
        "Written on neighboring lines."
      } else {
        "Written {distance} lines apart."
      }
    }
    :districts =>
      "Their districts are written {quoted(ancestor.district)} and {quoted(relative.district)}."
  }
}

fn quoted(name: Name?) -> Text { "“{name?.written else ""}”" }
