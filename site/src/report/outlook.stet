// What the page says about a search as a whole. Nothing here has a word for a proven match.
import ../rules/evidence { Judge }
import ../rules/names { Name }
import ../rules/story { Story, mention }
import ./findings { Finding }
import ./report { Report }

pub const invented = "Every ship, name and number in these registers is invented."

pub const caution = "This is a possibility, not a proof. Many people shared these names, and the right family may be missing from the registers."

pub const no_group = "No group in these registers fits."

pub const chosen_by_number = "Chosen by the number that you gave."

pub fn outlook(report: Report) -> Text {
  // A is singled out only if no group is a close call with it, whether that has another ancestor or
  // just another relative. Even then it's left in doubt.
  spec has_rivals = report.candidates.size > 0
    and any member in report.candidates[0].members { member.rivals.size > 0 }
  claim if report.contenders > 1 or has_rivals {
    result.contains(" fit about equally well")
  } else if report.contenders == 1 {
    result.ends_with(", but it could still be another family.")
  } else {
    result == no_group
  }

  (shown, contenders) = (report.candidates.size, report.contenders)
  if shown == 0 { return no_group }
  if contenders > shown {
    return "{contenders.with_commas()} groups fit about equally well, and these are only {shown} of them. Add anything else that’s remembered."
  }

  if contenders > 1 {
    letters = report.candidates[..contenders].map(candidate => candidate.letter)
    return "{letters[..contenders - 1].join(", ")} and {letters[contenders - 1]} fit about equally well."
  }

  if report.candidates[0].members.any(member => not member.rivals.is_empty()) {
    return "A and other groups that have the same ancestor fit about equally well."
  }

  if report.candidates[0].members.any(member => member.who == :ancestor and member.is_numbered) {
    return "A has the number that you gave, but it could still be another family."
  }

  if report.group_count == 1 { return "Only A fits, but it could still be another family." }
  "A fits better than the others, but it could still be another family."
}

// A missing relative costs no points, so the outlook alone could favor half a family.
pub fn absences(report: Report) -> Text? {
  claim tells_whom_a_lacks(result else "", report)
  claim (result is none)
    == (report.candidates.is_empty()
      or every member in report.candidates[0].members { member.entry is not none })

  best = try report.candidates.first()
  missing = best.members.filter(member => member.entry is none)
  if missing.is_empty() { return none }
  var sentence = "A has no entry for "
  for place, member in missing {
    invariant sentence.starts_with("A has no entry for ")
    invariant every named in missing[..place] { sentence.contains(named.role.lower_ascii()) }

    if place > 0 {
      sentence.add(if place == missing.size - 1 { " or " } else { ", " })
    }

    sentence.add(mention(member.role))
  }

  "{sentence}."
}

// Whether the sentence names every traveler who has no entry in A.
pub spec fn tells_whom_a_lacks(sentence: Str, report: Report) -> Bool {
  best = report.candidates.first() else return true
  every member in best.members {
    if member.entry is none {
      sentence.starts_with("A has no entry for ") and sentence.contains(member.role.lower_ascii())
    }
  }
}

// Finds something that isn't remembered yet, and that's written differently for A and for B.
pub fn question_to_ask(report: Report, story: Story, judge: Judge) -> Text? {
  [first, second, ..] = report.candidates else return none
  for index, member in first.members {
    for place, one in member.findings {
      other = second.members[index].findings.get(place) else continue
      if member.who == :ancestor and one.field == :father and is_father_named(story) { continue }
      if one.remembered == "" and would_tell_apart(one, other, judge) {
        topic = "{mention(member.role)}’s {one.field.label.lower_ascii()}"
        return "Does anyone remember {topic}? It’s “{one.written}” in A, and “{other.written}” in B."
      }
    }
  }

  none
}

// A story can also name the ancestor's father as one of the travelers.
fn is_father_named(story: Story) -> Bool {
  story.relatives.any(it => it.relation == :father and Name.read(it.traveler.name) is not none)
}

fn would_tell_apart(one: Finding, other: Finding, judge: Judge) -> Bool {
  if one.field == :age {
    (some(age), some(other_age)) = (one.written.to_int(), other.written.to_int()) else return false
    return (age - other_age).abs() > judge.leeway
  }

  (some(name), some(other_name)) =
    (Name.read(one.written), Name.read(other.written)) else return false
  judge.matcher.compare(name, other_name) == :different
}
