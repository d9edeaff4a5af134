// What to try when no group fits.
import ../rules/register { Voyage, number_text, read_number }
import ../rules/story { Story, mention }

const usual_advice = "That doesn’t make the story wrong. Try clearing the detail that you’re least sure of, allowing more spellings, or putting back an entry that you ruled out."

const change_one = "Change or clear one of those numbers."

// A traveler whose entry number is searched.
data Numbered { mention: Text, number: Text, ship: Text, is_ruled_out: Bool }

// Each item is a paragraph.
pub fn advice(story: Story, voyages: [Frozen<Voyage>]) -> List<Text> {
  travelers = numbered_travelers(story, voyages)
  if travelers.is_empty() { return [usual_advice] }
  if obstacle(travelers) is some(paragraph) { return [capitalized(paragraph)] }
  numbers = travelers.map(it => "{it.mention}’s number ({it.number})")
  [usual_advice, "You could also try clearing {numbers.join(" or ")}."]
}

fn numbered_travelers(story: Story, voyages: [Frozen<Voyage>]) -> List<Numbered> {
  story.travelers().filter_map(((role, traveler)) => {
    number = try read_number(traveler.number, voyages)
    voyage = voyages.first_where(it => it.entries.any(entry => entry.number == number))
      else panic("a number is read only if an entry has it")
    Numbered {
      mention: mention(role),
      number: number_text(number),
      ship: voyage.ship,
      is_ruled_out: traveler.ruled_out.has(number),
    }
  })
}

// The first reason why no group could keep to these numbers, whatever else the story says.
fn obstacle(travelers: [Numbered]) -> Text? {
  for place, one in travelers {
    other = travelers[place + 1..].first_where(it => it.number == one.number) else continue
    return "{one.mention} and {other.mention} both have {one.number}, but one entry can’t stand for two travelers. {change_one}"
  }

  first = try travelers.first()
  if travelers.first_where(it => it.ship != first.ship) is some(other) {
    return "{first.mention}’s {first.number} is on the {first.ship}, and {other.mention}’s {other.number} is on the {other.ship}, but a group has to share one ship. {change_one}"
  }

  barred = try travelers.first_where(it => it.is_ruled_out)
  "{barred.number} is ruled out as {barred.mention}, though it’s the number that you gave. It can be put back in the family’s story, or you can clear the number."
}

fn capitalized(sentence: Str) -> Text { sentence[..1].upper_ascii() + sentence[1..] }
