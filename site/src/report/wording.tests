// No match is presented as proven. A list of forbidden words would miss "identified" or "this is
// her", so this lists the words that results may use. Before you add one, read the sentence that
// needs it as a hopeful descendant would.
import ../archive/archive { invent_voyages }
import ../rules/register { Relation }
import ../rules/spellings { Spellings }

const approved = """
  about add after age aged agreement agreements agrees an ancestor and another anyone anything apart
  are arrival arrived as be been better blank born but by candidate candidates chosen clerk close conflict
  conflicts could counted district districts does doubled earlier else entry equally equivalence equivalences
  every family fathers female field fifth finding first fit fits fitting for found fourth from gap gave
  group groups has have here his how in inside invented is it joins known later left letter letters
  line lines louis male man many may missing mistaken more name names neighboring no not notes
  number of older on one only or other others out outside own parent people place port possibility proof
  range register registers remark remember remembered right rule ruled sailed same save searching second
  see several sex shared ship so sound still story taken than that the their them these they third this to
  treat treated under voyage was well when with without word words works written wrote year years you
  """

fn words_of(text: Str) -> List<Text> {
  var spaced = ""
  for byte in text.lower_ascii().bytes {
    spaced.push(if byte is 'a'..='z' { byte } else { ' ' })
  }

  spaced.words().list().map(word => Text(word))
}

// The approved words, and those that come from the registers, the equivalences or the story.
pub fn allowed_words(typed: Str = "") -> Set<Text> {
  var text = "{approved} {typed} {Relation.all.map(it => Text(it.name)).join(" ")}"
  for equivalence in Spellings.usual().equivalences {
    text.add(" {equivalence.spellings.join(" ")}")
  }

  for voyage in invent_voyages() {
    text.add(" {voyage.ship} {voyage.day} {voyage.port.label}")
    for entry in voyage.entries {
      for name in [entry.name, entry.father, entry.district] {
        text.add(" {name?.written else ""}")
      }
    }
  }

  Set.of(words_of(text))
}

pub fn unapproved(text: Str, allowed: Set<Text>) -> List<Text> {
  Set.of(words_of(text).filter(word => word.size > 1 and not allowed.has(word))).keys().sorted()
}

test "words that announce a match aren't approved" {
  expect unapproved("Your family has been found and confirmed.", allowed_words())
    == ["confirmed", "your"]
}
