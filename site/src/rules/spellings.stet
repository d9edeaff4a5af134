// The spellings that a person has chosen to treat as one sound.
import json { Json }

// Any of `spellings` may stand for any other, anywhere in a name. Two equivalences don't chain, so
// "a = u" and "u = oo" don't make "a = oo".
pub data Equivalence is Json { key id: Int, title: Text, spellings: List<Text>, is_on: Bool = true }

pub data Spellings is Json { equivalences: List<Equivalence>, ignores_doubles: Bool = true }

// These are the habits of English and French clerks who heard Bhojpuri and Tamil names.
const usual_sounds: List<(Text, Text)> = [
  ("The u in “put”", "u oo ou"),
  ("The i in “ski”", "i ee y ie"),
  ("The short a", "a u"),
  ("The long a", "a ah au"),
  ("The e in “grey”", "e ay ai ey"),
  ("A Tamil ending", "an en in"),
  ("The k sound", "k kh c ck"),
  ("The ch sound", "ch tch chh ksh"),
  ("The s sound", "s sh"),
  ("The j sound", "j jh dj z"),
  ("The g sound", "g gh"),
  ("The t sound", "t th"),
  ("The d sound", "d dh"),
  ("The b sound", "b bh"),
  ("The f sound", "f ph"),
  ("V and w", "v w"),
  ("Swami", "swami samy sami"),
  ("A town’s ending", "ur oor ore"),
  ("A swallowed a", "aya ya"),
  ("A woman’s name ending", "ia iya ea"),
]

pub fn Spellings.usual() -> Spellings {
  var equivalences = List<Equivalence>()
  for id, (title, spellings) in usual_sounds {
    equivalences.push(Equivalence {
      id,
      title,
      spellings: spellings.words().list().map(word => Text(word)),
    })
  }

  Spellings { equivalences }
}
