// The spellings that a person has chosen to treat as one sound.
import json { Json }
import ./names { Letters, letters_of }

// Any of `spellings` may stand for any other, anywhere in a name. Two equivalences don't chain, so
// "a = u" and "u = oo" don't make "a = oo".
pub data Equivalence is Json { key id: Int, title: Text, spellings: List<Text>, is_on: Bool = true }

// The different runs of letters that it joins.
pub fn Equivalence.pieces(self) -> List<Letters> {
  var pieces = List<Letters>()
  for text in @spellings { pieces.push_unique(letters_of(text)) }
  pieces.filter(piece => not piece.is_empty())
}

pub fn Equivalence.is_usable(self) -> Bool { @pieces().size >= 2 }

// Whether it joins just what one of the usual equivalences does, whatever its order or its case.
pub fn Equivalence.is_usual(self) -> Bool {
  pieces = @pieces().sorted()
  Spellings.usual().equivalences.any(usual => usual.pieces().sorted() == pieces)
}

pub data Spellings is Json { equivalences: List<Equivalence>, ignores_doubles: Bool = true }

// These are the habits of English and French clerks who heard Bhojpuri and Tamil names.
const usual_sounds: List<(Text, Text)> = [
  ("The u in “put”", "u oo ou"),
  ("The i in “ski”", "i ee y ie"),
  ("The short a", "a u"),
  ("The long a", "a ah au"),
  ("The e in “grey”", "e ay ai ey"),
  ("A Tamil ending", "an en in"),
  ("The k sound", "k kh c ck"),
  ("The ch sound", "ch tch chh ksh"),
  ("The s sound", "s sh"),
  ("The j sound", "j jh dj z"),
  ("The g sound", "g gh"),
  ("The t sound", "t th"),
  ("The d sound", "d dh"),
  ("The b sound", "b bh"),
  ("The f sound", "f ph"),
  ("V and w", "v w"),
  ("Swami", "swami samy sami"),
  ("A town’s ending", "ur oor ore"),
  ("A swallowed a", "aya ya"),
  ("A woman’s name ending", "ia iya ea"),
]

pub fn Spellings.usual() -> Spellings {
  var equivalences = List<Equivalence>()
  for id, (title, spellings) in usual_sounds {
    equivalences.push(Equivalence {
      id,
      title,
      spellings: spellings.words().list().map(word => Text(word)),
    })
  }

  Spellings { equivalences }
}

// Puts a new equivalence at the top, and returns its id.
pub fn Spellings.add(edit self, spellings: List<Text>) -> Int {
  id = @unused_id()
  var number = 1
  while @equivalences.any(it => it.title == "Your own {number}") { number += 1 }
  @equivalences.insert(0, Equivalence { id, title: "Your own {number}", spellings })
  id
}

// Undoes a removal, unless the same row is back already. A new row may have taken its id.
pub fn Spellings.put_back(edit self, removed: Equivalence, place: Size) {
  if @equivalences.has(removed) { return }
  id = if @find(removed.id) is none { removed.id } else { @unused_id() }
  @equivalences.insert(min(place, @equivalences.size), Equivalence { ..removed, id })
}

fn Spellings.unused_id(self) -> Int { (@equivalences.map(it => it.id).max() else 0) + 1 }

pub fn Spellings.find(self, id: Int) -> edit Equivalence? {
  @equivalences.first_where(it => it.id == id)
}
