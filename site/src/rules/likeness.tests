import ./spellings { Equivalence }

fn compare_with(spellings: Spellings, first: Str, second: Str) -> Likeness {
  Matcher(spellings)
    .compare(Name.read(first) else panic("blank"), Name.read(second) else panic("blank"))
}

fn compare(first: Str, second: Str) -> Likeness { compare_with(Spellings.usual(), first, second) }

fn swap(first: Str, second: Str) -> Swap {
  Swap { first: first.bytes.list(), second: second.bytes.list() }
}

expect compare("Ram Din", "RAMDÍN") == :same_letters
expect compare("Sukhia", "Sookia") == :same_sound([swap("u", "oo"), swap("kh", "k")])

expect compare("Lakshmi", "Lutchmee")
  == :same_sound([swap("a", "u"), swap("ksh", "tch"), swap("i", "ee")])

expect compare("Ramdin", "Ramdeen") == :same_sound([swap("i", "ee")])
expect compare("Kalu", "Kallu") == :same_sound([swap("", "l")])
expect compare("Sukhia", "Dookhia") == :one_letter_apart
expect compare("Sukhia Devi", "Sookhia") == :shares_a_word
expect compare("Sukhia Devi", "Parbati Devi") == :different
expect compare("Ramdhin Singh", "Ram Dhin") == :shares_a_word
expect compare("Babu Ram Din Singh", "Ramdeen") == :shares_words
expect compare("Ram Singh Dhin", "Ram Dhin") == :different
expect compare("Ram Dhinesh Singh", "Ram Dhin") == :different
expect compare("Sukhia-Devi", "Sookhia") == :different
expect compare("Sukhia/Sookhia", "Sookhia") == :different
expect compare("Ram", "Raj") == :different

test "a doubled letter counts as one inside an equivalence's spelling too" {
  expect compare("Buddhia", "Boudia") == :same_sound([swap("u", "ou"), swap("ddh", "d")])
  expect compare("Ramaswami", "Ramasammy") == :same_sound([swap("swami", "sammy")])
  expect compare("Ramsammy", "Ramaswami") == :one_letter_apart
}

test "equivalences don't chain" {
  expect compare("Bal", "Bul") is :same_sound(_) and compare("Bul", "Boul") is :same_sound(_)
  expect compare("Bal", "Boul") == :different
}

test "an equivalence that's off, or has no letters, does nothing" {
  equivalences: List<Equivalence> = [
    Equivalence { id: 0, title: "", spellings: ["u", "oo"], is_on: false },
    Equivalence { id: 1, title: "", spellings: ["", "?", "oo"] },
  ]
  expect compare_with(Spellings { equivalences }, "Sukhia", "Sookhia") == :one_letter_apart
  expect compare_with(Spellings { equivalences, ignores_doubles: false }, "Sukhia", "Sookhia")
    == :different
}

test "equivalences that overlap everywhere don't hang the walk" {
  equivalences: List<Equivalence> = [
    Equivalence { id: 0, title: "", spellings: ["a", "aa", "aaa"] },
  ]
  expect compare_with(Spellings { equivalences }, "a".repeat(60), "a".repeat(20) + "xyz")
    == :different
}

// With only three letters, generated names and equivalences often overlap.
type Letter = a | b | c
type Word = List<Letter> where 1 <= it.size <= 5
type Piece = List<Letter> where 1 <= it.size <= 2
type Pairs = List<(Piece, Piece)> where it.size <= 3

fn spell(word: [Letter]) -> Text { word.map(letter => Text(letter.name)).join("") }

// A slow model, which tries every way to cut the two names into matching pieces.
data Model { first: Text, second: Text, pairs: List<(Text, Text)>, ignores_doubles: Bool }

// A piece has two letters at most, and a name has eight.
fn Model.ways_to_write(self, piece: Str) -> List<Text> {
  List.filled_by(
    if @ignores_doubles and piece.size == 2 { 7 } else { 1 },
    extra => piece[..1].repeat(extra) + piece,
  )
}

fn Model.fits(self, i: Int, j: Int, slips: Int) -> Bool {
  if i > @first.size or j > @second.size { return false }
  (a, b) = (@first[i..], @second[j..])
  if a == "" and b == "" { return true }
  for (x, y) in @pairs + [("a", "a"), ("b", "b"), ("c", "c")] {
    for (own, other) in [(x[..], y[..]), (y[..], x[..])] {
      for p in @ways_to_write(own).filter(it => a.starts_with(it)) {
        for q in @ways_to_write(other).filter(it => b.starts_with(it)) {
          if @fits(i + p.size, j + q.size, slips) { return true }
        }
      }
    }
  }

  if @ignores_doubles {
    if i > 0 and a.starts_with(@first[i - 1..i]) and @fits(i + 1, j, slips) { return true }
    if j > 0 and b.starts_with(@second[j - 1..j]) and @fits(i, j + 1, slips) { return true }
  }

  slips > 0 and (@fits(i + 1, j + 1, 0) or @fits(i + 1, j, 0) or @fits(i, j + 1, 0))
}

test "the walk agrees with the slow model" (
  one: Word,
  other: Word,
  pieces: Pairs,
  ignores_doubles: Bool,
) {
  (first, second) = (spell(one), spell(other))
  pairs = pieces.map(((x, y)) => (spell(x), spell(y)))
  model = Model { first, second, pairs, ignores_doubles }
  equivalences = pairs.map(((x, y)) => Equivalence { id: 0, title: "", spellings: [x, y] })
  found = compare_with(Spellings { equivalences, ignores_doubles }, first, second)
  if model.fits(0, 0, 0) {
    expect found is :same_letters | :same_sound(_)
  } else if first.size >= 4 and second.size >= 4 and model.fits(0, 0, 1) {
    expect found == :one_letter_apart
  } else {
    expect found == :different
  }
}

type Words = List<Piece> where 1 <= it.size <= 4

// What the model makes of two names, on the scale of `distance`. It tries every run of words.
fn model_distance(
  one: [Text],
  other: [Text],
  pairs: List<(Text, Text)>,
  ignores_doubles: Bool,
) -> Int {
  whole = Model { first: one.join(""), second: other.join(""), pairs, ignores_doubles }
  if whole.fits(0, 0, 0) { return 0 }
  is_close = (whole.first.size >= 4 and whole.second.size >= 4 and whole.fits(0, 0, 1))
    or runs_of(one).any(run => Model { ..whole, first: run }.fits(0, 0, 0))
    or runs_of(other).any(run => Model { ..whole, second: run }.fits(0, 0, 0))
  if is_close { 1 } else { 2 }
}

fn runs_of(words: [Text]) -> List<Text> {
  var runs = List<Text>()
  for end in 1..=words.size {
    for start in 0..end { runs.push(words[start..end].join("")) }
  }

  runs
}

test "names of several words are as far apart as the slow model says" (
  one: Words,
  other: Words,
  pieces: Pairs,
  ignores_doubles: Bool,
) {
  (first, second) = (one.map(word => spell(word)), other.map(word => spell(word)))
  pairs = pieces.map(((x, y)) => (spell(x), spell(y)))
  equivalences = pairs.map(((x, y)) => Equivalence { id: 0, title: "", spellings: [x, y] })
  found =
    compare_with(Spellings { equivalences, ignores_doubles }, first.join(" "), second.join(" "))
  expect distance(found) == model_distance(first, second, pairs, ignores_doubles)
}

test "no words before or after a name make it conflict with itself" (name: Words, titles: Words) {
  own = name.map(word => spell(word))
  others = titles.map(word => spell(word))
  for at in 0..=others.size {
    longer = (others[..at] + own + others[at..]).join(" ")
    expect compare(longer, own.join(" ")) != :different
      and compare(own.join(""), longer) != :different
  }
}

// This says what the switch promises, and shares nothing with the walk or the model. The names are
// built around an equivalence, since it's seldom used otherwise.
test "doubling a letter never moves two names further apart" (
  before: Piece,
  joined: (Word, Word),
  after: (Piece, Piece),
  others: Pairs,
) {
  (x, y) = (spell(joined.0), spell(joined.1))
  pairs = others.map(((one, other)) => (spell(one), spell(other))) + [(x, y)]
  spellings = Spellings {
    equivalences: pairs.map(((one, other)) => Equivalence {
      id: 0,
      title: "",
      spellings: [one, other],
    }),
  }

  (first, second) = ("{spell(before)}{x}{spell(after.0)}", "{spell(before)}{y}{spell(after.1)}")
  plain = distance(compare_with(spellings, first, second))
  for at in 0..first.size {
    doubled = "{first[..at + 1]}{first[at..]}"
    expect distance(compare_with(spellings, doubled, second)) <= plain
    expect distance(compare_with(spellings, second, doubled)) <= plain
  }
}

table distance(likeness: Likeness) -> Int {
  :same_letters or :same_sound(_) => 0
  :one_letter_apart or :shares_a_word or :shares_words => 1
  :different                      => 2
}
