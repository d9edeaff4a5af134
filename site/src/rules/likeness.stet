// Says how alike two names are, by walking along both at once.
import ./names { Letters, Name }
import ./spellings { Spellings }

// In a shorter name, one wrong letter usually makes it another name.
const least_letters_for_slip = 4

// A piece of the first name, and what the second has in its place. One is empty where a letter is
// doubled.
pub data Swap { first: Letters, second: Letters }

pub type Likeness =
  | same_letters
  | same_sound(List<Swap>)
  | one_letter_apart
  | shares_a_word
  | shares_words
  | different

// The equivalences that are on, as swaps that are listed under their first letter.
pub type Matcher { swaps: Map<u8, List<Swap>>, ignores_doubles: Bool }

pub fn Matcher.new(spellings: Spellings) -> Matcher {
  var swaps = Map<u8, List<Swap>>()
  for equivalence in spellings.equivalences.filter(it => it.is_on) {
    pieces = equivalence.pieces()
    for first in pieces {
      for second in pieces {
        if first != second {
          swaps.get_or_insert(first[0], []).push(Swap { first, second })
        }
      }
    }
  }

  Matcher { swaps, ignores_doubles: spellings.ignores_doubles }
}

pub fn Matcher.compare(self, first: Name, second: Name) -> Likeness {
  // No change to the equivalences can part a name from itself.
  claim (result == :same_letters) == (first.letters == second.letters)
  claim never panics

  if first.letters == second.letters { return :same_letters }
  var walk = @walk(first.letters, second.letters)
  if walk.end() is some(end) {
    // "i = ee" explains Ramdin and Ramdeen better than "in = een" does.
    plain = @walk(first.letters, second.letters, is_plain: true)
    return :same_sound(
      if plain.end() is some(last) { plain.swaps_to(last) } else { walk.swaps_to(end) }
    )
  }

  if min(first.letters.size, second.letters.size) >= least_letters_for_slip {
    walk.slip(self)
    if walk.end() is not none { return :one_letter_apart }
  }

  runs = @runs_spelling(first, second) + @runs_spelling(second, first)
  if runs.is_empty() { :different } else if runs.has(1) { :shares_a_word } else { :shares_words }
}

// Families often add a title that the clerk left out, as in "Sukhia Devi" or "Ram Dhin Singh". This
// gives the number of words in each run of the whole name's that agrees with the part.
fn Matcher.runs_spelling(self, part: Name, whole: Name) -> List<Int> {
  if whole.words.size < 2 { return [] }
  var runs = List<Int>(), start = 0
  for place, first_word in whole.words {
    invariant start == whole.words[..place].sum(it => it.size)

    // One walk serves every run that begins here, so a name of many words is still quick.
    walk = @walk(part.letters, whole.letters[start..])
    start += first_word.size
    if walk.steps.all(step => step.first < part.letters.size) { continue }
    var length = 0
    for before, word in whole.words[place..] {
      invariant length <= whole.words[..place + before].sum(it => it.size)

      length += word.size
      if walk.find(part.letters.size, length) is not none { runs.push(before + 1) }
    }
  }

  runs
}

// How many letters of each name are accounted for, and which earlier step led here.
data Step { first: Size, second: Size, from: Size }

// Each pair of places is visited once, so no set of equivalences can make a walk take long.
type Walk { first: [u8], second: [u8], stretches_pieces: Bool, steps: List<Step> }
  claim every step in @steps {
    step.from < @steps.size
      and @steps[step.from].first <= step.first <= @first.size
      and @steps[step.from].second <= step.second <= @second.size
  }

// A plain walk takes each equivalence's spellings letter for letter.
fn Matcher.walk(self, first: [u8], second: [u8], is_plain: Bool = false) -> Walk {
  var walk = Walk {
    first,
    second,
    stretches_pieces: @ignores_doubles and not is_plain,
    steps: [Step { first: 0, second: 0, from: 0 }],
  }

  walk.spread(self, 0)
  walk
}

// Goes as far as the equivalences allow from each step, beginning with the one at `start`.
fn Walk.spread(edit self, matcher: Matcher, start: Size) {
  var from = start
  while from < @steps.size {
    (i, j) = (@steps[from].first, @steps[from].second)
    if i < @first.size and j < @second.size {
      if @first[i] == @second[j] { @advance(from, 1, 1) }
      if matcher.swaps.get(@first[i]) is some(swaps) {
        for swap in swaps {
          in_first = @letters_spelling(swap.first, @first[i..]) else continue
          in_second = @letters_spelling(swap.second, @second[j..]) else continue
          @advance(from, in_first, in_second)
        }
      }
    }

    if matcher.ignores_doubles {
      if is_repeat(@first, i) { @advance(from, 1, 0) }
      if is_repeat(@second, j) { @advance(from, 0, 1) }
    }

    from += 1
  }
}

// How many of the letters spell the piece, if they begin with it. "ddh" is a stretched "dh".
fn Walk.letters_spelling(self, piece: [u8], letters: [u8]) -> Size? {
  var matched = 0
  for at, letter in letters {
    if matched < piece.size and letter == piece[matched] {
      matched += 1
      if matched == piece.size { return at + 1 }
    } else if not (@stretches_pieces and is_repeat(letters, at)) {
      return none
    }
  }

  none
}

fn is_repeat(letters: [u8], at: Int) -> Bool {
  0 < at < letters.size and letters[at] == letters[at - 1]
}

// Allows one letter to be changed, dropped or added at any place that's been reached.
fn Walk.slip(edit self, matcher: Matcher) {
  reached = @steps.size
  for from in 0..reached {
    @advance(from, 1, 1)
    @advance(from, 1, 0)
    @advance(from, 0, 1)
  }

  @spread(matcher, reached)
}

fn Walk.advance(edit self, from: Size, in_first: Size, in_second: Size) {
  (first, second) = (@steps[from].first + in_first, @steps[from].second + in_second)
  if first <= @first.size and second <= @second.size and @find(first, second) is none {
    @steps.push(Step { first, second, from })
  }
}

fn Walk.find(self, first: Int, second: Int) -> Int? {
  @steps.find_where(step => step.first == first and step.second == second)
}

// The step that accounts for the whole of both names, if there is one.
fn Walk.end(self) -> Int? { @find(@first.size, @second.size) }

fn Walk.swaps_to(self, end: Int) -> List<Swap> {
  var swaps = List<Swap>(), at = end
  while at > 0 {
    step = @steps[at]
    before = @steps[step.from]
    (first, second) = (@first[before.first..step.first], @second[before.second..step.second])
    if first != second {
      swaps.push(Swap { first: first.list(), second: second.list() })
    }

    at = step.from
  }

  swaps.reversed()
}
