// The state that says how forgiving a search is. It's kept apart from the story, and outlasts one.
import storage
import ./rules/evidence { Judge, Leeway }
import ./rules/likeness { Matcher }
import ./rules/spellings { Equivalence, Spellings }

const usual_leeway: Leeway = 3

live saved_spellings = storage.slot("arrival.spellings", Spellings.usual())
live saved_leeway = storage.slot<Leeway>("arrival.leeway", usual_leeway)

pub live spellings = @saved_spellings.value
pub live judge = Judge { matcher: Matcher(@spellings), leeway: @saved_leeway.value }
pub live are_usual = @spellings == Spellings.usual() and @judge.leeway == usual_leeway

pub fn set_leeway(leeway: Leeway) { @saved_leeway.set(leeway) }

pub fn set_ignores_doubles(is_on: Bool) {
  @saved_spellings.change(it => it.ignores_doubles = is_on)
}

pub fn add(spellings: List<Text>) -> Int { @saved_spellings.change(it => it.add(spellings)) }

pub fn remove(id: Int) {
  @saved_spellings.change(it => it.equivalences.retain(other => other.id != id))
}

pub fn put_back(removed: Equivalence, place: Size) {
  @saved_spellings.change(it => it.put_back(removed, place))
}

pub fn switch(id: Int, is_on: Bool) {
  @saved_spellings.change(it => if edit it.find(id) is some(equivalence) {
    equivalence.is_on = is_on
  })
}

pub fn respell(id: Int, spellings: List<Text>) {
  @saved_spellings.change(it => if edit it.find(id) is some(equivalence) {
    equivalence.spellings = spellings
  })
}

pub fn restore() {
  @saved_spellings.set(Spellings.usual())
  @saved_leeway.set(usual_leeway)
}
