// Invents the people who come to a clerk's desk together.
import random { Rng }
import ../rules/register { Port, Relation, Sex, StatedAge }
import ./pools { Pool, pool_of }

// What a clerk wrote for one person, with "" for a blank. `noted_as` becomes a remark about the
// household's first person.
pub data Passenger {
  name: Text,
  father: Text,
  sex: Sex?,
  age: StatedAge?,
  district: Text,
  noted_as: Relation? = none,
}

pub type Household = List<Passenger>

pub fn invent_household(edit rng: Rng, port: Port) -> Household {
  as_heard = true_household(edit rng, pool_of(port))
  as_heard.map(passenger => as_written(edit rng, passenger))
}

// Here each name still holds all of its spellings.
fn true_household(edit rng: Rng, pool: Pool) -> Household {
  district = pick(edit rng, pool.districts)
  age = rng.between(19, 38)
  head = Passenger {
    name: pick(edit rng, pool.men),
    father: pick(edit rng, pool.men),
    sex: :male,
    age,
    district,
  }

  var household: Household = [head]
  match rng.below(10) {
    0..=3 => {}
    4 => household = [Passenger { ..head, name: pick(edit rng, pool.women), sex: :female }]
    5 | 6 => {
      relation: Relation = if rng.chance(0.5) { :brother } else { :sister }
      household.push(relative(edit rng, pool, head, relation, age + rng.between(-7, 5)))
    }
    else => {
      household.push(relative(edit rng, pool, head, :wife, max(18, age - rng.below(7))))
      for _ in 0..rng.below(3) {
        relation: Relation = if rng.chance(0.5) { :son } else { :daughter }
        household.push(relative(edit rng, pool, head, relation, 1 + rng.below(max(4, age - 22))))
      }
    }
  }

  household
}

fn relative(edit rng: Rng, pool: Pool, head: Passenger, relation: Relation, age: Int) -> Passenger {
  name = pick(edit rng, if relation.sex == Sex.male { pool.men } else { pool.women })
  father: Text = match relation.bond {
    some(:sibling) => head.father
    some(:child) => head.name
    else => pick(edit rng, pool.men)
  }

  Passenger { name, father, sex: relation.sex, age, district: head.district, noted_as: relation }
}

// A clerk settles on a spelling, rounds many ages to a five, and leaves things out.
fn as_written(edit rng: Rng, passenger: Passenger) -> Passenger {
  var written = passenger
  written.name = spell(edit rng, passenger.name, 0.02)
  written.father = spell(edit rng, passenger.father, 0.15)
  written.district = spell(edit rng, passenger.district, 0.18)
  if passenger.age is some(age) and age > 17 and rng.chance(0.4) { written.age = (age + 2) / 5 * 5 }
  if rng.chance(0.06) { written.age = none }
  if rng.chance(0.02) { written.sex = none }
  if rng.chance(0.5) { written.noted_as = none }
  written
}

fn pick(edit rng: Rng, names: Str) -> Text {
  rng.choice(names.words().list()) else panic("no pool is empty")
}

fn spell(edit rng: Rng, spellings: Str, blank_chance: F64) -> Text {
  if rng.chance(blank_chance) { return "" }
  rng.choice(spellings.split('/').list()) else panic("a name has a spelling")
}
