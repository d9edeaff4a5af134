import ./fixtures { judge, test_ship }
import ./years { read_age, read_years }

fn age_verdict(remembered: Str, age: Int) -> Verdict {
  judge().field(:age, Person { age: read_age(remembered) }, Entry { number: 1, age }, 1872)
}

test "an age agrees inside the range, is close within the leeway, and conflicts beyond it" {
  expect [14, 15, 18, 25, 26, 28, 29].map(age => age_verdict("18-25", age))
    == [:conflicts, :close, :agrees, :agrees, :close, :close, :conflicts]
}

test "someone who was 20 in 1872 was born in 1851 or 1852" {
  expect ["1847", "1848", "1850", "1851", "1852", "1853", "1856"].map(year => age_verdict(year, 20))
    == [:conflicts, :close, :close, :agrees, :agrees, :close, :conflicts]
}

test "agreements add, conflicts subtract and blanks do neither" {
  person = Person {
    name: Name.read("Sukhia"),
    father: Name.read("Budhu"),
    sex: :female,
    district: Name.read("Gaya"),
  }

  entry = Entry {
    number: 1,
    name: Name.read("Sookhia"),
    sex: :female,
    age: 60,
    district: Name.read("Patna"),
  }

  expect judge().fit(person, entry, 1872) == 8 + 1 - 3
  expect judge().fit(person, Entry { number: 1 }, 1872) == 0
}

fn ties(relation: Relation, relative: Entry, ancestor: Entry) -> List<Verdict> {
  Tie.all.map(tie => judge().tie(tie, relation, relative, ancestor, []))
}

test "a father and his daughter are tied, whichever is the ancestor" {
  father = Entry {
    number: 10,
    name: Name.read("Boodhoo"),
    father: Name.read("Hurry"),
    sex: :male,
    age: 40,
  }

  daughter = Entry {
    number: 13,
    father: Name.read("Budhu"),
    age: 26,
    remark: Remark { relation: :daughter, number: 10 },
  }

  expect ties(:father, father, daughter) == [:agrees, :agrees, :agrees, :agrees, :unknown]
  expect ties(:daughter, daughter, father) == [:agrees, :agrees, :agrees, :agrees, :unknown]
  expect ties(:mother, daughter, father) == [:unknown, :conflicts, :conflicts, :agrees, :unknown]
  expect ties(:brother, father, daughter) == [:conflicts, :unknown, :conflicts, :agrees, :unknown]
  expect ties(:companion, father, daughter) == [:unknown, :unknown, :close, :agrees, :unknown]

  // A child's entry names the father, so it says nothing about the mother.
  expect ties(:daughter, daughter, Entry { ..father, sex: :female })[0] == :unknown
}

test "a parent whose sex is blank keeps a likeness to the child's father, and is spared a difference" {
  child = Entry { number: 20, father: Name.read("Budhu") }
  expect ties(:son, child, Entry { number: 10, name: Name.read("Boodhoo") })[0] == :agrees
  expect ties(:son, child, Entry { number: 10, name: Name.read("Janki") })[0] == :unknown
  expect ties(:son, child, Entry { number: 10, name: Name.read("Gopal"), sex: :male })[0]
    == :conflicts
}

test "a sister's marriage, or a distant line, is no evidence" {
  wife = Entry { number: 14, remark: Remark { relation: :wife, number: 15 } }
  expect judge().kinship(:sister, wife, Entry { number: 10 }, []) == 0
}

test "a marriage to a third entry costs a couple 8 points, whichever of them has it, or if both do" {
  (man, woman) = (Entry { number: 10 }, Entry { number: 20 })
  husband = Entry { ..man, remark: Remark { relation: :husband, number: 9 } }
  wife = Entry { ..woman, remark: Remark { relation: :wife, number: 19 } }
  her_husband = Entry { ..man, remark: Remark { relation: :husband, number: 20 } }
  for (he, she) in [(husband, woman), (man, wife), (husband, wife), (her_husband, wife)] {
    expect judge().kinship(:husband, he, she, []) == -8
      and judge().kinship(:wife, she, he, []) == -8
  }

  sister = Entry { ..woman, remark: Remark { relation: :sister, number: 19 } }
  expect judge().kinship(:wife, sister, man, []) == 0
    and judge().kinship(:companion, wife, man, []) == 0
}

test "a voyage is compared by its year and its port" {
  voyage = test_ship([])
  expect ["1870s", "1869", "1868", ""].map(text => judge().arrival(read_years(text), voyage))
    == [:agrees, :close, :conflicts, :unknown]
  expect judge_port(:madras, voyage) == :agrees and judge_port(:bombay, voyage) == :conflicts
  expect judge_port(none, voyage) == :unknown
}

test "a parent is at least 14 years older, give or take the leeway" {
  child = Entry { number: 20, age: 10 }
  expect [20, 21, 23, 24].map(age => ties(:mother, Entry { number: 10, age }, child)[1])
    == [:conflicts, :close, :close, :agrees]
}

test "districts are compared as names are, and don't conflict for a spouse or a companion" {
  ancestor = Entry { number: 10, district: Name.read("Tannah") }
  for relation in Relation.all {
    points = ["Tanah", "Pannah", "Malwan", ""].map(
      district => judge()
        .kinship(relation, Entry { number: 20, district: Name.read(district) }, ancestor, [])
    )
    expect points == [2, 1, if relation is :husband | :wife | :companion { 0 } else { -2 }, 0]
  }
}

// The clerk wrote the child as the son or the daughter of X9.
fn remark_on_child(relation: Relation, parent_sex: Sex?, third: Entry) -> Verdict {
  parent = Entry { number: 10, sex: parent_sex }
  child = Entry {
    number: 20,
    remark: Remark { relation: each(Relation.son, Relation.daughter), number: 9 },
  }

  (relative, ancestor) = if relation is :father | :mother {
    (parent, child)
  } else {
    (child, parent)
  }

  judge().tie(:remark, relation, relative, ancestor, [third, parent, child])
}

test "another man's child conflicts with a father, and with nobody else" {
  (relation, sex) =
    (Relation.all[each(0..Relation.all.size)], [some(Sex.male), some(Sex.female), none][each(0..3)])
  is_father = relation == :father or (relation is :son | :daughter and sex == Sex.male)
  expect remark_on_child(relation, sex, Entry { number: 9, sex: :male })
    == if is_father { :conflicts } else { :unknown }
}

test "a child of a woman, of an entry with no sex or of one that isn't there is no other man's" {
  third =
    each(Entry { number: 9, sex: :female }, Entry { number: 9 }, Entry { number: 8, sex: :male })
  expect remark_on_child(each(Relation.father, Relation.son), :male, third) == :unknown
}
