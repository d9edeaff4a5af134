// The households that the sample stories lead to. They're written by hand, so that each story has
// rivals, conflicts and blanks to weigh.
import ../rules/register { Relation, Sex, StatedAge }
import ./households { Household, Passenger }

fn line(
  name: Str,
  father: Str,
  sex: Sex,
  age: StatedAge?,
  district: Str,
  noted_as: Relation? = none,
) -> Passenger {
  Passenger { name, father, sex, age, district, noted_as }
}

pub fn planted_on(ship: Str) -> Household {
  match ship {
    "Paper Heron" => [
      line("Sookhia", "Boodhoo", :female, 19, "Ghazeepore"),
      line("Ramdeen", "Budhoo", :male, 25, "", noted_as: :brother),
    ]
    "Paper Lotus" => [
      line("Soukia", "Gopaul", :female, 22, ""),
      line("Ram Dhin", "Gopal", :male, 16, "Arrah"),
    ]
    "Paper Monsoon" => [
      line("Sukhiya", "", :female, 27, "Gazipoor"),
      line("Ramdhun", "Mungul", :male, none, "Gazipoor"),
    ]
    "Paper Peacock" => [
      line("Ramasamy", "Cooppen", :male, 35, "Tanjavoor"),
      line("Valiamah", "", :female, 30, "Tanjavoor", noted_as: :wife),
      line("Mooroogen", "Ramsamy", :male, 8, "", noted_as: :son),
    ]
    "Paper Tiger" => [
      line("Gunput", "Dhondoo", :male, 25, "Rutnagiree"),
      line("Vittoo", "Dondou", :male, 20, "Rutnagiree", noted_as: :brother),
    ]
    "Paper Compass" => [line("Nursoo", "Dhondoo", :male, 22, "Rutnagiree")]
    else => []
  }
}
