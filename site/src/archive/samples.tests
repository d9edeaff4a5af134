import ../rules/fixtures { judge }
import ../rules/search { search }
import ./archive { invent_voyages }

fn leading(sample: Sample) -> List<Text> {
  search(invent_voyages(), sample_story(sample).query(invent_voyages()), judge())
    .first_items(2)
    .map(group => {
      relatives = List.filled_by(
        group.relative_lines.size,
        who => group.relative(who)?.name?.written else "-",
      )
      "{group.voyage.ship} {group.points}: {group.ancestor().name?.written else "-"}, {relatives.join(", ")}"
    })
}

test "each sample story leads to the household that was planted for it, and has a rival" {
  expect leading(:sister)
    == ["Paper Heron 36: Sookhia, Ramdeen", "Paper Lotus 32: Soukia, Ram Dhin"]
  expect leading(:boy)[0] == "Paper Peacock 51: Mooroogen, Ramasamy, Valiamah"
  expect leading(:brothers)[0] == "Paper Tiger 45: Gunput, Vittoo, -"
}
