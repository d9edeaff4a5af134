// The order in which relatives are added never changes a group's points. The search is proved to
// find the best of the groups that are allowed, and this shows that those are the same in any
// order. Any order can be reached by having two relatives change places, again and again.
import ./clues {
  could_be, could_be_relatives, group_clues, is_paired_with, is_vouched_for, whole_score,
}
import ./evidence { Judge }
import ./query { Query }
import ./register { Voyage }

spec fn moved(who: Size, one: Size, other: Size) -> Size {
  if who == one { other } else if who == other { one } else { who }
}

// Whether the stories differ only in that those two relatives have changed places.
pub spec fn is_reordered(first: Query, second: Query, one: Size, other: Size) -> Bool {
  first.ancestor == second.ancestor
    and first.arrival == second.arrival
    and first.port == second.port
    and first.relatives.size == second.relatives.size
    and one < first.relatives.size
    and other < first.relatives.size
    and every who, kin in second.relatives { kin == first.relatives[moved(who, one, other)] }
}

pub spec fn following(seats: [Size?], one: Size, other: Size) -> [Size?] {
  require one < seats.size and other < seats.size

  seats.with_item_at(one, seats[other]).with_item_at(other, seats[one])
}

proof fn pairs_can_follow(first: Query, second: Query, one: Size, other: Size, who: Size) {
  require is_reordered(first, second, one, other) and who < first.relatives.size
  claim every head: Size {
    is_paired_with(second, who, head)
      == is_paired_with(first, moved(who, one, other), moved(head, one, other))
  }

  claim if second.head_for(who) is some(head) {
    first.head_for(moved(who, one, other)) == moved(head, one, other)
  } else {
    first.head_for(moved(who, one, other)) is none
  }
}

// If the relatives take their lines with them, the group is still allowed, and has the same points.
pub proof fn the_order_changes_no_points(
  voyage: Voyage,
  line: Size,
  seats: [Size?],
  first: Query,
  second: Query,
  one: Size,
  other: Size,
  judge: Judge,
) {
  require is_reordered(first, second, one, other) and could_be(voyage, line, seats, first, judge)

  spec ancestor = voyage.entries[line]
  spec after = following(seats, one, other)
  claim could_be(voyage, line, after, second, judge)
  claim group_clues(judge, second, voyage, ancestor, after)
    == group_clues(judge, first, voyage, ancestor, seats)

  prove every who in 0..seats.size {
    was = moved(who, one, other)
    whole_score(judge, second, voyage, ancestor, after, who, after[who])
      == whole_score(judge, first, voyage, ancestor, seats, was, seats[was])
  } by {
    pairs_can_follow(first, second, one, other, who)
  }

  spec scores = range_list(0, seats.size)
    .map(who => whole_score(judge, first, voyage, ancestor, seats, who, seats[who]))
  spec moved_scores = range_list(0, seats.size)
    .map(who => whole_score(judge, second, voyage, ancestor, after, who, after[who]))
  prove moved_scores == scores.with_item_at(one, scores[other]).with_item_at(other, scores[one])
  prove moved_scores.sum() == scores.sum()
  prove could_be_relatives(voyage, line, after, second, judge)
  prove if is_vouched_for(voyage, line, first, judge) {
    is_vouched_for(voyage, line, second, judge)
  }
}
