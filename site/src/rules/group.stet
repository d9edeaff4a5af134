// The best group for one ancestor, and what's claimed of it.
import ./clues {
  could_be, could_be_relatives, group_clues, has_group, is_open_to, none_beats, voyage_clues,
}
import ./evidence { Judge, arrival_weight, judge_port, port_weight }
import ./family { Scores }
import ./numbers { numbered_lines }
import ./query { Query }
import ./register { Entry, Voyage }
import ./seating { seated_count }
import ./tables { Tables, are_scores, scores_are_clues }
import ./vouching { may_have_another_name }

// The entries that might be the travelers. A group holds just one voyage, and its people are lines
// of that voyage's register, so they can't have come on different ships.
pub type Group {
  pub readonly voyage: Frozen<Voyage>,
  pub readonly ancestor_line: Size,
  pub readonly relative_lines: List<Size?>,
  pub readonly points: Int,
}
  claim @ancestor_line < @voyage.entries.size
  claim every seat in @relative_lines {
    if seat is some(line) { line < @voyage.entries.size }
  }
  // One entry never stands for two of the travelers.
  claim every who, seat in @relative_lines {
    if seat is some(line) {
      line != @ancestor_line and every other in 0..who { @relative_lines[other] != line }
    }
  }

pub fn Group.ancestor(self) -> read Entry { @voyage.entries[@ancestor_line] }

pub fn Group.relative(self, who: Size) -> read Entry? { @voyage.entries[try @relative_lines[who]] }

// The best group in which the entry at `line` is the ancestor.
pub fn best_group(
  voyage: Frozen<Voyage>,
  line: Size,
  query: Query,
  tables: Tables,
  judge: Judge,
) -> Group? {
  proved require line < voyage.entries.size and tables.are_for(voyage, query, judge)
  claim if result is some(group) {
    group.voyage == voyage
      and group.ancestor_line == line
      and group.scores_its_clues(query, judge)
      and group.is_plausible(query, judge)
      and group.misses_nobody(query, judge)
      and group.is_best(query, judge)
  }

  claim none_beats(result?.points else 0, voyage, line, query, judge)
  claim result is not none or not has_group(voyage, line, query, judge)

  ancestor = voyage.entries[line]
  if query.ancestor.excludes(ancestor) { return none }
  numbered = try numbered_lines(voyage, line, query)

  // Relatives can make up for other conflicts. If they always could for a name too, any large
  // household would come before the one entry that has the ancestor's name.
  fit = judge.fit(query.ancestor, ancestor, voyage.year)
  if fit < 0
      and not query.ancestor.is_numbered()
      and judge.field(:name, query.ancestor, ancestor, voyage.year) == :conflicts
      and not may_have_another_name(voyage, line, query, tables, judge) {
    return none
  }

  scores = tables.scores(voyage, line, query, numbered, judge)
  seating = scores.best()
  proof scores_are_clues(scores, voyage, line, query, judge)
  points = fit + seating.points + voyage_points(voyage, query, judge)
  Group { voyage, ancestor_line: line, relative_lines: seating.lines, points }
}

fn voyage_points(voyage: Voyage, query: Query, judge: Judge) -> Int {
  claim result == voyage_clues(judge, query, voyage)

  arrival_weight.points(judge.arrival(query.arrival, voyage))
    + port_weight.points(judge_port(query.port, voyage))
}

// The scores that the group was chosen by.
pub fn Group.scores(self, query: Query, judge: Judge) -> Scores {
  proved require @is_plausible(query, judge)
  claim are_scores(result, @voyage, @ancestor_line, query, judge)

  numbered = numbered_lines(@voyage, @ancestor_line, query) else panic("the group has those lines")
  Tables(@voyage, query, judge).scores(@voyage, @ancestor_line, query, numbered, judge)
}

pub spec fn Group.is_worth_listing(self, query: Query) -> Bool {
  @points > 0 or query.ancestor.number is not none
}

// Nothing but its clues gives a group points or takes them away, and a blank is no clue.
pub spec fn Group.scores_its_clues(self, query: Query, judge: Judge) -> Bool {
  @relative_lines.size == query.relatives.size
    and @points
      == group_clues(judge, query, @voyage, @voyage.entries[@ancestor_line], @relative_lines)
}

// The group has a place for each traveler, and uses no entry that was ruled out for them. Anyone
// who has a number has the entry with that number. Of the others, the ancestor is no stranger or is
// vouched for, and no relative has more against them than for them.
pub spec fn Group.is_plausible(self, query: Query, judge: Judge) -> Bool {
  could_be(@voyage, @ancestor_line, @relative_lines, query, judge)
}

// A relative is missing only if each entry that's left is ruled out, or has more against it than
// for it. A head may also be missing for the others' sake.
pub spec fn Group.misses_nobody(self, query: Query, judge: Judge) -> Bool {
  opaque

  @relative_lines.size == query.relatives.size and every who, seat in @relative_lines {
    every line in 0..@voyage.entries.size {
      if seat is none
          and not query.is_head(who)
          and is_open_to(who, line, @relative_lines, @voyage, @ancestor_line, query, judge) {
        @relative_lines.has(line)
      }
    }
  }
}

// No other way to share the ship's entries among the relatives scores more, or as much with more of
// them found.
pub spec fn Group.is_best(self, query: Query, judge: Judge) -> Bool {
  opaque

  every seats: List<Size?> {
    if could_be_relatives(@voyage, @ancestor_line, seats, query, judge) {
      points = group_clues(judge, query, @voyage, @voyage.entries[@ancestor_line], seats)
      points < @points
        or (points == @points and seated_count(seats) <= seated_count(@relative_lines))
    }
  }
}
