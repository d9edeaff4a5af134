// Looks for people who fit together on one voyage.
import ./clues {
  someone_vouches, could_be, field_clues, group_clues, is_open_to, is_paired_with, is_vouched_for,
  none_beats, relative_clues, tie_clues, voyage_clues, could_be_relatives, is_left_for, pair_clues,
  whole_score, has_group, may_have,
}
import ./evidence {
  Field, Judge, Person, Verdict, arrival_weight, judge_port, head_to, head_of, port_weight,
}
import ./family { Pair, PairPoints, Scores }
import ./register { Entry, Port, Relation, Voyage }
import ./seating { Offers, max_relatives, seated_count }
import ./years { Span }

part proofs/search

pub data Kin { relation: Relation, person: Person }

// An ancestor, and the relatives who are said to have traveled with them.
pub data Query {
  ancestor: Person,
  relatives: List<Kin> = [],
  arrival: Span? = none,
  port: Port? = none,
} where relatives.size <= max_relatives

pub fn Query.is_blank(self) -> Bool {
  @relatives.is_empty()
    and @arrival is none
    and @port is none
    and not @ancestor.is_numbered()
    and not Field.all.any(field => @ancestor.knows(field))
}

// Which of the relatives is this one's head, if any. Neither of two fathers or two husbands is.
pub fn Query.head_for(self, who: Size) -> Size? {
  require who < @relatives.size
  claim every head: Size { (result == head) == is_paired_with(self, who, head) }

  wanted = try head_of(@relatives[who].relation)
  if @relatives.count(kin => kin.relation == wanted) > 1 { return none }
  @relatives.find_where(kin => kin.relation == wanted)
}

// Whether anyone is compared with this relative.
pub spec fn Query.is_head(self, head: Size) -> Bool {
  any who in 0..@relatives.size { is_paired_with(self, who, head) }
}

// The entries that might be the travelers. A group holds just one voyage, and its people are lines
// of that voyage's register, so they can't have come on different ships.
pub type Group {
  pub readonly voyage: Frozen<Voyage>,
  pub readonly ancestor_line: Size,
  pub readonly relative_lines: List<Size?>,
  pub readonly points: Int,
}
  claim @ancestor_line < @voyage.entries.size
  claim every seat in @relative_lines {
    if seat is some(line) { line < @voyage.entries.size }
  }
  // One entry never stands for two of the travelers.
  claim every who, seat in @relative_lines {
    if seat is some(line) {
      line != @ancestor_line and every other in 0..who { @relative_lines[other] != line }
    }
  }

pub fn Group.ancestor(self) -> read Entry { @voyage.entries[@ancestor_line] }

pub fn Group.relative(self, who: Size) -> read Entry? { @voyage.entries[try @relative_lines[who]] }

// Every group that has more for it than against it, or the ancestor's number, with the best first.
pub fn search(voyages: [Frozen<Voyage>], query: Query, judge: Judge) -> List<Group> {
  claim every group in result { voyages.has(group.voyage) }
  claim every group in result { group.scores_its_clues(query, judge) }
  claim every group in result { group.is_plausible(query, judge) }
  claim every place in 1..result.size { result[place - 1].points >= result[place].points }
  claim every group in result {
    group.is_worth_listing(query) and group.misses_nobody(query, judge)
  }

  claim every group in result { group.is_best(query, judge) }

  // No group is left out, except for one with the same ancestor that scores as much or more.
  claim every voyage in voyages {
    every line in 0..voyage.entries.size { is_covered(result, voyage, line, query, judge) }
  }

  // No entry is the ancestor twice.
  claim if are_different(voyages) { have_different_ancestors(result) }

  var groups = List<Group>()
  for at, voyage in voyages {
    invariant every done in voyages[..at] {
      every line in 0..done.entries.size { is_covered(groups, done, line, query, judge) }
    }

    invariant every group in groups { voyages[..at].has(group.voyage) }
    invariant every group in groups {
      group.is_worth_listing(query)
        and group.misses_nobody(query, judge)
        and group.is_best(query, judge)
    }

    invariant if are_different(voyages) { have_different_ancestors(groups) }

    tables = Tables(voyage, query, judge)
    for line in 0..voyage.entries.size {
      invariant every done in voyages[..at] {
        every other in 0..done.entries.size { is_covered(groups, done, other, query, judge) }
      }

      invariant every group in groups {
        group.is_worth_listing(query)
          and group.misses_nobody(query, judge)
          and group.is_best(query, judge)
      }

      invariant every tried in 0..line { is_covered(groups, voyage, tried, query, judge) }
      invariant every group in groups {
        voyages[..at].has(group.voyage) or (group.voyage == voyage and group.ancestor_line < line)
      }

      invariant if are_different(voyages) { have_different_ancestors(groups) }

      group = best_group(voyage, line, query, tables, judge) else continue
      if group.points > 0 or query.ancestor.is_numbered() { groups.push(group) }
    }
  }

  groups.sort_by(group => -group.points)
  groups
}

pub spec fn Group.is_worth_listing(self, query: Query) -> Bool {
  @points > 0 or query.ancestor.number is not none
}

// Nothing but its clues gives a group points or takes them away, and a blank is no clue.
pub spec fn Group.scores_its_clues(self, query: Query, judge: Judge) -> Bool {
  @relative_lines.size == query.relatives.size
    and @points
      == group_clues(judge, query, @voyage, @voyage.entries[@ancestor_line], @relative_lines)
}

// The group has a place for each traveler, and uses no entry that was ruled out for them. Anyone
// who has a number has the entry with that number. Of the others, the ancestor is no stranger or is
// vouched for, and no relative has more against them than for them.
pub spec fn Group.is_plausible(self, query: Query, judge: Judge) -> Bool {
  could_be(@voyage, @ancestor_line, @relative_lines, query, judge)
}

// A relative is missing only if each entry that's left is ruled out, or has more against it than
// for it. A head may also be missing for the others' sake.
pub spec fn Group.misses_nobody(self, query: Query, judge: Judge) -> Bool {
  opaque

  @relative_lines.size == query.relatives.size and every who, seat in @relative_lines {
    every line in 0..@voyage.entries.size {
      if seat is none
          and not query.is_head(who)
          and is_open_to(who, line, @relative_lines, @voyage, @ancestor_line, query, judge) {
        @relative_lines.has(line)
      }
    }
  }
}

// No other way to share the ship's entries among the relatives scores more, or as much with more of
// them found.
pub spec fn Group.is_best(self, query: Query, judge: Judge) -> Bool {
  opaque

  every seats: List<Size?> {
    if could_be_relatives(@voyage, @ancestor_line, seats, query, judge) {
      points = group_clues(judge, query, @voyage, @voyage.entries[@ancestor_line], seats)
      points < @points
        or (points == @points and seated_count(seats) <= seated_count(@relative_lines))
    }
  }
}

// Whether the best group with this ancestor is listed, if it has more for it than against it, or
// the ancestor has a number.
pub spec fn is_covered(
  groups: [Group],
  voyage: Frozen<Voyage>,
  line: Size,
  query: Query,
  judge: Judge,
) -> Bool {
  (if query.ancestor.number is none {
    none_beats(0, voyage, line, query, judge)
  } else {
    not has_group(voyage, line, query, judge)
  })
    or any group in groups {
      group.voyage == voyage
        and group.ancestor_line == line
        and none_beats(group.points, voyage, line, query, judge)
    }
}

pub spec fn are_different(voyages: [Frozen<Voyage>]) -> Bool {
  every later, voyage in voyages { not voyages[..later].has(voyage) }
}

pub spec fn have_different_ancestors(groups: [Group]) -> Bool {
  every i, one in groups {
    every j, other in groups {
      i == j or one.voyage != other.voyage or one.ancestor_line != other.ancestor_line
    }
  }
}

// The best group in which the entry at `line` is the ancestor.
fn best_group(
  voyage: Frozen<Voyage>,
  line: Size,
  query: Query,
  tables: Tables,
  judge: Judge,
) -> Group? {
  proved require line < voyage.entries.size and tables.are_for(voyage, query, judge)
  claim if result is some(group) {
    group.voyage == voyage
      and group.ancestor_line == line
      and group.scores_its_clues(query, judge)
      and group.is_plausible(query, judge)
      and group.misses_nobody(query, judge)
      and group.is_best(query, judge)
  }

  claim none_beats(result?.points else 0, voyage, line, query, judge)
  claim result is not none or not has_group(voyage, line, query, judge)

  ancestor = voyage.entries[line]
  if query.ancestor.excludes(ancestor) { return none }
  numbered = try numbered_lines(voyage, line, query)

  // Relatives can make up for other conflicts. If they always could for a name too, any large
  // household would come before the one entry that has the ancestor's name.
  fit = judge.fit(query.ancestor, ancestor, voyage.year)
  if fit < 0
      and not query.ancestor.is_numbered()
      and judge.field(:name, query.ancestor, ancestor, voyage.year) == :conflicts
      and not may_have_another_name(voyage, line, query, tables, judge) {
    return none
  }

  scores = tables.scores(voyage, line, query, numbered, judge)
  seating = scores.best()
  proof scores_are_clues(scores, voyage, line, query, judge)
  points = fit + seating.points + voyage_points(voyage, query, judge)
  Group { voyage, ancestor_line: line, relative_lines: seating.lines, points }
}

// The line of each relative who has a number. Gives none if one of them can't have theirs.
fn numbered_lines(voyage: Voyage, ancestor_line: Size, query: Query) -> List<Size?>? {
  proved require ancestor_line < voyage.entries.size
  claim if result is some(numbered) {
    numbered.size == query.relatives.size
      and are_numbered_lines(numbered, voyage, ancestor_line, query)
  } else {
    every seats: List<Size?> {
      every judge: Judge {
        not could_be_relatives(voyage, ancestor_line, seats, query, judge)
      }
    }
  }

  var numbered = List<Size?>()
  for who, kin in query.relatives {
    invariant numbered.size == who and are_numbered_lines(numbered, voyage, ancestor_line, query)

    number = kin.person.number else {
      numbered.push(none)
      continue
    }

    line = try voyage.entries.find_where(entry => entry.number == number)
    if line == ancestor_line or numbered.has(line) or kin.person.ruled_out.has(number) {
      return none
    }

    numbered.push(line)
  }

  numbered
}

// What's the same whoever the ancestor is, and so is worked out once for a voyage. Each list has a
// row for each relative.
data Tables { fits: List<Fits>, pairs: List<Pair?> }

fn Tables.new(voyage: Voyage, query: Query, judge: Judge) -> Tables {
  claim result.are_for(voyage, query, judge)

  fits = query.relatives.map(kin => own_fits(kin.person, voyage, judge))
  Tables { fits, pairs: pairs_on(voyage, query, judge) }
}

// What each line is worth to each relative, when the ancestor has `line`.
fn Tables.scores(
  self,
  voyage: Voyage,
  line: Size,
  query: Query,
  take numbered: List<Size?>,
  judge: Judge,
) -> Scores {
  proved require line < voyage.entries.size and @are_for(voyage, query, judge)
  proved require numbered.size == query.relatives.size
    and are_numbered_lines(numbered, voyage, line, query)
  claim are_scores(result, voyage, line, query, judge)

  alone = List.filled_by(
    @fits.size,
    who => offers_to(query.relatives[who].relation, @fits[who].offers, voyage, line, judge),
  )
  Scores { alone, pairs: @pairs, numbered, line_count: voyage.entries.size }
}

// The scores that the group was chosen by.
pub fn Group.scores(self, query: Query, judge: Judge) -> Scores {
  proved require @is_plausible(query, judge)
  claim are_scores(result, @voyage, @ancestor_line, query, judge)

  numbered = numbered_lines(@voyage, @ancestor_line, query) else panic("the group has those lines")
  Tables(@voyage, query, judge).scores(@voyage, @ancestor_line, query, numbered, judge)
}

// What any two lines would score as each relative and their head.
fn pairs_on(voyage: Voyage, query: Query, judge: Judge) -> List<Pair?> {
  claim are_pairs(result, voyage, query, judge)

  // Comparing names is slow, so relatives share their points if their head is the same to them: a
  // father, or a husband.
  var by_head = Map<Relation, PairPoints>(), pairs = List<Pair?>()
  for who, kin in query.relatives {
    invariant pairs.size == who
      and every done, pair in pairs { is_pair(pair, done, voyage, query, judge) }
    invariant every his_relation, points in by_head {
      theirs: Relation = if his_relation == :husband { :mother } else { :son }
      are_pair_points(points, theirs, voyage.entries, judge)
    }

    head = query.head_for(who) else {
      pairs.push(none)
      continue
    }

    his_relation = head_to(kin.relation)
    points = by_head.get(his_relation) else pair_points(kin.relation, voyage.entries, judge)
    by_head[his_relation] = points
    pairs.push(Pair { head, points })
  }

  pairs
}

fn pair_points(relation: Relation, register: [Entry], judge: Judge) -> PairPoints {
  claim are_pair_points(result, relation, register, judge)

  Frozen.of(
    register.map(his => register.map(entry => judge.pairing(relation, entry, his, register)))
  )
}

// Whether a relative's entry vouches for the one at `line`, and none of that one's fields conflicts
// but its name.
fn may_have_another_name(
  voyage: Voyage,
  line: Size,
  query: Query,
  tables: Tables,
  judge: Judge,
) -> Bool {
  proved require line < voyage.entries.size and tables.are_for(voyage, query, judge)
  claim result == is_vouched_for(voyage, line, query, judge)

  // Few entries have a voucher, so asking that first saves comparing most entries' fields again.
  has_voucher(voyage, line, query, tables, judge) and Field.all.all(field => {
    field == :name
      or judge.field(field, query.ancestor, voyage.entries[line], voyage.year) != :conflicts
  })
}

fn has_voucher(voyage: Voyage, line: Size, query: Query, tables: Tables, judge: Judge) -> Bool {
  proved require line < voyage.entries.size and tables.are_for(voyage, query, judge)
  claim result == someone_vouches(voyage, line, query, judge)

  ancestor = voyage.entries[line]
  for who, kin in query.relatives {
    fits = tables.fits[who]
    for other, entry in voyage.entries {
      if other == line or fits.names[other] != :agrees { continue }
      fit = fits.offers[other] else continue
      if not kin.person.is_numbered()
          and query.relatives.any(it => it.person.number == entry.number) {
        continue
      }

      is_tied = judge.tie(:remark, kin.relation, entry, ancestor, voyage.entries) == :agrees
        or judge.tie(:fathers, kin.relation, entry, ancestor, voyage.entries) == :agrees
      if is_tied and fit + judge.kinship(kin.relation, entry, ancestor, voyage.entries) >= 0 {
        return true
      }
    }
  }

  false
}

fn voyage_points(voyage: Voyage, query: Query, judge: Judge) -> Int {
  claim result == voyage_clues(judge, query, voyage)

  arrival_weight.points(judge.arrival(query.arrival, voyage))
    + port_weight.points(judge_port(query.port, voyage))
}

// `offers` has what each line's own fields score as one person. `names` has the verdict on each
// line's name, and is kept just for `has_voucher`, which would otherwise compare them all again for
// each ancestor.
data Fits { offers: Offers, names: List<Verdict> }

fn own_fits(person: Person, voyage: Voyage, judge: Judge) -> Fits {
  claim are_own_fits(result, person, voyage, judge)

  names = voyage.entries.map(entry => judge.field(:name, person, entry, voyage.year))
  offers: Offers = List.filled_by(names.size, line => {
    entry = voyage.entries[line]
    if person.excludes(entry) { return none }
    Field.name.weight.points(names[line]) + judge.fit_apart_from_name(person, entry, voyage.year)
  })

  Fits { offers, names }
}

// Whether each line has its name's verdict, and is on offer for just what its fields score, unless
// the person may not have it.
spec fn are_own_fits(fits: Fits, person: Person, voyage: Voyage, judge: Judge) -> Bool {
  fits.offers.size == fits.names.size == voyage.entries.size
    and every line, entry in voyage.entries {
      fits.names[line] == judge.field(:name, person, entry, voyage.year)
        and if fits.offers[line] is some(points) {
          may_have(person, entry) and points == field_clues(judge, person, entry, voyage.year)
        } else {
          not may_have(person, entry)
        }
    }
}

// What each line scores as a relative, by its own fields and its ties with the ancestor.
fn offers_to(
  relation: Relation,
  fits: Offers,
  voyage: Voyage,
  ancestor_line: Size,
  judge: Judge,
) -> Offers {
  require fits.size == voyage.entries.size and ancestor_line < fits.size
  claim result.size == fits.size
  claim every line, offer in result {
    if line != ancestor_line and fits[line] is some(fit) {
      points = fit + tie_clues(
        judge,
        relation,
        voyage.entries[line],
        voyage.entries[ancestor_line],
        voyage.entries,
      )
      offer is some(offered) and offered == points
    } else {
      offer is none
    }
  }

  ancestor = voyage.entries[ancestor_line]
  List.filled_by(fits.size, line => {
    points =
      (try fits[line]) + judge.kinship(relation, voyage.entries[line], ancestor, voyage.entries)
    if line != ancestor_line { points } else { none }
  })
}
