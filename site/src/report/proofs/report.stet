part of report

// Turns what a line would cost a family's scores into what's claimed of a rival's clues.
proof fn losses_are_clues(
  losses: [Int?],
  who: Size,
  scores: Scores,
  group: Group,
  query: Query,
  judge: Judge,
) {
  require group.is_plausible(query, judge) and group.scores_its_clues(query, judge)
  require who < query.relatives.size
    and are_scores(scores, group.voyage, group.ancestor_line, query, judge)
  require scores.are_losses(losses, who, group.relative_lines)
  claim every line, loss in losses {
    (loss is some(points) and points <= 4)
      == (not group.relative_lines.has(line) and is_near(line, who, group, query, judge))
  } by {
    scores_are_clues(scores, group.voyage, group.ancestor_line, query, judge)
    cases query.is_head(who)
  }
}
