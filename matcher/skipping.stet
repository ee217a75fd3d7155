// Jumps over the tasks that lack the words which a match needs.

part of matcher

// Returns the first position, from `from` on, by which the manual has had the words that a match
// needs. The stretches before `from` have to be done with. Each cursor moves at most once, so a
// rare word makes this a long jump wherever it is in the query.
pub fn Matcher.skip(edit self, from: Position) -> Position {
  decreases (weight(@goal.query), 1)
  claim if succeeds and (old self).is_done_by(from) { @is_done_by(from) }
  claim every index: Index {
    if viewer_shows(index) and (old self).is_ready(index, ask_before(from)) {
      succeeds
        and from <= result
        and none_ends_before(index.text, @goal, from, result + 1)
        and @is_ready(index, ask_before(from))
    }
  }

  proof rule_stays_ready(@rule, @last.resumption(@asked), ask_before(from))
  @asked = proof_only(ask_before(from))
  @last = :not_before(0)
  position = match edit @rule {
    :word(cursor) => cursor.seek(from)
    :any_of(choices) => choices.skip(from)
    :near(parts) | :in_order(parts) => parts.skip(from)
    :without(filter) => filter.wanted.skip(from)
  }

  @last = :not_before(position)
  position
}

fn Choices.skip(edit self, from: Position) -> Position {
  decreases (weight(@goal.query), 0)
  claim if succeeds and are_done_by(old @choices, from) { are_done_by(@choices, from) }
  claim every index: Index {
    if viewer_shows(index) and are_ready(old @choices, index, ask_before(from)) {
      succeeds
        and from <= result
        and none_ends_before(index.text, @goal, from, result + 1)
        and are_ready(@choices, index, ask_before(from))
    }
  }

  var nearest: Position = end_of_manual
  for done, edit choice in @choices {
    invariant every index: Index {
      if viewer_shows(index) and are_ready(old @choices, index, ask_before(from)) {
        are_ready(@choices, index, ask_before(from)) and from <= nearest and every i in 0..done {
          none_ends_before(index.text, @goal.part_at(i), from, nearest + 1)
        }
      }
    }

    nearest = min(nearest, choice.skip(from))
  }

  nearest
}

fn Parts.skip(edit self, from: Position) -> Position {
  proved require @goal.query is :near(_) | :in_order(_) | :phrase(_)
  decreases (weight(@goal.query), 0)
  claim if succeeds and are_done_by(old @parts, from) { are_done_by(@parts, from) }
  claim every index: Index {
    if viewer_shows(index) and are_ready(old @parts, index, ask_before(from)) {
      succeeds
        and from <= result
        and none_ends_before(index.text, @goal, from, result + 1)
        and are_ready(@parts, index, ask_before(from))
    }
  }

  var furthest = from
  for done, edit part in @parts {
    position = part.skip(from)
    proof first_match.a_part_bounds_the_end(@goal, done, from, position + 1)
    furthest = max(furthest, position)
    if furthest == end_of_manual { break }
  }

  furthest
}
