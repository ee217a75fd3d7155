// Finds a query's matches with cursors that only move forward.
//
// Each part of a query has a Matcher, which answers one question: of the matches in this stretch
// that start at or after `from` and end by `until`, which ends first? That end never falls as
// `from` rises, so no part has to look back. A Matcher's `until` is the same all through a stretch.
//
// This file has what every kind of query shares. Each other job is a part in matcher/.

part matcher/compiling, matcher/skipping, matcher/choices, matcher/groups, matcher/exclusion
part matcher/highlights, proofs/readiness, proofs/kept_words

import ./backlog { Backlog, none_excludes_before, place_of }
import ./layout { Position, Span, Stretch, all_counts_agree, end_of_manual, is_true_of }
import ./lookout { Lookout }
import ./problem { Problem }
import ./proofs/certainty { has_an_exclusion }
import ./proofs/first_match {
  has_match_within, has_parts, is_clear, is_obstacle, is_window, meets, no_parts_end_before,
  none_ends_before, none_starts_in, starts_early_enough,
}
import ./proofs/margins { counts_against_in }
import ./query { Exclusion, Group, Query, are_well_formed, is_well_formed, max_query_depth }
import ./spec/contents { Contents, Index, viewer_shows }
import ./spec/goal { Goal, parts_weigh_less, weight }
import ./spec/meaning { is_tightest }
import ./standard { Standard }
import ./viewer { Manual, every_read_worked }
import ./word_cursor { WordCursor }

type Outcome =
  | found(Span)
  // No more matches end by `until`, and any later one has a word at or after this position.
  | not_before(Position)

spec fn Outcome.is_within(self, from: Int, until: Int) -> Bool {
  if self is :found(span) { from <= span.start and span.end <= until } else { true }
}

// Returns the soonest that a match can end, going by this answer.
spec fn Outcome.least_end(self) -> Int {
  match self {
    :found(span) => span.end
    :not_before(position) => position + 1
  }
}

// Returns whether this is the right answer to the question.
spec fn Outcome.answers(self, text: Contents, goal: Goal, question: Ask) -> Bool {
  none_ends_before(text, goal, question.from, @least_end()) and match self {
    :found(span) =>
      meets(text, goal, span) and question.from <= span.start and span.end <= question.until
    :not_before(position) => question.until <= position
  }
}

type Rule = word(WordCursor) | any_of(Choices) | near(Parts) | in_order(Parts) | without(Filter)

// `last` is the latest answer. It's given again for as long as it holds, because the cursors may
// have moved past the `from` that was asked for.
pub type Matcher {
  rule: Rule,
  last: Outcome = :not_before(0),
  pub readonly goal: ProofOnly<Goal>,
  // The question that `last` was worked out for.
  pub readonly asked: ProofOnly<Ask> = proof_only(no_question()),
}
  claim @rule.is_for(@goal)
  claim if @last is :found(span) { @rule.explains(span) }
  claim every method { @goal == old @goal }
  claim every method {
    if succeeds { every_read_worked() }
  }

spec fn are_parts_of(matchers: [Matcher], goal: Goal) -> Bool {
  matchers.size == goal.parts().size
    and every i in 0..matchers.size { matchers[i].goal == goal.part(goal.parts()[i]) }
}

spec fn Rule.is_for(self, goal: Goal) -> Bool {
  match self {
    :word(cursor) => goal.query == :word(cursor.word)
    :any_of(choices) => choices.goal == goal
    :near(parts) => parts.goal == goal and goal.query is :near(_)
    :in_order(parts) => parts.goal == goal and goal.query is :in_order(_) | :phrase(_)
    :without(filter) => filter.goal == goal
  }
}

// A match that has no smaller one inside it. Its highlights are in order, with no repeats.
pub data Match { span: Span, highlights: List<Int> }

pub fn Matcher.has_exclusion(self) -> Bool {
  claim terminates
  claim result == has_an_exclusion(@goal.query)

  match @rule {
    :word(_) => false
    :any_of(Choices { choices, .. }) => choices.any(choice => choice.has_exclusion())
    :near(group) | :in_order(group) => group.parts.any(part => part.has_exclusion())
    :without(_) => true
  }
}

// Returns the first of the stretch's tightest matches that starts at or after `from`, if it ends by
// `until`. Stretches have to be searched in order, and `from` has to be past the start of the last
// match.
pub fn Matcher.next_tightest(
  edit self,
  stretch: Stretch,
  from: Position,
  until: Position,
) -> Match? {
  proved require stretch.can_search(from, until) and @goal.standard is :possible
  claim if succeeds and result is some(found) {
    from <= found.span.start
      and found.span.end <= until
      and run_through(found.highlights, found.span.start, found.span.end)
  }

  claim if succeeds and (old self).keeps_to(stretch) {
    @keeps_to(stretch)
      and if result is some(found) {
        every at in found.highlights { not stretch.gaps.has(at) }
      }
  }

  claim every index: Index {
    if is_true_of(index, stretch) and (old self).is_ready(index, ask(stretch, from, until)) {
      succeeds and match result {
        some(found) => is_tightest(index.text, @goal.query, found.span)
          and none_ends_before(index.text, @goal, from, found.span.end)
          and @is_ready(index, ask(stretch, found.span.start + 1, until))
        none => none_ends_before(index.text, @goal, from, until + 1)
          and @is_ready(index, ask(stretch, from, until))
      }
    }
  }

  :found(first) = @find(stretch, from, until) else return none

  // No match ends sooner than the first, so a smaller one could only start later and end with it.
  // Looking for one moves the parts on, so each candidate's highlights are collected beforehand.
  var span = first, highlights = List<Int>()
  loop {
    decreases span.end - span.start
    invariant @last == :found(span) and highlights.is_empty()
    invariant from <= span.start and span.end == first.end
    invariant if (old self).keeps_to(stretch) { @keeps_to(stretch) }
    invariant every index: Index {
      if is_true_of(index, stretch) and (old self).is_ready(index, ask(stretch, from, until)) {
        meets(index.text, @goal, span) and @is_ready(index, ask(stretch, span.start, until))
      }
    }

    @add_highlights(edit highlights)
    :found(later) = @find(stretch, span.start + 1, until) else break
    if later.end != span.end { break }
    span = later
    highlights.clear()
  }

  highlights.sort()
  highlights.dedup()
  Match { span, highlights }
}

// Returns whether `span` is the match that ends first, of those that start no earlier than it does.
pub fn Matcher.finds_first(edit self, stretch: Stretch, span: Span, until: Position) -> Bool {
  proved require stretch.can_search(span.start, until) and span.end <= until
  claim every index: Index {
    if is_true_of(index, stretch) and (old self).is_ready(index, ask(stretch, span.start, until)) {
      succeeds
        and @is_ready(index, ask(stretch, span.start, until))
        and if result {
          meets(index.text, @goal, span)
        } else {
          not meets(index.text, @goal, span) or any inner: Span {
            span.holds(inner) and inner != span and meets(index.text, @goal, inner)
          }
        }
    }
  }

  @find(stretch, span.start, until) == :found(span)
}

// It's inline so that finding a word, or giving the last answer again, takes no recursive call.
inline fn Matcher.find(edit self, stretch: Stretch, from: Position, until: Position) -> Outcome {
  proved require stretch.can_search(from, until)
  decreases (weight(@goal.query), 1)
  claim if succeeds { result.is_within(from, until) and result == @last }
  claim if succeeds and (old self).keeps_to(stretch) { @keeps_to(stretch) }
  claim every index: Index {
    if is_true_of(index, stretch) and (old self).is_ready(index, ask(stretch, from, until)) {
      succeeds
        and result.answers(index.text, @goal, ask(stretch, from, until))
        and @is_ready(index, ask(stretch, from, until))
    }
  }

  still_holds = match @last {
    :found(span) => from <= span.start and span.end <= until
    :not_before(position) => position >= until
  }

  if not still_holds {
    // The parts are about to move on, and a failed read could leave them halfway.
    proof rule_stays_ready(@rule, @last.resumption(@asked), ask(stretch, from, until))
    @asked = proof_only(ask(stretch, from, until))
    @last = :not_before(0)
    @last = match edit @rule {
      :word(cursor) => find_word(edit cursor, stretch, from, until, @goal)
      :any_of(choices) => choices.find(stretch, from, until)
      :near(parts) => parts.find_near(stretch, from, until)
      :in_order(parts) => parts.find_in_order(stretch, from, until)
      :without(filter) => filter.find(stretch, from, until)
    }
  }

  @last
}

inline fn find_word(
  edit cursor: WordCursor,
  stretch: Stretch,
  from: Position,
  until: Position,
  goal: ProofOnly<Goal>,
) -> Outcome {
  proved require stretch.can_search(from, until) and goal.query == :word(cursor.word)
  claim if succeeds { result.is_within(from, until) }
  claim if succeeds and result is :found(span) {
    span.end == span.start + 1 and not stretch.gaps.has(span.start)
  }

  claim cursor.word == old cursor.word
  claim every index: Index {
    if is_true_of(index, stretch) and (old cursor).is_ready(index, from) {
      succeeds
        and result.answers(index.text, goal, ask(stretch, from, until))
        and cursor.is_ready(index, from)
    }
  }

  position = cursor.seek_in(stretch, from)
  if position >= until { return :not_before(position) }
  :found(Span { start: position, end: position + 1 })
}
