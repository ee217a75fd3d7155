// Finds a query's matches with cursors that only move forward.
//
// Each part of a query has a Matcher, which answers one question: of the matches in this stretch
// that start at or after `from` and end by `until`, which ends first? That end never falls as
// `from` rises, so no part has to look back. A Matcher's `until` is the same all through a stretch.

part proofs/readiness, proofs/kept_words

import ./backlog { Backlog }
import ./layout { Position, Span, Stretch, all_counts_agree, end_of_manual, is_true_of }
import ./lookout { Lookout }
import ./problem { Problem }
import ./proofs/certainty { has_an_exclusion }
import ./proofs/first_match {
  has_match_within, has_parts, is_clear, is_obstacle, is_window, meets, no_parts_end_before,
  none_ends_before, none_starts_in, starts_early_enough,
}
import ./proofs/margins { counts_against_in }
import ./query { Exclusion, Group, Query, are_well_formed, is_well_formed, max_query_depth }
import ./spec/contents { Contents, Index, viewer_shows }
import ./spec/goal { Goal, parts_weigh_less, weight }
import ./spec/meaning { is_tightest }
import ./standard { Standard }
import ./viewer { Manual, every_read_worked }
import ./word_cursor { WordCursor }

type Outcome =
  | found(Span)
  // No more matches end by `until`, and any later one has a word at or after this position.
  | not_before(Position)

spec fn Outcome.is_within(self, from: Int, until: Int) -> Bool {
  if self is :found(span) { from <= span.start and span.end <= until } else { true }
}

// Returns the soonest that a match can end, going by this answer.
spec fn Outcome.least_end(self) -> Int {
  match self {
    :found(span) => span.end
    :not_before(position) => position + 1
  }
}

// Returns whether this is the right answer to the question.
spec fn Outcome.answers(self, text: Contents, goal: Goal, question: Ask) -> Bool {
  none_ends_before(text, goal, question.from, @least_end()) and match self {
    :found(span) =>
      meets(text, goal, span) and question.from <= span.start and span.end <= question.until
    :not_before(position) => question.until <= position
  }
}

// Returns the standard for unwanted matches. The less it takes to be wanted, the more it takes to
// be unwanted.
table opposite(standard: Standard) -> Standard {
  :assured     => :conceivable
  :certain     => :possible
  :possible    => :certain
  :conceivable => :assured
}

fn is_hopeful(standard: Standard) -> Bool { standard is :possible | :conceivable }

type Rule = word(WordCursor) | any_of(Choices) | near(Parts) | in_order(Parts) | without(Filter)

type Choices { choices: List<Matcher>, goal: ProofOnly<Goal> }
  claim @goal.query is :any_of(_) and are_parts_of(@choices, @goal)
  claim every method { @goal == old @goal }
  claim every method {
    if succeeds { every_read_worked() }
  }

type Parts { max_words: Int, parts: List<Matcher>, goal: ProofOnly<Goal> }
  where max_words >= 1 and parts.size >= 1
  claim @max_words == @goal.max_words() and are_parts_of(@parts, @goal)
  claim every method { @goal == old @goal }
  claim every method {
    if succeeds { every_read_worked() }
  }

type Filter {
  wanted: Choices,
  unwanted: Choices,
  backlog: Backlog = Backlog(),
  // It looks for the unwanted words. Only the assured standard needs it.
  lookout: Lookout?,
  margin: Int,
  standard: Standard,
  goal: ProofOnly<Goal>,
  // The latest question that was put to `unwanted`.
  looked: ProofOnly<Ask> = proof_only(no_question()),
} where margin >= 0
  claim @goal.query is :without(exclusion) and @margin == exclusion.margin
  claim @standard == @goal.standard
  claim @wanted.goal == @goal.wanted() and @unwanted.goal == @goal.unwanted()
  claim match @lookout {
    some(lookout) => @standard is :assured and lookout.query == @goal.unwanted().query
    none => @standard is not :assured
  }
  claim every method { @goal == old @goal }
  claim every method {
    if succeeds { every_read_worked() }
  }

// `last` is the latest answer. It's given again for as long as it holds, because the cursors may
// have moved past the `from` that was asked for.
pub type Matcher {
  rule: Rule,
  last: Outcome = :not_before(0),
  pub readonly goal: ProofOnly<Goal>,
  // The question that `last` was worked out for.
  pub readonly asked: ProofOnly<Ask> = proof_only(no_question()),
}
  claim @rule.is_for(@goal)
  claim if @last is :found(span) { @rule.explains(span) }
  claim every method { @goal == old @goal }
  claim every method {
    if succeeds { every_read_worked() }
  }

spec fn are_parts_of(matchers: [Matcher], goal: Goal) -> Bool {
  matchers.size == goal.parts().size
    and every i in 0..matchers.size { matchers[i].goal == goal.part(goal.parts()[i]) }
}

spec fn Rule.is_for(self, goal: Goal) -> Bool {
  match self {
    :word(cursor) => goal.query == :word(cursor.word)
    :any_of(choices) => choices.goal == goal
    :near(parts) => parts.goal == goal and goal.query is :near(_)
    :in_order(parts) => parts.goal == goal and goal.query is :in_order(_) | :phrase(_)
    :without(filter) => filter.goal == goal
  }
}

// Returns whether the parts' latest answers make up this match, so that it can be highlighted.
spec fn Rule.explains(self, span: Span) -> Bool {
  match self {
    :word(_) => span.end == span.start + 1
    :any_of(any_of) => one_found(any_of.choices, span)
    :near(group) | :in_order(group) => together_found(group.parts, span.start, span.end)
    :without(filter) => one_found(filter.wanted.choices, span)
  }
}

spec fn one_found(choices: [Matcher], span: Span) -> Bool {
  any choice in choices { choice.last == :found(span) }
}

spec fn together_found(parts: [Matcher], start: Int, end: Int) -> Bool {
  (every part in parts {
    part.last is :found(span) and start <= span.start and span.end <= end
  })
    and (any part in parts { part.last is :found(span) and span.start == start })
    and (any part in parts { part.last is :found(span) and span.end == end })
}

// A match that has no smaller one inside it. Its highlights are in order, with no repeats.
pub data Match { span: Span, highlights: List<Int> }

// Returns whether the highlights rise from the range's first word to its last, with no repeats.
pub spec fn run_through(highlights: [Int], start: Int, end: Int) -> Bool {
  highlights.has(start)
    and highlights.has(end - 1)
    and (every at in highlights { start <= at < end })
    and every i in 1..highlights.size { highlights[i - 1] < highlights[i] }
}

// Checks a query and prepares to search for it. This doesn't call the viewer.
pub fn Matcher.new(manual: Manual, query: Query, standard: Standard) -> Matcher {
  claim if is_well_formed(query) { succeeds or fails Problem.query_too_deep } else { fails }
  claim if succeeds { result.is_new_for(Goal { query, standard }) }

  compile(manual, query, standard) catch TooDeep(_) { fail Problem.query_too_deep }
}

fn compile(manual: Manual, query: Query, standard: Standard) -> Matcher {
  max_depth max_query_depth
  claim if is_well_formed(query) { succeeds or fails TooDeep } else { fails }
  claim if succeeds { result.is_new_for(Goal { query, standard }) }

  goal: ProofOnly<Goal> = proof_only(Goal { query, standard })
  rule: Rule = match query {
    :word(word) => :word(WordCursor(manual, word))
    :phrase([]) => fail Problem.empty_query
    // A phrase is its words in order, with no room for any others.
    :phrase(words) => :in_order(Parts {
      max_words: words.size,
      parts: words.map(word => compile_word(manual, word, standard)),
      goal,
    })
    :any_of(choices) => :any_of(compile_choices(manual, choices, standard))
    :near(group) => :near(compile_group(manual, group, standard, goal))
    :in_order(group) => :in_order(compile_group(manual, group, standard, goal))
    :without(exclusion) => :without(compile_exclusion(manual, exclusion, standard))
  }

  Matcher { rule, goal }
}

fn compile_word(manual: Manual, word: Int, standard: Standard) -> Matcher {
  claim result.is_new_for(Goal { query: :word(word), standard })

  Matcher {
    rule: :word(WordCursor(manual, word)),
    goal: proof_only(Goal { query: :word(word), standard }),
  }
}

fn compile_choices(manual: Manual, queries: List<Query>, standard: Standard) -> Choices {
  claim if are_well_formed(queries) { succeeds or fails TooDeep } else { fails }
  claim if succeeds {
    result.goal == Goal { query: :any_of(queries), standard } and are_new(result.choices)
  }

  Choices {
    choices: compile_each(manual, queries, standard),
    goal: proof_only(Goal { query: :any_of(queries), standard }),
  }
}

fn compile_group(manual: Manual, group: Group, standard: Standard, goal: ProofOnly<Goal>) -> Parts {
  proved require goal.standard == standard
  proved require goal.query == :near(group) or goal.query == :in_order(group)
  claim if is_well_formed(goal.query) { succeeds or fails TooDeep } else { fails }
  claim if succeeds { result.goal == goal and are_new(result.parts) }

  if group.max_words < 1 { fail Problem.bad_max_words }
  Parts { max_words: group.max_words, parts: compile_each(manual, group.parts, standard), goal }
}

fn compile_exclusion(manual: Manual, exclusion: Exclusion, standard: Standard) -> Filter {
  claim if is_well_formed(:without(exclusion)) { succeeds or fails TooDeep } else { fails }
  claim if succeeds {
    result.goal == Goal { query: :without(exclusion), standard }
      and result.looked == no_question()
      and are_new(result.wanted.choices)
      and are_new(result.unwanted.choices)
      and every index: Index { result.can_look(index, no_question()) }
  }

  if exclusion.margin < 0 { fail Problem.bad_margin }
  Filter {
    wanted: compile_choices(manual, exclusion.wanted, standard),
    unwanted: compile_choices(manual, exclusion.unwanted, opposite(standard)),
    lookout: if standard is :assured { Lookout(manual, :any_of(exclusion.unwanted)) } else { none },
    margin: exclusion.margin,
    standard,
    goal: proof_only(Goal { query: :without(exclusion), standard }),
  }
}

fn compile_each(manual: Manual, queries: [Query], standard: Standard) -> List<Matcher> {
  claim if are_well_formed(queries) { succeeds or fails TooDeep } else { fails }
  claim if succeeds {
    1 <= result.size == queries.size
      and every i in 0..queries.size { result[i].is_new_for(Goal { query: queries[i], standard }) }
  }

  if queries.is_empty() { fail Problem.empty_query }
  queries.map(query => compile(manual, query, standard))
}

pub fn Matcher.has_exclusion(self) -> Bool {
  claim terminates
  claim result == has_an_exclusion(@goal.query)

  match @rule {
    :word(_) => false
    :any_of(Choices { choices, .. }) => choices.any(choice => choice.has_exclusion())
    :near(group) | :in_order(group) => group.parts.any(part => part.has_exclusion())
    :without(_) => true
  }
}

// Returns the first of the stretch's tightest matches that starts at or after `from`, if it ends by
// `until`. Stretches have to be searched in order, and `from` has to be past the start of the last
// match.
pub fn Matcher.next_tightest(
  edit self,
  stretch: Stretch,
  from: Position,
  until: Position,
) -> Match? {
  proved require stretch.can_search(from, until) and @goal.standard is :possible
  claim if succeeds and result is some(found) {
    from <= found.span.start
      and found.span.end <= until
      and run_through(found.highlights, found.span.start, found.span.end)
  }

  claim if succeeds and (old self).keeps_to(stretch) {
    @keeps_to(stretch)
      and if result is some(found) {
        every at in found.highlights { not stretch.gaps.has(at) }
      }
  }

  claim every index: Index {
    if is_true_of(index, stretch) and (old self).is_ready(index, ask(stretch, from, until)) {
      succeeds and match result {
        some(found) => is_tightest(index.text, @goal.query, found.span)
          and none_ends_before(index.text, @goal, from, found.span.end)
          and @is_ready(index, ask(stretch, found.span.start + 1, until))
        none => none_ends_before(index.text, @goal, from, until + 1)
          and @is_ready(index, ask(stretch, from, until))
      }
    }
  }

  :found(first) = @find(stretch, from, until) else return none

  // No match ends sooner than the first, so a smaller one could only start later and end with it.
  // Looking for one moves the parts on, so each candidate's highlights are collected beforehand.
  var span = first, highlights = List<Int>()
  loop {
    decreases span.end - span.start
    invariant @last == :found(span) and highlights.is_empty()
    invariant from <= span.start and span.end == first.end
    invariant if (old self).keeps_to(stretch) { @keeps_to(stretch) }
    invariant every index: Index {
      if is_true_of(index, stretch) and (old self).is_ready(index, ask(stretch, from, until)) {
        meets(index.text, @goal, span) and @is_ready(index, ask(stretch, span.start, until))
      }
    }

    @add_highlights(edit highlights)
    :found(later) = @find(stretch, span.start + 1, until) else break
    if later.end != span.end { break }
    span = later
    highlights.clear()
  }

  highlights.sort()
  highlights.dedup()
  Match { span, highlights }
}

// Returns whether `span` is the match that ends first, of those that start no earlier than it does.
pub fn Matcher.finds_first(edit self, stretch: Stretch, span: Span, until: Position) -> Bool {
  proved require stretch.can_search(span.start, until) and span.end <= until
  claim every index: Index {
    if is_true_of(index, stretch) and (old self).is_ready(index, ask(stretch, span.start, until)) {
      succeeds
        and @is_ready(index, ask(stretch, span.start, until))
        and if result {
          meets(index.text, @goal, span)
        } else {
          not meets(index.text, @goal, span) or any inner: Span {
            span.holds(inner) and inner != span and meets(index.text, @goal, inner)
          }
        }
    }
  }

  @find(stretch, span.start, until) == :found(span)
}

// Returns the first position, from `from` on, by which the manual has had the words that a match
// needs. The stretches before `from` have to be done with. Each cursor moves at most once, so a
// rare word makes this a long jump wherever it is in the query.
pub fn Matcher.skip(edit self, from: Position) -> Position {
  decreases (weight(@goal.query), 1)
  claim if succeeds and (old self).is_done_by(from) { @is_done_by(from) }
  claim every index: Index {
    if viewer_shows(index) and (old self).is_ready(index, ask_before(from)) {
      succeeds
        and from <= result
        and none_ends_before(index.text, @goal, from, result + 1)
        and @is_ready(index, ask_before(from))
    }
  }

  proof rule_stays_ready(@rule, @last.resumption(@asked), ask_before(from))
  @asked = proof_only(ask_before(from))
  @last = :not_before(0)
  position = match edit @rule {
    :word(cursor) => cursor.seek(from)
    :any_of(choices) => choices.skip(from)
    :near(parts) | :in_order(parts) => parts.skip(from)
    :without(filter) => filter.wanted.skip(from)
  }

  @last = :not_before(position)
  position
}

fn Choices.skip(edit self, from: Position) -> Position {
  decreases (weight(@goal.query), 0)
  claim if succeeds and are_done_by(old @choices, from) { are_done_by(@choices, from) }
  claim every index: Index {
    if viewer_shows(index) and are_ready(old @choices, index, ask_before(from)) {
      succeeds
        and from <= result
        and none_ends_before(index.text, @goal, from, result + 1)
        and are_ready(@choices, index, ask_before(from))
    }
  }

  var nearest: Position = end_of_manual
  for done, edit choice in @choices {
    invariant every index: Index {
      if viewer_shows(index) and are_ready(old @choices, index, ask_before(from)) {
        are_ready(@choices, index, ask_before(from)) and from <= nearest and every i in 0..done {
          none_ends_before(index.text, @goal.part_at(i), from, nearest + 1)
        }
      }
    }

    nearest = min(nearest, choice.skip(from))
  }

  nearest
}

fn Parts.skip(edit self, from: Position) -> Position {
  proved require @goal.query is :near(_) | :in_order(_) | :phrase(_)
  decreases (weight(@goal.query), 0)
  claim if succeeds and are_done_by(old @parts, from) { are_done_by(@parts, from) }
  claim every index: Index {
    if viewer_shows(index) and are_ready(old @parts, index, ask_before(from)) {
      succeeds
        and from <= result
        and none_ends_before(index.text, @goal, from, result + 1)
        and are_ready(@parts, index, ask_before(from))
    }
  }

  var furthest = from
  for done, edit part in @parts {
    position = part.skip(from)
    proof first_match.a_part_bounds_the_end(@goal, done, from, position + 1)
    furthest = max(furthest, position)
    if furthest == end_of_manual { break }
  }

  furthest
}

// It's inline so that finding a word, or giving the last answer again, takes no recursive call.
inline fn Matcher.find(edit self, stretch: Stretch, from: Position, until: Position) -> Outcome {
  proved require stretch.can_search(from, until)
  decreases (weight(@goal.query), 1)
  claim if succeeds { result.is_within(from, until) and result == @last }
  claim if succeeds and (old self).keeps_to(stretch) { @keeps_to(stretch) }
  claim every index: Index {
    if is_true_of(index, stretch) and (old self).is_ready(index, ask(stretch, from, until)) {
      succeeds
        and result.answers(index.text, @goal, ask(stretch, from, until))
        and @is_ready(index, ask(stretch, from, until))
    }
  }

  still_holds = match @last {
    :found(span) => from <= span.start and span.end <= until
    :not_before(position) => position >= until
  }

  if not still_holds {
    // The parts are about to move on, and a failed read could leave them halfway.
    proof rule_stays_ready(@rule, @last.resumption(@asked), ask(stretch, from, until))
    @asked = proof_only(ask(stretch, from, until))
    @last = :not_before(0)
    @last = match edit @rule {
      :word(cursor) => find_word(edit cursor, stretch, from, until, @goal)
      :any_of(choices) => choices.find(stretch, from, until)
      :near(parts) => parts.find_near(stretch, from, until)
      :in_order(parts) => parts.find_in_order(stretch, from, until)
      :without(filter) => filter.find(stretch, from, until)
    }
  }

  @last
}

inline fn find_word(
  edit cursor: WordCursor,
  stretch: Stretch,
  from: Position,
  until: Position,
  goal: ProofOnly<Goal>,
) -> Outcome {
  proved require stretch.can_search(from, until) and goal.query == :word(cursor.word)
  claim if succeeds { result.is_within(from, until) }
  claim if succeeds and result is :found(span) {
    span.end == span.start + 1 and not stretch.gaps.has(span.start)
  }

  claim cursor.word == old cursor.word
  claim every index: Index {
    if is_true_of(index, stretch) and (old cursor).is_ready(index, from) {
      succeeds
        and result.answers(index.text, goal, ask(stretch, from, until))
        and cursor.is_ready(index, from)
    }
  }

  position = cursor.seek_in(stretch, from)
  if position >= until { return :not_before(position) }
  :found(Span { start: position, end: position + 1 })
}

// Of the choices that end first, the one that's listed first wins.
fn Choices.find(edit self, stretch: Stretch, from: Position, until: Position) -> Outcome {
  proved require stretch.can_search(from, until)
  decreases (weight(@goal.query), 0)
  claim if succeeds { result.is_within(from, until) }
  claim if succeeds and result is :found(span) { one_found(@choices, span) }
  claim if succeeds and all_keep_to(old @choices, stretch) { all_keep_to(@choices, stretch) }
  claim every index: Index {
    if is_true_of(index, stretch) and are_ready(old @choices, index, ask(stretch, from, until)) {
      succeeds
        and result.answers(index.text, @goal, ask(stretch, from, until))
        and are_ready(@choices, index, ask(stretch, from, until))
    }
  }

  proof parts_weigh_less(@goal)
  var best = Outcome.not_before(end_of_manual)
  for done, edit choice in @choices {
    invariant if best is :found(_) {
      any i in 0..done { @choices[i].last == best }
    }

    invariant if all_keep_to(old @choices, stretch) { all_keep_to(@choices, stretch) }
    invariant every index: Index {
      if is_true_of(index, stretch) and are_ready(old @choices, index, ask(stretch, from, until)) {
        are_ready(@choices, index, ask(stretch, from, until))
          and (every i in 0..done {
            none_ends_before(index.text, @goal.part_at(i), from, best.least_end())
          })
          and match best {
            :found(span) => meets(index.text, @goal, span)
            :not_before(position) => until <= position
          }
      }
    }

    outcome = choice.find(stretch, from, until)
    proof if outcome is :found(span) { first_match.a_choice_will_do(@goal, done, span) }
    if outcome.is_sooner_than(best) { best = outcome }
  }

  proof first_match.choices_bound_the_end(@goal, from, best.least_end())
  best
}

fn Outcome.is_sooner_than(self, other: Outcome) -> Bool {
  match (self, other) {
    (:found(span), :found(other_span)) => span.end < other_span.end
    (:found(_), :not_before(_)) => true
    (:not_before(_), :found(_)) => false
    (:not_before(position), :not_before(other_position)) => position < other_position
  }
}

fn Parts.find_near(edit self, stretch: Stretch, from: Position, until: Position) -> Outcome {
  proved require stretch.can_search(from, until) and @goal.query is :near(_)
  decreases (weight(@goal.query), 0)
  claim if succeeds { result.is_within(from, until) }
  claim if succeeds and result is :found(span) { together_found(@parts, span.start, span.end) }
  claim if succeeds and all_keep_to(old @parts, stretch) { all_keep_to(@parts, stretch) }
  claim every index: Index {
    if is_true_of(index, stretch) and are_ready(old @parts, index, ask(stretch, from, until)) {
      succeeds
        and result.answers(index.text, @goal, ask(stretch, from, until))
        and are_ready(@parts, index, result.resumption(ask(stretch, from, until)))
    }
  }

  proof parts_weigh_less(@goal)
  var earliest = from
  loop {
    decreases stretch.span.end - earliest
    invariant from <= earliest <= stretch.span.end
    invariant if all_keep_to(old @parts, stretch) { all_keep_to(@parts, stretch) }
    invariant every index: Index {
      if is_true_of(index, stretch) and are_ready(old @parts, index, ask(stretch, from, until)) {
        are_ready(@parts, index, ask(stretch, earliest, until))
          and none_starts_in(index.text, @goal, from, earliest)
      }
    }

    var start = stretch.span.end, end = earliest
    for done, edit part in @parts {
      invariant done > 0 or (start == stretch.span.end and end == earliest)
      invariant done == 0 or earliest <= start < end <= until
      invariant done == 0 or together_found(@parts[..done], start, end)
      invariant if all_keep_to(old @parts, stretch) { all_keep_to(@parts, stretch) }
      invariant every index: Index {
        if is_true_of(index, stretch) and are_ready(old @parts, index, ask(stretch, from, until)) {
          are_ready(@parts, index, ask(stretch, earliest, until))
            and none_ends_before(index.text, @goal, earliest, end)
            and (done == 0
              or (index.text.is_searchable(start) and index.text.is_searchable(end - 1)))
            and every i in 0..done { has_match_within(index.text, @goal.part_at(i), start, end) }
        }
      }

      outcome = part.find(stretch, earliest, until)
      proof first_match.a_part_bounds_the_end(@goal, done, earliest, outcome.least_end())
      :found(span) = outcome else return outcome
      (start, end) = (min(start, span.start), max(end, span.end))
    }

    least_start = stretch.gaps.go_back(end, @max_words, start)
    if least_start == start {
      proof first_match.near_parts_will_do(@goal, stretch, Span { start, end })
      return :found(Span { start, end })
    }

    // No match ends sooner than this attempt did, so none that's short enough starts before here.
    proof first_match.the_end_bounds_the_start(@goal, stretch, earliest, end, least_start)
    earliest = least_start
  }
}

// This is like `find_near`, except that each part is sought from the end of the one before.
fn Parts.find_in_order(edit self, stretch: Stretch, from: Position, until: Position) -> Outcome {
  proved require stretch.can_search(from, until)
  proved require @goal.query is :in_order(_) | :phrase(_)
  decreases (weight(@goal.query), 0)
  claim if succeeds { result.is_within(from, until) }
  claim if succeeds and result is :found(span) { together_found(@parts, span.start, span.end) }
  claim if succeeds and all_keep_to(old @parts, stretch) { all_keep_to(@parts, stretch) }
  claim every index: Index {
    if is_true_of(index, stretch)
        and are_ready_in_order(old @parts, index, ask(stretch, from, until)) {
      succeeds
        and result.answers(index.text, @goal, ask(stretch, from, until))
        and are_ready_in_order(@parts, index, result.resumption(ask(stretch, from, until)))
    }
  }

  proof parts_weigh_less(@goal)
  var earliest = from
  loop {
    decreases stretch.span.end - earliest
    invariant from <= earliest <= stretch.span.end
    invariant if all_keep_to(old @parts, stretch) { all_keep_to(@parts, stretch) }
    invariant every index: Index {
      if is_true_of(index, stretch)
          and are_ready_in_order(old @parts, index, ask(stretch, from, until)) {
        are_ready_in_order(@parts, index, ask(stretch, earliest, until))
          and none_starts_in(index.text, @goal, from, earliest)
      }
    }

    var start = stretch.span.end, end = earliest
    for done, edit part in @parts {
      invariant done > 0 or (start == stretch.span.end and end == earliest)
      invariant done == 0 or earliest <= start < end <= until
      invariant done == 0 or together_found(@parts[..done], start, end)
      invariant done == 0 or @parts[done - 1].last.least_end() == end
      invariant if all_keep_to(old @parts, stretch) { all_keep_to(@parts, stretch) }
      invariant every index: Index {
        if is_true_of(index, stretch)
            and are_ready_in_order(old @parts, index, ask(stretch, from, until)) {
          are_ready_in_order(@parts, index, ask(stretch, earliest, until))
            and no_parts_end_before(index.text, @goal, done, earliest, end)
            and (done == 0 or has_parts(index.text, @goal, done, start, end))
            and (done == 0
              or (index.text.is_searchable(start) and index.text.is_searchable(end - 1)))
        }
      }

      outcome = part.find(stretch, end, until)
      proof {
        first_match.next_part_bounds_the_end(@goal, done, earliest, end, outcome.least_end())
        first_match.first_parts_bound_the_end(@goal, done + 1, earliest, outcome.least_end())
      }

      :found(span) = outcome else return outcome
      proof first_match.next_part_follows(
        @goal,
        done,
        min(start, span.start),
        if done == 0 { span.start } else { end },
        span,
      )
      (start, end) = (min(start, span.start), span.end)
    }

    proof first_match.first_parts_bound_the_end(@goal, @parts.size, earliest, end)
    least_start = stretch.gaps.go_back(end, @max_words, start)
    if least_start == start {
      proof first_match.ordered_parts_will_do(@goal, stretch, Span { start, end })
      return :found(Span { start, end })
    }

    proof first_match.the_end_bounds_the_start(@goal, stretch, earliest, end, least_start)
    earliest = least_start
  }
}

fn Filter.find(edit self, stretch: Stretch, from: Position, until: Position) -> Outcome {
  proved require stretch.can_search(from, until)
  decreases (weight(@goal.query), 0)
  claim if succeeds { result.is_within(from, until) }
  claim if succeeds and result is :found(span) { one_found(@wanted.choices, span) }
  claim if succeeds and all_keep_to(old @wanted.choices, stretch) {
    all_keep_to(@wanted.choices, stretch)
  }

  claim every index: Index {
    if is_true_of(index, stretch) and (old self).is_ready(index, ask(stretch, from, until)) {
      succeeds
        and result.answers(index.text, @goal, ask(stretch, from, until))
        and @is_ready(index, result.resumption(ask(stretch, from, until)))
    }
  }

  var earliest = from
  loop {
    decreases stretch.span.end - earliest
    invariant from <= earliest <= stretch.span.end
    invariant if all_keep_to(old @wanted.choices, stretch) { all_keep_to(@wanted.choices, stretch) }
    invariant every index: Index {
      if is_true_of(index, stretch) and (old self).is_ready(index, ask(stretch, from, until)) {
        @is_ready(index, ask(stretch, earliest, until))
          and none_starts_in(index.text, @goal, from, earliest)
      }
    }

    outcome = @wanted.find(stretch, earliest, until)
    proof first_match.wanted_bounds_the_end(@goal, earliest, outcome.least_end())
    :found(span) = outcome else return outcome
    (window, horizon) = (@window(stretch, span), @horizon(stretch, until))
    proof first_match.a_clear_match_will_do(@goal, span)
    unwanted = @find_obstacle(stretch, span, window, horizon) else return outcome

    // Later matches end no sooner, so this excludes each one that starts early enough.
    next = @first_start_spared(stretch, unwanted)
    proof first_match.excludes_all_early_starts(@goal, stretch, earliest, span, unwanted, next)
    earliest = next
  }
}

// Returns an unwanted match that excludes the wanted one at `span`, or for the assured standard, an
// uncertain word that could make way for one. It's inline to save a recursive call for each match.
inline fn Filter.find_obstacle(
  edit self,
  stretch: Stretch,
  span: Span,
  window: Span,
  until: Position,
) -> Span? {
  proved require stretch.can_search(window.start, until) and window.end <= until
  proved require window.holds(span) and is_window(@goal, stretch, span, window)
  decreases (weight(@goal.unwanted().query), 2)
  claim identical(@wanted, old @wanted)
  claim if succeeds and result is some(other) {
    window.holds(other) and counts_against_in(stretch, @standard, @margin, span, other)
  }

  claim every index: Index {
    if is_true_of(index, stretch)
        and meets(index.text, @goal.wanted(), span)
        and (old self).can_look(index, ask(stretch, span.start, until)) {
      succeeds and @can_look(index, ask(stretch, span.start, until)) and match result {
        some(other) => is_obstacle(index.text, @goal, other)
        none => is_clear(index.text, @goal, span)
      }
    }
  }

  proof first_match.excludes_from_window(@goal, stretch, span, window)
  if edit @lookout is some(lookout)
      and stretch.uncertain_word_in(window) is some(at)
      and lookout.sees_a_word(stretch) {
    return Span { start: at, end: at + 1 }
  }

  if @backlog.move_to(stretch, span, window, @goal) is some(passed) { return passed }
  while @backlog.resume_at < window.end {
    decreases window.end - @backlog.resume_at
    invariant identical(@wanted, old @wanted)
      and @goal == old @goal
      and window.start <= @backlog.resume_at
    invariant every index: Index {
      if is_true_of(index, stretch)
          and (old self).can_look(index, ask(stretch, span.start, until)) {
        @can_look(index, ask(stretch, span.start, until))
          and @backlog.spares(index.text, @goal, span)
      }
    }

    proof matchers_stay_ready(@unwanted.choices, @looked, ask(stretch, @backlog.resume_at, until))
    @looked = proof_only(ask(stretch, @backlog.resume_at, until))
    :found(unwanted) = @unwanted.find(stretch, @backlog.resume_at, until) else return none
    if unwanted.end > window.end { return none }
    section = @deciding_section(stretch, unwanted) else return unwanted
    bounds = stretch.up_to_other_sections(span)
    proof margins.has_only_own_sections(stretch, span, bounds, unwanted)
    if bounds.start <= unwanted.start and unwanted.end <= bounds.end { return unwanted }

    // It has another uncertain section's words, so it doesn't exclude this match. One beyond that
    // section still might.
    if section.end >= window.end { return none }

    // If its margin covers the section, the section's other unwanted matches exclude nothing more.
    next = if @first_start_spared(stretch, unwanted) == section.end {
      section.end
    } else {
      unwanted.start + 1
    }

    proof backlog.stands_in(@backlog, @goal, stretch, unwanted, section, next)
    @backlog.add(unwanted, next, @goal)
  }

  none
}

// Returns the text in which an unwanted match has to lie to exclude the one at `span`.
fn Filter.window(self, stretch: Stretch, span: Span) -> Span {
  proved require stretch.span.holds(span)
  claim stretch.span.holds(result) and result.holds(span)
  claim is_window(@goal, stretch, span, result)

  Span {
    start: stretch.gaps.go_back(span.start, @margin, stretch.span.start),
    end: stretch.gaps.go_ahead(span.end, @margin, stretch.span.end),
  }
}

// Returns how far the window of a match that ends by `until` can go.
fn Filter.horizon(self, stretch: Stretch, until: Position) -> Position {
  proved require stretch.span.start <= until <= stretch.span.end
  claim until <= result <= stretch.span.end
  claim every text: Contents {
    if stretch.is_in(text) {
      every at: Int {
        is_horizon(text, @margin, until, stretch.span.end, at) == (at == result)
      }
    }
  } by {
    all_counts_agree(stretch)
  }

  claim every at in stretch.span.start..=stretch.span.end {
    (at <= result) == (stretch.gaps.count(until, at) <= @margin)
  }

  // Most stretches are searched to their ends, so this saves counting words for each match.
  if until == stretch.span.end { return until }
  stretch.gaps.go_ahead(until, @margin, stretch.span.end)
}

// Returns the first of an unwanted match's uncertain sections, if it only excludes a match that has
// words of them all.
fn Filter.deciding_section(self, stretch: Stretch, unwanted: Span) -> Span? {
  if is_hopeful(@standard) { stretch.first_uncertain_in(unwanted) } else { none }
}

// Returns the first start that's too late for this unwanted match to exclude.
fn Filter.first_start_spared(self, stretch: Stretch, unwanted: Span) -> Position {
  proved require stretch.span.holds(unwanted)
  claim unwanted.start < result <= stretch.span.end
  claim every start in stretch.span.start..stretch.span.end {
    starts_early_enough(@goal, stretch, start, unwanted) == (start < result)
  }

  bound = @deciding_section(stretch, unwanted)?.end else stretch.span.end
  stretch.gaps.go_ahead(unwanted.start, @margin, bound - 1) + 1
}

// Adds the positions of the words that make up the match that was found last.
fn Matcher.add_highlights(self, edit highlights: List<Int>) {
  proved require @last is :found(_)
  claim never panics except ["deep recursion"]
  claim if @last is :found(span) {
    highlights.has(span.start)
      and highlights.has(span.end - 1)
      and every at in highlights { span.start <= at < span.end or (old highlights).has(at) }
  }

  claim every at in old highlights { highlights.has(at) }
  claim every stretch: Stretch {
    if @keeps_to(stretch) {
      every at in highlights { (old highlights).has(at) or not stretch.gaps.has(at) }
    }
  }

  :found(span) = @last else never
  match @rule {
    :word(_) => highlights.push(span.start)
    :any_of(Choices { choices, .. }) | :without(Filter { wanted: Choices { choices, .. }, .. }) => {
      winner = choices.find_where(choice => choice.last == @last) else never
      choices[winner].add_highlights(edit highlights)
    }
    :near(group) | :in_order(group) => {
      for done, part in group.parts {
        invariant every i in 0..done {
          group.parts[i].last is :found(inner)
            and highlights.has(inner.start)
            and highlights.has(inner.end - 1)
        }

        part.add_highlights(edit highlights)
      }
    }
  }
}
