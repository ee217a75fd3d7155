// What a Matcher has to know between questions, for its next answer to be right.

part of matcher

// A question that's put to a Matcher: the stretch's ends, and the positions to search between.
pub spec data Ask { start: Int, end: Int, from: Int, until: Int }
  where start <= from <= end and until <= end

pub spec fn ask(stretch: Stretch, from: Int, until: Int) -> Ask {
  Span { start, end } = stretch.span
  Ask { start, end, from: start, until: min(until, end) }.moved_to(from)
}

// Returns a question that precedes all those about stretches from this position on.
pub spec fn ask_before(position: Int) -> Ask {
  Ask { start: position, end: position, from: position, until: position }
}

spec fn no_question() -> Ask { ask_before(0) }

spec fn Ask.moved_to(self, position: Int) -> Ask {
  Ask { start: @start, end: @end, from: max(@from, min(position, @end)), until: @until }
}

// Returns whether the later question is no further back in this stretch, or is in a later one.
pub spec fn Ask.precedes(self, later: Ask) -> Bool {
  (@start == later.start and @end == later.end and @until == later.until and @from <= later.from)
    or @end <= later.start
}

// Returns whether the matcher will give the right answer to this question, or to a later one.
pub spec fn Matcher.is_ready(self, index: Index, question: Ask) -> Bool {
  @is_sound(index) and @asked.precedes(question)
}

// Returns whether the matcher is for this goal, and is ready for any question about any manual.
pub spec fn Matcher.is_new_for(self, goal: Goal) -> Bool {
  @goal == goal and @is_done_by(0) and every index: Index { @is_ready(index, no_question()) }
}

spec fn are_new(matchers: [Matcher]) -> Bool {
  every matcher in matchers { matcher.is_new_for(matcher.goal) }
}

// Returns whether the last answer was right, and the parts haven't moved past it.
pub spec fn Matcher.is_sound(self, index: Index) -> Bool {
  opaque

  claim if result { @last.answers(index.text, @goal, @asked) }

  @last.answers(index.text, @goal, @asked) and @rule.is_ready(index, @last.resumption(@asked))
}

// Returns the earliest question that this answer could leave to the parts.
spec fn Outcome.resumption(self, asked: Ask) -> Ask {
  asked.moved_to(if self is :found(span) { span.start } else { asked.end })
}

spec fn Rule.is_ready(self, index: Index, question: Ask) -> Bool {
  match self {
    :word(cursor) => cursor.is_ready(index, question.from)
    :any_of(choices) => are_ready(choices.choices, index, question)
    :near(group) => are_ready(group.parts, index, question)
    :in_order(group) => are_ready_in_order(group.parts, index, question)
    :without(filter) => filter.is_ready(index, question)
  }
}

spec fn are_ready(matchers: [Matcher], index: Index, question: Ask) -> Bool {
  every matcher in matchers { matcher.is_ready(index, question) }
}

// A part is next asked from where the one before it ends, and that end never falls.
spec fn are_ready_in_order(parts: [Matcher], index: Index, question: Ask) -> Bool {
  every i in 0..parts.size {
    parts[i].is_ready(
      index,
      if i == 0 { question } else { question.moved_to(parts[i - 1].last.least_end()) },
    )
  }
}

// The unwanted parts are asked until a margin past the question's end.
spec fn Filter.is_ready(self, index: Index, question: Ask) -> Bool {
  are_ready(@wanted.choices, index, question)
    and @can_look(index, Ask { ..question, until: min(@looked.until, question.end) })
    and (@looked.end <= question.start
      or is_horizon(index.text, @margin, question.until, question.end, @looked.until))
}

// Returns whether it can look for obstacles to the wanted matches from the question's start on.
spec fn Filter.can_look(self, index: Index, question: Ask) -> Bool {
  are_ready(@unwanted.choices, index, @looked)
    and @backlog.is_ready(index.text, @goal, question.from)
    and @looks_out_from(index, question.start)
    and (@looked.end <= question.start
      or (@looked.start == question.start
        and @looked.end == question.end
        and @looked.from <= @backlog.resume_at
        and @looked.until == question.until))
}

// Returns whether `at` is as far as a margin goes after `until`, in a stretch with this end.
spec fn is_horizon(text: Contents, margin: Int, until: Int, end: Int, at: Int) -> Bool {
  until <= at <= end
    and text.count(until, at) <= margin
    and (at == end or text.count(until, at + 1) > margin)
}

spec fn Filter.looks_out_from(self, index: Index, position: Int) -> Bool {
  if @lookout is some(lookout) { lookout.is_ready(index, position) } else { true }
}

proof fn rule_stays_ready(rule: Rule, question: Ask, later: Ask) {
  claim every index: Index {
    if rule.is_ready(index, question) and question.precedes(later) { rule.is_ready(index, later) }
  }
}

proof fn matchers_stay_ready(matchers: [Matcher], question: Ask, later: Ask) {
  claim every index: Index {
    if are_ready(matchers, index, question) and question.precedes(later) {
      are_ready(matchers, index, later)
    }
  }
}
