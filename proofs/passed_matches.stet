// Why a Backlog has all that an exclusion needs of the unwanted matches that it has passed.

part of backlog

// Returns whether it will answer rightly for any wanted match from this position on.
pub spec fn Backlog.is_ready(self, text: Contents, goal: Goal, from: Int) -> Bool {
  @wanted_from <= from and @is_sound(text, goal)
}

// Returns whether its matches are in order, and exclude all that the passed ones would.
pub spec fn Backlog.is_sound(self, text: Contents, goal: Goal) -> Bool {
  opaque

  (every i in 0..@matches.size { is_due(text, goal, @resume_at, @matches[i]) })
    and (every j in 0..@matches.size {
      every i in 0..j { @matches[i].end <= @matches[j].end }
    })
    and every span: Span {
      if @wanted_from <= span.start
          and meets(text, goal.wanted(), span)
          and @spares(text, goal, span) {
        none_excludes_before(text, goal, span, @resume_at)
      }
    }
}

// Returns whether none of its matches excludes this one.
pub spec fn Backlog.spares(self, text: Contents, goal: Goal, span: Span) -> Bool {
  every i in 0..@matches.size { not excludes(text, goal, span, @matches[i]) }
}

pub spec fn none_excludes_before(text: Contents, goal: Goal, span: Span, end: Int) -> Bool {
  every other: Span {
    if other.start < end and meets(text, goal.unwanted(), other) {
      not excludes(text, goal, span, other)
    }
  }
}

// Returns whether this is an unwanted match whose uncertain text matters, and none from `from` on
// ends sooner.
spec fn is_due(text: Contents, goal: Goal, from: Int, unwanted: Span) -> Bool {
  goal.standard is :possible | :conceivable
    and meets(text, goal.unwanted(), unwanted)
    and (any at in unwanted.start..unwanted.end { text.is_uncertain(at) })
    and none_ends_before(text, goal.unwanted(), from, unwanted.end)
}

// Returns whether this unwanted match comes next, and excludes all that those before `next` do.
pub spec fn Backlog.can_add(self, text: Contents, goal: Goal, unwanted: Span, next: Int) -> Bool {
  @resume_at <= unwanted.start and is_due(text, goal, @resume_at, unwanted) and every span: Span {
    every other: Span {
      if @resume_at <= other.start < next
          and meets(text, goal.wanted(), span)
          and meets(text, goal.unwanted(), other)
          and excludes(text, goal, span, other) {
        excludes(text, goal, span, unwanted)
      }
    }
  }
}

// A later match's window starts no earlier, so the unwanted words' cursors needn't go back.
proof fn windows_move_forward(
  backlog: Backlog,
  moved: Backlog,
  goal: Goal,
  stretch: Stretch,
  span: Span,
  window: Span,
) {
  require stretch.span.holds(window),
    window.holds(span),
    goal.margin() >= 0,
    is_window(goal, stretch, span, window)
  require identical(moved.matches, backlog.matches), moved.wanted_from == span.start
  require moved.resume_at == max(backlog.resume_at, window.start)
  claim every text: Contents {
    if stretch.is_in(text) and backlog.is_ready(text, goal, span.start) {
      moved.is_sound(text, goal)
    }
  } by {
    prove every later: Span {
      every other: Span {
        if span.start <= later.start
            and meets(text, goal.wanted(), later)
            and other.start < window.start {
          not excludes(text, goal, later, other)
        }
      }
    } by {
      stays_behind(text, goal, stretch, span, window, later, other)
    }
  }
}

proof fn stays_behind(
  text: Contents,
  goal: Goal,
  stretch: Stretch,
  span: Span,
  window: Span,
  later: Span,
  other: Span,
) {
  require stretch.is_in(text),
    stretch.span.holds(window),
    window.holds(span),
    goal.margin() >= 0,
    is_window(goal, stretch, span, window)
  require span.start <= later.start,
    text.is_in_one_task(later.start, later.end),
    other.start < window.start
  claim not excludes(text, goal, later, other)

  if stretch.span.holds(later) {
    counts_against_is_the_same(text, stretch, goal.standard, goal.margin(), later, other)
  } else {
    prove stretch.span.end <= later.start
  }
}

// If the first match is too far ahead to exclude this one, so are the rest.
proof fn all_are_ahead(
  backlog: Backlog,
  goal: Goal,
  stretch: Stretch,
  span: Span,
  window: Span,
  bounds: Span,
) {
  require stretch.span.holds(window),
    window.holds(span),
    goal.margin() >= 0,
    is_window(goal, stretch, span, window)
  require stretch.stops_at_other_sections(bounds, span)
  require backlog.matches.size > 0, backlog.matches[0].end > min(window.end, bounds.end)
  claim every text: Contents {
    if stretch.is_in(text) and backlog.is_sound(text, goal) { backlog.spares(text, goal, span) }
  } by {
    prove every i in 0..backlog.matches.size {
      not excludes(text, goal, span, backlog.matches[i])
    } by {
      counts_against_is_the_same(
        text,
        stretch,
        goal.standard,
        goal.margin(),
        span,
        backlog.matches[i],
      )
      if window.holds(backlog.matches[i]) {
        has_only_own_sections(stretch, span, bounds, backlog.matches[i])
      }
    }
  }
}

// If the first match is too far behind to exclude this one, it excludes no later one either.
proof fn first_is_behind(
  backlog: Backlog,
  rest: Backlog,
  goal: Goal,
  stretch: Stretch,
  span: Span,
  window: Span,
  bounds: Span,
) {
  require stretch.span.holds(window),
    window.holds(span),
    goal.margin() >= 0,
    is_window(goal, stretch, span, window)
  require stretch.stops_at_other_sections(bounds, span)
  require backlog.matches.size > 0, backlog.matches[0].start < max(window.start, bounds.start)
  require rest.matches.size == backlog.matches.size - 1
  require every i in 0..rest.matches.size { rest.matches[i] == backlog.matches[i + 1] }
  require rest.resume_at == backlog.resume_at,
    rest.wanted_from == span.start,
    backlog.wanted_from == span.start
  claim every text: Contents {
    if stretch.is_in(text) and backlog.is_sound(text, goal) { rest.is_sound(text, goal) }
  } by {
    first = backlog.matches[0]
    prove every later: Span {
      if span.start <= later.start and meets(text, goal.wanted(), later) {
        not excludes(text, goal, later, first)
      }
    } by {
      if first.start < window.start {
        stays_behind(text, goal, stretch, span, window, later, first)
      } else if stretch.span.holds(later) {
        counts_against_is_the_same(text, stretch, goal.standard, goal.margin(), later, first)
        prove is_due(text, goal, backlog.resume_at, first)
        prove any section in stretch.uncertain { section.overlaps(first) }
        has_only_own_sections(stretch, span, bounds, first)
      } else {
        prove not text.share_a_task(later.start, first.start)
      }
    }

    prove every later: Span {
      if span.start <= later.start
          and meets(text, goal.wanted(), later)
          and rest.spares(text, goal, later) {
        backlog.spares(text, goal, later)
      }
    } by {
      prove every i in 1..backlog.matches.size { backlog.matches[i] == rest.matches[i - 1] }
    }
  }
}

// The next unwanted match excludes all that any does which starts no later, or within its margin
// and before the end of its first uncertain section.
pub proof fn stands_in(
  backlog: Backlog,
  goal: Goal,
  stretch: Stretch,
  unwanted: Span,
  section: Span,
  next: Int,
) {
  require goal.standard is :possible | :conceivable, goal.margin() >= 0
  require stretch.span.start <= backlog.resume_at <= unwanted.start, stretch.span.holds(unwanted)
  require stretch.uncertain.has(section), section.overlaps(unwanted)
  require every later in stretch.uncertain {
    if later.overlaps(unwanted) { section.end <= later.end }
  }

  require next == unwanted.start + 1
    or (next == section.end
      and margin_goes_back_to(stretch, goal.margin(), next - 1, unwanted.start))
  claim every text: Contents {
    if stretch.is_in(text)
        and meets(text, goal.unwanted(), unwanted)
        and none_ends_before(text, goal.unwanted(), backlog.resume_at, unwanted.end) {
      backlog.can_add(text, goal, unwanted, next)
    }
  } by {
    prove every span: Span {
      every other: Span {
        if backlog.resume_at <= other.start < next
            and meets(text, goal.wanted(), span)
            and meets(text, goal.unwanted(), other)
            and excludes(text, goal, span, other) {
          excludes(text, goal, span, unwanted)
        }
      }
    } by {
      prove text.share_a_task(span.start, other.start)
      counts_against_is_the_same(text, stretch, goal.standard, goal.margin(), span, other)
      counts_against_is_the_same(text, stretch, goal.standard, goal.margin(), span, unwanted)
      prove section.overlaps(other)
    }
  }
}
