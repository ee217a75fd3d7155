// The unwanted matches that an exclusion's cursors have passed, and that it may still need.
// matcher/exclusion.stet says how it's used.
//
// An unwanted match with uncertain text only excludes a match that has words of the same sections.
// For any other, the cursors have to go on to what's beyond it, and they can't come back. A second
// set of cursors would avoid this list, but would double again with each nested exclusion.

part proofs/passed_matches

import ./layout { Position, Span, Stretch }
import ./proofs/first_match { excludes, is_window, meets, none_ends_before }
import ./proofs/margins { counts_against_is_the_same, has_only_own_sections, margin_goes_back_to }
import ./spec/contents { Contents }
import ./spec/goal { Goal }

pub type Place = behind | excluding | ahead

// Says where an unwanted match with uncertain text lies. To exclude the wanted match at `span`, it
// has to be inside the window, and stop short of any uncertain section that isn't that match's own.
pub inline fn place_of(unwanted: Span, stretch: Stretch, span: Span, window: Span) -> Place {
  proved require stretch.span.holds(window) and window.holds(span)

  bounds = stretch.up_to_other_sections(span)
  proof if window.holds(unwanted) { has_only_own_sections(stretch, span, bounds, unwanted) }
  if unwanted.end > min(window.end, bounds.end) { return :ahead }
  if unwanted.start < max(window.start, bounds.start) { :behind } else { :excluding }
}

pub type Backlog {
  // In the order of their ends.
  matches: Deque<Span> = Deque(),
  // Where to look for the next unwanted match.
  pub readonly resume_at: Position = 0,
  // The start of the latest wanted match.
  pub readonly wanted_from: ProofOnly<Int> = proof_only(0),
}

pub fn Backlog.new() -> Backlog {
  claim result.wanted_from == 0
  claim every text: Contents {
    every goal: Goal { result.is_sound(text, goal) }
  }

  Backlog {}
}

// Moves on to the wanted match at `span`, and returns a passed match that excludes it.
pub inline fn Backlog.move_to(
  edit self,
  stretch: Stretch,
  span: Span,
  window: Span,
  goal: ProofOnly<Goal>,
) -> Span? {
  proved require stretch.span.holds(window) and window.holds(span)
  proved require goal.margin() >= 0 and is_window(goal, stretch, span, window)
  claim @resume_at == max(old @resume_at, window.start) and @wanted_from == span.start
  claim if result is some(unwanted) {
    window.holds(unwanted) and stretch.has_sections_of(span, unwanted)
  }

  claim every text: Contents {
    if stretch.is_in(text) and (old self).is_ready(text, goal, span.start) {
      @is_sound(text, goal) and match result {
        some(unwanted) => meets(text, goal.unwanted(), unwanted)
        none => @spares(text, goal, span)
      }
    }
  }

  spec before = self
  @resume_at = max(@resume_at, window.start)
  @wanted_from = proof_only(span.start)
  proof windows_move_forward(before, self, goal, stretch, span, window)

  // It's always empty without uncertain text, and this is quicker than asking for its first.
  if @matches.is_empty() { return none }
  while @matches.first() is some(unwanted) {
    decreases @matches.size
    invariant @resume_at == max(old @resume_at, window.start) and @wanted_from == span.start
    invariant every text: Contents {
      if stretch.is_in(text) and (old self).is_ready(text, goal, span.start) {
        @is_sound(text, goal)
      }
    }

    spec bounds = stretch.up_to_other_sections(span)
    match place_of(unwanted, stretch, span, window) {
      :excluding => return unwanted
      :ahead => {
        proof all_are_ahead(self, goal, stretch, span, window, bounds)
        return none
      }
      :behind => {
        spec longer = self
        @matches.pop_front()
        proof first_is_behind(longer, self, goal, stretch, span, window, bounds)
      }
    }
  }

  none
}

// Keeps the next unwanted match, which has to stand in for all those that start before `next`.
pub fn Backlog.add(edit self, unwanted: Span, next: Position, goal: ProofOnly<Goal>) {
  proved require @resume_at <= next
  claim @resume_at == next and @wanted_from == old @wanted_from
  claim every text: Contents {
    if (old self).is_sound(text, goal) and (old self).can_add(text, goal, unwanted, next) {
      @is_sound(text, goal)
    }
  }

  claim every text: Contents {
    every span: Span {
      @spares(text, goal, span)
        == ((old self).spares(text, goal, span) and not excludes(text, goal, span, unwanted))
    }
  }

  @matches.push_back(unwanted)
  @resume_at = next
}
