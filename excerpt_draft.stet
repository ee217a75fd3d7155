// A page's excerpts, as they're collected from one task after another.

import ./chain {
  Chain, are_finished, are_from, are_inside, are_widened, chains_are_separate, finish_by, link,
  passages_in, split_at,
}
import ./draft { has_passage_at, lists_all, starts_rise }
import ./excerpt { Excerpt }
import ./finder { Finder, Passage }
import ./layout { Position, Stretch, end_of_manual, is_true_of }
import ./matcher { ask, ask_before }
import ./paging { Paging }
import ./proofs/first_match
import ./query { Query }
import ./sentences { Marks }
import ./spec/contents { Contents, Index, viewer_shows }
import ./spec/goal { Goal }
import ./spec/widening { Widening, a_task_is_a_floor }
import ./viewer { Manual, Viewer, every_read_worked }
import ./walk { Walk }
import ./word_cursor { WordCursor }

pub type ExcerptDraft {
  pub readonly paging: Paging,
  pub readonly reach: Int,
  pub readonly excerpts: List<Excerpt> = [],
}
  claim every excerpt in @excerpts { @paging.range.holds(excerpt.start, excerpt.end) }
  claim @reach >= 0 and @excerpts.size <= @paging.page_size
  claim excerpts_are_separate(@excerpts) and every excerpt in @excerpts { excerpt.is_tidy() }
  claim starts_rise(passages_of(@excerpts))
  claim every passage in passages_of(@excerpts) { @paging.first <= passage.start }
  claim every method { identical(@paging, old @paging) and @reach == old @reach }
  claim every method {
    if succeeds { every_read_worked() }
  }

pub spec fn passages_of(excerpts: [Excerpt]) -> [Passage] {
  excerpts.flat_map(excerpt => excerpt.passages)
}

// Returns whether the excerpts are in order, and share no word.
pub spec fn excerpts_are_separate(excerpts: [Excerpt]) -> Bool {
  every j in 0..excerpts.size {
    every i in 0..j { excerpts[i].end <= excerpts[j].start }
  }
}

pub spec fn end_by(excerpts: [Excerpt], position: Int) -> Bool {
  every excerpt in excerpts { excerpt.end <= position }
}

pub spec fn are_right(excerpts: [Excerpt], text: Contents, query: Query, rule: Widening) -> Bool {
  every excerpt in excerpts { excerpt.is_right(text, query, rule) }
}

spec fn ExcerptDraft.is_full_before(self, position: Int) -> Bool {
  @excerpts.size == @paging.page_size and end_by(@excerpts, position) and @paging.first <= position
}

spec fn ExcerptDraft.is_right_until(
  self,
  text: Contents,
  goal: Goal,
  rule: Widening,
  position: Int,
) -> Bool {
  lists_all(passages_of(@excerpts), text, goal.query, @paging.range, @paging.first, position)
    and are_right(@excerpts, text, goal.query, rule)
}

// Returns whether the page has each passage before the one that starts at `next`.
spec fn ExcerptDraft.stops_at(self, text: Contents, goal: Goal, rule: Widening, next: Int) -> Bool {
  @is_right_until(text, goal, rule, next) and has_passage_at(text, goal.query, @paging.range, next)
}

pub fn ExcerptDraft.new(paging: Paging, reach: Int) -> ExcerptDraft {
  require reach >= 0

  ExcerptDraft { paging, reach }
}

// Collects the page, with a cursor on the sentence mark. Like `add_stretch`, it returns the start
// of the first passage whose excerpt doesn't fit, if there is one.
pub fn ExcerptDraft.fill(
  edit self,
  manual: Manual,
  edit finder: Finder,
  edit cursor: WordCursor,
) -> Position? {
  spec goal = (old finder).goal()
  spec rule = Widening { mark: old cursor.word, reach: old @reach, range: old @paging.range }

  proved require @excerpts.is_empty() and finder.is_done_by(0)
  claim terminates
  claim if succeeds {
    every excerpt in @excerpts {
      excerpt.is_safe_to_show(Viewer.next_task.calls, Viewer.section_at.calls)
    }
  }

  claim if succeeds and result is some(next) { @is_full_before(next) }
  claim every index: Index {
    if viewer_shows(index)
        and (old finder).is_ready(index, ask_before(0))
        and (old cursor).is_ready(index, 0) {
      succeeds and match result {
        some(next) => @stops_at(index.text, goal, rule, next)
        none => @is_right_until(index.text, goal, rule, end_of_manual)
      }
    }
  }

  var walk = Walk(@paging)
  loop {
    decreases end_of_manual - walk.last_task_end
    invariant end_by(@excerpts, walk.last_task_end) and finder.is_done_by(walk.last_task_end)
    invariant every excerpt in @excerpts {
      excerpt.is_safe_to_show(Viewer.next_task.calls, Viewer.section_at.calls)
    }

    invariant finder.goal() == goal and cursor.word == old cursor.word
    invariant every index: Index {
      if viewer_shows(index)
          and (old finder).is_ready(index, ask_before(0))
          and (old cursor).is_ready(index, 0) {
        walk.is_ready(index.text)
          and finder.is_ready(index, ask_before(walk.last_task_end))
          and cursor.is_ready(index, walk.last_task_end)
          and @is_right_until(index.text, goal, rule, walk.last_task_end)
      }
    }

    stretch = walk.next_stretch(manual, edit finder) else return none
    if @add_stretch(stretch, edit finder, edit cursor) is some(next) { return next }

    prove every excerpt in @excerpts {
      excerpt.is_safe_to_show(Viewer.next_task.calls, Viewer.section_at.calls)
    }
  }
}

fn ExcerptDraft.add_stretch(
  edit self,
  stretch: Stretch,
  edit finder: Finder,
  edit cursor: WordCursor,
) -> Position? {
  spec goal = (old finder).goal()
  spec rule = Widening { mark: old cursor.word, reach: old @reach, range: old @paging.range }

  proved require end_by(@excerpts, stretch.span.start) and @paging.first < stretch.span.end
  proved require finder.is_done_by(stretch.span.start) and stretch.span.start < @paging.range.end
  claim terminates
  claim if succeeds and result is none {
    finder.is_done_by(stretch.span.end) and end_by(@excerpts, stretch.span.end)
  }

  claim every excerpt in @excerpts { (old @excerpts).has(excerpt) or excerpt.is_from(stretch) }
  claim if succeeds and result is some(next) { @is_full_before(next) }
  claim finder.goal() == goal and cursor.word == old cursor.word
  claim every index: Index {
    if is_true_of(index, stretch)
        and (old finder).is_ready(index, ask_before(stretch.span.start))
        and (old cursor).is_ready(index, stretch.span.start)
        and (old self).is_right_until(index.text, goal, rule, stretch.span.start) {
      succeeds and match result {
        some(next) => @stops_at(index.text, goal, rule, next)
        none => @is_right_until(index.text, goal, rule, stretch.span.end)
          and finder.is_ready(index, ask_before(stretch.span.end))
          and cursor.is_ready(index, stretch.span.end)
      }
    }
  }

  room = @paging.page_size - @excerpts.size
  var marks = Marks()
  var chains = @find_chains(stretch, room, edit finder, edit cursor, edit marks)
  next = chains.get(room).map(chain => Position(chain.passages[0].start))
  prove if room < chains.size { passages_in(chains).has(chains[room].passages[0]) }
  proof split_at(chains, min(room, chains.size))
  spec all = chains
  spec until = next else stretch.span.end
  prove every passage in passages_in(all[min(room, all.size)..]) { until <= passage.start }
  chains.truncate(room)
  prove every text: Contents {
    if lists_all(
      passages_in(all),
      text,
      goal.query,
      @paging.range,
      max(stretch.span.start, @paging.first),
      until,
    ) {
      lists_all(
        passages_in(chains),
        text,
        goal.query,
        @paging.range,
        max(stretch.span.start, @paging.first),
        until,
      )
    }
  }

  @add_chains(stretch, marks, chains)
  next
}

// Returns the stretch's chains. It stops early once `room` of them are finished and another has
// begun, so any after those only show where the next page starts.
fn ExcerptDraft.find_chains(
  self,
  stretch: Stretch,
  room: Int,
  edit finder: Finder,
  edit cursor: WordCursor,
  edit marks: Marks,
) -> List<Chain> {
  spec goal = (old finder).goal()
  spec rule = Widening { mark: old cursor.word, reach: @reach, range: @paging.range }
  spec start = max(stretch.span.start, @paging.first)

  proved require @paging.first < stretch.span.end and finder.is_done_by(stretch.span.start)
  proved require marks.are_from(stretch) and room >= 0 and stretch.span.start < @paging.range.end
  claim terminates
  claim if succeeds {
    every_read_worked()
      and marks.are_from(stretch)
      and finder.is_done_by(stretch.span.end)
      and are_from(result, stretch)
      and are_inside(result, @paging.range)
      and chains_are_separate(result)
      and starts_rise(passages_in(result))
      and every passage in passages_in(result) { @paging.first <= passage.start }
  }

  claim finder.goal() == goal and cursor.word == old cursor.word
  claim every index: Index {
    if is_true_of(index, stretch)
        and (old finder).is_ready(index, ask_before(stretch.span.start))
        and (old marks).are_ready(index, stretch, old cursor, @reach, @paging.range, start) {
      succeeds
        and marks.are_in(index.text, rule.mark)
        and cursor.is_ready(index, stretch.span.end)
        and are_widened(result, index.text, rule)
        and are_finished(result[..min(room, result.size)], index.text, rule, goal.query)
        and finder.is_ready(index, ask_before(stretch.span.end))
        and lists_all(
          passages_in(result),
          index.text,
          goal.query,
          @paging.range,
          start,
          if room < result.size { result[room].passages[0].start } else { stretch.span.end },
        )
    }
  }

  var chains = List<Chain>(), from: Position = max(stretch.span.start, @paging.first)
  until: Position = min(stretch.span.end, @paging.range.end)
  while finder.next_passage(stretch, from, until) is some(passage) {
    decreases stretch.span.end - from
    invariant are_from(chains, stretch)
      and are_inside(chains, @paging.range)
      and chains_are_separate(chains)
    invariant @paging.first <= from and stretch.span.start <= from <= stretch.span.end
    invariant every earlier in passages_in(chains) { @paging.first <= earlier.start < from }
    invariant finder.goal() == goal and cursor.word == old cursor.word
    invariant every index: Index {
      if is_true_of(index, stretch)
          and (old finder).is_ready(index, ask_before(stretch.span.start))
          and (old marks).are_ready(index, stretch, old cursor, @reach, @paging.range, start) {
        lists_all(passages_in(chains), index.text, goal.query, @paging.range, start, from)
          and finder.is_ready(index, ask(stretch, from, until))
          and marks.are_ready(index, stretch, cursor, @reach, @paging.range, from)
          and are_widened(chains, index.text, rule)
      }
    }

    span = passage.span()
    from = span.start + 1
    widened = marks.widen(edit cursor, stretch, span, @reach, @paging.range)
    link(edit chains, Chain { span: widened, passages: [passage] })
    if chains.size <= room { continue }

    // One chain too many isn't enough to end the page, since a later passage may still link it to
    // the last one that fits.
    floor = marks.floor(stretch, span, @reach, @paging.range)
    if room == 0 or chains[room - 1].span.end <= floor {
      prove passages_in(chains).has(chains[room].passages[0])
      proof finish_by(chains, room, stretch, rule, goal.query, start, from, floor)
      return chains
    }
  }

  proof first_match.none_is_left(goal, stretch, from, @paging.range.end)
  proof a_task_is_a_floor(rule, stretch)
  proof finish_by(
    chains,
    min(room, chains.size),
    stretch,
    rule,
    goal.query,
    start,
    stretch.span.end,
    stretch.span.end,
  )
  chains
}

fn ExcerptDraft.add_chains(edit self, stretch: Stretch, marks: Marks, take chains: List<Chain>) {
  proved require marks.are_from(stretch)
    and are_from(chains, stretch)
    and chains_are_separate(chains)
  proved require end_by(@excerpts, stretch.span.start)
    and @excerpts.size + chains.size <= @paging.page_size
  proved require starts_rise(passages_in(chains)) and are_inside(chains, @paging.range)
  proved require every passage in passages_in(chains) { @paging.first <= passage.start }
  claim passages_of(@excerpts) == passages_of(old @excerpts) + passages_in(old chains)
  claim @excerpts.size == (old @excerpts).size + (old chains).size
  claim (old @excerpts).is_prefix_of(@excerpts) and every i in 0..(old chains).size {
    excerpt = @excerpts[(old @excerpts).size + i]
    excerpt.is_from(stretch) and excerpt.end == (old chains)[i].span.end
  }

  claim every text: Contents {
    every query: Query {
      every rule: Widening {
        if stretch.is_in(text)
            and marks.are_in(text, rule.mark)
            and are_widened(old chains, text, rule)
            and are_finished(old chains, text, rule, query)
            and are_right(old @excerpts, text, query, rule) {
          are_right(@excerpts, text, query, rule)
        }
      }
    }
  }

  for done, chain in take chains {
    invariant passages_of(@excerpts)
      == passages_of(old @excerpts) + passages_in((old chains)[..done])
    invariant @excerpts.size == (old @excerpts).size + done
    invariant (old @excerpts).is_prefix_of(@excerpts) and every i in 0..done {
      excerpt = @excerpts[(old @excerpts).size + i]
      excerpt.is_from(stretch)
        and excerpt.is_tidy()
        and excerpt.start == (old chains)[i].span.start
        and excerpt.end == (old chains)[i].span.end
    }

    @excerpts.push(Excerpt(stretch, marks, chain))
  }
}
