// What the viewer is given to show for a chain of widened passages.

import ./chain { Chain }
import ./finder { Passage }
import ./gaps { are_apart, covers }
import ./layout { Span, Stretch, are_uncertain_sections, spans_are_separate }
import ./query { Query }
import ./sentences { Marks }
import ./spec/contents { Contents }
import ./spec/widening { Widening }
import ./viewer { Viewer, allowed, gave_task }

// One or more passages, with the text around them up to their sentences' edges.
//
// WARNING: The text from `start` to `end` may include another aircraft's figures. Never show it
// without removing the ranges in `left_out`.
pub data Excerpt {
  // The id of the task that it's in.
  task: Int,
  // The position of its first word.
  start: Int,
  // The position after its last word.
  end: Int,
  // Its passages, just as a search gives them.
  passages: List<Passage>,
  // All of their highlights in rising order, each once.
  highlights: List<Int>,
  // The ranges that you MUST NOT SHOW. They're just the excerpt's inapplicable words, in order,
  // with touching ranges joined.
  left_out: List<Span>,
  // Its part of each uncertain section, in order. Touching ranges aren't joined, since one may
  // apply and the other not.
  uncertain: List<Span>,
  // Whether it has an uncertain range or a flagged passage.
  is_uncertain: Bool,
  // Whether a passage's sentence may begin before `start`.
  is_start_cut: Bool,
  // Whether a passage's sentence may go on after `end`.
  is_end_cut: Bool,
}

// Returns whether the excerpt's passages and ranges are inside it, and its highlights and flag
// follow from those.
pub spec fn Excerpt.is_tidy(self) -> Bool {
  not @passages.is_empty()
    and (every passage in @passages {
      passage.task == @task and @start <= passage.start < passage.end <= @end and passage.is_tidy()
    })
    and (every at: Int {
      @highlights.has(at) == any passage in @passages { passage.highlights.has(at) }
    })
    and (every i in 1..@highlights.size { @highlights[i - 1] < @highlights[i] })
    and are_apart(@left_out, @start, @end)
    and spans_are_separate(@uncertain)
    and (every range in @uncertain { @start <= range.start and range.end <= @end })
    and @is_uncertain == (@uncertain.size > 0 or any passage in @passages { passage.is_uncertain })
}

// Returns whether the excerpt is inside the stretch, and lists just its gaps and uncertain words.
pub spec fn Excerpt.is_from(self, stretch: Stretch) -> Bool {
  @task == stretch.task
    and stretch.span.start <= @start < @end <= stretch.span.end
    and every at in @start..@end {
      covers(@left_out, at) == stretch.gaps.has(at) and covers(@uncertain, at) == stretch.doubts(at)
    }
}

// Returns whether the viewer's answers put the excerpt inside its task, and say that each word it
// leaves out is inapplicable, and that each other applies, or else is uncertain and is listed.
pub spec fn Excerpt.is_safe_to_show(
  self,
  tasks: [CallOf<Viewer.next_task>],
  sections: [CallOf<Viewer.section_at>],
) -> Bool {
  @start < @end and gave_task(tasks, @task, @start, @end) and every at in @start..@end {
    allowed(sections, at, covers(@left_out, at), covers(@uncertain, at))
  }
}

// Returns whether the excerpt is in one task, with that task's id, and its ranges are just its
// inapplicable words and its part of each uncertain section.
pub spec fn Excerpt.is_in(self, text: Contents) -> Bool {
  text.is_in_one_task(@start, @end)
    and text.task_at(@start)?.id == @task
    and (every at in @start..@end { covers(@left_out, at) == not text.is_searchable(at) })
    and are_uncertain_sections(@uncertain, text, @start, @end)
}

// Returns whether each end that isn't cut takes in all of each passage's sentences.
pub spec fn Excerpt.has_sentences(self, text: Contents, rule: Widening) -> Bool {
  every passage in @passages {
    every at: Int {
      if rule.is_in_sentences(text, passage.start, passage.end, at) {
        (@is_start_cut or @start <= at) and (@is_end_cut or at < @end)
      }
    }
  }
}

// Returns whether the excerpt is true to the manual, is as wide as its widened passages, and shares
// no word with a later one.
pub spec fn Excerpt.is_right(self, text: Contents, query: Query, rule: Widening) -> Bool {
  opaque

  @is_in(text)
    and @has_sentences(text, rule)
    and rule.spans(text, @passages, @start, @end)
    and rule.divides_at(text, query, @end)
}

// Makes the chain's excerpt, once all of its passages have been widened.
pub fn Excerpt.new(stretch: Stretch, marks: Marks, take chain: Chain) -> Excerpt {
  proved require marks.are_from(stretch) and chain.is_from(stretch)
  claim result.start == (old chain).span.start and result.end == (old chain).span.end
  claim result.passages == (old chain).passages
  claim result.is_from(stretch) and result.is_tidy()
  claim every text: Contents {
    if stretch.is_in(text) { result.is_in(text) }
  }

  claim every text: Contents {
    every rule: Widening {
      if stretch.is_in(text) and marks.are_in(text, rule.mark) { result.has_sentences(text, rule) }
    }
  }

  span = chain.span
  var whole = span
  for done, passage in chain.passages {
    invariant every text: Contents {
      every rule: Widening {
        if stretch.is_in(text) and marks.are_in(text, rule.mark) {
          every earlier in chain.passages[..done] {
            every at: Int {
              if rule.is_in_sentences(text, earlier.start, earlier.end, at) {
                whole.start <= at < whole.end
              }
            }
          }
        }
      }
    }

    whole = whole.joined(marks.sentences_of(stretch, passage.span()))
  }

  highlights = highlights_of(chain.passages)
  uncertain = stretch.uncertain_inside(span)
  is_uncertain = not uncertain.is_empty() or chain.passages.any(passage => passage.is_uncertain)
  Excerpt {
    task: stretch.task,
    start: span.start,
    end: span.end,
    passages: take chain.passages,
    highlights,
    left_out: stretch.gaps.inside(span),
    uncertain,
    is_uncertain,
    is_start_cut: whole.start < span.start,
    is_end_cut: whole.end > span.end,
  }
}

fn highlights_of(passages: [Passage]) -> List<Int> {
  claim every at: Int {
    result.has(at) == any passage in passages { passage.highlights.has(at) }
  }

  claim every i in 1..result.size { result[i - 1] < result[i] }

  var highlights = passages.flat_map(passage => passage.highlights)
  highlights.sort()
  highlights.dedup()
  highlights
}
