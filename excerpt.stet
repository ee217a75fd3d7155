// Joins a task's widened passages into excerpts.

import ./finder { Passage }
import ./layout { Position, Span, Stretch }
import ./sentences { Marks }

// One or more passages, with the text around them up to their sentences' edges.
//
// WARNING: The text from `start` to `end` may include another aircraft's figures. Never show it
// without removing the ranges in `left_out`.
pub data Excerpt {
  // The id of the task that it's in.
  task: Int,
  // The position of its first word.
  start: Int,
  // The position after its last word.
  end: Int,
  // Its passages, just as a search gives them.
  passages: List<Passage>,
  // All of their highlights in rising order, each once.
  highlights: List<Int>,
  // The ranges that you MUST NOT SHOW. They're just the excerpt's inapplicable words, in order,
  // with touching ranges joined.
  left_out: List<Span>,
  // Its part of each uncertain section, in order. Touching ranges aren't joined, since one may
  // apply and the other not.
  uncertain: List<Span>,
  // Whether it has an uncertain range or a flagged passage.
  is_uncertain: Bool,
  // Whether a passage's sentence may begin before `start`.
  is_start_cut: Bool,
  // Whether a passage's sentence may go on after `end`.
  is_end_cut: Bool,
}

// Makes the excerpt that has these passages, whose widened spans add up to this one.
pub fn Excerpt.new(
  stretch: Stretch,
  marks: Marks,
  span: Span,
  take passages: List<Passage>,
) -> Excerpt {
  var highlights = List<Int>(), whole = span
  for passage in passages {
    highlights.extend(passage.highlights)
    whole = whole.joined(marks.sentences_of(stretch, passage.span()))
  }

  highlights.sort()
  highlights.dedup()
  uncertain = stretch.uncertain_inside(span)
  is_uncertain = not uncertain.is_empty() or passages.any(passage => passage.is_uncertain)
  Excerpt {
    task: stretch.task,
    start: span.start,
    end: span.end,
    passages,
    highlights,
    left_out: stretch.gaps.inside(span),
    uncertain,
    is_uncertain,
    is_start_cut: whole.start < span.start,
    is_end_cut: whole.end > span.end,
  }
}

// Passages whose widened spans are linked by shared words, and the span that those add up to.
pub data Chain { span: Span, passages: List<Passage> }

// Adds the next passage. Its widened span may reach back over several chains, since a mark that was
// an edge for them may not be one for it.
pub fn link(edit chains: List<Chain>, take passage: Passage, widened: Span) {
  first = chains.partition_point(chain => chain.span.end <= widened.start)
  if first == chains.size {
    chains.push(Chain { span: widened, passages: [passage] })
    return
  }

  later = chains.split_off(first + 1)
  edit chain = chains[first]
  for other in take later {
    chain.span = chain.span.joined(other.span)
    chain.passages.append(other.passages)
  }

  chain.span = chain.span.joined(widened)
  chain.passages.push(passage)
}
