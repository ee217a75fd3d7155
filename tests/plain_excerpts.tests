// A slow and obvious way to make excerpts of a search's passages, a word at a time. It shares no
// code with the library.

import ../excerpt { Excerpt }
import ../finder { Passage }
import ../layout { Span }
import ../range { Range, whole_manual }
import ./fake_viewer { Word, positions }

// Returns the positions of the words that the passage's sentences have, or with a reach, of those
// that the passage is widened to.
pub fn sentence_words(words: [Word], passage: Passage, reach: Int = Int.max_value()) -> List<Int> {
  kept = positions(0, words.size)
    .filter(at => words[at].task == passage.task and words[at].applicability != :inapplicable)
  own_sections = words[passage.start..passage.end].map(word => word.section)
  is_edge = kept.map(at => {
    words[at].has_mark
      and (words[at].applicability == :applies or own_sections.has(words[at].section))
  })

  first = kept.find(passage.start) else panic("a passage starts on a word of its task")
  last = kept.find(passage.end - 1) else panic("a passage ends on a word of its task")
  var low = first, high = last
  while low > 0 and first - low < reach and not is_edge[low - 1] { low -= 1 }
  while high < kept.size - 1 and high - last < reach and not is_edge[high] { high += 1 }
  copy kept[low..high + 1]
}

// The passages have to be inside the range.
pub fn plain_excerpts(
  words: [Word],
  passages: [Passage],
  reach: Int,
  range: Range = whole_manual,
) -> List<Excerpt> {
  // Each passage starts in a group of its own, and two groups are joined if they share a word.
  widened = passages.map(passage => {
    sentence_words(words, passage, reach).filter(at => range.start <= at < range.end)
  })

  var groups = positions(0, passages.size), owners = Map<Int, Int>()
  for i, own_words in widened {
    for at in own_words {
      (kept, dropped) = (groups[owners.get_or_insert(at, i)], groups[i])
      if kept != dropped {
        groups = groups.map(group => if group == dropped { kept } else { group })
      }
    }
  }

  Set.of(groups).keys().map(group => {
    members = positions(0, passages.size).filter(i => groups[i] == group)
    excerpt_of(words, members.map(i => passages[i]), members.flat_map(i => widened[i]))
  })
}

fn excerpt_of(words: [Word], passages: [Passage], shown: [Int]) -> Excerpt {
  start = shown.min() else panic("a passage has a word")
  end = (shown.max() else panic("a passage has a word")) + 1

  var left_out = List<Span>(), uncertain = List<Span>()
  for at in start..end {
    match words[at].applicability {
      :applies => {}
      :inapplicable => add_word(edit left_out, at, words[at - 1].applicability == :inapplicable)
      :uncertain =>
        add_word(edit uncertain, at, at > start and words[at - 1].section == words[at].section)
    }
  }

  needed = passages.flat_map(passage => sentence_words(words, passage))
  is_uncertain = uncertain.size > 0 or passages.any(passage => passage.is_uncertain)
  Excerpt {
    task: passages[0].task,
    start,
    end,
    passages,
    highlights: Set.of(passages.flat_map(passage => passage.highlights)).keys().sorted(),
    left_out,
    uncertain,
    is_uncertain,
    is_start_cut: needed.any(at => at < start),
    is_end_cut: needed.any(at => at >= end),
  }
}

fn add_word(edit ranges: List<Span>, at: Int, is_in_last: Bool) {
  if is_in_last {
    ranges[ranges.size - 1].end = at + 1
  } else {
    ranges.push(Span { start: at, end: at + 1 })
  }
}
