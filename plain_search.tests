// A slow and obvious search, which tries every range of words. It shares no code with the library.

import ./fake_viewer { Word, positions, word_id }
import ./query { Query }

pub data Range { start: Int, end: Int }

pub fn Range.holds(self, inner: Range) -> Bool { @start <= inner.start and inner.end <= @end }

// Returns whether the range is in one task, and has nothing inapplicable in it.
fn is_searchable(words: [Word], range: Range) -> Bool {
  words[range.start..range.end].all(word => {
    word.task is not none
      and word.task == words[range.start].task
      and word.applicability != :inapplicable
  })
}

// Returns every match, tight or not, that can be made of the words at the `usable` positions.
pub fn all_matches(words: [Word], usable: [Int], query: Query) -> List<Range> {
  ranges = match query {
    :word(id) => phrase_matches(words, usable, [id])
    :phrase(ids) => phrase_matches(words, usable, ids)
    :any_of(choices) => choices.flat_map(choice => all_matches(words, usable, choice))
    :near(group) | :in_order(group) => {
      var joined = all_matches(words, usable, group.parts[0])
      for part in group.parts[1..] {
        joined = join(joined, all_matches(words, usable, part), query is :in_order(_))
      }

      joined.filter(range => range.end - range.start <= group.max_words)
    }
  }

  Set.of(ranges).keys().filter(range => is_searchable(words, range))
}

fn phrase_matches(words: [Word], usable: [Int], ids: [Int]) -> List<Range> {
  positions(0, words.size - ids.size + 1)
    .map(start => Range { start, end: start + ids.size })
    .filter(range => words[range.start..range.end].map(word => word_id(word.text)) == ids)
    .filter(range => positions(range.start, range.end).all(at => usable.has(at)))
}

fn join(firsts: [Range], seconds: [Range], is_ordered: Bool) -> List<Range> {
  var joined = Set<Range>()
  for first in firsts {
    for second in seconds {
      if is_ordered and second.start < first.end { continue }
      joined.add(Range { start: min(first.start, second.start), end: max(first.end, second.end) })
    }
  }

  joined.keys()
}

// Returns the matches that contain no other, in order.
pub fn tightest_matches(words: [Word], query: Query) -> List<Range> {
  matches = all_matches(words, positions(0, words.size), query)
  matches
    .filter(range => not matches.any(other => other != range and range.holds(other)))
    .sorted_by(range => range.start)
}
