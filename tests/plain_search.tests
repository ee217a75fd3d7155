// A slow and obvious search, which tries every range of words. It shares only data types with the
// library. It's given a manual as it would be printed for one aircraft, with no inapplicable words.

import ../query { Exclusion, Query }
import ../range { Range }
import ./fake_viewer { Word, positions, word_id }

pub fn lies_inside(inner: Range, outer: Range) -> Bool {
  outer.start <= inner.start and inner.end <= outer.end
}

pub fn is_in_one_task(words: [Word], range: Range) -> Bool {
  words[range.start..range.end].all(word => {
    word.task is not none and word.task == words[range.start].task
  })
}

// Returns every match, tight or not, that can be made of the words at the `usable` positions. A
// hopeful search keeps the matches that uncertain text might exclude. A wary one allows that such
// text might also close up.
pub fn all_matches(
  words: [Word],
  usable: [Int],
  query: Query,
  is_hopeful: Bool,
  is_wary: Bool = false,
) -> List<Range> {
  ranges = match query {
    :word(id) => phrase_matches(words, usable, [id])
    :phrase(ids) => phrase_matches(words, usable, ids)
    :any_of(choices) =>
      choices.flat_map(choice => all_matches(words, usable, choice, is_hopeful, is_wary))
    :near(group) | :in_order(group) => {
      var joined = all_matches(words, usable, group.parts[0], is_hopeful, is_wary)
      for part in group.parts[1..] {
        joined =
          join(joined, all_matches(words, usable, part, is_hopeful, is_wary), query is :in_order(_))
      }

      joined.filter(range => range.end - range.start <= group.max_words)
    }
    :without(exclusion) => {
      everywhere = positions(0, words.size)
      unwanted =
        all_matches(words, everywhere, :any_of(exclusion.unwanted), not is_hopeful, is_wary)
      all_matches(words, usable, :any_of(exclusion.wanted), is_hopeful, is_wary).filter(range => {
        not unwanted.any(other => excludes(words, other, range, exclusion.margin, is_hopeful))
          and not (is_wary and not is_hopeful and is_at_risk(words, range, exclusion))
      })
    }
  }

  Set.of(ranges).keys().filter(range => is_in_one_task(words, range))
}

// Returns whether the range or a margin has uncertain text, and the task has an unwanted word.
fn is_at_risk(words: [Word], range: Range, exclusion: Exclusion) -> Bool {
  task = positions(0, words.size).filter(at => words[at].task == words[range.start].task)
  nearby =
    task.filter(at => range.start - at <= exclusion.margin and at - range.end < exclusion.margin)
  nearby.any(at => words[at].applicability == :uncertain)
    and task.any(at => seeks(:any_of(exclusion.unwanted), word_id(words[at].text)))
}

fn seeks(query: Query, id: Int) -> Bool {
  match query {
    :word(own) => own == id
    :phrase(ids) => ids.has(id)
    :any_of(choices) => choices.any(choice => seeks(choice, id))
    :near(group) | :in_order(group) => group.parts.any(part => seeks(part, id))
    :without(exclusion) => seeks(:any_of(exclusion.wanted), id)
  }
}

pub fn excludes(
  words: [Word],
  unwanted: Range,
  wanted: Range,
  margin: Int,
  is_hopeful: Bool,
) -> Bool {
  both = Range { start: min(unwanted.start, wanted.start), end: max(unwanted.end, wanted.end) }
  wanted.start - both.start <= margin
    and both.end - wanted.end <= margin
    and words[unwanted.start].task == words[wanted.start].task
    and (not is_hopeful or uncertain_sections(words, unwanted)
      .all(section => { uncertain_sections(words, wanted).has(section) }))
}

pub fn uncertain_sections(words: [Word], range: Range) -> List<Int> {
  uncertain = words[range.start..range.end].filter(word => word.applicability == :uncertain)
  Set.of(uncertain.map(word => word.section)).keys()
}

fn phrase_matches(words: [Word], usable: [Int], ids: [Int]) -> List<Range> {
  positions(0, words.size - ids.size + 1)
    .map(start => Range { start, end: start + ids.size })
    .filter(range => words[range.start..range.end].map(word => word_id(word.text)) == ids)
    .filter(range => positions(range.start, range.end).all(at => usable.has(at)))
}

fn join(firsts: [Range], seconds: [Range], is_ordered: Bool) -> List<Range> {
  var joined = Set<Range>()
  for first in firsts {
    for second in seconds {
      if is_ordered and second.start < first.end { continue }
      joined.add(Range { start: min(first.start, second.start), end: max(first.end, second.end) })
    }
  }

  joined.keys()
}

// Returns the matches that contain no other, in order.
pub fn tightest_matches(words: [Word], query: Query) -> List<Range> {
  matches = all_matches(words, positions(0, words.size), query, true)
  matches
    .filter(range => not matches.any(other => other != range and lies_inside(other, range)))
    .sorted_by(range => range.start)
}
