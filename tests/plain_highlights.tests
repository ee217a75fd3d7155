// A plain way to choose highlights, as NOTES.md describes it. For each part of a query it lists the
// match to use from every position, so it needs no cursors and makes no jumps. Like the plain
// search, it's given a manual with no inapplicable words.

import ../query { Query }
import ../range { Range }
import ./fake_viewer { Word, positions, word_id }
import ./plain_search { excludes, is_in_one_task }

// A match, and the positions of the words that make it one.
pub data Pick { range: Range, highlights: List<Int> }

// Returns the picks that contain no other, in order.
pub fn tightest_picks(words: [Word], query: Query) -> List<Pick> {
  picks = picks_from_each_position(words, query, true)
  positions(0, words.size).filter_map(start => {
    pick = try picks[start]
    has_smaller = picks[start + 1] is some(later) and later.range.end == pick.range.end
    if pick.range.start != start or has_smaller { return none }
    Pick { range: pick.range, highlights: Set.of(pick.highlights).keys().sorted() }
  })
}

// For each position, and for the manual's end, returns the first match to end of those from there.
fn picks_from_each_position(words: [Word], query: Query, is_hopeful: Bool) -> List<Pick?> {
  var picks = attempts(words, query, is_hopeful)
  for from in reverse 0..words.size {
    if not (picks[from] is some(pick) and is_in_one_task(words, pick.range)) {
      picks[from] = picks[from + 1]
    }
  }

  picks
}

// For each position, returns what the parts' picks from there make, if the query accepts it.
fn attempts(words: [Word], query: Query, is_hopeful: Bool) -> List<Pick?> {
  starts = positions(0, words.size + 1)
  match query {
    :word(id) => starts.map(from => phrase_at(words, from, [id]))
    :phrase(ids) => starts.map(from => phrase_at(words, from, ids))
    :any_of(choices) => {
      tables = choices.map(choice => picks_from_each_position(words, choice, is_hopeful))
      starts.map(from => first_to_end(tables, from))
    }
    :near(group) | :in_order(group) => {
      tables = group.parts.map(part => picks_from_each_position(words, part, is_hopeful))
      starts.map(from => joined(tables, from, query is :in_order(_), group.max_words))
    }
    :without(exclusion) => {
      others = picks_from_each_position(words, :any_of(exclusion.unwanted), not is_hopeful)
      unwanted = Set.of(others.filter_map(other => other?.range)).keys()
      picks_from_each_position(words, :any_of(exclusion.wanted), is_hopeful).map(wanted => {
        range = try wanted?.range
        is_excluded =
          unwanted.any(other => excludes(words, other, range, exclusion.margin, is_hopeful))
        if is_excluded { none } else { copy wanted }
      })
    }
  }
}

fn phrase_at(words: [Word], start: Int, ids: [Int]) -> Pick? {
  end = start + ids.size
  if end > words.size or words[start..end].map(word => word_id(word.text)) != ids { return none }
  Pick { range: Range { start, end }, highlights: positions(start, end) }
}

// Of the choices that tie, the first listed wins.
fn first_to_end(tables: [List<Pick?>], from: Int) -> Pick? {
  picks = tables.filter_map(table => copy table[from])
  end = try picks.map(pick => pick.range.end).min()
  copy picks.first_where(pick => pick.range.end == end)
}

fn joined(tables: [List<Pick?>], from: Int, is_ordered: Bool, max_words: Int) -> Pick? {
  var start = Int.max_value(), end = from, highlights = List<Int>()
  for table in tables {
    pick = try table[if is_ordered { end } else { from }]
    (start, end) = (min(start, pick.range.start), max(end, pick.range.end))
    highlights.extend(pick.highlights)
  }

  if end - start > max_words { return none }
  Pick { range: Range { start, end }, highlights }
}
