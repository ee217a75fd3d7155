// Makes random manuals and requests. There are few words, so that matches often overlap.

import random { Rng }
import ../query { Exclusion, Group, Query }
import ../range { Range }
import ../viewer { Viewer }
import ./fake_viewer { FakeViewer, Word, parse_manual, word_id }

with Viewer = FakeViewer {}

const searches_per_seed = 150
const vocabulary: [Str; 7] = ["a", "a", "a", "b", "b", "c", "d"]

// The signs that start and end tasks and sections, as `parse_manual` reads them.
const signs: [Str; 9] = ["|", "|", "~", "[", "(", "(", ")", ")", ")"]

pub fn random_manual(edit rng: Rng) -> List<Word> {
  var text = ""
  words_per_sign = 2 + rng.below(10)
  for _ in 0..rng.below(28) {
    while rng.below(words_per_sign) == 0 { text.add("{signs[rng.below(signs.size)]} ") }
    text.add("{vocabulary[rng.below(vocabulary.size)]} ")
  }

  with_asides(parse_manual(text), edit rng)
}

// Makes some single words inapplicable, so that many matches have such text inside or beside them.
// Each divides its section in two.
fn with_asides(take words: List<Word>, edit rng: Rng) -> List<Word> {
  if rng.below(2) == 0 { return words }
  var added_sections = 0
  for edit word in words {
    is_aside = rng.below(6) == 0
    word.section += added_sections + if is_aside { 1 } else { 0 }
    if is_aside {
      (word.applicability, added_sections) = (:inapplicable, added_sections + 2)
    }
  }

  words
}

// Returns hundreds of words, in tasks that may be long. Each word comes in runs, and the runs of
// "x", which no query has, leave gaps to jump over.
pub fn random_long_manual(edit rng: Rng) -> List<Word> {
  var text = ""
  runs_per_sign = 2 + rng.below(60)
  for _ in 0..60 + rng.below(120) {
    while rng.below(runs_per_sign) == 0 { text.add("{signs[rng.below(signs.size)]} ") }
    word = if rng.below(4) == 0 { "x" } else { vocabulary[rng.below(vocabulary.size)] }
    text.add("{word} ".repeat(if rng.below(8) == 0 { 1 + rng.below(30) } else { 1 }))
  }

  with_asides(parse_manual(text), edit rng)
}

// Returns one task that has many short uncertain sections.
pub fn random_doubtful_manual(edit rng: Rng) -> List<Word> {
  var text = ""
  for _ in 0..30 {
    if rng.below(3) == 0 {
      text.add(if rng.below(3) == 0 { ") " } else { "( " })
    }

    text.add("{vocabulary[rng.below(vocabulary.size)]} ")
  }

  with_asides(parse_manual(text), edit rng)
}

// Gives some of the words the sentence mark.
pub fn with_marks(words: [Word], edit rng: Rng) -> List<Word> {
  words_per_sentence = 1 + rng.below(8)
  words.map(word => Word { ..word, has_mark: rng.below(words_per_sentence) == 0 })
}

fn random_word(edit rng: Rng) -> Int { word_id(vocabulary[rng.below(vocabulary.size)]) }

pub fn random_query(edit rng: Rng, depth: Int) -> Query {
  if depth <= 0 {
    if rng.below(3) > 0 { return :word(random_word(edit rng)) }
    return :phrase(List.filled_by(1 + rng.below(3), _ => random_word(edit rng)))
  }

  parts = List.filled_by(1 + rng.below(3), _ => random_query(edit rng, rng.below(depth)))
  max_words = if rng.below(5) == 0 { Int.max_value() } else { 1 + rng.below(9) }
  match rng.below(4) {
    0 => :any_of(parts)
    1 => :near(Group { max_words, parts })
    2 => :in_order(Group { max_words, parts })
    else => :without(Exclusion {
      wanted: parts,
      unwanted: List.filled_by(1 + rng.below(2), _ => random_query(edit rng, rng.below(depth))),
      margin: if rng.below(6) == 0 { Int.max_value() } else { rng.below(5) },
    })
  }
}

pub fn random_reach(edit rng: Rng) -> Int {
  if rng.below(5) == 0 { Int.max_value() } else { rng.below(7) }
}

// The first page has room for just one result, so that most searches need a token.
pub fn random_page_size(page: Int, max_size: Int, edit rng: Rng) -> Int {
  if page == 0 { 1 } else { 1 + rng.below(max_size) }
}

// It may be empty, or go past the manual's end.
pub fn random_range(words: [Word], edit rng: Rng) -> Range {
  (one, other) = (rng.below(words.size + 2), rng.below(words.size + 2))
  Range {
    start: min(one, other),
    end: if rng.below(8) == 0 { Int.max_value() } else { max(one, other) },
  }
}

// Calls `check` with random manuals and queries. The viewer has each manual during its call.
pub fn for_random_searches(seed: u64, check: fn([Word], Query)) {
  var rng = random.new(seed)
  for _ in 0..searches_per_seed {
    words = random_manual(edit rng)
    Viewer.words = words
    Viewer.cursors = []
    check(words, random_query(edit rng, 1 + rng.below(4)))
    expect Viewer.cursors.all(cursor => not cursor.is_open)
  }
}

// Calls `check` with random manuals, queries and reaches. The viewer has each manual during its
// call.
pub fn for_random_requests(seed: u64, check: fn([Word], Query, Int)) {
  var rng = random.new(~seed)
  for_random_searches(seed, (unmarked, query) => {
    words = with_marks(unmarked, edit rng)
    Viewer.words = words
    check(words, query, random_reach(edit rng))
  })
}
