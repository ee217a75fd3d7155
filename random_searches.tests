// Searches random manuals for random queries. There are few words, so that matches often overlap.

import random { Rng }
import ./contents { Contents, Index, viewer_shows }
import ./fake_viewer { FakeCursor, FakeViewer, Word, manual, parse_manual, positions, word_id }
import ./finder { Passage }
import ./passages { search }
import ./plain_highlights { Pick, tightest_picks }
import ./plain_search { Range, all_matches, tightest_matches, uncertain_sections }
import ./query { Exclusion, Group, Query }
import ./viewer { Applicability, Cursor, Section, Task, Viewer }

with Viewer = FakeViewer {}

const searches_per_seed = 150
const searches_per_long_manual = 5
const vocabulary: [Str; 7] = ["a", "a", "a", "b", "b", "c", "d"]
const marks: [Str; 9] = ["|", "|", "~", "[", "(", "(", ")", ")", ")"]

fn random_manual(edit rng: Rng) -> List<Word> {
  var text = ""
  words_per_mark = 2 + rng.below(10)
  for _ in 0..rng.below(28) {
    while rng.below(words_per_mark) == 0 { text.add("{marks[rng.below(marks.size)]} ") }
    text.add("{vocabulary[rng.below(vocabulary.size)]} ")
  }

  with_asides(parse_manual(text), edit rng)
}

// Makes some single words inapplicable, so that many matches have such text inside or beside them.
// Each divides its section in two.
fn with_asides(take words: List<Word>, edit rng: Rng) -> List<Word> {
  if rng.below(2) == 0 { return words }
  var added_sections = 0
  for edit word in words {
    is_aside = rng.below(6) == 0
    word.section += added_sections + if is_aside { 1 } else { 0 }
    if is_aside {
      (word.applicability, added_sections) = (:inapplicable, added_sections + 2)
    }
  }

  words
}

// Returns hundreds of words, in tasks that may be long. Each word comes in runs, and the runs of
// "x", which no query has, leave gaps to jump over.
pub fn random_long_manual(edit rng: Rng) -> List<Word> {
  var text = ""
  runs_per_mark = 2 + rng.below(60)
  for _ in 0..60 + rng.below(120) {
    while rng.below(runs_per_mark) == 0 { text.add("{marks[rng.below(marks.size)]} ") }
    word = if rng.below(4) == 0 { "x" } else { vocabulary[rng.below(vocabulary.size)] }
    text.add("{word} ".repeat(if rng.below(8) == 0 { 1 + rng.below(30) } else { 1 }))
  }

  with_asides(parse_manual(text), edit rng)
}

fn random_word(edit rng: Rng) -> Int { word_id(vocabulary[rng.below(vocabulary.size)]) }

pub fn random_query(edit rng: Rng, depth: Int) -> Query {
  if depth <= 0 {
    if rng.below(3) > 0 { return :word(random_word(edit rng)) }
    return :phrase(List.filled_by(1 + rng.below(3), _ => random_word(edit rng)))
  }

  parts = List.filled_by(1 + rng.below(3), _ => random_query(edit rng, rng.below(depth)))
  max_words = if rng.below(5) == 0 { Int.max_value() } else { 1 + rng.below(9) }
  match rng.below(4) {
    0 => :any_of(parts)
    1 => :near(Group { max_words, parts })
    2 => :in_order(Group { max_words, parts })
    else => :without(Exclusion {
      wanted: parts,
      unwanted: List.filled_by(1 + rng.below(2), _ => random_query(edit rng, rng.below(depth))),
      margin: if rng.below(6) == 0 { Int.max_value() } else { rng.below(5) },
    })
  }
}

// Calls `check` with random manuals and queries. The viewer has each manual during its call.
pub fn for_random_searches(seed: u64, check: fn([Word], Query)) {
  var rng = random.new(seed)
  for _ in 0..searches_per_seed {
    words = random_manual(edit rng)
    Viewer.words = words
    Viewer.cursors = []
    check(words, random_query(edit rng, 1 + rng.below(4)))
    expect Viewer.cursors.all(cursor => not cursor.is_open)
  }
}

pub fn search_all(query: Query) -> List<Passage> {
  search(manual(), query, Int.max_value(), none).passages
}

// Returns the manual as it would be printed for this aircraft alone.
pub fn printed(words: [Word]) -> List<Word> {
  words.filter(word => word.applicability != :inapplicable)
}

// Returns what each position, and the manual's end, would be in the printed manual.
pub fn printed_positions(words: [Word]) -> List<Int> {
  var numbers: List<Int> = [0]
  for at, word in words {
    numbers.push(numbers[at] + if word.applicability == :inapplicable { 0 } else { 1 })
  }

  numbers
}

// Searches the viewer's manual, and numbers the passages' words as the printed one does.
fn search_as_printed(query: Query) -> List<Passage> {
  numbers = printed_positions(Viewer.words)
  search_all(query).map(passage => Passage {
    ..passage,
    start: numbers[passage.start],
    end: numbers[passage.end],
    highlights: passage.highlights.map(at => numbers[at]),
    left_out: [],
  })
}

// This is like `for_random_searches`, but gives `check` the printed manual and the passages in it.
fn for_printed_searches(seed: u64, check: fn([Word], Query, [Passage])) {
  for_random_searches(
    seed,
    (words, query) => check(printed(words), query, search_as_printed(query)),
  )
}

fn range_of(passage: Passage) -> Range { Range { start: passage.start, end: passage.end } }

test "the passages are the plain search's tightest matches" (seed: u64) {
  for_printed_searches(seed, (words, query, passages) => {
    expect passages.map(range_of) == tightest_matches(words, query)

    assured = all_matches(words, positions(0, words.size), query, false, is_wary: true)
    for passage in passages {
      shown = words[passage.start..passage.end]
      expect shown.all(word => word.task == passage.task)
      expect passage.is_uncertain
        == (shown.any(word => word.applicability == :uncertain)
          or not assured.has(range_of(passage)))
    }
  })
}

test "a passage's highlights are inside it, and make it a match by themselves" (seed: u64) {
  for_printed_searches(seed, (words, query, passages) => {
    for passage in passages {
      highlights = passage.highlights
      expect highlights == Set.of(highlights).keys().sorted()
      expect highlights.first() == passage.start and highlights.last() == passage.end - 1
      expect all_matches(words, highlights, query, true).has(range_of(passage))
    }
  })
}

fn pick_of(passage: Passage) -> Pick {
  Pick { range: range_of(passage), highlights: passage.highlights }
}

test "each part highlights its match that ends first, and the first choice of a tie" (seed: u64) {
  for_printed_searches(seed, (words, query, passages) => {
    expect passages.map(pick_of) == tightest_picks(words, query)
  })
}

fn search_in_pages(query: Query, edit sizes: Rng, max_size: Int) -> List<Passage> {
  var page = search(manual(), query, 1, none), paged = copy page.passages
  while page.next is some(token) {
    size = 1 + sizes.below(max_size)
    page = search(manual(), query, size, token)
    expect 1 <= page.passages.size <= size and (page.passages.size == size or page.next is none)
    paged.extend(page.passages)
  }

  paged
}

test "pages of any sizes add up to the whole list" (seed: u64) {
  var sizes = random.new(~seed)
  for_random_searches(seed, (_, query) => {
    expect search_in_pages(query, edit sizes, 3) == search_all(query)
  })
}

test "a manual gives what it would if it were printed without its inapplicable text" (seed: u64) {
  for_random_searches(seed, (words, query) => {
    passages = search_as_printed(query)
    Viewer.words = printed(words)
    expect passages == search_all(query)
  })
}

test "a passage leaves out just its inapplicable words, and none of its highlights" (seed: u64) {
  for_random_searches(seed, (words, query) => {
    for passage in search_all(query) {
      inside = positions(passage.start, passage.end)
      left_out = passage.left_out.flat_map(range => positions(range.start, range.end))
      expect inside.all(at => words[at].task == passage.task)
      expect left_out == inside.filter(at => words[at].applicability == :inapplicable)
      expect passage.left_out.all(range => not left_out.has(range.end))
      expect passage.highlights.all(at => not left_out.has(at))
      expect passage.highlights.first() == passage.start
        and passage.highlights.last() == passage.end - 1
    }
  })
}

// These are too long to try every range, so they're compared with the plain picks.
test "a long manual gives the plain picks, whole or in pages" (seed: u64) {
  var rng = random.new(seed)
  words = random_long_manual(edit rng)
  Viewer.words = words
  for _ in 0..searches_per_long_manual {
    Viewer.cursors = []
    query = random_query(edit rng, 1 + rng.below(4))
    expect search_as_printed(query).map(pick_of) == tightest_picks(printed(words), query)
    expect search_in_pages(query, edit rng, 40) == search_all(query)
    expect Viewer.cursors.all(cursor => not cursor.is_open)
  }
}

// Here an exclusion often has to look past several unwanted matches that later passages need.
test "exclusions among many short uncertain sections give the plain picks" (seed: u64) {
  var rng = random.new(seed)
  for _ in 0..30 {
    var text = ""
    for _ in 0..30 {
      if rng.below(3) == 0 {
        text.add(if rng.below(3) == 0 { ") " } else { "( " })
      }

      text.add("{vocabulary[rng.below(vocabulary.size)]} ")
    }

    words = with_asides(parse_manual(text), edit rng)
    Viewer.words = words
    Viewer.cursors = []
    query = Query.without(Exclusion {
      wanted: [random_query(edit rng, rng.below(2))],
      unwanted: [random_query(edit rng, rng.below(3))],
      margin: rng.below(16),
    })

    expect search_as_printed(query).map(pick_of) == tightest_picks(printed(words), query)
    expect search_in_pages(query, edit rng, 3) == search_all(query)
  }
}

// Returns whether the text has the words that a match needs, however they're placed.
fn has_needed_words(text: [Word], query: Query) -> Bool {
  match query {
    :word(id) => text.any(word => word_id(word.text) == id)
    :phrase(ids) => ids.all(id => has_needed_words(text, :word(id)))
    :any_of(choices) => choices.any(choice => has_needed_words(text, choice))
    :near(group) | :in_order(group) => group.parts.all(part => has_needed_words(text, part))
    :without(exclusion) => has_needed_words(text, :any_of(exclusion.wanted))
  }
}

test "after each task, a search jumps until it has met the words that a match needs" (seed: u64) {
  for_random_searches(seed, (words, query) => {
    earlier_reads = Viewer.next_task.calls.size
    _ = search_all(query)
    tasks = Viewer.next_task.calls[earlier_reads..].filter_map(call => {
      if call.result is some(:task(task)) { task } else { none }
    })

    for i in 1..tasks.size {
      expect has_needed_words(words[tasks[i - 1].end..tasks[i].end], query)
    }
  })
}

// Returns each manual that this one could turn out to be, once its uncertain sections are settled.
pub fn settled_manuals(words: [Word]) -> List<List<Word>> {
  var manuals: List<List<Word>> = [copy words]
  for section in uncertain_sections(words, Range { start: 0, end: words.size }) {
    manuals = manuals.flat_map(
      each_manual => [Applicability.applies, :inapplicable].map(verdict => {
        each_manual.map(word => {
          if word.section == section { Word { ..word, applicability: verdict } } else { copy word }
        })
      })
    )
  }

  manuals
}

// Puts the inapplicable words outside any task, so that no match closes up over them.
fn walled(words: [Word]) -> List<Word> {
  words.map(word => Word {
    ..word,
    task: if word.applicability == :inapplicable { none } else { word.task },
  })
}

// These don't depend on how the plain search treats uncertain text, since none is left for it.
test "however uncertain text turns out, no match was hidden unless it closes up" (seed: u64) {
  for_printed_searches(seed, (words, query, passages) => {
    for settled in settled_manuals(words) {
      matches = all_matches(walled(settled), positions(0, words.size), query, true)
      expect matches.all(range => passages.any(passage => range.holds(range_of(passage))))
    }
  })
}

test "however uncertain text turns out, a passage with no flag is still a match" (seed: u64) {
  for_printed_searches(seed, (words, query, passages) => {
    unflagged = passages.filter(passage => not passage.is_uncertain)
    if unflagged.is_empty() { return }
    for settled in settled_manuals(words) {
      (kept, numbers) = (printed(settled), printed_positions(settled))
      matches = all_matches(kept, positions(0, kept.size), query, true)
      expect unflagged.all(passage => matches.has(Range {
        start: numbers[passage.start],
        end: numbers[passage.end],
      }))
    }
  })
}

// This needs no model, since a passage with no flag is a match however uncertain text turns out.
test "no passage has an unflagged passage of its unwanted query within its margin" (seed: u64) {
  var rng = random.new(~seed)
  for_random_searches(seed, (_, wanted) => {
    (unwanted, margin) = (random_query(edit rng, rng.below(3)), rng.below(12))
    sure = search_as_printed(unwanted).filter(other => not other.is_uncertain)
    query = Query.without(Exclusion { wanted: [wanted], unwanted: [unwanted], margin })
    for passage in search_as_printed(query) {
      expect sure.all(other => {
        other.task != passage.task
          or passage.start - other.start > margin
          or other.end - passage.end > margin
      })
    }
  })
}

spec fn contents_of(words: [Word]) -> Contents {
  Contents {
    words: words.map(here => contents.Word {
      ids: [word_id(here.text)],
      task: here.task.map(id => Task {
        id,
        start: words.find_where(word => word.task == id) else 0,
        end: (words.find_last_where(word => word.task == id) else 0) + 1,
      }),
      section: Section {
        end: words.count(word => word.section <= here.section),
        applicability: here.applicability,
      },
    }),
  }
}

spec fn index_of(words: [Word], cursors: [FakeCursor]) -> Index {
  var words_by_cursor = SpecMap<Cursor, Int>()
  for cursor in cursors {
    words_by_cursor = words_by_cursor.with_entry(cursor.handle, cursor.word)
  }

  Index { text: contents_of(words), cursors: words_by_cursor }
}

// Makes one random search, and returns its manual and the cursors that it opened.
fn search_at_random(seed: u64) -> (List<Word>, List<FakeCursor>) {
  tested claim succeeds and viewer_shows(index_of(result.0, result.1))

  var rng = random.new(seed)
  Viewer.words = random_manual(edit rng)
  Viewer.cursors = []
  _ = search_all(random_query(edit rng, 1 + rng.below(4)))
  (copy Viewer.words, copy Viewer.cursors)
}

// If no viewer could meet the condition of the proofs, they would say nothing.
test "an honest viewer answers truly, as the proofs assume" (seed: u64) {
  expect search_at_random(seed) succeeds
}
