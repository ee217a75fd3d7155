// Searches random manuals for random queries.

import random
import ../finder { Passage }
import ../query { Exclusion, Query }
import ../range { Range }
import ../spec/contents { Contents, Index, viewer_shows }
import ../viewer { Cursor, Section, Task, Viewer }
import ./calls { passages_in_pages, search_all }
import ./derived_manuals { printed, printed_positions, settled_manuals }
import ./fake_viewer { FakeCursor, FakeViewer, Word, manual, positions, word_id }
import ./generators {
  for_random_searches, random_doubtful_manual, random_long_manual, random_manual, random_page_size,
  random_query,
}
import ./plain_highlights { Pick, tightest_picks }
import ./plain_search { all_matches, lies_inside, tightest_matches }

with Viewer = FakeViewer {}

const searches_per_long_manual = 5

// Searches the viewer's manual, and numbers the passages' words as the printed one does.
fn search_as_printed(query: Query) -> List<Passage> {
  numbers = printed_positions(Viewer.words)
  search_all(query).map(passage => Passage {
    ..passage,
    start: numbers[passage.start],
    end: numbers[passage.end],
    highlights: passage.highlights.map(at => numbers[at]),
    left_out: [],
  })
}

// This is like `for_random_searches`, but gives `check` the printed manual and the passages in it.
fn for_printed_searches(seed: u64, check: fn([Word], Query, [Passage])) {
  for_random_searches(
    seed,
    (words, query) => check(printed(words), query, search_as_printed(query)),
  )
}

fn range_of(passage: Passage) -> Range { Range { start: passage.start, end: passage.end } }

test "the passages are the plain search's tightest matches" (seed: u64) {
  for_printed_searches(seed, (words, query, passages) => {
    expect passages.map(range_of) == tightest_matches(words, query)

    assured = all_matches(words, positions(0, words.size), query, false, is_wary: true)
    for passage in passages {
      shown = words[passage.start..passage.end]
      expect shown.all(word => word.task == passage.task)
      expect passage.is_uncertain
        == (shown.any(word => word.applicability == :uncertain)
          or not assured.has(range_of(passage)))
    }
  })
}

test "a passage's highlights are inside it, and make it a match by themselves" (seed: u64) {
  for_printed_searches(seed, (words, query, passages) => {
    for passage in passages {
      highlights = passage.highlights
      expect highlights == Set.of(highlights).keys().sorted()
      expect highlights.first() == passage.start and highlights.last() == passage.end - 1
      expect all_matches(words, highlights, query, true).has(range_of(passage))
    }
  })
}

fn pick_of(passage: Passage) -> Pick {
  Pick { range: range_of(passage), highlights: passage.highlights }
}

test "each part highlights its match that ends first, and the first choice of a tie" (seed: u64) {
  for_printed_searches(seed, (words, query, passages) => {
    expect passages.map(pick_of) == tightest_picks(words, query)
  })
}

test "pages of any sizes add up to the whole list" (seed: u64) {
  var sizes = random.new(~seed)
  for_random_searches(seed, (_, query) => {
    expect passages_in_pages(query, none, page => random_page_size(page, 3, edit sizes))
      == search_all(query)
  })
}

test "a manual gives what it would if it were printed without its inapplicable text" (seed: u64) {
  for_random_searches(seed, (words, query) => {
    passages = search_as_printed(query)
    Viewer.words = printed(words)
    expect passages == search_all(query)
  })
}

test "a passage leaves out just its inapplicable words, and none of its highlights" (seed: u64) {
  for_random_searches(seed, (words, query) => {
    for passage in search_all(query) {
      inside = positions(passage.start, passage.end)
      left_out = passage.left_out.flat_map(range => positions(range.start, range.end))
      expect inside.all(at => words[at].task == passage.task)
      expect left_out == inside.filter(at => words[at].applicability == :inapplicable)
      expect passage.left_out.all(range => not left_out.has(range.end))
      expect passage.highlights.all(at => not left_out.has(at))
      expect passage.highlights.first() == passage.start
        and passage.highlights.last() == passage.end - 1
    }
  })
}

// These are too long to try every range, so they're compared with the plain picks.
test "a long manual gives the plain picks, whole or in pages" (seed: u64) {
  var rng = random.new(seed)
  words = random_long_manual(edit rng)
  Viewer.words = words
  for _ in 0..searches_per_long_manual {
    Viewer.cursors = []
    query = random_query(edit rng, 1 + rng.below(4))
    expect search_as_printed(query).map(pick_of) == tightest_picks(printed(words), query)
    expect passages_in_pages(query, none, page => random_page_size(page, 40, edit rng))
      == search_all(query)
    expect Viewer.cursors.all(cursor => not cursor.is_open)
  }
}

// Here an exclusion often has to look past several unwanted matches that later passages need.
test "exclusions among many short uncertain sections give the plain picks" (seed: u64) {
  var rng = random.new(seed)
  for _ in 0..30 {
    words = random_doubtful_manual(edit rng)
    Viewer.words = words
    Viewer.cursors = []
    query = Query.without(Exclusion {
      wanted: [random_query(edit rng, rng.below(2))],
      unwanted: [random_query(edit rng, rng.below(3))],
      margin: rng.below(16),
    })

    expect search_as_printed(query).map(pick_of) == tightest_picks(printed(words), query)
    expect passages_in_pages(query, none, page => random_page_size(page, 3, edit rng))
      == search_all(query)
  }
}

// Returns whether the text has the words that a match needs, however they're placed.
fn has_needed_words(text: [Word], query: Query) -> Bool {
  match query {
    :word(id) => text.any(word => word_id(word.text) == id)
    :phrase(ids) => ids.all(id => has_needed_words(text, :word(id)))
    :any_of(choices) => choices.any(choice => has_needed_words(text, choice))
    :near(group) | :in_order(group) => group.parts.all(part => has_needed_words(text, part))
    :without(exclusion) => has_needed_words(text, :any_of(exclusion.wanted))
  }
}

test "after each task, a search jumps until it has met the words that a match needs" (seed: u64) {
  for_random_searches(seed, (words, query) => {
    earlier_reads = Viewer.next_task.calls.size
    _ = search_all(query)
    tasks = Viewer.next_task.calls[earlier_reads..].filter_map(call => {
      if call.result is some(:task(task)) { task } else { none }
    })

    for i in 1..tasks.size {
      expect has_needed_words(words[tasks[i - 1].end..tasks[i].end], query)
    }
  })
}

// Puts the inapplicable words outside any task, so that no match closes up over them.
fn walled(words: [Word]) -> List<Word> {
  words.map(word => Word {
    ..word,
    task: if word.applicability == :inapplicable { none } else { word.task },
  })
}

// These don't depend on how the plain search treats uncertain text, since none is left for it.
test "however uncertain text turns out, no match was hidden unless it closes up" (seed: u64) {
  for_printed_searches(seed, (words, query, passages) => {
    for settled in settled_manuals(words) {
      matches = all_matches(walled(settled), positions(0, words.size), query, true)
      expect matches.all(range => passages.any(passage => lies_inside(range_of(passage), range)))
    }
  })
}

test "however uncertain text turns out, a passage with no flag is still a match" (seed: u64) {
  for_printed_searches(seed, (words, query, passages) => {
    unflagged = passages.filter(passage => not passage.is_uncertain)
    if unflagged.is_empty() { return }
    for settled in settled_manuals(words) {
      (kept, numbers) = (printed(settled), printed_positions(settled))
      matches = all_matches(kept, positions(0, kept.size), query, true)
      expect unflagged.all(passage => matches.has(Range {
        start: numbers[passage.start],
        end: numbers[passage.end],
      }))
    }
  })
}

// This needs no model, since a passage with no flag is a match however uncertain text turns out.
test "no passage has an unflagged passage of its unwanted query within its margin" (seed: u64) {
  var rng = random.new(~seed)
  for_random_searches(seed, (_, wanted) => {
    (unwanted, margin) = (random_query(edit rng, rng.below(3)), rng.below(12))
    sure = search_as_printed(unwanted).filter(other => not other.is_uncertain)
    query = Query.without(Exclusion { wanted: [wanted], unwanted: [unwanted], margin })
    for passage in search_as_printed(query) {
      expect sure.all(other => {
        other.task != passage.task
          or passage.start - other.start > margin
          or other.end - passage.end > margin
      })
    }
  })
}

spec fn contents_of(words: [Word]) -> Contents {
  Contents {
    words: words.map(here => contents.Word {
      ids: [word_id(here.text)],
      task: here.task.map(id => Task {
        id,
        start: words.find_where(word => word.task == id) else 0,
        end: (words.find_last_where(word => word.task == id) else 0) + 1,
      }),
      section: Section {
        end: words.count(word => word.section <= here.section),
        applicability: here.applicability,
      },
    }),
  }
}

spec fn index_of(words: [Word], cursors: [FakeCursor]) -> Index {
  var words_by_cursor = SpecMap<Cursor, Int>()
  for cursor in cursors {
    words_by_cursor = words_by_cursor.with_entry(cursor.handle, cursor.word)
  }

  Index { text: contents_of(words), cursors: words_by_cursor }
}

// Makes one random search, and returns its manual and the cursors that it opened.
fn search_at_random(seed: u64) -> (List<Word>, List<FakeCursor>) {
  tested claim succeeds and viewer_shows(index_of(result.0, result.1))

  var rng = random.new(seed)
  Viewer.words = random_manual(edit rng)
  Viewer.cursors = []
  _ = search_all(random_query(edit rng, 1 + rng.below(4)))
  (copy Viewer.words, copy Viewer.cursors)
}

// If no viewer could meet the condition of the proofs, they would say nothing.
test "an honest viewer answers truly, as the proofs assume" (seed: u64) {
  expect search_at_random(seed) succeeds
}
