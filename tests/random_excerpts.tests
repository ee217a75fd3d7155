// Fetches excerpts from random manuals, with random sentence marks and reaches.

import random
import ../excerpt { Excerpt }
import ../layout { Span }
import ../query { Query }
import ../viewer { Viewer }
import ./calls { all_excerpts, excerpts_in_pages, search_all }
import ./derived_manuals { printed, printed_positions, settled_manuals }
import ./fake_viewer { FakeViewer, manual, positions, sentence_mark }
import ./generators {
  for_random_requests, random_long_manual, random_page_size, random_query, random_reach, with_marks,
}
import ./plain_excerpts { plain_excerpts }

with Viewer = FakeViewer {}

const requests_per_long_manual = 3

fn words_in(ranges: [Span]) -> List<Int> {
  ranges.flat_map(range => positions(range.start, range.end))
}

fn shown_words(excerpt: Excerpt) -> List<Int> {
  left_out = words_in(excerpt.left_out)
  positions(excerpt.start, excerpt.end).filter(at => not left_out.has(at))
}

test "the excerpts are the plain ones, whole or in pages" (seed: u64) {
  var sizes = random.new(seed)
  for_random_requests(seed, (words, query, reach) => {
    expected = plain_excerpts(words, search_all(query), reach)
    expect all_excerpts(query, reach) == expected
    expect excerpts_in_pages(query, reach, none, page => random_page_size(page, 2, edit sizes))
      == expected
  })
}

test "a long manual gives the plain excerpts, whole or in pages" (seed: u64) {
  var rng = random.new(seed)
  words = with_marks(random_long_manual(edit rng), edit rng)
  Viewer.words = words
  for _ in 0..requests_per_long_manual {
    Viewer.cursors = []
    (query, reach) = (random_query(edit rng, rng.below(3)), random_reach(edit rng))
    expected = plain_excerpts(words, search_all(query), reach)
    expect all_excerpts(query, reach) == expected
    expect excerpts_in_pages(query, reach, none, page => random_page_size(page, 10, edit rng))
      == expected
    expect Viewer.cursors.all(cursor => not cursor.is_open)
  }
}

// The rest don't depend on the plain excerpts.
test "the excerpts hold just the search's passages, and share no word" (seed: u64) {
  var sizes = random.new(seed)
  for_random_requests(seed, (_, query, reach) => {
    excerpts = excerpts_in_pages(query, reach, none, page => random_page_size(page, 2, edit sizes))
    expect excerpts.flat_map(excerpt => excerpt.passages) == search_all(query)
    for i, excerpt in excerpts {
      expect excerpt.passages.all(passage => {
        excerpt.start <= passage.start and passage.end <= excerpt.end
      })

      expect i == 0 or excerpts[i - 1].end <= excerpt.start
    }
  })
}

test "what an excerpt shows is in one task, and applies or is listed as uncertain" (seed: u64) {
  for_random_requests(seed, (words, query, reach) => {
    for excerpt in all_excerpts(query, reach) {
      uncertain = words_in(excerpt.uncertain)
      for at in shown_words(excerpt) {
        expect words[at].task == excerpt.task
        expect words[at].applicability == if uncertain.has(at) { :uncertain } else { :applies }
      }
    }
  })
}

test "however uncertain text turns out, an end that isn't cut has whole sentences" (seed: u64) {
  for_random_requests(seed, (words, query, reach) => {
    excerpts = all_excerpts(query, reach)
    if excerpts.is_empty() { return }
    for settled in settled_manuals(words) {
      kept = positions(0, words.size).filter(at => settled[at].applicability == :applies)
      for excerpt in excerpts {
        for passage in excerpt.passages {
          // If one of the passage's own sections is gone, so is the passage.
          own = positions(passage.start, passage.end)
          if own.any(at => words[at].applicability == :uncertain and not kept.has(at)) { continue }

          for at in kept.filter(at => words[at].task == excerpt.task) {
            if at < excerpt.start and not excerpt.is_start_cut {
              expect kept.any(mark => at <= mark < passage.start and words[mark].has_mark)
            }

            if at >= excerpt.end and not excerpt.is_end_cut {
              expect kept.any(mark => passage.end - 1 <= mark < at and words[mark].has_mark)
            }
          }
        }
      }
    }
  })
}

// What a reader sees of an excerpt, with its words numbered as in the printed manual.
data Reading { shown: List<Int>, highlights: List<Int>, uncertain: List<Int>, flags: [Bool; 3] }

fn readings(query: Query, reach: Int) -> List<Reading> {
  numbers = printed_positions(Viewer.words)
  all_excerpts(query, reach).map(excerpt => Reading {
    shown: shown_words(excerpt).map(at => numbers[at]),
    highlights: excerpt.highlights.map(at => numbers[at]),
    uncertain: words_in(excerpt.uncertain).map(at => numbers[at]),
    flags: [excerpt.is_uncertain, excerpt.is_start_cut, excerpt.is_end_cut],
  })
}

test "excerpts read as they would in a manual printed without its inapplicable text" (seed: u64) {
  for_random_requests(seed, (words, query, reach) => {
    expected = readings(query, reach)
    Viewer.words = printed(words)
    expect readings(query, reach) == expected
  })
}

test "excerpts read the tasks that a search does, and marks only in those with passages" (
  seed: u64,
) {
  var rng = random.new(seed)
  words = with_marks(random_long_manual(edit rng), edit rng)
  Viewer.words = words
  query = random_query(edit rng, rng.below(3))
  _ = all_excerpts(query, random_reach(edit rng))
  (tasks, moves) = (Viewer.next_task.calls.map(call => call.args.position), Viewer.advance.calls)
  passages = search_all(query)
  expect Viewer.next_task.calls[tasks.size..].map(call => call.args.position) == tasks

  cursor = Viewer.cursors.first_where(cursor => cursor.word == sentence_mark) else return
  for move in moves.filter(call => call.args.cursor == cursor.handle) {
    // A jump over a gap at a task's end lands just after that task.
    near = words[max(move.args.target - 1, 0)..min(move.args.target + 1, words.size)]
    expect near.any(word => passages.any(passage => word.task == passage.task))
  }
}
