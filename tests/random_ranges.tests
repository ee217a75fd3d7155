// Searches random ranges of random manuals, and compares the results with those for no range.

import random { Rng }
import ../query { Query }
import ../range { Range }
import ../viewer { Viewer }
import ./calls { all_excerpts, excerpts_in_pages, passages_in_pages, search_all }
import ./fake_viewer { FakeViewer, Word, manual }
import ./generators {
  for_random_requests, random_long_manual, random_query, random_range, random_reach, with_marks,
}
import ./plain_excerpts { plain_excerpts }

with Viewer = FakeViewer {}

const ranges_per_long_manual = 4

fn check_random_range(words: [Word], query: Query, reach: Int, edit rng: Rng) {
  (range, size) = (random_range(words, edit rng), 1 + rng.below(3))
  inside =
    search_all(query).filter(passage => range.start <= passage.start and passage.end <= range.end)
  excerpts = plain_excerpts(words, inside, reach, range)
  for page_size in [size, Int.max_value()] {
    expect passages_in_pages(query, range, _ => page_size) == inside
    expect excerpts_in_pages(query, reach, range, _ => page_size) == excerpts
  }
}

test "a range gives the passages inside it and their plain excerpts, whole or in pages" (
  seed: u64,
) {
  var rng = random.new(seed +% 1)
  for_random_requests(
    seed,
    (words, query, reach) => check_random_range(words, query, reach, edit rng),
  )
}

test "so does a range of a long manual" (seed: u64) {
  var rng = random.new(seed)
  words = with_marks(random_long_manual(edit rng), edit rng)
  Viewer.words = words
  for _ in 0..ranges_per_long_manual {
    Viewer.cursors = []
    check_random_range(
      words,
      random_query(edit rng, rng.below(3)),
      random_reach(edit rng),
      edit rng,
    )
    expect Viewer.cursors.all(cursor => not cursor.is_open)
  }
}

// The rest don't depend on the plain excerpts.
test "nothing that's given has a word outside the range" (seed: u64) {
  var rng = random.new(seed +% 1)
  for_random_requests(seed, (words, query, reach) => {
    (range, size) = (random_range(words, edit rng), 1 + rng.below(3))
    for passage in passages_in_pages(query, range, _ => size) {
      expect range.start <= passage.start and passage.end <= range.end
    }

    for excerpt in excerpts_in_pages(query, reach, range, _ => size) {
      expect range.start <= excerpt.start and excerpt.end <= range.end
    }
  })
}

test "a range that covers the whole manual gives what no range does" (seed: u64) {
  var rng = random.new(seed +% 1)
  for_random_requests(seed, (words, query, reach) => {
    range = Range { start: 0, end: [words.size, words.size + 1, Int.max_value()][rng.below(3)] }
    expect passages_in_pages(query, range, _ => Int.max_value()) == search_all(query)
    expect excerpts_in_pages(query, reach, range, _ => Int.max_value())
      == all_excerpts(query, reach)
  })
}

test "only the tasks that the range has words of are read" (seed: u64) {
  var rng = random.new(seed)
  words = with_marks(random_long_manual(edit rng), edit rng)
  Viewer.words = words
  (range, query) = (random_range(words, edit rng), random_query(edit rng, rng.below(3)))
  _ = passages_in_pages(query, range, _ => 9)
  _ = excerpts_in_pages(query, random_reach(edit rng), range, _ => 9)

  inside = words[min(range.start, words.size)..min(range.end, words.size)]
  expect Viewer.next_task.calls.all(call => range.start <= call.args.position < range.end)
  expect Viewer.section_at.calls.all(call => {
    inside.any(word => word.task == words[call.args.position].task)
  })
}
