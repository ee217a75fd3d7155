// Short ways to call the library on the fake viewer's manual. Those that are given a range use the
// calls that take one.

import ../excerpt { Excerpt }
import ../finder { Passage }
import ../passages {
  ExcerptPage, Page, search, search_excerpts, search_excerpts_in_range, search_in_range,
}
import ../query { Query }
import ../range { Range }
import ../token { Token }
import ./fake_viewer { manual, sentence_mark }

pub fn passage_page(
  query: Query,
  page_size: Int = Int.max_value(),
  token: Token? = none,
  range: Range? = none,
) -> Page {
  part = range else return search(manual(), query, page_size, token)
  search_in_range(manual(), query, part, page_size, token)
}

pub fn excerpt_page(
  query: Query,
  reach: Int,
  page_size: Int = Int.max_value(),
  token: Token? = none,
  range: Range? = none,
) -> ExcerptPage {
  part = range else return search_excerpts(manual(), query, sentence_mark, reach, page_size, token)
  search_excerpts_in_range(manual(), query, part, sentence_mark, reach, page_size, token)
}

pub fn search_all(query: Query) -> List<Passage> { passage_page(query).passages }

pub fn all_excerpts(query: Query, reach: Int) -> List<Excerpt> {
  excerpt_page(query, reach).excerpts
}

// Fetches every page. `size_of` is given each one's number, from 0.
pub fn passages_in_pages(query: Query, range: Range?, size_of: fn(Int) -> Int) -> List<Passage> {
  join_pages(size_of, (size, token) => {
    page = passage_page(query, size, token, range)
    (page.passages, page.next)
  })
}

pub fn excerpts_in_pages(
  query: Query,
  reach: Int,
  range: Range?,
  size_of: fn(Int) -> Int,
) -> List<Excerpt> {
  join_pages(size_of, (size, token) => {
    page = excerpt_page(query, reach, size, token, range)
    (page.excerpts, page.next)
  })
}

// Only the last page may be short, and only the first may be empty.
fn join_pages<T: Copy + Owned>(
  size_of: fn(Int) -> Int,
  fetch: fn(Int, Token?) -> (List<T>, Token?),
) -> List<T> {
  var all = List<T>(), token: Token? = none, number = 0
  loop {
    size = size_of(number)
    (results, next) = fetch(size, token)
    expect results.size == size or (results.size < size and next is none)
    expect number == 0 or not results.is_empty()
    all.extend(results)
    if next is none { return all }
    (token, number) = (next, number + 1)
  }
}
