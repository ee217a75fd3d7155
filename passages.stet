// Searches a maintenance manual through its viewer's index.

// A panic would end the viewer's process, so each index and sum has to be proved safe.
must only panic explicitly

import ./draft { Draft, has_passage_at, is_safe_to_show, lists_all, starts_rise }
import ./excerpt { Excerpt }
import ./excerpt_draft { ExcerptDraft, are_right, end_by, excerpts_are_separate, passages_of }
import ./finder { Passage }
import ./layout { end_of_manual }
import ./paging { ExcerptOptions, check_request }
import ./problem { Problem }
import ./query { Query, is_well_formed }
import ./range { Range, whole_manual }
import ./spec/contents { Contents, Index, viewer_shows }
import ./spec/widening { Widening }
import ./token { Fingerprint, Token }
import ./viewer { Manual, Viewer, every_read_worked }
import ./word_cursor { WordCursor }

// Only `seek` moves a cursor, and it claims to move it forward.
claim never uses Viewer.advance except [WordCursor.seek]

pub data Page {
  // In the manual's order.
  passages: List<Passage>,
  // It's there only if more passages follow.
  next: Token?,
}

// Returns the position at which the next page starts.
pub spec fn Page.end(self) -> Int { @next?.position else end_of_manual }

// Returns whether the passages rise in order, from the token's position up to the next page.
pub spec fn Page.follows(self, token: Token?) -> Bool {
  start = token?.position else 0
  start <= @end()
    and starts_rise(@passages)
    and every passage in @passages { start <= passage.start < @end() }
}

// Returns whether the page has just the range's tightest matches from the token's position up to
// the next page, which isn't empty.
pub spec fn Page.is_right(self, text: Contents, query: Query, range: Range, token: Token?) -> Bool {
  @follows(token)
    and lists_all(@passages, text, query, range, token?.position else 0, @end())
    and (@next is none or has_passage_at(text, query, range, @end()))
}

// Returns whether the token, if there is one, is for this search and the viewer's revision.
spec fn is_current(token: Token?, query: Query, range: Range?) -> Bool {
  every Viewer.revision(_) returned revision {
    if token is some(given) { Fingerprint(revision, query).in_range(range).accepts(given) }
  }
}

// Returns the first `page_size` passages that match the query, or with an earlier page's token, the
// ones that follow that page. The size may differ from page to page.
//
// Each task is searched as if its inapplicable words had been deleted, so a passage may run
// across them. YOU MUST LEAVE OUT each passage's `left_out` ranges when you show it.
export fn search(manual: Manual, query: Query, page_size: Int, token: Token?) -> Page
    fails Problem {
  claim if succeeds {
    every passage in result.passages {
      is_safe_to_show(passage, Viewer.next_task.calls, Viewer.section_at.calls)
    }
  }

  // A passage's highlights are inside it and aren't left out, so none is in another task or in
  // inapplicable text.
  claim if succeeds {
    every passage in result.passages { passage.is_tidy() }
  }

  // The passages are in order, and none is given twice, on this page or on one that follows.
  claim if succeeds { result.follows(token) }

  // A page is never overfull, and only the last one may be short.
  claim if succeeds {
    result.passages.size <= page_size and (result.next is none or result.passages.size == page_size)
  }

  // If the viewer answers truly, the passages are exactly the query's tightest matches.
  claim every index: Index {
    if succeeds and viewer_shows(index) { result.is_right(index.text, query, whole_manual, token) }
  }

  // A good request is only refused if its query is too deep.
  claim every index: Index {
    if viewer_shows(index)
        and is_well_formed(query)
        and page_size >= 1
        and is_current(token, query, none) {
      succeeds or fails Problem.query_too_deep
    }
  }

  // A bad request is always refused.
  claim if succeeds { is_well_formed(query) and page_size >= 1 }

  // Only this search's tokens are taken, and the one that it gives is such a token.
  claim if succeeds {
    Viewer.revision returned _
      and is_current(token, query, none)
      and is_current(result.next, query, none)
  }

  // A read that fails is never passed over.
  claim if succeeds { every_read_worked() }

  fetch_page(manual, query, none, page_size, token)
}

// This is like `search`, but gives just those of its passages that lie wholly inside the range.
// Text outside the range can still exclude or flag them. A token is only good for the same range.
//
// YOU MUST LEAVE OUT each passage's `left_out` ranges when you show it.
export fn search_in_range(
  manual: Manual,
  query: Query,
  range: Range,
  page_size: Int,
  token: Token?,
) -> Page fails Problem {
  // No passage has a word outside the range.
  claim if succeeds {
    every passage in result.passages { range.start <= passage.start and passage.end <= range.end }
  }

  // The rest are the claims of `search`, for this range.
  claim if succeeds {
    every passage in result.passages {
      is_safe_to_show(passage, Viewer.next_task.calls, Viewer.section_at.calls)
    }
  }

  claim if succeeds {
    every passage in result.passages { passage.is_tidy() }
  }

  claim if succeeds { result.follows(token) }

  claim if succeeds {
    result.passages.size <= page_size and (result.next is none or result.passages.size == page_size)
  }

  claim every index: Index {
    if succeeds and viewer_shows(index) { result.is_right(index.text, query, range, token) }
  }

  claim every index: Index {
    if viewer_shows(index)
        and is_well_formed(query)
        and page_size >= 1
        and range.is_well_formed()
        and is_current(token, query, range) {
      succeeds or fails Problem.query_too_deep
    }
  }

  claim if succeeds {
    is_well_formed(query) and page_size >= 1 and range.is_well_formed()
  }

  claim if succeeds {
    Viewer.revision returned _
      and is_current(token, query, range)
      and is_current(result.next, query, range)
  }

  claim if succeeds { every_read_worked() }

  fetch_page(manual, query, range, page_size, token)
}

// `search` passes no range, and not `whole_manual`, since the two have different tokens.
fn fetch_page(manual: Manual, query: Query, range: Range?, page_size: Int, token: Token?) -> Page {
  var (paging, finder) = check_request(manual, query, range, none, page_size, token)
  var page = Draft(paging)
  next = page.fill(manual, edit finder)
  Page { passages: page.passages, next: paging.token_for(next) }
}

pub data ExcerptPage {
  // In the manual's order. No word is in two.
  excerpts: List<Excerpt>,
  // It's there only if more excerpts follow.
  next: Token?,
}

// Returns the position at which the next page's passages start.
pub spec fn ExcerptPage.end(self) -> Int { @next?.position else end_of_manual }

// Returns whether the excerpts share no word and end by the next page, and their passages rise in
// order from the token's position.
pub spec fn ExcerptPage.follows(self, token: Token?) -> Bool {
  start = token?.position else 0
  start <= @end()
    and excerpts_are_separate(@excerpts)
    and end_by(@excerpts, @end())
    and starts_rise(passages_of(@excerpts))
    and every passage in passages_of(@excerpts) { start <= passage.start < @end() }
}

// Returns whether the excerpts are true to the manual, and their passages are just the range's
// tightest matches from the token's position up to the next page, which isn't empty.
pub spec fn ExcerptPage.is_right(
  self,
  text: Contents,
  query: Query,
  rule: Widening,
  token: Token?,
) -> Bool {
  @follows(token)
    and lists_all(passages_of(@excerpts), text, query, rule.range, token?.position else 0, @end())
    and (@next is none or has_passage_at(text, query, rule.range, @end()))
    and are_right(@excerpts, text, query, rule)
}

// Returns whether the token, if there is one, is for these excerpts and the viewer's revision.
spec fn is_current_for_excerpts(
  token: Token?,
  query: Query,
  range: Range?,
  mark: Int,
  reach: Int,
) -> Bool {
  every Viewer.revision(_) returned revision {
    if token is some(given) {
      Fingerprint(revision, query).in_range(range).for_excerpts(mark, reach).accepts(given)
    }
  }
}

// This is like `search`, but widens each passage to the edges of the sentences that it touches, by
// at most `reach` words a side, and joins those that then share a word. `mark` is a word under
// which the viewer also indexes each sentence's last word. `page_size` counts excerpts.
//
// An excerpt may run across inapplicable words. YOU MUST LEAVE OUT each excerpt's `left_out`
// ranges when you show it.
export fn search_excerpts(
  manual: Manual,
  query: Query,
  mark: Int,
  reach: Int,
  page_size: Int,
  token: Token?,
) -> ExcerptPage fails Problem {
  claim if succeeds {
    every excerpt in result.excerpts {
      excerpt.is_safe_to_show(Viewer.next_task.calls, Viewer.section_at.calls) and excerpt.is_tidy()
    }
  }

  // The excerpts and their passages are in order, and no passage is given twice.
  claim if succeeds { result.follows(token) }

  // A page is never overfull, and only the last one may be short.
  claim if succeeds {
    result.excerpts.size <= page_size and (result.next is none or result.excerpts.size == page_size)
  }

  // If the viewer answers truly, the passages are exactly the query's tightest matches, and each
  // excerpt is as wide as it should be.
  claim every index: Index {
    if succeeds and viewer_shows(index) {
      result.is_right(index.text, query, Widening { mark, reach, range: whole_manual }, token)
    }
  }

  // A good request is only refused if its query is too deep.
  claim every index: Index {
    if viewer_shows(index)
        and is_well_formed(query)
        and page_size >= 1
        and reach >= 0
        and is_current_for_excerpts(token, query, none, mark, reach) {
      succeeds or fails Problem.query_too_deep
    }
  }

  // A bad request is always refused.
  claim if succeeds { is_well_formed(query) and page_size >= 1 and reach >= 0 }

  // Only this request's tokens are taken, and the one that it gives is such a token.
  claim if succeeds {
    Viewer.revision returned _
      and is_current_for_excerpts(token, query, none, mark, reach)
      and is_current_for_excerpts(result.next, query, none, mark, reach)
  }

  // A read that fails is never passed over.
  claim if succeeds { every_read_worked() }

  fetch_excerpts(manual, query, none, ExcerptOptions { mark, reach }, page_size, token)
}

// This is like `search_excerpts`, but uses only the passages that `search_in_range` gives, and
// doesn't widen them past the range's ends. If a sentence goes on there, the excerpt is cut.
//
// YOU MUST LEAVE OUT each excerpt's `left_out` ranges when you show it.
export fn search_excerpts_in_range(
  manual: Manual,
  query: Query,
  range: Range,
  mark: Int,
  reach: Int,
  page_size: Int,
  token: Token?,
) -> ExcerptPage fails Problem {
  // No excerpt has a word outside the range.
  claim if succeeds {
    every excerpt in result.excerpts { range.start <= excerpt.start and excerpt.end <= range.end }
  }

  // The rest are the claims of `search_excerpts`, for this range.
  claim if succeeds {
    every excerpt in result.excerpts {
      excerpt.is_safe_to_show(Viewer.next_task.calls, Viewer.section_at.calls) and excerpt.is_tidy()
    }
  }

  claim if succeeds { result.follows(token) }

  claim if succeeds {
    result.excerpts.size <= page_size and (result.next is none or result.excerpts.size == page_size)
  }

  claim every index: Index {
    if succeeds and viewer_shows(index) {
      result.is_right(index.text, query, Widening { mark, reach, range }, token)
    }
  }

  claim every index: Index {
    if viewer_shows(index)
        and is_well_formed(query)
        and page_size >= 1
        and reach >= 0
        and range.is_well_formed()
        and is_current_for_excerpts(token, query, range, mark, reach) {
      succeeds or fails Problem.query_too_deep
    }
  }

  claim if succeeds {
    is_well_formed(query) and page_size >= 1 and reach >= 0 and range.is_well_formed()
  }

  claim if succeeds {
    Viewer.revision returned _
      and is_current_for_excerpts(token, query, range, mark, reach)
      and is_current_for_excerpts(result.next, query, range, mark, reach)
  }

  claim if succeeds { every_read_worked() }

  fetch_excerpts(manual, query, range, ExcerptOptions { mark, reach }, page_size, token)
}

fn fetch_excerpts(
  manual: Manual,
  query: Query,
  range: Range?,
  options: ExcerptOptions,
  page_size: Int,
  token: Token?,
) -> ExcerptPage {
  var (paging, finder) = check_request(manual, query, range, options, page_size, token)
  var page = ExcerptDraft(paging, options.reach), cursor = WordCursor(manual, options.mark)
  next = page.fill(manual, edit finder, edit cursor)
  ExcerptPage { excerpts: page.excerpts, next: paging.token_for(next) }
}
