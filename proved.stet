// What follows, from the claims in passages.stet, about several calls. A call with no range is
// one whose range is `whole_manual`.

import ./draft { lists_all, starts_rise }
import ./excerpt { Excerpt }
import ./excerpt_draft { passages_of }
import ./finder { Passage }
import ./gaps { covers }
import ./layout { Span, end_of_manual }
import ./passages { ExcerptPage, Page }
import ./proofs/settling { can_become, is_foreseen, is_known }
import ./query { Exclusion, Query, is_well_formed }
import ./range { Range, whole_manual }
import ./spec/contents { Contents }
import ./spec/meaning { has_a_tightest, matches }
import ./spec/widening { Widening }

// Pages of any sizes add up to the passages that one page would have. Highlights aren't compared.
pub proof fn pages_add_up(text: Contents, query: Query, range: Range, pages: [Page], whole: Page) {
  require whole.is_right(text, query, range, none) and whole.next is none
  require are_fetched_in_turn(pages, text, query, range) and pages[pages.size - 1].next is none
  claim are_alike(pages.flat_map(page => page.passages), whole.passages)

  pages_join(text, query, range, pages)
  only_one_list(
    text,
    query,
    range,
    pages.flat_map(page => page.passages),
    whole.passages,
    end_of_manual,
  )
}

// A range has just those of the whole manual's passages that lie inside it. Highlights aren't
// compared.
pub proof fn a_range_only_chooses(
  text: Contents,
  query: Query,
  range: Range,
  part: Page,
  whole: Page,
) {
  require part.is_right(text, query, range, none) and part.next is none
  require whole.is_right(text, query, whole_manual, none) and whole.next is none
  claim are_alike(
    part.passages,
    whole.passages.filter(passage => range.holds(passage.start, passage.end)),
  )

  inside = whole.passages.filter(passage => range.holds(passage.start, passage.end))
  only_one_list(text, query, range, part.passages, inside, end_of_manual)
}

// A range that covers the manual has all of its passages. Highlights aren't compared.
pub proof fn a_full_range_has_all(
  text: Contents,
  query: Query,
  range: Range,
  part: Page,
  whole: Page,
) {
  require range.start == 0 and range.end >= text.words.size
  require part.is_right(text, query, range, none) and part.next is none
  require whole.is_right(text, query, whole_manual, none) and whole.next is none
  claim are_alike(part.passages, whole.passages)

  only_one_list(text, query, range, part.passages, whole.passages, end_of_manual)
}

// Every match in the range contains a passage of the whole list.
pub proof fn no_match_is_missed(
  text: Contents,
  query: Query,
  range: Range,
  whole: Page,
  span: Span,
) {
  require whole.is_right(text, query, range, none) and whole.next is none
  require matches(text, query, :possible, span) and range.holds(span.start, span.end)
  claim any passage in whole.passages { span.start <= passage.start and passage.end <= span.end }

  has_a_tightest(text, query, span)
}

// However the uncertain text turns out, a passage with no flag is still a match.
pub proof fn unflagged_is_sure(text: Contents, settled: Contents, query: Query, passage: Passage) {
  require is_well_formed(query), passage.is_right(text, query), not passage.is_uncertain
  require can_become(text, settled)
  claim matches(settled, query, :possible, Span { start: passage.start, end: passage.end })

  is_foreseen(text, settled, query, :possible, Span { start: passage.start, end: passage.end })
}

// No passage, even a flagged one, has an unwanted match with no uncertain text within its margin,
// whatever lies between them in the task.
pub proof fn sure_text_excludes(
  text: Contents,
  exclusion: Exclusion,
  passage: Passage,
  unwanted: Span,
) {
  require passage.is_right(text, :without(exclusion))
  require matches(text, :any_of(exclusion.unwanted), :certain, unwanted)
  require is_known(text, unwanted.start, unwanted.end)
  require text.is_in_one_task(min(passage.start, unwanted.start), max(passage.end, unwanted.end))
  claim text.count(unwanted.start, passage.start) > exclusion.margin
    or text.count(passage.end, unwanted.end) > exclusion.margin
}

// Pages of excerpts, of any sizes, have the passages that a search has. Highlights aren't compared.
pub proof fn excerpts_have_the_list(
  text: Contents,
  query: Query,
  rule: Widening,
  pages: [ExcerptPage],
  whole: Page,
) {
  require whole.is_right(text, query, rule.range, none) and whole.next is none
  require excerpts_follow_on(pages, text, query, rule) and pages[pages.size - 1].next is none
  claim are_alike(pages.flat_map(page => passages_of(page.excerpts)), whole.passages)

  excerpt_pages_join(text, query, rule, pages)
  only_one_list(
    text,
    query,
    rule.range,
    pages.flat_map(page => passages_of(page.excerpts)),
    whole.passages,
    end_of_manual,
  )
}

// No word is in two excerpts, even on different pages. `search_excerpts` claims that of one page.
pub proof fn pages_are_separate(
  text: Contents,
  query: Query,
  rule: Widening,
  pages: [ExcerptPage],
  earlier: Int,
  later: Int,
) {
  require excerpts_follow_on(pages, text, query, rule), 0 <= earlier < later < pages.size
  claim every one in pages[earlier].excerpts {
    every other in pages[later].excerpts { one.end <= other.start }
  }

  page_ends_rise(text, query, rule, pages, earlier, later - 1)
  prove every one in pages[earlier].excerpts {
    every other in pages[later].excerpts { one.end <= other.start }
  } by {
    prove every passage in other.passages { passages_of(pages[later].excerpts).has(passage) }
    stays_clear(text, query, rule, one, other)
  }
}

// However the uncertain sections outside a passage turn out, its excerpt shows each word of its
// sentences, except beyond a cut end.
pub proof fn uncut_is_whole(
  text: Contents,
  settled: Contents,
  query: Query,
  rule: Widening,
  excerpt: Excerpt,
  passage: Passage,
  at: Int,
) {
  require excerpt.is_right(text, query, rule),
    excerpt.passages.has(passage),
    can_become(text, settled)
  require 0 <= passage.start < passage.end, 0 <= at < end_of_manual
  require Int.min_value() <= rule.mark <= Int.max_value()

  // The passage's own uncertain sections apply.
  require every own in passage.start..passage.end {
    every word: Int {
      if text.is_uncertain(word)
          and text.section_at(word) == text.section_at(own)
          and text.is_searchable(word) {
        settled.is_searchable(word)
      }
    }
  }

  // The word applies, and no sentence ends between it and the passage.
  require settled.is_searchable(at),
    settled.is_in_one_task(min(at, passage.start), max(at + 1, passage.end))
  require every word: Int {
    if at <= word < passage.start or passage.end - 1 <= word < at {
      not (settled.has(rule.mark, word) and settled.is_searchable(word))
    }
  }

  claim (excerpt.is_start_cut or excerpt.start <= at) and (excerpt.is_end_cut or at < excerpt.end)
  claim if excerpt.start <= at < excerpt.end { not covers(excerpt.left_out, at) }

  prove rule.is_in_sentences(text, passage.start, passage.end, at)
}

// Returns whether each page is what `search` claims to give for the token of the page before it.
spec fn are_fetched_in_turn(pages: [Page], text: Contents, query: Query, range: Range) -> Bool {
  pages.size >= 1 and pages[0].is_right(text, query, range, none) and every i in 1..pages.size {
    pages[i - 1].next is not none and pages[i].is_right(text, query, range, pages[i - 1].next)
  }
}

// The same, for `search_excerpts`.
spec fn excerpts_follow_on(
  pages: [ExcerptPage],
  text: Contents,
  query: Query,
  rule: Widening,
) -> Bool {
  pages.size >= 1 and pages[0].is_right(text, query, rule, none) and every i in 1..pages.size {
    pages[i - 1].next is not none and pages[i].is_right(text, query, rule, pages[i - 1].next)
  }
}

spec fn are_alike(some_passages: [Passage], others: [Passage]) -> Bool {
  some_passages.size == others.size
    and every i in 0..others.size { is_like(some_passages[i], others[i]) }
}

spec fn is_like(passage: Passage, other: Passage) -> Bool {
  passage.task == other.task
    and passage.start == other.start
    and passage.end == other.end
    and passage.is_uncertain == other.is_uncertain
    and every at in passage.start..passage.end {
      covers(passage.left_out, at) == covers(other.left_out, at)
    }
}

spec fn is_the_list(
  passages: [Passage],
  text: Contents,
  query: Query,
  range: Range,
  until: Int,
) -> Bool {
  lists_all(passages, text, query, range, 0, until)
    and starts_rise(passages)
    and every passage in passages { passage.start < until }
}

proof fn pages_join(text: Contents, query: Query, range: Range, pages: [Page]) {
  require are_fetched_in_turn(pages, text, query, range)
  decreases pages.size
  claim is_the_list(
    pages.flat_map(page => page.passages),
    text,
    query,
    range,
    pages[pages.size - 1].end(),
  )

  earlier = pages[..pages.size - 1]
  if pages.size > 1 { pages_join(text, query, range, earlier) }
}

proof fn excerpt_pages_join(text: Contents, query: Query, rule: Widening, pages: [ExcerptPage]) {
  require excerpts_follow_on(pages, text, query, rule)
  decreases pages.size
  claim is_the_list(
    pages.flat_map(page => passages_of(page.excerpts)),
    text,
    query,
    rule.range,
    pages[pages.size - 1].end(),
  )

  if pages.size > 1 {
    excerpt_pages_join(text, query, rule, pages[..pages.size - 1])
  }
}

proof fn page_ends_rise(
  text: Contents,
  query: Query,
  rule: Widening,
  pages: [ExcerptPage],
  earlier: Int,
  later: Int,
) {
  require excerpts_follow_on(pages, text, query, rule), 0 <= earlier <= later < pages.size
  decreases later
  claim pages[earlier].end() <= pages[later].end()

  if earlier < later { page_ends_rise(text, query, rule, pages, earlier, later - 1) }
}

// An excerpt starts on a word that one of its passages is widened to.
proof fn stays_clear(text: Contents, query: Query, rule: Widening, one: Excerpt, other: Excerpt) {
  require one.is_right(text, query, rule), other.is_right(text, query, rule)
  require every passage in other.passages {
    one.end <= passage.start
      and passage.is_right(text, query)
      and rule.range.holds(passage.start, passage.end)
  }

  claim one.end <= other.start
}

proof fn only_one_list(
  text: Contents,
  query: Query,
  range: Range,
  one: [Passage],
  other: [Passage],
  until: Int,
) {
  require is_the_list(one, text, query, range, until), is_the_list(other, text, query, range, until)
  decreases one.size
  claim are_alike(one, other)

  // Each list has the other's last passage, so they end with the same one.
  if one.last() is some(last) { has_its_like(text, query, range, other, until, last) }
  if other.last() is some(last) { has_its_like(text, query, range, one, until, last) }
  if one.last() is some(last) and other.last() is some(other_last) {
    only_one_list(text, query, range, one[..one.size - 1], other[..other.size - 1], last.start)
  }
}

proof fn has_its_like(
  text: Contents,
  query: Query,
  range: Range,
  passages: [Passage],
  until: Int,
  passage: Passage,
) {
  require is_the_list(passages, text, query, range, until),
    passage.is_right(text, query),
    range.holds(passage.start, passage.end),
    passage.start < until
  claim any other in passages { is_like(passage, other) }
}
