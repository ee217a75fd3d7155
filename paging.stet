// Checks a request for a page of passages or of excerpts, and works out where that page starts.

import ./finder { Finder }
import ./layout { Position }
import ./problem { Problem }
import ./query { Query }
import ./range { Range, whole_manual }
import ./token { Fingerprint, Token }
import ./viewer { Manual, Viewer }

// What a request for excerpts has, and one for passages doesn't.
pub data ExcerptOptions { mark: Int, reach: Int }

// Which results belong on a page.
pub type Paging {
  pub readonly range: Range,
  // No passage that starts before this position belongs on the page.
  pub readonly first: Position,
  pub readonly page_size: Int,
  fingerprint: Fingerprint,
}
  claim @range.is_well_formed() and @range.start <= @first and @page_size >= 1

// Checks a request, and prepares to search for its query. Callers can tell which fault is reported
// first, so the order of these checks mustn't change.
//
// With no range, the search goes through `whole_manual`, but its tokens differ from those for that
// range, and callers may have stored them. So only the fingerprint is told that none was given.
//
// It's inline to save copying the Finder for each page.
pub inline fn check_request(
  manual: Manual,
  query: Query,
  given_range: Range?,
  excerpts: ExcerptOptions?,
  page_size: Int,
  token: Token?,
) -> (Paging, Finder) {
  range = given_range else whole_manual
  if not 0 <= range.start <= range.end { fail Problem.bad_range }
  if page_size < 1 { fail Problem.bad_page_size }
  if excerpts is some(options) and options.reach < 0 { fail Problem.bad_reach }
  finder = Finder(manual, query)

  var fingerprint = Fingerprint(Viewer.revision(manual), query).in_range(given_range)
  if excerpts is some(options) {
    fingerprint = fingerprint.for_excerpts(options.mark, options.reach)
  }

  from: Position = if token is some(given) { fingerprint.position_of(given) } else { 0 }
  (Paging { range, first: max(from, range.start), page_size, fingerprint }, finder)
}

// Returns the token for the page that starts at `next`, if there is one.
pub fn Paging.token_for(self, next: Position?) -> Token? {
  next.map(start => @fingerprint.token_at(start))
}
