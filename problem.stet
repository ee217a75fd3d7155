// The reasons why a search can fail.

pub type Problem =
  | unreadable
  | bad_task
  | bad_section
  | bad_position
  | empty_query
  | bad_max_words
  | bad_margin
  | query_too_deep
  | bad_page_size
  | stale_token
  | bad_reach
  | bad_range

// Describes a problem in English. The text is a constant, so it needn't be freed.
export table Problem.message(self) -> Str {
  :unreadable     => "the viewer couldn't read its index"
  :bad_task       => "the viewer gave a task that's backward, out of order or overlaps another"
  :bad_section    => "the viewer gave a section that doesn't hold the position asked for"
  :bad_position   => "the viewer's cursor stopped short of its target"
  :empty_query    => "the query has a list with nothing in it"
  :bad_max_words  => "the query has a max_words that's less than 1"
  :bad_margin     => "the query has a negative margin"
  :query_too_deep => "the query has more levels than max_query_depth"
  :bad_page_size  => "the page size is less than 1"
  :stale_token    => "the token isn't from this query on this revision of the manual"
  :bad_reach      => "the reach is negative"
  :bad_range      => "the range has a negative start, or ends before it starts"
}
