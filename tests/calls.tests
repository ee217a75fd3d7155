// Short ways to call the library on the fake viewer's manual.

import ../excerpt { Excerpt }
import ../finder { Passage }
import ../passages { search, search_excerpts }
import ../query { Query }
import ./fake_viewer { manual, sentence_mark }

pub fn search_all(query: Query) -> List<Passage> {
  search(manual(), query, Int.max_value(), none).passages
}

pub fn all_excerpts(query: Query, reach: Int) -> List<Excerpt> {
  search_excerpts(manual(), query, sentence_mark, reach, Int.max_value(), none).excerpts
}
