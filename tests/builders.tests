// Short ways to write queries, ranges and spans, and a manual to try ranges on.

import ../layout { Position, Span }
import ../query { Exclusion, Group, Query }
import ../range { Range }
import ./fake_viewer { word_id }

pub const three_tasks = "nut a. nut b. | nut c. | nut d."

pub fn word(text: Str) -> Query { :word(word_id(text)) }
pub fn phrase(text: Str) -> Query { :phrase(text.words().map(word_id)) }
pub fn near(max_words: Int, parts: List<Query>) -> Query { :near(Group { max_words, parts }) }

pub fn in_order(max_words: Int, parts: List<Query>) -> Query {
  :in_order(Group { max_words, parts })
}

pub fn without(wanted: Query, unwanted: Query, margin: Int) -> Query {
  :without(Exclusion { wanted: [wanted], unwanted: [unwanted], margin })
}

pub fn between(start: Int, end: Int) -> Range { Range { start, end } }
pub fn span(start: Position, end: Position) -> Span { Span { start, end } }
