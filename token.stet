// Tokens for continuing a search. The tightest matches from a position on don't depend on what came
// before it, so a token needs only that position, and the library keeps nothing between pages.

import fnv
import ./layout { Position }
import ./problem { Problem }
import ./query { Query }
import ./range { Range }

// Where the next page starts. It's plain data, which may be stored, and used more than once.
pub data Token {
  position: Int,
  // This catches a token that's damaged or from another search. It's no defense against forgery.
  check: u64,
}

// Identifies one query on one revision of a manual.
pub type Fingerprint { hash: u64 }

pub fn Fingerprint.new(revision: u64, query: Query) -> Fingerprint {
  claim terminates

  var fingerprint = Fingerprint { hash: fnv.hash_64(revision.le_bytes()) }
  fingerprint.add_query(query)
  fingerprint
}

// Identifies the same query's excerpts. A query's numbers say where they end, so these can't be
// taken for part of a longer one.
pub fn Fingerprint.for_excerpts(self, mark: Int, reach: Int) -> Fingerprint {
  Fingerprint { hash: mix(mix(@hash, mark), reach) }
}

// Identifies the same request in a range. It adds three numbers, so that they can't be taken for a
// mark and a reach.
pub fn Fingerprint.in_range(self, range: Range?) -> Fingerprint {
  Range { start, end } = range else return self
  Fingerprint { hash: mix(mix(mix(@hash, 0), start), end) }
}

pub fn Fingerprint.token_at(self, position: Int) -> Token {
  Token { position, check: mix(@hash, position) }
}

// Returns whether this search could have given the token.
pub spec fn Fingerprint.accepts(self, token: Token) -> Bool {
  token.position >= 0 and token == @token_at(token.position)
}

// Returns where a token says to continue, if it's one of this search's.
pub fn Fingerprint.position_of(self, token: Token) -> Position {
  if token.position < 0 or token != @token_at(token.position) { fail Problem.stale_token }
  token.position
}

// Each query begins with a number for its kind, and each list with its size, so that no two queries
// add the same numbers.
fn Fingerprint.add_query(edit self, query: Query) {
  match query {
    :word(word) => @add([0, word])
    :phrase(words) => {
      @add([1, words.size])
      @add(words)
    }
    :any_of(choices) => {
      @add([2])
      @add_queries(choices)
    }
    :near(group) => {
      @add([3, group.max_words])
      @add_queries(group.parts)
    }
    :in_order(group) => {
      @add([4, group.max_words])
      @add_queries(group.parts)
    }
    :without(exclusion) => {
      @add([5, exclusion.margin])
      @add_queries(exclusion.wanted)
      @add_queries(exclusion.unwanted)
    }
  }
}

fn Fingerprint.add_queries(edit self, queries: [Query]) {
  @add([queries.size])
  for query in queries { @add_query(query) }
}

fn Fingerprint.add(edit self, numbers: [Int]) {
  for number in numbers { @hash = mix(@hash, number) }
}

fn mix(hash: u64, number: Int) -> u64 { fnv.hash_64(u64.wrap(number).le_bytes(), hash) }
