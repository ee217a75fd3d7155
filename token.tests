import ./query { Exclusion, Group }

test "different queries have different fingerprints" (first: Query, second: Query) {
  expect (Fingerprint(0, first) == Fingerprint(0, second)) == (first == second)
}

test "each part of an exclusion is in its fingerprint" {
  exclusion = Exclusion { wanted: [:word(1), :word(2)], unwanted: [:word(3)], margin: 4 }
  changed = each(
    Exclusion { ..exclusion, wanted: [:word(1)] },
    Exclusion { ..exclusion, unwanted: [:word(5)] },
    Exclusion { ..exclusion, wanted: [:word(1)], unwanted: [:word(2), :word(3)] },
    Exclusion { ..exclusion, margin: 5 },
  )

  expect Fingerprint(0, :without(changed)) != Fingerprint(0, :without(exclusion))
}

// Returns every list of one or two of these items.
fn short_lists<T: Copy + Owned>(items: [T]) -> List<List<T>> {
  var lists = List<List<T>>()
  for first in items {
    lists.push([first])
    for second in items { lists.push([first, second]) }
  }

  lists
}

// Returns queries of each kind that has parts, with every short list of these parts.
fn queries_made_of(parts: [Query]) -> List<Query> {
  var queries = List<Query>()
  for list in short_lists(parts) {
    queries.push(:any_of(list))
    for number in 1..=2 {
      queries.push(:near(Group { max_words: number, parts: list }))
      queries.push(:in_order(Group { max_words: number, parts: list }))
      for unwanted in short_lists(parts) {
        queries.push(:without(Exclusion { wanted: list, unwanted, margin: number }))
      }
    }
  }

  queries
}

// Two random queries seldom differ in just one place, as many of these do. The words are numbers
// that also stand for kinds, so that a phrase could run on into the part after it.
test "no two small queries have the same fingerprint" {
  parts: List<Query> = [
    :word(0),
    :word(1),
    :phrase([0]),
    :phrase([1]),
    :phrase([0, 1]),
    :phrase([1, 0]),
    :any_of([:word(0)]),
    :any_of([:word(0), :word(1)]),
  ]

  var seen = Map<u64, Query>()
  for query in parts + queries_made_of(parts) {
    expect seen.get_or_insert(Fingerprint(0, query).hash, query) == query
  }
}
