import ./query { Exclusion }

test "different queries have different fingerprints" (first: Query, second: Query) {
  expect (Fingerprint(0, first) == Fingerprint(0, second)) == (first == second)
}

test "each part of an exclusion is in its fingerprint" {
  exclusion = Exclusion { wanted: [:word(1), :word(2)], unwanted: [:word(3)], margin: 4 }
  changed = each(
    Exclusion { ..exclusion, wanted: [:word(1)] },
    Exclusion { ..exclusion, unwanted: [:word(5)] },
    Exclusion { ..exclusion, wanted: [:word(1)], unwanted: [:word(2), :word(3)] },
    Exclusion { ..exclusion, margin: 5 },
  )

  expect Fingerprint(0, :without(changed)) != Fingerprint(0, :without(exclusion))
}
