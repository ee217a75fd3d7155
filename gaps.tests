import ./tests/builders { span }

// Each of these flags says whether its position is in a gap.
fn gaps_of(flags: [Bool]) -> Gaps {
  var gaps = Gaps()
  for at, is_gap in flags {
    if is_gap { gaps.add(span(at, at + 1)) }
  }

  gaps
}

test "gaps that touch are joined" {
  gaps = gaps_of([true, false, true, true, false, true, false, true])
  expect gaps.inside(span(1, 7)) == [span(2, 4), span(5, 6)]
  expect gaps.inside(span(4, 5)) == []
  expect gaps.end_of(each(2, 3)) == 4 and gaps.end_of(each(1, 4, 8)) is none
}

test "a span is trimmed to its first and last words outside the gaps" {
  gaps = gaps_of([true, true, false, true, false, true, true])
  expect gaps.trim(span(each(0..=2), each(5..=7))) == span(2, 5)
}

test "going back or ahead gets as far as a plain count of words allows" (flags: [Bool; 10]) {
  gaps = gaps_of(flags)
  for end in 0..=flags.size {
    for start in 0..=end {
      for words in [0, 1, 2, 5, Int.max_value()] {
        var back = end, ahead = start
        while back > start and flags[back - 1..end].count(is_gap => not is_gap) <= words {
          back -= 1
        }

        while ahead < end and flags[start..ahead + 1].count(is_gap => not is_gap) <= words {
          ahead += 1
        }

        expect gaps.go_back(end, words, start) == back
        expect gaps.go_ahead(start, words, end) == ahead
      }
    }
  }
}
