// Links a stretch's widened passages where they share a word.

import ./draft { lists_all }
import ./finder { Passage }
import ./layout { Span, Stretch }
import ./query { Query }
import ./range { Range }
import ./spec/contents { Contents }
import ./spec/widening { Widening }

// Passages whose widened spans are linked by shared words, and the span that those add up to.
pub data Chain { span: Span, passages: List<Passage> }

// Returns whether the chain could be shown as part of this stretch, and has its passages inside it.
pub spec fn Chain.is_from(self, stretch: Stretch) -> Bool {
  stretch.can_show(@span) and not @passages.is_empty() and every passage in @passages {
    @span.start <= passage.start < passage.end <= @span.end
      and passage.task == stretch.task
      and passage.is_tidy()
      and not stretch.gaps.has(passage.start)
      and not stretch.gaps.has(passage.end - 1)
  }
}

pub spec fn are_from(chains: [Chain], stretch: Stretch) -> Bool {
  every chain in chains { chain.is_from(stretch) }
}

pub spec fn are_inside(chains: [Chain], range: Range) -> Bool {
  every chain in chains { range.holds(chain.span.start, chain.span.end) }
}

pub spec fn Chain.is_widened(self, text: Contents, rule: Widening) -> Bool {
  rule.spans(text, @passages, @span.start, @span.end)
}

pub spec fn are_widened(chains: [Chain], text: Contents, rule: Widening) -> Bool {
  every chain in chains { chain.is_widened(text, rule) }
}

// Returns whether no later passage could be linked to any of these chains.
pub spec fn are_finished(chains: [Chain], text: Contents, rule: Widening, query: Query) -> Bool {
  every chain in chains { rule.divides_at(text, query, chain.span.end) }
}

// Returns whether the chains are in order, and share no word.
pub spec fn chains_are_separate(chains: [Chain]) -> Bool {
  every j in 0..chains.size {
    every i in 0..j { chains[i].span.end <= chains[j].span.start }
  }
}

pub spec fn passages_in(chains: [Chain]) -> [Passage] { chains.flat_map(chain => chain.passages) }

pub proof fn split_at(chains: [Chain], count: Int) {
  require 0 <= count <= chains.size
  claim passages_in(chains) == passages_in(chains[..count]) + passages_in(chains[count..])
}

// If the chains have each passage up to `until`, those that end by the later passages' floor are
// finished.
pub proof fn finish_by(
  chains: [Chain],
  count: Int,
  stretch: Stretch,
  rule: Widening,
  query: Query,
  from: Int,
  until: Int,
  floor: Int,
) {
  require are_from(chains, stretch), chains_are_separate(chains), 0 <= count <= chains.size
  require every passage in passages_in(chains) { from <= passage.start }
  require count == 0 or chains[count - 1].span.end <= floor
  claim every text: Contents {
    if are_widened(chains, text, rule)
        and lists_all(passages_in(chains), text, query, rule.range, from, until)
        and rule.has_floor(text, until, floor) {
      are_finished(chains[..count], text, rule, query)
    }
  } by {
    prove every i in 0..count { from <= chains[i].span.end } by {
      prove passages_in(chains).has(chains[i].passages[0])
    }
  }
}

// Adds the next passage's chain. It may go back over several others, since a mark that was an
// edge for their passages may not be one for it.
pub fn link(edit chains: List<Chain>, take next: Chain) {
  proved require chains_are_separate(chains)
  claim chains_are_separate(chains)
  claim passages_in(chains) == passages_in(old chains) + (old next).passages
  claim every stretch: Stretch {
    if are_from(old chains, stretch) and (old next).is_from(stretch) { are_from(chains, stretch) }
  }

  claim every range: Range {
    if are_inside(old chains + [old next], range) { are_inside(chains, range) }
  }

  claim every text: Contents {
    every rule: Widening {
      if are_widened(old chains, text, rule) and (old next).is_widened(text, rule) {
        are_widened(chains, text, rule)
      }
    }
  }

  first = chains.partition_point(chain => chain.span.end <= next.span.start)
  chains.push(next)
  spec all = chains
  for done, later in take chains.split_off(first + 1) {
    invariant chains.size == first + 1
      and chains[..first] == all[..first]
      and chains_are_separate(chains)
    invariant passages_in(chains) == passages_in(all[..first + 1 + done])
    invariant every stretch: Stretch {
      if are_from(all, stretch) { chains[first].is_from(stretch) }
    }

    invariant every range: Range {
      if are_inside(all, range) { are_inside(chains, range) }
    }

    invariant every text: Contents {
      every rule: Widening {
        if are_widened(all, text, rule) { chains[first].is_widened(text, rule) }
      }
    }

    chains[first].absorb(later)
  }
}

fn Chain.absorb(edit self, take later: Chain) {
  claim @span == (old @span).joined((old later).span)
  claim @passages == old @passages + (old later).passages
  claim every stretch: Stretch {
    if (old self).is_from(stretch) and (old later).is_from(stretch) { @is_from(stretch) }
  }

  claim every text: Contents {
    every rule: Widening {
      if (old self).is_widened(text, rule) and (old later).is_widened(text, rule) {
        @is_widened(text, rule)
      }
    }
  }

  @span = @span.joined(later.span)
  @passages.append(take later.passages)
}
