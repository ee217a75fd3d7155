// Links a stretch's widened passages where they share a word.

import ./finder { Passage }
import ./layout { Span, Stretch }

// Passages whose widened spans are linked by shared words, and the span that those add up to.
pub data Chain { span: Span, passages: List<Passage> }

// Returns whether the chain could be shown as part of this stretch, and has its passages inside it.
pub spec fn Chain.is_from(self, stretch: Stretch) -> Bool {
  stretch.can_show(@span) and not @passages.is_empty() and every passage in @passages {
    @span.start <= passage.start < passage.end <= @span.end
      and passage.task == stretch.task
      and passage.is_tidy()
      and not stretch.gaps.has(passage.start)
      and not stretch.gaps.has(passage.end - 1)
  }
}

pub spec fn are_from(chains: [Chain], stretch: Stretch) -> Bool {
  every chain in chains { chain.is_from(stretch) }
}

// Returns whether the chains are in order, and share no word.
pub spec fn are_separate(chains: [Chain]) -> Bool {
  every j in 0..chains.size {
    every i in 0..j { chains[i].span.end <= chains[j].span.start }
  }
}

pub spec fn passages_in(chains: [Chain]) -> [Passage] { chains.flat_map(chain => chain.passages) }

pub proof fn split_at(chains: [Chain], count: Int) {
  require 0 <= count <= chains.size
  claim passages_in(chains) == passages_in(chains[..count]) + passages_in(chains[count..])
}

// Adds the next passage's chain. It may reach back over several others, since a mark that was an
// edge for their passages may not be one for it.
pub fn link(edit chains: List<Chain>, take next: Chain) {
  proved require are_separate(chains)
  claim are_separate(chains)
  claim passages_in(chains) == passages_in(old chains) + (old next).passages
  claim every stretch: Stretch {
    if are_from(old chains, stretch) and (old next).is_from(stretch) { are_from(chains, stretch) }
  }

  first = chains.partition_point(chain => chain.span.end <= next.span.start)
  chains.push(next)
  spec all = chains
  for done, later in take chains.split_off(first + 1) {
    invariant chains.size == first + 1 and chains[..first] == all[..first] and are_separate(chains)
    invariant passages_in(chains) == passages_in(all[..first + 1 + done])
    invariant every stretch: Stretch {
      if are_from(all, stretch) { chains[first].is_from(stretch) }
    }

    chains[first].absorb(later)
  }
}

fn Chain.absorb(edit self, take later: Chain) {
  claim @span == (old @span).joined((old later).span)
  claim @passages == old @passages + (old later).passages
  claim every stretch: Stretch {
    if (old self).is_from(stretch) and (old later).is_from(stretch) { @is_from(stretch) }
  }

  @span = @span.joined(later.span)
  @passages.append(take later.passages)
}
