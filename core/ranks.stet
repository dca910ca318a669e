// The application's ranking of its packs.

import ./failures { AssemblyError }
import ./terms/duplicate_terms { is_first_repeat }
import ./terms/list_terms { are_distinct }
import ./terms/rank_terms { rank_in }

pub type Ranking { pub readonly packs: List<Text>, rank_of: Map<Text, Size> }
  claim are_distinct(@packs)
  claim every pack, rank in @rank_of { rank < @packs.size and @packs[rank] == pack }
  claim every pack in @packs { @rank_of.has(pack) }

// Takes the packs' names, highest first.
pub fn Ranking.new(packs: [Text]) -> Ranking {
  claim succeeds == are_distinct(packs)
  claim if succeeds { result.packs == packs }
  claim succeeds or (fails :duplicate_rank(name) and is_first_repeat(name, packs))

  var rank_of = Map<Text, Size>()
  for rank, pack in packs {
    invariant are_distinct(packs[..rank])
    invariant every name, at in rank_of { at < rank and packs[at] == name }
    invariant every name in packs[..rank] { rank_of.has(name) }

    if rank_of.put(pack, rank) is not none { fail AssemblyError.duplicate_rank(pack) }
  }

  Ranking { packs, rank_of }
}

pub fn Ranking.has(self, pack: Str) -> Bool {
  claim result == @packs.has(pack)

  @rank_of.has(pack)
}

// The highest rank is 0. The packs that are left out share the lowest.
pub fn Ranking.rank(self, pack: Str) -> Size {
  claim result == rank_in(@packs, pack)

  @rank_of.get(pack) else @packs.size
}
