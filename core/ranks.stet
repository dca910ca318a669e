// The application's ranking of its packs.

import ./failures { AssemblyError }

pub type Ranking { pub readonly packs: List<Text>, rank_of: Map<Text, Size> }

// Takes the packs' names, highest first.
pub fn Ranking.new(packs: [Text]) -> Ranking {
  var rank_of = Map<Text, Size>()
  for rank, pack in packs {
    if rank_of.put(pack, rank) is not none { fail AssemblyError.duplicate_rank(pack) }
  }

  Ranking { packs, rank_of }
}

pub fn Ranking.has(self, pack: Str) -> Bool { @rank_of.has(pack) }

// The highest rank is 0. The packs that are left out share the lowest.
pub fn Ranking.rank(self, pack: Str) -> Size { @rank_of.get(pack) else @packs.size }
