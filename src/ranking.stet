// Lets a claim speak of every order that some numbered things could be put in.

// Gives each number a rank, and a lower rank comes first.
pub spec data Ranking { ranks: [Int] }

pub spec fn Ranking.of(self, number: Int) -> Int { @ranks.get(number) else 0 }
