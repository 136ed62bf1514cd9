// Lets a claim speak of every order that some numbered things could be put in.

// Gives each number a rank, and a lower rank comes first.
pub spec data Ranking { ranks: [Int] }

pub spec fn Ranking.of(self, number: Int) -> Int { @ranks.get(number) else 0 }

// Whether a number is ranked between two others, or level with one of them.
pub spec fn Ranking.is_between(self, number: Int, a: Int, b: Int) -> Bool {
  min(@of(a), @of(b)) <= @of(number) <= max(@of(a), @of(b))
}

// Whether each number's rank is its position in a list.
pub spec fn Ranking.is_given_by(self, order: [Size]) -> Bool {
  every at, number in order { @of(number) == at }
}

pub spec fn lists_each_once(order: [Size], count: Int) -> Bool {
  order.size == count
    and (every number in order { number < count })
    and order.all_distinct(number => number)
    and every number in 0..count { order.has(number) }
}
