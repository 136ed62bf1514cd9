import random { Rng }

// Each node is attached to one of the few before it, so the groups are often nested deeply.
fn draw_forest(edit rng: Rng) -> Forest {
  reach = 1 + rng.below(6)
  var nodes = List<Node>()
  for node in 0..1 + rng.below(40) {
    if node == 0 or rng.below(12) == 0 {
      nodes.push(Node { seat: :phase(rng.below(2)), depth: 0 })
    } else {
      anchor = node - 1 - rng.below(min(node, reach))
      seat: Seat = if rng.below(2) == 0 { :before(anchor) } else { :after(anchor) }
      nodes.push(Node { seat, depth: nodes[anchor].depth + 1 })
    }
  }

  Forest(nodes)
}

fn draw_ranks(edit rng: Rng, count: Size) -> List<Size> {
  var ranks = List<Size>.filled_by(count, rank => rank)
  rng.shuffle(edit ranks)
  ranks
}

fn groups_at(forest: Forest, seat: Seat, ranks: [Size]) -> List<Size> {
  List<Size>
    .filled_by(ranks.size, node => node)
    .filter(node => forest.nodes[node].seat == seat)
    .sorted_by(node => ranks[node])
    .flat_map(node => {
      groups_at(forest, :before(node), ranks) + [node] + groups_at(forest, :after(node), ranks)
    })
}

test "a group is those attached before its top, then the top, and then those attached after it" {
  var rng = random.new(u64(each(0..200)))
  forest = draw_forest(edit rng)
  ranks = draw_ranks(edit rng, forest.nodes.size)
  expect forest.flatten(ranks)
    == groups_at(forest, :phase(0), ranks) + groups_at(forest, :phase(1), ranks)
}

test "a lifted edge says whether the edge holds, by its ends' ranks or else by their seats" {
  var rng = random.new(u64(each(0..200)))
  forest = draw_forest(edit rng)
  ranks = draw_ranks(edit rng, forest.nodes.size)
  order = forest.flatten(ranks)
  for i, earlier in order {
    for j, later in order {
      lifted = forest.lift(Edge { earlier, later })
      if forest.joins_siblings(lifted) {
        expect (i < j) == (ranks[lifted.earlier] < ranks[lifted.later])
      } else {
        expect (i < j) == not forest.forbids(lifted)
      }
    }
  }
}
