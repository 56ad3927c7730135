// Finds the lowest of many scores that keep changing, in a logarithmic number of steps.

// A tournament tree. The second half of the nodes are the scores, and node 0 isn't used.
pub type Ranking { pub readonly size: Size, nodes: List<Int> }
  where size > 0 and nodes.size == 2 * size
  claim every node in 1..@size { @nodes[node] == min(@nodes[2 * node], @nodes[2 * node + 1]) }

pub fn Ranking.new(size: u32, score: Int) -> Ranking {
  require size > 0
  claim result.size == size
  claim every entrant in 0..size { result.score_of(entrant) == score }

  Ranking { size, nodes: List.filled(2 * Int(size), score) }
}

pub fn Ranking.score_of(self, entrant: Int) -> Int {
  require 0 <= entrant < @size

  @nodes[@size + entrant]
}

pub fn Ranking.prefetch(self, entrant: Size) {
  leaf = @size + entrant
  @nodes.prefetch(leaf)
  @nodes.prefetch(leaf / 2)
}

pub fn Ranking.set(edit self, entrant: Size, score: Int) {
  require entrant < @size
  claim @size == old @size and @score_of(entrant) == score
  claim every other in 0..@size {
    other == entrant or @score_of(other) == (old self).score_of(other)
  }

  var node = @size + entrant, least = score
  while node > 0 and @nodes[node] != least {
    // Only `node` is out of date.
    invariant 0 <= node and (node < @size or node == @size + entrant)
    invariant score == if node < @size { @nodes[@size + entrant] } else { least }

    invariant every inner in 1..@size {
      min(@nodes[2 * inner], @nodes[2 * inner + 1])
        == if inner == node { least } else { @nodes[inner] }
    }

    @nodes[node] = least
    node /= 2
    least = min(@nodes[2 * node], @nodes[2 * node + 1])
  }
}

pub fn Ranking.lowest_score(self) -> Int { @nodes[1] }

// Returns an entrant that has the lowest score.
pub fn Ranking.lowest(self) -> Size {
  claim result < @size and @score_of(result) == @lowest_score()
  claim every other in 0..@size { @score_of(result) <= @score_of(other) }

  prove every other in 0..@size { @nodes[1] <= @nodes[@size + other] } by {
    root_is_least(self, @size + other)
  }

  var node = 1
  while node < @size { node = 2 * node + Int(@nodes[2 * node] != @nodes[node]) }

  node - @size
}

proof fn root_is_least(ranking: Ranking, node: Int) {
  require 1 <= node < 2 * ranking.size
  claim ranking.nodes[1] <= ranking.nodes[node]

  if node > 1 { root_is_least(ranking, node / 2) }
}
