type Entrants = Int where 1 <= it <= 9

test "a ranking agrees with a search of a list" (size: Entrants, changes: List<(u8, i8)>) {
  var ranking = Ranking.new(u32(size), 50), scores = List.filled(size, 50)
  for (pick, score) in changes {
    entrant = Int(pick) % size
    ranking.set(entrant, score)
    scores[entrant] = score
    expect scores[ranking.lowest()] == scores.min()
  }
}
