type Score = Int where 0 <= it <= 3  // With so few, many blends tie.

test "two podiums join into the start of the sorted passes" (
  scores: List<(Score, Score)>,
  cut: u8,
  places: u8,
) {
  passes = List.filled_by(scores.size, number => {
    Pass { number, gap: scores[number].0, squares: scores[number].1 }
  })

  middle = Int(cut) % (passes.size + 1)
  var podium = Podium.new(places), other = Podium.new(places)
  podium.add(passes[middle..])
  other.add(passes[..middle])
  podium.join(other)
  sorted = passes.sorted_by(pass => (pass.gap, pass.squares))
  expect podium.ranking() == Ranking { pass_count: passes.size, best: sorted.first_items(places) }
}
