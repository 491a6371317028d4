type Gap = Int where 0 <= it <= 3  // With so few, many blends tie.

test "two podiums join into the start of the sorted passes" (gaps: List<Gap>, cut: u8, places: u8) {
  passes = List.filled_by(gaps.size, number => Pass { number, gap: gaps[number] })
  middle = Int(cut) % (passes.size + 1)
  var podium = Podium.new(places), other = Podium.new(places)
  podium.add(passes[middle..])
  other.add(passes[..middle])
  podium.join(other)
  sorted = passes.sorted_by(pass => pass.gap)
  expect podium.ranking() == Ranking { pass_count: passes.size, best: sorted.first_items(places) }
}
