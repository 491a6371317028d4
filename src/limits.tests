fn is_allowed(max_settings: Int, shares: List<Share>) -> Bool {
  ranges: List<Range> = [Range { least: 15, most: 32 }, Range {}, Range {}]
  Limits { max_settings, ranges }.allow(Blend.of(shares) else panic("they total 100"))
}

test is_allowed {
  3, [0, 50, 50]  => true
  3, [14, 50, 36] => false
  3, [15, 50, 35] => true
  3, [32, 50, 18] => true
  3, [33, 50, 17] => false
  2, [20, 79, 1]  => false
  2, [20, 80, 0]  => true
  1, [0, 0, 100]  => true
  1, [100, 0, 0]  => false
  9, [20, 79, 1]  => true
}
