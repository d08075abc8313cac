test "cars that are fetched anyway make the ones behind them cheap" {
  tracks: List<List<Part>> = [[:other, :candidate], [:other, :other, :picked, :candidate]]
  expect choose(tracks, 1) == [[false, false], [false, false, true, true]]
}

test "the cheapest two needn't include the cheapest one" {
  tracks: List<List<Part>> = [[:other, :candidate], [:other, :other, :candidate, :candidate]]
  expect choose(tracks, 1) == [[false, true], [false, false, false, false]]
  expect choose(tracks, 2) == [[false, false], [false, false, true, true]]
  expect choose(tracks, 4) is none
}

test "a tie goes to the earlier track" {
  expect choose([[:other, :candidate], [:other, :candidate]], 1) == [[false, true], [false, false]]
}

test "an empty yard can only meet a request for nothing" {
  expect choose([], 0)?.size == 0 and choose([], 1) is none
}
