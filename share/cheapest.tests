const tank = Part.candidate(:tank_car)
const box = Part.candidate(:boxcar)

fn asking(tanks: Size, boxcars: Size = 0) -> Counts {
  Counts {}.with_count(:tank_car, tanks).with_count(:boxcar, boxcars)
}

test "cars that are fetched anyway make the ones behind them cheap" {
  tracks: List<List<Part>> = [[:other, tank], [:other, :other, :picked, tank]]
  expect choose(tracks, asking(1)) == [[false, false], [false, false, true, true]]
}

test "the cheapest two needn't include the cheapest one" {
  tracks: List<List<Part>> = [[:other, tank], [:other, :other, tank, tank]]
  expect choose(tracks, asking(0)) == [[false, false], [false, false, false, false]]
  expect choose(tracks, asking(1)) == [[false, true], [false, false, false, false]]
  expect choose(tracks, asking(2)) == [[false, false], [false, false, true, true]]
  expect choose(tracks, asking(3)) == [[false, true], [false, false, true, true]]
  expect choose(tracks, asking(4)) is none
}

test "the cheapest of two types needn't include the cheapest of either" {
  tracks: List<List<Part>> = [
    [:other, :other, tank],
    [:other, :other, box],
    [:other, :other, :other, box, tank],
  ]
  expect choose(tracks, asking(1, boxcars: 1))?.map(track => track.count(it => it)) == [0, 0, 2]
  expect choose(tracks, asking(1, boxcars: 3)) is none
}

test "a tie goes to the earlier track" {
  expect choose([[:other, tank], [:other, tank]], asking(1)) == [[false, true], [false, false]]
  expect choose([[tank, :picked], [tank, :picked]], asking(1)) == [[true, true], [false, true]]
}

test "tracks that are alike are each used, until there's no need for more" {
  tracks: List<List<Part>> = [[tank], [tank], [tank], [tank], [box], [tank], [box], [box]]
  expect choose(tracks, asking(2, boxcars: 2))?.flatten()
    == [true, true, false, false, true, false, true, false]
}

test "an empty yard can only meet a request for nothing" {
  expect choose([], asking(0))?.size == 0 and choose([], asking(1)) is none
}
