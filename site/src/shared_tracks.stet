// Which waiting requests share a track. A request goes by its place in the queue, and `tracks` has
// the names of each one's tracks, or none for a request that isn't waiting.

pub fn requests_by_track(tracks: [List<Text>]) -> Map<Text, List<Size>> {
  var found = Map<Text, List<Size>>()
  for at, names in tracks {
    for name in names { found.get_or_insert(name, []).push(at) }
  }

  found
}

// The request at `first`, and all that are linked to it, directly or through others.
pub fn linked(tracks: [List<Text>], first: Size) -> List<Size> {
  var unvisited = requests_by_track(tracks), found = Set.of([first]), to_visit: List<Size> = [first]
  while to_visit.pop() is some(at) {
    for name in tracks[at] {
      for other in unvisited.swap_remove(name) else [] {
        if not found.has(other) { to_visit.push(other) }
        found.add(other)
      }
    }
  }

  found.keys().sorted()
}

const chain: List<List<Text>> = [["C"], ["A"], ["D"], [], ["B", "C"], ["A", "B"], ["D", "E"], ["F"]]

expect linked(chain, each(0, 1, 4, 5)) == [0, 1, 4, 5]
expect linked(chain, each(2, 6)) == [2, 6] and linked(chain, 7) == [7]
