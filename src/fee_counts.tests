// Reads a track from the open end. "G2" is a car of customer G's second request, and "-" one that
// stays.
fn fetchers_of(cars: Str) -> List<RequestKey?> {
  cars.words().list().map(car => ("{car.first_bytes(1)}", try car.bytes[1..].parse_digits(10)))
}

fn counts(cars: Str) -> List<Size> {
  fetchers_of("G1 G2 O1 O2").map(key => count(fetchers_of(cars), key else panic("it's a request")))
}

expect counts(each("", "- -", "G1 O1 G2 -")) == [0, 0, 0, 0]
expect counts("- - G1 G2 - - O1 -") == [2, 0, 4, 0]

// The older request takes the cars in front of it, wherever the newer one's are.
expect counts("- G1 - - G2") == [1, 2, 0, 0] and counts("- G2 - - G1") == [3, 0, 0, 0]
expect counts("- O2 - G2 - O1 - O2 - G1") == [5, 0, 3, 1]
