import ./reading/simple { read_map }
import ./rules/usage { measure }

// Each region's used, padding, free and overflowing bytes.
fn figures(text: Str) -> List<(Int, Int, Int, Int)> {
  map = read_map(text)
  map.regions
    .map(region => measure(region, map.sections))
    .map(it => (it.used, it.padding, it.free, it.overflow))
}

// These answers were worked out apart from this code, by marking each address in turn.
expect figures(too_large) == [(65898, 106, 768, 1236), (6940, 4, 1248, 0), (1150, 2, 896, 0)]
expect figures(fitting) == [(43951, 93, 21492, 0), (5428, 4, 2760, 0), (1150, 2, 896, 0)]
