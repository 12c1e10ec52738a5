// The grid takes 2,400 bytes.
const quarks = Setup { name: "quarks", grid: [2, 2, 2, 3], bytes_per_point: 100, nodes: 8 }

expect quarks.fits(8, 300) and not quarks.fits(8, 299)
expect quarks.largest_size(1, [2400; 9]) == 8
expect quarks.largest_size(1, [2400; 7]) == 6
expect quarks.largest_size(7, [2400; 7]) is none
expect quarks.largest_size(1, []) is none

test "fewer nodes need more memory each" {
  expect quarks.largest_size(1, [300; 8]) == 8
  expect quarks.largest_size(1, [300; 7]) is none
  expect quarks.largest_size(1, [300, 1200, 300, 1200, 300]) == 2
}

test "the largest grid doesn't overflow" {
  huge = Setup { ..quarks, grid: [16_384; 4], bytes_per_point: Int.max_value() }
  expect huge.largest_size(1, [Int.max_value(); 8]) is none
}
