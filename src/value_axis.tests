test "labels that already differ stay short" {
  expect label_texts([9_000_000_000_000, 12_345_678, 0.5, -0.000001, -999_999.5, -2_540_000_000])
    == ["9.0T", "12345678", "0.5", "0.00000", "-1000000", "-2.5G"]
}

test "labels that are spelled differently still mustn't say the same, or be out of order" {
  expect label_texts([1_000_000_001, 999_960_000]) == ["1.00G", "999.96M"]
  expect label_texts([1_249_999.5, 1_240_000]) == ["1.25M", "1240000"]
  expect label_texts([0, -0.000001]) == ["0", "-0.000001"]
}

test "the closest values are written in full, even at the end of the range" {
  expect label_texts([Value.units(Int.min_value() + 1), Value.units(Int.min_value())])
    == ["-9223372036854.775807", "-9223372036854.775808"]
}
