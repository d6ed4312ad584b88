test "the discounts are the textbook's, in whole units" {
  for place, discount in discounts {
    expect F64(discount) == (1_628_064.0 / F64(place + 2).log2()).round()
  }
}

test "whatever the grades, their rounding moves an NDCG by under a quarter of a millionth" {
  // A gain and its ideal are both stretched by a mean of these.
  stretches = List.filled_by(10, place => F64(discounts[place]) * F64(place + 2).log2())
  for one in stretches {
    for other in stretches { expect one / other < 1.0 + 0.25e-6 }
  }
}
