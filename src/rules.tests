test "the discounts are the textbook's, to six places" {
  for place, discount in discounts {
    expect F64(discount) == (1.0e6 / F64(place + 2).log2()).round()
  }
}
