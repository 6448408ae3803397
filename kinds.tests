test "a function is always given the kind itself" {
  count = each(0..=10)
  for kind in 0..(if count == 0 { 256 } else { count }) {
    expect with_constant(kind, count, given => given) == kind
  }
}
