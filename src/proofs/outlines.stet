// Why counting the lanes that go before each one sorts them.
part of outlines

proof fn subset_has_fewer_bits(a: u64, b: u64) {
  require a & b == a and a != b
  claim a.count_ones() < b.count_ones() by bits
}

proof fn places_are_in_order(amounts: [u32; busy_count], a: masks.Lane64, b: masks.Lane64) {
  require goes_before(amounts, a, b)
  claim place_of(amounts, a) < place_of(amounts, b)

  (earlier, later) = (lanes_before(amounts, a), lanes_before(amounts, b))
  prove has_bit(later, a) and not has_bit(earlier, a)
  subset_has_fewer_bits(earlier, later)
}

proof fn one_goes_first(amounts: [u32; busy_count], lane: masks.Lane64) {
  claim any first in 0..busy_count { place_of(amounts, first) == 0 }
  decreases place_of(amounts, lane)

  before = lanes_before(amounts, lane)
  if before != 0 {
    other = masks.first_set_bit(before)
    places_are_in_order(amounts, other, lane)
    one_goes_first(amounts, other)
  }
}
