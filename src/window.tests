import time

fn capacity(length: Duration, setup: SetupTime, bits_per_second: LinkRate) -> i128 {
  starts_at = Moment.epoch()
  Window {
    starts_at,
    ends_at: starts_at + length,
    final_at: starts_at,
    setup,
    bits_per_second,
  }.capacity_bits()
}

test "capacity is the length after set-up times the rate" {
  expect capacity(10m, 30s, 2_000_000) == 1_140_000_000
  expect capacity(1.5s, 250ms, 9_600) == 12_000
}

test "part of a bit doesn't count" {
  expect capacity(999_999us, 0s, 1) == 0
  expect capacity(2.5s, 0s, 3) == 7
}

test "a pass that's all set-up carries nothing" {
  expect capacity(30s, each(30s, 31s, Duration.from_ms(Int.max_value())), 1_000) == 0
}

test "the longest pass at the highest rate is exact" {
  starts_at = time.parse("0000-01-01T00:00:00Z") else panic("it's a time")
  ends_at = time.parse("9999-12-31T23:59:59Z") else panic("it's a time")
  window = Window {
    starts_at,
    ends_at,
    final_at: starts_at,
    setup: 0s,
    bits_per_second: Int.max_value(),
  }

  expect window.capacity_bits() == i128(315_569_519_999) * Int.max_value()
}
