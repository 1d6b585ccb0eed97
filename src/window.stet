// A ground pass's window, and how many bits it can carry.
must not panic

import server/store

pub type LinkRate = Int where it >= 1, "must be at least 1 bit per second"
pub type SetupTime = Duration where it >= 0s, "can't be negative"

pub data Window {
  starts_at: Moment,
  ends_at: Moment,
  final_at: Moment,  // when the pass's list stops changing
  setup: SetupTime,
  bits_per_second: LinkRate,
} where final_at <= starts_at

pub Window is store.Row {
  version = 2

  fn upgrade(take old: WindowV1) -> Window {
    Window {
      starts_at: old.starts_at,
      ends_at: old.ends_at,
      final_at: old.starts_at,
      setup: old.setup,
      bits_per_second: old.bits_per_second,
    }
  }
}

// What was stored when every list became final at its pass's start.
data WindowV1 { starts_at: Moment, ends_at: Moment, setup: SetupTime, bits_per_second: LinkRate }
pub WindowV1 is store.Row

const micros_per_second = 1_000_000

// Counts whole bits only. A window that ends before its link is up carries nothing.
pub fn Window.capacity_bits(self) -> i128 {
  claim result >= 0
  claim result * 1_000_000 <= @usable_micros() * @bits_per_second < (result + 1) * 1_000_000

  // A length takes up to 60 bits and a rate 63, so their product always fits in an i128.
  micros = i128(@ends_at.micros()) - @starts_at.micros() - @setup.micros()
  if micros <= 0 { return 0 }
  micros * @bits_per_second / micros_per_second
}

// A report also makes a list final, which a window doesn't know about.
pub fn Window.is_final_by_clock(self, now: Moment) -> Bool { @final_at <= now }

spec fn Window.usable_micros(self) -> Int {
  link_up = @starts_at.micros() + @setup.micros()
  max(@ends_at.micros() - link_up, 0)
}
