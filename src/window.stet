// A ground pass's window, and how many bits it can carry.
must not panic

pub type LinkRate = Int where it >= 1, "must be at least 1 bit per second"
pub type SetupTime = Duration where it >= 0s, "can't be negative"

pub data Window { starts_at: Moment, ends_at: Moment, setup: SetupTime, bits_per_second: LinkRate }

const micros_per_second = 1_000_000

// Counts whole bits only. A window that ends before its link is up carries nothing.
pub fn Window.capacity_bits(self) -> i128 {
  claim result >= 0
  claim result * 1_000_000 <= @usable_micros() * @bits_per_second < (result + 1) * 1_000_000

  // A length takes up to 60 bits and a rate 63, so their product always fits in an i128.
  micros = i128(@ends_at.micros()) - @starts_at.micros() - @setup.micros()
  if micros <= 0 { return 0 }
  micros * @bits_per_second / micros_per_second
}

pub fn Window.has_begun(self, now: Moment) -> Bool { @starts_at <= now }

spec fn Window.usable_micros(self) -> Int {
  link_up = @starts_at.micros() + @setup.micros()
  max(@ends_at.micros() - link_up, 0)
}
