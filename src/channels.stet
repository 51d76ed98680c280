// Wi-Fi channels, and the frequencies that they cover.
import bytes { Bytes }
import json { Json }

// Channel n is centered at `base_mhz` + 5n, apart from the two exceptions in `center_mhz`.
pub table Band | base_mhz: Int {
  ghz_2_4      | 2407
  ghz_5        | 5000
  ghz_6        | 5950
}

pub Band is Json {
  ghz_2_4 as "2.4"
  ghz_5 as "5"
  ghz_6 as "6"
}

// In MHz.
pub type Width = Int where it is 20 | 40 | 80 | 160 | 320, "must be 20, 40, 80, 160 or 320"

// The frequencies that a network takes up, which for a neighbor may not be a standard channel.
// `number` is at the center of the whole width, so 36 to 48 bonded together are number 42.
pub data Span is Json { band: Band, number: u16, width: Width }

// The store saves each barred channel in this form, so a change to Span's fields changes saved
// data.
pub Span is Bytes

pub type Channel = Span
  where exists(it.band, it.number, it.width), "isn't the center of a channel of that band and width"

// A wide channel has to be at a standard center. Otherwise a primary channel that was sent by
// mistake would stand for the wrong frequencies, and leave part of a radar's channel unbarred.
pub fn exists(band: Band, number: Int, width: Int) -> Bool {
  match (band, width) {
    (:ghz_2_4, 20) => 1 <= number <= 14
    (:ghz_2_4, 40) => 3 <= number <= 11
    (:ghz_5, 20) => 32 <= number <= 177
    (:ghz_5, 40) =>
      number is 38 | 46 | 54 | 62 | 102 | 110 | 118 | 126 | 134 | 142 | 151 | 159 | 167 | 175
    (:ghz_5, 80) => number is 42 | 58 | 106 | 122 | 138 | 155 | 171
    (:ghz_5, 160) => number is 50 | 114 | 163
    (:ghz_6, 20) => 1 <= number <= 233
    (:ghz_6, 40) => 3 <= number <= 227 and number % 8 == 3
    (:ghz_6, 80) => 7 <= number <= 215 and number % 16 == 7
    (:ghz_6, 160) => 15 <= number <= 207 and number % 32 == 15
    (:ghz_6, 320) => 31 <= number <= 191 and number % 32 == 31
    else => false
  }
}

table center_mhz(band: Band, number: u16) -> Int {
  :ghz_2_4 | 14 => 2484
  :ghz_6   | 2  => 5935
  _        | _  => band.base_mhz + 5 * Int(number)
}

fn Span.low_mhz(self) -> Int { center_mhz(@band, @number) - @width / 2 }
fn Span.high_mhz(self) -> Int { center_mhz(@band, @number) + @width / 2 }

// The center that IEEE 802.11 gives a channel, counted from the first channel of its band. It's
// kept apart from `center_mhz` and `base_mhz`, so that a slip in those can't change the claims too.
spec fn Span.standard_center(self) -> Int {
  match @band {
    :ghz_2_4 => if @number == 14 { 2484 } else { 2412 + 5 * (@number - 1) }
    :ghz_5 => 5160 + 5 * (@number - 32)
    :ghz_6 => if @number == 2 { 5935 } else { 5955 + 5 * (@number - 1) }
  }
}

// Whether the channel takes in the 1 MHz that begins at `mhz`.
pub spec fn Span.covers(self, mhz: Int) -> Bool {
  2 * @standard_center() - @width <= 2 * mhz < 2 * @standard_center() + @width
}

// Channels that only touch at an edge share nothing.
pub fn Span.shared_mhz(self, other: Span) -> Int {
  claim 0 <= result <= min(@width, other.width)

  // It's the length of the stretch that both cover.
  spec lowest = max(@standard_center() - @width / 2, other.standard_center() - other.width / 2)
  claim every mhz: Int {
    (@covers(mhz) and other.covers(mhz)) == (lowest <= mhz < lowest + result)
  }

  max(min(@high_mhz(), other.high_mhz()) - max(@low_mhz(), other.low_mhz()), 0)
}

pub fn Span.overlaps(self, other: Span) -> Bool {
  claim result == any mhz: Int { @covers(mhz) and other.covers(mhz) }

  @shared_mhz(other) > 0
}

// A channel may end exactly at a limit, and one that's none doesn't apply.
pub fn Span.lies_within(self, min_mhz: Int?, max_mhz: Int?) -> Bool {
  spec lowest = @standard_center() - @width / 2
  spec highest = @standard_center() + @width / 2
  claim result == (lowest >= (min_mhz else lowest) and highest <= (max_mhz else highest))

  (min_mhz else @low_mhz()) <= @low_mhz() and @high_mhz() <= (max_mhz else @high_mhz())
}

// So radar in one band never bars a channel in another. This doesn't hold of every Span: number 200
// in the 5 GHz band would reach into 6 GHz. A neighbor that announces one is ignored there all the
// same, because only those in the radio's own band compete with it.
pub proof fn bands_never_overlap(a: Channel, b: Channel) {
  claim if a.overlaps(b) { a.band == b.band }
}

pub Span is Shown {
  fn text(self) -> LogLine { "channel {@number} ({@low_mhz()} to {@high_mhz()} MHz)" }
}
