import ./channels { Channel, Width }

pub fn ghz_2_4(number: u16, width: Width = 20) -> Channel {
  Channel { band: :ghz_2_4, number, width }
}

pub fn ghz_5(number: u16, width: Width = 20) -> Channel { Channel { band: :ghz_5, number, width } }
pub fn ghz_6(number: u16, width: Width = 20) -> Channel { Channel { band: :ghz_6, number, width } }
