import ./bssid { Bssid }
import ./channels { Channel, Span, Width }
import ./scan { Neighbor, Percent }

pub const eu_table: [u8] = embed "../regions/eu.json"

pub fn ghz_2_4(number: u16, width: Width = 20) -> Channel { Span { band: :ghz_2_4, number, width } }

pub fn ghz_5(number: u16, width: Width = 20) -> Channel { Span { band: :ghz_5, number, width } }
pub fn ghz_6(number: u16, width: Width = 20) -> Channel { Span { band: :ghz_6, number, width } }

pub fn network(id: u8) -> Bssid { Bssid { bytes: [2, 0, 0, 0, 0, id] } }

// By default it's very close, and always sending.
pub fn neighbor(id: u8, channel: Span, signal: i8 = -40, busy: Percent = 100) -> Neighbor {
  Neighbor { bssid: network(id), channel, signal, busy }
}

pub fn sent_by(transmitter: u8, listing: Neighbor) -> Neighbor {
  Neighbor { ..listing, transmitter: network(transmitter) }
}
