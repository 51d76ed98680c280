// A request is one JSON object in one datagram, and so is its reply. README.md describes them. The
// server deals in a Request and its Answer, and only this module knows how those are laid out.
import format { Flat }
import json { Json }
import ./advice { Advice }
import ./channels { Channel }
import ./listings { Listing }
import ./scan { ScanOf }

pub const max_datagram_size = 65_535

// The client chooses it, and the reply repeats it.
pub type RequestId = Int

pub data RadarReport { channel: Channel }
pub type Request = scan(ScanOf<Listing>) | radar(RadarReport)
pub Request is Json { tag = :member("type") }

pub type Answer =
  | advice(advice: Advice, ignored: Int?)  // `ignored` is how many networks had a listing left out
  | barred(channel: Channel, minutes: Int)
  | not_saved
  | invalid(message: Text)

data RequestJson is Json { id: RequestId, body: Flat<Request> }
data AdviceJson is Json { id: RequestId, ignored: Int? = none, body: Flat<Advice> }

// Returns none if the datagram isn't meant as a request, and so gets no reply. Two servers that
// answered each other's complaints would never stop.
pub fn request_id(datagram: [u8]) -> RequestId? {
  document = json.parse(datagram) catch _ { return none }
  if (try document.at("type").as_text()) is not "scan" | "radar" { return none }
  document.at("id").as_int()
}

// A misspelled field is refused, since skipping it could change the advice.
pub fn read_request(datagram: [u8]) -> Request fails json.Error {
  json.decode_strict<RequestJson>(datagram).body.value
}

pub fn write_reply(id: RequestId, take answer: Answer) -> Text {
  match take answer {
    :advice(advice, ignored) => json.encode(AdviceJson { id, ignored, body: Flat(advice) })
    :barred(channel, minutes) =>
      reply("barred", id).put("channel", channel).put("minutes", minutes).finish()
    :not_saved => reply("not_saved", id).finish()
    :invalid(message) => reply("invalid", id).put("message", message).finish()
  }
}

fn reply(kind: Str, id: RequestId) -> json.Writer { json.object().put("type", kind).put("id", id) }
