// A request is one JSON object in one datagram, and so is its reply. README.md describes them.
import format { Flat }
import json { Json }
import ./advice { Advice, Move, NoChannel, Stay }
import ./channels { Channel }
import ./listings { Listing }
import ./scan { ScanOf }

pub const max_datagram_size = 65_535

// The client chooses it, and the reply repeats it.
pub type RequestId = Int

pub data RadarReport { channel: Channel }
pub type Request = scan(ScanOf<Listing>) | radar(RadarReport)
pub Request is Json { tag = :member("type") }

pub data Bar { channel: Channel, minutes: Int }
pub data Problem { message: Text }

pub type Answer =
  | stay(Stay)
  | move(Move)
  | no_channel(NoChannel)
  | barred(Bar)
  | not_saved
  | invalid(Problem)

pub Answer is Json { tag = :member("type") }

pub spec fn Answer.advice(self) -> Advice? {
  match self {
    :stay(stay) => Advice.stay(stay)
    :move(move) => Advice.move(move)
    :no_channel(no_channel) => Advice.no_channel(no_channel)
    :barred(_) | :not_saved | :invalid(_) => none
  }
}

pub fn Answer.of(take advice: Advice) -> Answer {
  match take advice {
    :stay(stay) => :stay(stay)
    :move(move) => :move(move)
    :no_channel(no_channel) => :no_channel(no_channel)
  }
}

// `ignored` is how many networks had a listing left out of a scan.
pub data Reply is Json { answer: Flat<Answer>, ignored: Int? = none }

// Either a request or a reply.
data Message<T> { id: RequestId, body: Flat<T> }

Message<T: Json> is Json

// Returns none if the datagram isn't meant as a request, and so gets no reply. Two servers that
// answered each other's complaints would never stop.
pub fn request_id(datagram: [u8]) -> RequestId? {
  document = json.parse(datagram) catch _ { return none }
  if (try document.at("type").as_text()) is not "scan" | "radar" { return none }
  document.at("id").as_int()
}

// A misspelled field is refused, since skipping it could change the advice.
pub fn read_request(datagram: [u8]) -> Request fails json.Error {
  json.decode_strict<Message<Request>>(datagram).body.value
}

pub fn write_reply(id: RequestId, take reply: Reply) -> Text {
  json.encode(Message { id, body: Flat(reply) })
}
