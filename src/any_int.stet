// An integer of any size in a request. It's only compared with ranges, so one that doesn't fit in
// an Int is read as the nearest that does.
import format
import json { Json }

pub data AnyInt { value: Int }

// It's read by hand, since a scan has thousands and a json.Number allocates.
pub AnyInt is Json {
  fn put_to(self, edit out: json.Out, _: format.Levels) { out.put_int(@value) }

  fn get_from<I: format.Reader of json.In>(edit input: I, _: format.Levels) -> AnyInt? {
    input.read_or_unfit(try input.json(text => some(AnyInt.of(text))), "must be a whole number")
  }
}

// `text` is any JSON value.
fn AnyInt.of(text: Str) -> AnyInt? {
  if not text.trim_prefix("-").bytes.all(byte => byte.is_digit()) { return none }
  AnyInt {
    value: text.to_int() else if text.starts_with("-") { Int.min_value() } else { Int.max_value() },
  }
}
