// Inputs that the tests share.

pub const truck_json: [u8] = embed "../examples/truck.json"
pub const route_json: [u8] = embed "../examples/route.json"

// Returns the text of a sample with one thing changed.
pub fn edited(source: [u8], from: Str, to: Str) -> Text {
  text = source.utf8() else panic("the samples are UTF-8")
  if not text.contains(from) { panic("the sample doesn't have that text") }
  text.replace(from, to)
}
