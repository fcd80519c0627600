// Reads a saved record so that each of its entries stands or falls alone.
import json { Json }

// If the record can't be read whole, `gather` adds its sound entries to `empty`. This is none if
// there aren't any, and then the browser sets the record aside.
pub fn record<T: Json + Equal + Copy + Owned>(
  text: Str,
  empty: T,
  gather: fn(edit T, json.Node),
) -> T? {
  if json.try_decode<T>(text) is some(whole) { return whole }
  document = try parse(text)
  var sound = copy empty
  gather(edit sound, document.root())
  if sound == empty { none } else { sound }
}

pub fn parse(text: Str) -> json.Doc? {
  options = json.Options { allow_duplicates: true, keep_deeper_raw: true }
  json.parse_with(text, options) catch json.Error(_) { none }
}

pub fn entry<T: Json + Owned>(node: json.Node) -> T? {
  node.decode<T>() catch json.Error(_) { none }
}

// The members of an object that can be read, with their names.
pub fn members<T: Json + Owned>(object: json.Node) -> List<(Text, T)> {
  var sound = List<(Text, T)>()
  for member in object.as_object() else json.no_members {
    if entry<T>(member.value) is some(value) { sound.push((member.name, value)) }
  }

  sound
}
