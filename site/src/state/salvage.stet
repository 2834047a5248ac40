// Gets what it can from a saved record that can't be read whole. A record is an object of lists.
import json { Json }

// The entries of one list that can still be read. `all_names` has the name of every list.
pub fn entries<T: Json + Owned>(record: Str, name: Str, all_names: [Text]) -> List<T> {
  doc = json.parse(record) catch _ { return objects_in<T>(text_of(record, name, all_names)) }
  items = doc.root().get(name)?.as_list() else return []
  items.filter_map(item => json.try_decode<T>(item.json()))
}

// The text from one list's name to the next's, in a record that isn't even JSON.
fn text_of(record: Str, name: Str, all_names: [Text]) -> Str {
  rest = record.cut_text(json.quote(name)).1 else return ""
  rest.first_bytes(all_names.filter_map(it => rest.find_bytes(json.quote(it))).min() else rest.size)
}

// No entry has a brace in a string, so a sound entry's braces pair up whatever is around it.
fn objects_in<T: Json + Owned>(text: Str) -> List<T> {
  var found = List<T>(), opened = List<Size>()
  for at, byte in text.bytes {
    if byte == '{' { opened.push(at) }
    if byte == '}' and opened.pop() is some(start) {
      if json.try_decode<T>(text[start..at + 1]) is some(entry) { found.push(entry) }
    }
  }

  found
}
