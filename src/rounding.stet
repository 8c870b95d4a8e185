// Rounds the numbers in JSON text. It works on their digits, since a float can't tell an exact half
// from a number that's just under it.
import decimal { Places }
import json

// Rounds each member that `places_for` gives places to, in an object and in the objects of its list
// `nested`, and leaves every other byte as it is. Fails if the text isn't JSON, which rounding
// could otherwise mend, as in 1.999.5.
pub fn round_members(source: [u8], nested: Str, places_for: fn(Str) -> Places?) -> List<u8> {
  _ = json.parse(source)
  replace_members(source.utf8_lossy(), (name, value) => {
    if name == nested { return round_items(value, places_for) }
    round_value(value, try places_for(name))
  })
}

// Returns none unless this is a list.
fn round_items(list: Str, places_for: fn(Str) -> Places?) -> Text? {
  if not list.starts_with("[") { return none }

  var items = json.Parts.of(list)
  var rounded = List<u8>(), copied = 0
  while items.next_item() is some(item) {
    if not item.starts_with("\{") { continue }
    end = list.size - items.bytes_left()
    rounded.extend(list.bytes[copied..end - item.size])
    rounded.extend(replace_members(item, (name, value) => round_value(value, try places_for(name))))
    copied = end
  }

  rounded.extend(list.bytes[copied..])
  rounded.utf8_lossy()
}

fn replace_members(text: Str, replacement_for: fn(Str, Str) -> Text?) -> List<u8> {
  var members = json.Parts.of(text.trim_prefix("\u{feff}"))
  var replaced = List<u8>(), copied = 0
  while members.next_member() is some((name, value)) {
    invariant 0 <= copied <= text.size - members.bytes_left()

    replacement = replacement_for(name, value) else continue
    end = text.size - members.bytes_left()
    replaced.extend(text.bytes[copied..end - value.size])
    replaced.extend(replacement)
    copied = end
  }

  replaced.extend(text.bytes[copied..])
  replaced
}

// The JSON library reads a Decimal from quotes too, if it's a number with no exponent.
fn round_value(value: Str, places: Places) -> Text? {
  quoted = json.unquote(value) else return round(value, places)
  if json.Number.of(quoted) is none or quoted.has('e') or quoted.has('E') { return none }
  json.quote(try round(quoted, places))
}

// Rounds to the nearest, with an exact half going away from zero. Returns none unless this is a
// number with extra places.
fn round(number: Str, places: Places) -> Text? {
  written = try decimal.split(number)
  extra = -written.scale() - places
  if extra <= 0 { return none }

  digits = written.digits()
  if extra > digits.size { return "0" }

  cut = digits.size - extra
  kept = digits.first_bytes(cut)
  units = if digits[cut] >= '5' { plus_one(kept) } else { "{kept}" }
  magnitude = with_point(units, places)
  if written.is_negative and magnitude != "0" { "-{magnitude}" } else { magnitude }
}

// Writes a count of the last place as a number, with no needless zero.
fn with_point(units: Str, places: Places) -> Text {
  digits = units.trim_start_chars("0").pad_start(places + 1, '0')
  "{digits.first_bytes(digits.size - places)}.{digits.last_bytes(places)}".without_trailing_zeros()
}

fn plus_one(digits: Str) -> Text {
  var sum = concat(["0", digits])
  for at in reverse 0..sum.size {
    if sum[at] < '9' {
      sum[at] += 1
      break
    }

    sum[at] = '0'
  }

  sum.utf8_lossy()
}
