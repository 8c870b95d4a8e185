// Rounds the numbers in JSON text. It works on their digits, since a float can't tell an exact half
// from a number that's just under it.
import decimal { Places }
import json

// Rounds each member that `places_for` gives places to, in an object and in the objects of its list
// `nested`, and leaves every other byte as it is. Fails if the text isn't JSON, which rounding
// could otherwise mend, as in 1.999.5.
pub fn round_members(source: [u8], nested: Str, places_for: fn(Str) -> Places?) -> List<u8> {
  _ = json.parse(source)
  replace_members(source.utf8_lossy(), (name, value) => {
    if name == nested { return round_items(value, places_for) }
    round_member(name, value, places_for)
  })
}

// Returns none unless this is a list.
fn round_items(list: Str, places_for: fn(Str) -> Places?) -> List<u8>? {
  if not list.starts_with("[") { return none }
  splice(list, items => {
    item = try items.next_item()
    (item, round_item(item, places_for))
  })
}

// Returns none unless this is an object.
fn round_item(item: Str, places_for: fn(Str) -> Places?) -> List<u8>? {
  if not item.starts_with("\{") { return none }
  replace_members(item, (name, value) => round_member(name, value, places_for))
}

fn round_member(name: Str, value: Str, places_for: fn(Str) -> Places?) -> List<u8>? {
  rounded = try round_value(value, try places_for(name))
  rounded.into_bytes()
}

fn replace_members(object: Str, replacement_for: fn(Str, Str) -> List<u8>?) -> List<u8> {
  splice(object, members => {
    (name, value) = try members.next_member()
    (value, replacement_for(name, value))
  })
}

// Copies an object or a list, with some of its values replaced. `next` takes one value from it, and
// returns that along with its replacement, if it has one.
fn splice(text: Str, next: fn(edit json.Parts) -> (Str, List<u8>?)?) -> List<u8> {
  var parts = json.Parts.of(text.trim_prefix("\u{feff}"))
  var spliced = List<u8>(), copied = 0
  while next(edit parts) is some((value, found)) {
    invariant 0 <= copied <= text.size - parts.bytes_left()

    replacement = found else continue
    end = text.size - parts.bytes_left()
    spliced.extend(text.bytes[copied..end - value.size])
    spliced.extend(replacement)
    copied = end
  }

  spliced.extend(text.bytes[copied..])
  spliced
}

// The JSON library reads a Decimal from quotes too, if it's a number with no exponent.
fn round_value(value: Str, places: Places) -> Text? {
  quoted = json.unquote(value) else return round(value, places)
  if json.Number.of(quoted) is none or quoted.has('e') or quoted.has('E') { return none }
  json.quote(try round(quoted, places))
}

// Rounds to the nearest, with an exact half going away from zero. Returns none unless this is a
// number with extra places.
fn round(number: Str, places: Places) -> Text? {
  written = try decimal.split(number)
  extra = -written.scale() - places
  if extra <= 0 { return none }

  digits = written.digits()
  if extra > digits.size { return "0" }

  cut = digits.size - extra
  kept = digits.first_bytes(cut)
  units = if digits[cut] >= '5' { plus_one(kept) } else { "{kept}" }
  magnitude = with_point(units, places)
  if written.is_negative and magnitude != "0" { "-{magnitude}" } else { magnitude }
}

// Writes a count of the last place as a number, with no needless zero.
fn with_point(units: Str, places: Places) -> Text {
  digits = units.trim_start_chars("0").pad_start(places + 1, '0')
  "{digits.first_bytes(digits.size - places)}.{digits.last_bytes(places)}".without_trailing_zeros()
}

fn plus_one(digits: Str) -> Text {
  var sum = concat(["0", digits])
  for at in reverse 0..sum.size {
    if sum[at] < '9' {
      sum[at] += 1
      break
    }

    sum[at] = '0'
  }

  sum.utf8_lossy()
}
