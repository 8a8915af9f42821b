// Writes the model's lengths into lines, and reads figures out of replies.
import ./geometry { Spot }

pub fn meters(millimeters: F64) -> Text { (millimeters / 1_000.0).to_fixed(3) }

// The same, as a reply writes it.
pub fn short(millimeters: F64) -> Text { meters(millimeters).without_trailing_zeros() }

pub fn points_text(line: [Spot]) -> Text { line.map(p => "{meters(p.x)},{meters(p.y)}").join(" ") }

pub fn field_text(line: Str, key: Str) -> Str {
  line.words().filter_map(word => word.strip_prefix("{key}="))[0]
}

pub fn field(line: Str, key: Str) -> Int { field_text(line, key).to_int() else panic("not whole") }

pub fn lines_of(reply: Str, kind: Str) -> List<Str> {
  reply.lines().filter(line => line.starts_with("{kind} "))
}
