// The name of a rendezvous point, which is how peers, originators and routes refer to it.

const max_size = 63

pub type RpId = Text where is_valid(it), "must be 1 to 63 letters, digits, dots, colons or dashes"

fn is_valid(text: Str) -> Bool {
  1 <= text.size <= max_size
    and text.bytes.all(byte => byte is 'a'..='z' | 'A'..='Z' | '0'..='9' | '.' | ':' | '-')
}

pub fn parse(text: Str) -> RpId? { RpId.of(copy text) }

expect parse("rp-1.example") == "rp-1.example"
expect parse("2001:db8::1") is not none
expect parse(each("", "a b", "a\n", "é")) is none
expect parse("a".repeat(63)) is not none and parse("a".repeat(64)) is none
