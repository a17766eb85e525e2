// What a feature, a browser, a component, a fallback or an account is called. A name goes in a URL
// as it is, and has no capitals, so that one thing can't be recorded under two spellings.
pub type Name = Text
  where is_name(it),
    "must be 1 to 64 of a-z, 0-9, '-', '_' and '.', and start with a letter or digit"

fn is_name(text: Str) -> Bool {
  1 <= text.size <= 64
    and text[0] is 'a'..='z' | '0'..='9'
    and text.bytes.all(byte => byte is 'a'..='z' | '0'..='9' | '-' | '_' | '.')
}

expect is_name("css-grid") and is_name("array.flat_map") and is_name("3d")
expect not is_name(each("", "Grid", "a b", "a/b", "..", "é", "a".repeat(65)))
