// Wording that the report and the error messages share.

// Unlike `Int.with_noun`, this has no separator, since "1,024" would read like a position.
pub fn counted(count: Int, noun: Str) -> Text {
  if count == 1 { "1 {noun}" } else { "{count} {noun}s" }
}
