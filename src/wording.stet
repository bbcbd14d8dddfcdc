// Words that several commands print.

// Such as "1 pass" or "3470 passes". Unlike `with_noun`, it puts no commas in the number.
pub fn counted(n: Int, one: Str, many: Str) -> Text { "{n} {if n == 1 { one } else { many }}" }
