// Phrases that several screens use.
import ../rules/audit { Count }

pub fn listings(count: Int) -> Text { counted(count, "listing") }

pub fn visits(count: Int) -> Text { counted(count, "visit") }

pub fn shots(count: Int) -> Text { counted(count, "shot") }

pub fn counted(count: Int, noun: Str) -> Text {
  "{count.with_commas()} {noun}{if count == 1 { "" } else { "s" }}"
}

pub fn tally(count: Count) -> Text { "{listings(count.listings)} · {visits(count.visits)}" }

pub fn duration(minutes: Int) -> Text {
  if minutes < 60 { return "{minutes} min" }
  if minutes % 60 == 0 { "{minutes / 60} h" } else { "{minutes / 60} h {minutes % 60} min" }
}

// The time since the studio opened.
pub fn clock(minutes: Int) -> Text { "{minutes / 60}:{(minutes % 60).zero_pad(2)}" }

// Joins words as a sentence would, as in "size, fabric and legs".
pub fn in_prose(words: [Text]) -> Text {
  if words.size < 2 { return words.join("") }
  "{words[..words.size - 1].join(", ")} and {words[words.size - 1]}"
}

expect listings(1) == "1 listing" and visits(1200) == "1,200 visits"
expect in_prose(["size"]) == "size" and in_prose(["a", "b", "c"]) == "a, b and c"
expect [0, 45, 60, 470].map(duration) == ["0 min", "45 min", "1 h", "7 h 50 min"]
expect clock(65) == "1:05"
