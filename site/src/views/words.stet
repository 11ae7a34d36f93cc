// Wording that several views share.
import ../rules/run { Section }

pub fn mark_name(mark: Int, gates: Int) -> Text {
  if mark == gates { "the finish" } else { "gate {mark + 1}" }
}

pub fn end_of(section: Section, gates: Int) -> Text { mark_name(section.to - 1, gates) }

// `whose` is none for everyone's.
pub fn best_sections(whose: Str?) -> Text {
  if whose is some(name) { "The best sections of {name}" } else { "Everyone's best sections" }
}

pub fn gate_names(gates: [Int]) -> Text {
  require not gates.is_empty()

  (others, last) = (gates[..gates.size - 1].map(gate => "{gate}"), gates[gates.size - 1])
  if others.is_empty() { "gate {last}" } else { "gates {others.join(", ")} and {last}" }
}

expect gate_names([2]) == "gate 2" and gate_names([1, 3]) == "gates 1 and 3"

pub fn ordinal(place: Int) -> Text { "{place}{suffix(place / 10 % 10, place % 10)}" }

table suffix(tens: Int, units: Int) -> Str {
  1 | _ => "th"
  _ | 1 => "st"
  _ | 2 => "nd"
  _ | 3 => "rd"
  _ | _ => "th"
}

expect [1, 2, 3, 4, 11, 12, 21].map(ordinal).join(" ") == "1st 2nd 3rd 4th 11th 12th 21st"
