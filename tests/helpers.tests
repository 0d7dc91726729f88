// What several test files share. The model uses none of it.

import elide { Dash, Spacing, Style }

// The ways to write a range's dash.
pub const dashes: List<Text> = ["-", "--", "---", "‐", "‑", "‒", "–", "—", "―", "−"]

// Turns a generated byte into one of the choices.
pub fn pick<T: Copy>(choices: [T], choice: u8) -> T { choices[Int(choice) % choices.size] }

// Strings together the scrap that each byte picks.
pub fn jumble(scraps: [Text], choices: [u8]) -> Text {
  choices.map(choice => pick(scraps, choice)).join("")
}

// Restyles a list, and expects it to have no problems.
pub fn restyle_sound(
  text: Str,
  style: Style,
  dash: Dash = :en_dash,
  spacing: Spacing = :spaced,
) -> Text {
  restyled = elide.restyle(text, style, dash, spacing)
  expect restyled.problems == []
  restyled.text
}
