// Prints a list in every style, and then its problems. The list is the arguments, or else a sample.

import elide { Style }

const sample = "321–28, 329, 100–104, 114–18, xii–xiv, xv, S101–S108, 1998–02"

fn main() -> u8 {
  words = Env.args().map(argument => argument.utf8_lossy())
  list: Text = if words.is_empty() { sample } else { words.join(" ") }
  for style in Style.all {
    Console.print("{style.name.pad_end(12)}{elide.restyle(list, style).text}")
  }

  problems = elide.read_citations_lossy(list).problems
  for problem in problems { Console.print("Check {problem}") }
  if problems.is_empty() { 0 } else { 1 }
}
