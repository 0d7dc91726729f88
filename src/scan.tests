import unicode

test "text is cut just where the library cuts it" (text: Text) {
  expect split_prefix_where(text, c => c != ' ') == unicode.split_prefix_where(text, c => c != ' ')
  expect split_suffix_where(text, c => c != ' ') == unicode.split_suffix_where(text, c => c != ' ')
}

test "a cut falls between characters of any width" {
  expect split_prefix_where("aé図𝐀–b", unicode.is_letter) == ("aé図𝐀", "–b")
  expect split_suffix_where("b–aé図𝐀", unicode.is_letter) == ("b–", "aé図𝐀")
}
