fn index_of(pairs: [(Str, Str)]) -> Index {
  var index = Index.new()
  for (text, keystrokes) in pairs { index.add(Form { text, keystrokes }) }
  index
}

test "texts with the same keystrokes come once each, in the order that they were added" {
  index = index_of([("so", "ㄴㅐ"), ("내", "ㄴㅐ"), ("so", "ㄴㅐ")])
  expect index.get("ㄴㅐ") == ["so", "내"]
  expect index.get("ㄴ").is_empty()
}

test "the longest prefix comes first" {
  index = index_of([("so", "ㄴㅐ"), ("é", "é"), ("내가", "ㄴㅐㄱㅏ"), ("내", "ㄴㅐ"), ("s", "ㄴ")])
  expect index.prefixes_of("ㄴㅐㄱㅏ").map(form => form.text) == ["내가", "so", "내", "s"]
  expect index.prefixes_of("ㄴㅏ") == [Form { text: "s", keystrokes: "ㄴ" }]
  expect index.prefixes_of("").is_empty()
}
