fn numbered(count: Int) -> Map<Text, Text> {
  Map.of_pairs(List.filled_by(count, i => ("f{i}", "1.0.0")))
}

expect parse(numbered(256)).first_compiler("f255") == Version { major: 1, minor: 0, patch: 0 }
expect parse(numbered(1)).first_compiler("f1") is none
expect parse(numbered(257)) fails :too_many_features
expect parse(Map.of_pairs([("go to", "1.0.0")])) fails :bad_name("go to")
expect parse(Map.of_pairs([("goto", "1.0")])) fails :bad_version("1.0")
