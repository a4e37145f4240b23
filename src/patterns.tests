test "a pattern is divided at each %*" {
  expect parse("%*é=%%d   %s, %*").sections
    == [[], [:literal("é=%d"), :spaces, :field(:unix_seconds), :literal(","), :literal(" ")], []]
}

fn kind_or_none(text: Str) -> Kind? {
  parse(text).kind catch _ { return none }
}

test "of every set of fields, just those that make up a time are accepted" {
  var kinds = Map<Text, Kind>.of_pairs([("s", :dated), ("Q", :dated), ("u", :since_boot)])
  for rest in ["", "S", "p", "Sp", "z", "Sz", "pz", "Spz", "Z", "SZ", "pZ", "SpZ"] {
    for month in ["m", "b"] {
      kinds["Y{month}dHM{rest}"] = :dated
      kinds["{month}dHM{rest}"] = :yearless
    }
  }

  var subsets: List<Text> = [""]
  for letter in "YmbdHMSpzZsQu".chars { subsets += subsets.map(letters => "{letters}{letter}") }
  for letters in subsets {
    fields = letters.char_list().map(letter => "%{letter}")
    expect kind_or_none(fields.join("")) == kinds.get(letters)
    expect kind_or_none(fields.reversed().join(" %*")) == kinds.get(letters)
    for field in fields { expect kind_or_none("{fields.join("")}%*{field}") is none }
  }
}

test "a percent sign has to begin a known part" {
  expect parse("%s %{each("", " ", "y", "e", "T", "f", "-d", "é", "%%")}") fails BadPattern { .. }
}
