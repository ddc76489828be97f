fn with_substitutes(lists: Str) -> Languages {
  parse(`{"source": "en", "substitutes": {` + lists + "}}")
}

test "the source comes first, whether or not it's listed" {
  expect with_substitutes(`"ta": [], "hi": []`).all() == ["en", "ta", "hi"]
  expect with_substitutes(`"ta": [], "en": [], "hi": []`).all() == ["en", "ta", "hi"]
}

test "a language follows only its own list" {
  languages = with_substitutes(`"mr": ["hi"], "hi": ["ur", "mr"], "ur": []`)
  expect languages.substitutes_for("mr") == ["hi"]
  expect languages.substitutes_for("hi") == ["ur", "mr"]
}

test "a list ends at the source, and leaves out the language itself" {
  languages = with_substitutes(`"en": ["hi"], "mr": ["mr", "hi", "en", "ur"], "hi": [], "ur": []`)
  expect languages.substitutes_for("mr") == ["hi"]
  expect languages.substitutes_for("en").is_empty()
}

test "a substitute that's listed twice counts where it's first listed" {
  languages = with_substitutes(`"mr": ["hi", "ur", "hi"], "hi": [], "ur": []`)
  expect languages.substitutes_for("mr") == ["hi", "ur"]
}

test "a substitute has to be a listed language" {
  expect with_substitutes(`"mr": ["hindi"]`) fails Mistake {
    message: "mr borrows from hindi, which isn't a listed language",
  }
}

test "a code can't name another folder" {
  expect with_substitutes("\"{each("", ".", "..", "a/b")}\": []") fails Mistake { .. }
  expect parse(`{"source": "..", "substitutes": {}}`) fails Mistake { .. }
}

test "a language can't have two lists" {
  expect with_substitutes(`"hi": [], "hi": ["en"]`) fails Mistake { .. }
}
