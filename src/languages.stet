// The portal's languages, and the order in which each one borrows from the others.
import json { Json }
import ./mistake { Mistake }
import ./names { is_name }

// A language's code, such as hi or mni-Mtei. It's also the name of the language's folders.
pub type Language = Text

// The contents of languages.json.
pub data Languages { source: Language, substitutes: Map<Language, List<Language>> }

Languages is Json

pub fn parse(bytes: [u8]) -> Languages {
  claim if succeeds {
    every code in result.all() { is_name(code) }
  }

  languages = json.decode_strict<Languages>(bytes) catch e { fail Mistake { message: "{e}" } }
  codes = languages.all()
  if codes.first_where(code => not is_code(code)) is some(code) {
    fail Mistake { message: "\"{code}\" isn't a language code: use letters, digits, - and _" }
  }

  for language, substitutes in languages.substitutes {
    if substitutes.first_where(substitute => not codes.has(substitute)) is some(unknown) {
      fail Mistake { message: "{language} borrows from {unknown}, which isn't a listed language" }
    }
  }

  languages
}

fn is_code(code: Str) -> Bool {
  claim if result { is_name(code) }

  not code.is_empty() and code.bytes.all(c => c.is_letter() or c.is_digit() or c is '-' | '_')
}

// Returns the source, and then the other languages.
pub fn Languages.all(self) -> List<Language> { [@source] + @translations() }

// Returns every language but the source, as they were listed.
pub fn Languages.translations(self) -> List<Language> {
  @substitutes.keys().filter(language => language != @source)
}

// How far down a reader of `language` puts `origin`. Their own language is 0, and then come those
// on their list, the source if it isn't listed, and all the others.
pub spec fn Languages.rank(self, language: Str, origin: Str) -> Int {
  claim result >= 0 and (result == 0) == (origin == language)

  listed = @substitutes.get(language) else []
  if origin == language { return 0 }
  if listed.find_where(other => other == origin) is some(at) { return at + 1 }
  if origin == @source { listed.size + 1 } else { listed.size + 2 }
}

// Returns the languages that this one tries, best first, before it falls back on the source. The
// source has everything, so a substitute that's listed after it is never needed. Other languages'
// lists aren't followed, which is why lists can refer to each other.
pub fn Languages.substitutes_for(self, language: Str) -> List<Language> {
  claim every other: Text {
    result.has(other) == (0 < @rank(language, other) < @rank(language, @source))
  }

  claim every later in 0..result.size {
    every earlier in 0..later {
      @rank(language, result[earlier]) < @rank(language, result[later])
    }
  }

  if language == @source { return [] }
  listed = @substitutes.get(language) else return []
  var substitutes = List<Language>()
  for at, substitute in listed {
    invariant every other: Text { substitutes.has(other) == (0 < @rank(language, other) <= at) }

    if substitute == @source { break }
    if substitute != language and not substitutes.has(substitute) { substitutes.push(substitute) }
  }

  substitutes
}
