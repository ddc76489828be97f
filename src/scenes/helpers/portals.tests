// Writes the editors' folder, and has the portals that several subjects start from.
import server/scenarios { write_file }
import /src/main { with_machine }
import ./machine { move }

pub fn put(path: Str, contents: Str) { write_file("portal/{path}", contents) }

pub fn put_languages(substitutes: Str) {
  put("languages.json", `{"source": "en", "substitutes": ` + substitutes + "}")
}

pub fn put_revisions(language: Str, rows: [Str]) {
  put("revisions/{language}.csv", "path,revision\n{rows.join("\n")}\n")
}

pub const figure = "<figure><img src=map.png></figure>"

pub fn figure_of(address: Str) -> Text {
  "<figure><img src=\"{address}\"><figcaption>c</figcaption></figure>"
}

// Starts with these languages, and nothing else in the portal.
pub fn with_languages(substitutes: Str, scene: fn()) {
  with_machine(() => {
    put_languages(substitutes)
    scene()
  })
}

// Hindi has both pages. Marathi's home page is outdated, and Tamil has nothing.
pub fn with_two_pages(scene: fn()) {
  with_languages(`{"hi": ["mr"], "mr": ["hi"], "ta": []}`, () => {
    for language in ["en", "hi"] {
      put_revisions(language, ["index.html,2", "tax/pan.html,1"])
      put("content/{language}/index.html", "{language} home")
      put("content/{language}/tax/pan.html", "{language} pan {figure}")
      put("content/{language}/tax/map.png", "{language} map")
    }

    put_revisions("mr", ["index.html,1"])
    put("content/mr/index.html", "mr home")
    scene()
  })
}

// Marathi catches up, and the home page changes, which leaves Hindi's outdated.
pub fn update_portal() {
  put("content/en/index.html", "en news")
  put("content/mr/index.html", "mr news")
  put("content/mr/tax/pan.html", "mr pan {figure}")
  put("content/mr/tax/map.png", "mr map")
  put_revisions("en", ["index.html,3", "tax/pan.html,1"])
  put_revisions("mr", ["index.html,3", "tax/pan.html,1"])
}

// A whole new folder takes the portal's place, as after a fresh checkout. Hindi is now outdated.
pub fn replace_portal() {
  move("portal", "old-portal")
  put_languages(`{"hi": []}`)
  put_revisions("en", ["index.html,3"])
  put_revisions("hi", ["index.html,2"])
  put("content/en/index.html", "en news")
  put("content/hi/index.html", "hi home")
}

// Both of English's pages show the helpline, and Hindi has translated one of them.
pub fn with_helpline(scene: fn()) {
  with_languages(`{"hi": ["mr"], "mr": ["hi"], "ta": []}`, () => {
    for page in ["en/a", "en/b", "hi/a"] {
      put("content/{page}.html", page.replace("/", " ") + figure_of("h.png"))
    }

    for language in ["en", "hi"] { put("content/{language}/h.png", language) }
    put_revisions("en", ["a.html,1", "b.html,1"])
    put_revisions("hi", ["a.html,1"])
    scene()
  })
}

// Hindi has translated the page, and copied English's photograph and style sheet.
pub fn with_photograph(substitutes: Str, scene: fn()) {
  with_languages(substitutes, () => {
    for language in ["en", "hi"] {
      put("content/{language}/a.html", language + figure_of("img/photo.jpg"))
      put("content/{language}/img/photo.jpg", "a well")
      put("content/{language}/style.css", "p \{}")
      put_revisions(language, ["a.html,1"])
    }

    scene()
  })
}
