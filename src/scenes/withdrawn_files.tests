// What the source no longer has leaves every language.
import server/scenarios
import /src/model { Code, Row, Sample, Work, translations }
import ./helpers/generated { Flags, check_run, contents_of, not_published, served_to, with_sample }
import ./helpers/machine { listing, report_of, run }
import ./helpers/portals { figure_of, put, put_revisions, with_languages }

test "a withdrawn form doesn't stay up as another language's draft" with scenarios {
  with_languages(`{"hi": ["mr"], "mr": []}`, () => {
    for language in ["en", "hi", "mr"] { put("content/{language}/a.html", language) }
    put("content/hi/form.pdf", "hi form")
    put("content/mr/form.pdf", "mr draft")
    put("content/mr/font.woff2", "font")
    for language in ["en", "mr"] { put_revisions(language, ["a.html,1"]) }
    put_revisions("hi", ["a.html,1", "form.pdf,2"])
    expect report_of() == """
      hi: 1 of 1 translated
        form.pdf: {not_published}
      mr: 1 of 1 translated
        form.pdf: {not_published}

      """

    expect listing("site/live/hi") == ["a.html: hi", "font.woff2 -> ../mr/font.woff2"]
    expect listing("site/live/mr") == ["a.html: mr", "font.woff2: font"]
  })
}

test "a blank row withdraws a file, and a borrowed picture doesn't hide one" with scenarios {
  with_languages(`{"hi": ["mr"], "mr": [], "ta": []}`, () => {
    for path in ["en/a.html", "hi/chart.png", "mr/chart.png", "ta/a.html"] {
      put("content/{path}", path[..2])
    }

    put("content/mr/a.html", figure_of("chart.png"))
    for language in ["mr", "ta"] { put("content/{language}/form.pdf", "{language} draft") }
    for language in ["en", "ta"] { put_revisions(language, ["a.html,1"]) }
    put_revisions("hi", ["chart.png,1"])
    put_revisions("mr", ["a.html,1", "form.pdf,"])
    expect report_of() == """
      hi: 0 of 1 translated
        a.html: missing; using mr
        chart.png: {not_published}
      mr: 1 of 1 translated
        form.pdf: {not_published}
      ta: 1 of 1 translated
        form.pdf: {not_published}

      """

    expect listing("site/live/hi") == ["a.html -> ../mr/a.html", "chart.png -> ../mr/chart.png"]
    expect listing("site/live/ta") == ["a.html: ta"]
  })
}

test "a row with no file withdraws a form, but the source's blank row doesn't" with scenarios {
  with_languages(`{"hi": [], "mr": ["hi"]}`, () => {
    for language in ["en", "hi"] {
      put("content/{language}/a.html", "{language} a")
      put("content/{language}/style.css", "p \{}")
    }

    put("content/hi/form.pdf", "hi draft")
    put("content/hi/gone.html", "hi gone")
    put("content/hi/font.woff2", "font")
    put_revisions("en", ["a.html,1", "font.woff2,"])
    put_revisions("hi", ["a.html,1"])
    put_revisions("mr", ["form.pdf,3"])
    expect report_of("--link-identical") == """
      hi: 1 of 1 translated
        form.pdf: {not_published}
        gone.html: {not_published}
        identical to en, so linked: 1
      mr: 0 of 1 translated
        a.html: missing; using hi

      """
  })
}

// What a language has of a file that the source lacks.
data Holding { has_copy: Bool, row: Row, has_page: Bool, page_captions_it: Bool }

test "a file that the source lacks is served as an addition or a page's picture, or reported" (
  holdings: [Holding; 3],
  flags: Flags,
) with scenarios {
  set_time_limit(180s)
  var sample = Sample.new([[], [], []])
  for code in Code.all { sample.apply(:remove(code, :x)) }
  for at, holding in holdings {
    code = translations[at]
    sample.apply(:save(code, :a, Work {
      pictures: if holding.page_captions_it { [:x] } else { [] },
    }))

    if not holding.has_page { sample.apply(:remove(code, :a)) }
    if holding.has_copy { sample.apply(:save(code, :x, Work {})) }
    sample.apply(:record(code, :x, holding.row))
  }

  with_sample(sample, () => {
    report = run(flags.options()).stdout
    is_named = holdings.any(holding => holding.row is not :absent)
    var left_out = 0
    for at, reader in translations {
      (file, page) = (served_to(reader, :x), served_to(reader, :a) else panic("a page is lost"))
      if file is some(text) and is_named {
        expect page.starts_with(text[..2]) and page.contains("x.png")  // They start with a code.
      }

      if holdings[at].has_copy and file != contents_of(sample, reader, :x) { left_out += 1 }
    }

    expect report.count("x.png: {not_published}") == left_out and (is_named or left_out == 0)
    check_run(sample, flags)
  })
}
