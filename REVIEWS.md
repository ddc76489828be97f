# Reviews

## 2027-01-07, of 8763276
Tried on the built program and a real disk:
- 900 random portals, with all four sets of options, as first and as later runs. A separate checker
  followed each link and picture address, and compared the site with the report. All agreed.
- About 80 odd pages, encodings, lists, names and links, and folders inside each other.
- 40 kills, eight runs at once, 30 edits during a run, and failed writes. The site was always whole.
- 10,000 pages that share pictures, 10,000 pictures on one page, and a page of over 30 MB.
  None took over 11 s.

No browser or web server was tried, nor a power cut.

### Bug: the report calls a language complete while it borrows an outdated or missing form
| File | Contents |
|-|-|
| `languages.json` | `{"source": "en", "substitutes": {"hi": []}}` |
| `content/en/a.html` | `<figure><embed src="form.pdf"></figure>` |
| `content/hi/a.html` | `<a href="form.pdf">Form</a>` |
| `content/en/form.pdf`, `content/hi/form.pdf` | any two texts |
| `revisions/en.csv` | the rows `a.html,1` and `form.pdf,2` |
| `revisions/hi.csv` | the rows `a.html,1` and `form.pdf,1` |

**Right answer:** the report says that Hindi's form.pdf is outdated, and English's is used. SPEC.md
has it "report what each language still lacks", and the source lists the form as needing translation.
Take the `<figure>` tags out of English's page, and it does print
`form.pdf: outdated (from revision 1, now 2); using en`.

**What it did:** it printed only `hi: 1 of 1 translated`, and exited with 0. Yet `live/hi/form.pdf`
is a link to English's, so the Hindi page hands out the English form, and no editor is told. It's
the same with `--repoint`, and if Hindi has no form at all.

### Gaps for the owner to decide
Each follows from a rule in NOTES.md or README.md. Each was seen, in a run that exited with 0.
1. **Some figures still mix languages, with no warning.** Hindi has a current page but no m.png, and
   its figure shows `https://portal.example/hi/m.png`, on the portal's own host. The page is
   published, and that address gives the English picture. So does `m.png` under a `<base>` with that
   host, or in `data-lazy-src`, or in a page that ends in .xhtml or .shtml. Should the program be
   told its host, and know more attributes and endings?
2. **What a figure links to or loads may be another language's.** With `--repoint`,
   `<figure><a href=m.png><img src=m.png></a></figure>` in a borrowed English page shows English's
   picture, and a click opens Hindi's. In any run, a borrowed SVG loads the tree's own files.
3. **An outdated form is published if the source doesn't list it,** even though hi.csv records a
   revision for it. A row lost from en.csv is enough, and the report says nothing.
4. **An outdated page takes away a file that a current page links to.** Hindi adds x.png, captions it
   in a.html and links to it from b.html. Once a.html is outdated, b.html's link is dead. The report
   names only a.html.
5. **Without `--repoint`, a current form waits for any page that has it in a figure.** Hindi's other
   pages then link to the English form, and the report names only the page that's missing.
6. **A Hindi page that shows `/en/m.png` outside a figure** counts as translated, and shows English's
   picture, even though the source's page captions it and Hindi has its own.
7. **An empty page with a current revision counts as translated,** and is lent to other languages.
   An upload that was cut short thus replaces a good substitute with a blank page.
8. **A wrong umask outlasts the run that had it.** After a run under 077, one under 022 leaves each
   unchanged file at 0600, which a web server can't read. A first run would give 0644.
9. **With both options, an identical picture that a repointed page leads to isn't linked,** though
   the ticket says that any file but a page can be. That's the first question in NOTES.md.
