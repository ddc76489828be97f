# Reviews

## 2027-01-07, of 8763276
Tried on the built program and a real disk:
- 900 random portals, with all four sets of options, as first and as later runs. A separate checker
  followed each link and picture address, and compared the site with the report. All agreed.
- About 80 odd pages, encodings, lists, names and links, and folders inside each other.
- 40 kills, eight runs at once, 30 edits during a run, and failed writes. The site was always whole.
- 10,000 pages that share pictures, 10,000 pictures on one page, and a page of over 30 MB.
  None took over 11 s.

No browser or web server was tried, nor a power cut.

### Bug: the report calls a language complete while it borrows an outdated or missing form
| File | Contents |
|-|-|
| `languages.json` | `{"source": "en", "substitutes": {"hi": []}}` |
| `content/en/a.html` | `<figure><embed src="form.pdf"></figure>` |
| `content/hi/a.html` | `<a href="form.pdf">Form</a>` |
| `content/en/form.pdf`, `content/hi/form.pdf` | any two texts |
| `revisions/en.csv` | the rows `a.html,1` and `form.pdf,2` |
| `revisions/hi.csv` | the rows `a.html,1` and `form.pdf,1` |

**Right answer:** the report says that Hindi's form.pdf is outdated, and English's is used. SPEC.md
has it "report what each language still lacks", and the source lists the form as needing translation.
Take the `<figure>` tags out of English's page, and it does print
`form.pdf: outdated (from revision 1, now 2); using en`.

**What it did:** it printed only `hi: 1 of 1 translated`, and exited with 0. Yet `live/hi/form.pdf`
is a link to English's, so the Hindi page hands out the English form, and no editor is told. It's
the same with `--repoint`, and if Hindi has no form at all.

### Gaps for the owner to decide
Each follows from a rule in NOTES.md or README.md. Each was seen, in a run that exited with 0.
1. **Some figures still mix languages, with no warning.** Hindi has a current page but no m.png, and
   its figure shows `https://portal.example/hi/m.png`, on the portal's own host. The page is
   published, and that address gives the English picture. So does `m.png` under a `<base>` with that
   host, or in `data-lazy-src`, or in a page that ends in .xhtml or .shtml. Should the program be
   told its host, and know more attributes and endings?
2. **What a figure links to or loads may be another language's.** With `--repoint`,
   `<figure><a href=m.png><img src=m.png></a></figure>` in a borrowed English page shows English's
   picture, and a click opens Hindi's. In any run, a borrowed SVG loads the tree's own files.
3. **An outdated form is published if the source doesn't list it,** even though hi.csv records a
   revision for it. A row lost from en.csv is enough, and the report says nothing.
4. **An outdated page takes away a file that a current page links to.** Hindi adds x.png, captions it
   in a.html and links to it from b.html. Once a.html is outdated, b.html's link is dead. The report
   names only a.html.
5. **Without `--repoint`, a current form waits for any page that has it in a figure.** Hindi's other
   pages then link to the English form, and the report names only the page that's missing.
6. **A Hindi page that shows `/en/m.png` outside a figure** counts as translated, and shows English's
   picture, even though the source's page captions it and Hindi has its own.
7. **An empty page with a current revision counts as translated,** and is lent to other languages.
   An upload that was cut short thus replaces a good substitute with a blank page.
8. **A wrong umask outlasts the run that had it.** After a run under 077, one under 022 leaves each
   unchanged file at 0600, which a web server can't read. A first run would give 0644.
9. **With both options, an identical picture that a repointed page leads to isn't linked,** though
   the ticket says that any file but a page can be. That's the first question in NOTES.md.

## 2027-01-07, second review, of c0ea5c8
The code is the same as above, so that bug and those gaps stand. Tried on the built program and a
real disk:
- An error or a SIGTERM injected into each file system call of a first run and a later one, about
  6,400 runs in all. The site was always the old one or the new one, and the next run built it.
- 546,000 reads through borrowed links during 1,000 runs. None failed or gave the wrong bytes.
- 20,000 random pages of broken markup in several encodings, with `--repoint`. None crashed it, and
  the copies differed only in their addresses.
- A 4.3 GB video that differs in its last byte, a chain of 30,000 pages that share pictures, 20,000
  folders in twelve languages, and ten pages made to be slow to read. The longest run took 45 s.
- About 90 odd portals and commands: withdrawn files, names that aren't UTF-8, dates before 1970 and
  after 2400, spreadsheets' exports, hard links, closed output, and the site fed back as content.

No browser, web server, power cut or second account was tried.

### Bug 1: a withdrawn form stays up as another language's draft, and the report says nothing
| File | Contents |
|-|-|
| `languages.json` | `{"source": "en", "substitutes": {"hi": ["mr"], "mr": []}}` |
| `content/en/a.html`, and Hindi's and Marathi's | any text |
| `content/hi/form.pdf`, `content/mr/form.pdf` | any two texts. English has withdrawn its form. |
| `revisions/en.csv`, `revisions/mr.csv` | the row `a.html,1` |
| `revisions/hi.csv` | the rows `a.html,1` and `form.pdf,2` |

**Right answer:** Hindi's part of the report has `form.pdf: not in the source, so not published`.
NOTES.md says that a file with a recorded revision "isn't published if the source doesn't have it,
and the report says so". Remove Marathi's form, and it does print that line.

**What it did:** it printed only `hi: 1 of 1 translated` and `mr: 1 of 1 translated`, and exited
with 0. Hindi's form was gone, and `live/hi/form.pdf` was a link to Marathi's. It's the same with
either option. Whether Marathi's form should be up at all is gap 10.

### Bug 2: a page that's embedded by its folder's address is taken for a missing picture
| File | Contents |
|-|-|
| `languages.json` | `{"source": "en", "substitutes": {"hi": []}}` |
| `content/en/a.html` | `<figure><object type="text/html" data="map/"></object></figure>` |
| `content/en/map/index.html` | any text |
| `revisions/en.csv` | the rows `a.html,1` and `map/index.html,1` |

**Right answer:** the site is built. NOTES.md says twice that an embedded page isn't a captioned
picture. It is built with `data="map/index.html"`, or with `<iframe src="map/">`.

**What it did:** it printed `content/en/a.html: its picture map/ is missing`, exited with 1 and built
nothing. `<embed src="map/">` does the same. If only Hindi's page is written that way, the run
succeeds, but that current translation gives way to English's.

### More gaps for the owner to decide
Each was seen.

10. **Withdrawing a form publishes the drafts of it.** Marathi's form has no revision, or a blank
    one, so it's kept off the site while English lists the form. Once English withdraws it, the draft
    counts as Marathi's own addition. It goes live and is lent, with no line in the report.
11. **A fully translated language gets its substitute's style sheet and logo.** Hindi lists Urdu, and
    has no style.css. `hi/style.css` is then a link to Urdu's right-to-left one, though every page
    is Hindi's own. The report says nothing.
12. **A substitute's current form is passed over if the substitute's page has it in a figure.** Hindi
    has its own page, which links to form.pdf, but no form. It gets English's, although Marathi is
    first on its list and has the form live. That's so with `--repoint` too.
13. **A figure whose picture isn't a file stops the whole build,** if it's in the source. So does
    `<img src="/api/chart?id=3">`, and so does `<img src="{{photo}}">` in a figure in a `<template>`,
    which shows nothing.
14. **One stray byte garbles the picture names in a UTF-8 page that has no `<meta charset>`.** Its
    नक्शा.png is then reported missing, under a garbled name. If the page shows it outside a figure,
    and Hindi lacks it, the page is published with the picture that English captions, unreported.
15. **Compressed copies don't go with their page.** An outdated `hi/a.html.gz` stays up beside the
    borrowed a.html, and a Hindi page that has none gets English's. A server that prefers such
    files would send the wrong page.
16. **A run waits for the lock without a word or a limit.** The lock is on SITE itself, so
    `flock SITE fill-translations PORTAL SITE` hangs, and a reader's shared lock holds off every run.
17. **SITE's marker gets mode 0600, even under umask 022.** A run that's refused it says that SITE
    "has other files in it", and exits with 2. That was seen with an injected error, but a second
    account would meet it too.
18. **If the old site can't be removed, the run looks as if it had published nothing.** The new site
    is live, but the run prints only an error about `draft`, with no report, and exits with 3.
