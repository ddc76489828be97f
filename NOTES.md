# Notes

## Open questions about the spec
- **Should `--link-identical` link a picture that a repointed page leads to?** Its ticket says that
  any file but a page can be linked. But a changed address has to lead directly to the lender's real
  file (rule 9), and can't be sent to the source's instead (rule 10). Decided: the rules win. Such a
  picture stays a real copy in the lender's tree, and the report doesn't count it as linked.
- **Is `<object data="map">` a page if one language has an empty folder `map`, and the other a
  file?** The ticket on embedded pages says that a folder in that language or the source makes it
  one. But an empty folder isn't published, so readers would get the file, perhaps in another
  language (rule 2). Decided: the rule wins, and it's a picture.
- **Does a language inherit its substitutes' substitutes?** Decided: no. The spec says "its own
  fallback order", so a language tries the languages on its own list, and then the source.
- **What makes a picture captioned?** Decided: an HTML page shows it inside a `<figure>`. No
  `<figcaption>` is needed, since the caption may be drawn in the picture.
- **What if two pages caption the same picture?** A tree has one file under that name, so they
  can't come from different languages. Decided: a translation of one waits until the other is
  translated too, and the report says so. With one emblem in a `<figure>` on every page, a single
  outdated page holds back its whole language. With `--repoint`, no page waits.
- **Should `--repoint` mend /map.png everywhere?** That address needs each language served as a site
  of its own, and the option needs `live` served as one. Decided: no. It's changed only where the
  picture's name holds another language's file, like any other address.
- **What if a Hindi page shows /en/map.png?** Decided: it isn't tied to English's file. In a figure
  it's a missing picture, so the page is borrowed. But if Hindi has its own en/map.png, or the
  address is outside a figure, the page is published, and a browser shows the English picture.
- **What else in a figure has to match its page's language?** Decided: nothing else. An embedded
  page, subtitles in a `<track>`, a background, an image button, an SVG `<use>` and the files that a
  picture itself loads all stand alone. Tying them in would let one shared icon hold back every
  page.
- **Is an outdated translation better than a current page in another language?** Decided: never.
- **Must there be exactly twelve languages?** Decided: no. Each language that's listed gets a tree.

## Rules that must always hold
1. Every page of the source exists in every language.
2. A page and the captioned pictures that it shows come from the same language, however their
   addresses are written, with `--repoint` or without.
3. A borrowed link points directly at a real translation, never at another link, at a repointed copy
   or at nothing.
4. Nobody is shown an outdated translation.
5. A reader gets their own language if it's ready, and otherwise the first substitute on their
   language's list that is. With `--repoint`, a shared picture makes no exception to that.
6. Updating one language never writes through a link into another, or into the editors' folders.
7. A run that fails or is cut off leaves the old site or the new one, never a mixture.
8. A run that fails before going live leaves the site as it was, permissions included.
9. A repointed page differs from the lender's only in picture addresses, and each of those leads
   directly to the lender's real file.
10. Every address in the site gives the same bytes with `--link-identical` as without it.
11. Without `--link-identical`, a language's own file is never a link, and the report has no line
    about identical files.
12. No empty translation replaces a page that has content.
13. A language that's reported as complete borrows nothing that the source lists.

## Other rules
- A page is a file that ends in .html or .htm. Other files stand alone, unless a page captions them.
  A page that the source has dropped takes with it only the pictures that the source doesn't have.
- A file that the source's revisions don't list, such as a logo or a style sheet, is never outdated
  or reported as lacking. Each tree gets the first one along its order.
- The report counts each file that the source lists. One that the source captions too counts as part
  of a page, and has no line, only in a tree where some published page, own or borrowed, captions
  it. So totals may differ between languages.
- A blank row in the source's revisions is passed over if another row gives that file a revision, or
  if it names no file of the source.
- A translation with no revision, or a blank one, isn't current.
- Nor is a page, a picture that the translation's page captions, or a file that the source lists, if
  it has no bytes and the source has no empty file of that name. The report says `empty` only if
  nothing else is wrong with that file. Other empty files are published, and so is an unlisted
  picture of the source's that only a dropped page captions.
- A translation may caption pictures that the source doesn't have, and add files such as fonts,
  which no translation's revisions name. Languages that borrow from it get those too.
- What the source lacks is withdrawn in every language if it's a page, or if any listed
  translation's revisions name it, even with a blank revision or with no such file. It's neither
  published nor lent, except as a picture that a published page captions. The report names it for
  each language whose own copy is left out, even if a borrowed picture takes that name.
- A picture that the source's page captions stays captioned where the translated page shows it
  outside a figure.
- If a language has a picture that the source lacks, and any of its pages captions it, even an
  outdated or dropped one, it counts as captioned by each of that language's pages that shows it.
- Pictures are found in img, image, source, video, embed, object and iframe elements, including
  data-src and data-srcset. An iframe's has to be an SVG, PNG, JPEG, GIF, WebP, AVIF or PDF file.
  Those in styles, in scripts or on other sites aren't captioned, and nor is an embedded page.
- In an object or embed, a folder's address is an embedded page. That's one like `map/`, `./` or
  `/hi/`, whether or not the folder exists, or `map` if the page's language or the source has such a
  folder that isn't ignored, and neither has a file of that name. In any other element but an
  iframe, it's a missing picture.
- A figure lasts from `<figure>` to its `</figure>`, or else to the end of the page.
- An address is followed as a browser would, from any `<base>`, before it's matched to a file. In a
  Hindi page, one that comes to /hi/map.png, ../hi/map.png or /map.png is Hindi's map.png, and
  /en/map.png is Hindi's en/map.png. Any other captioned picture outside the tree counts as missing.
- Without `--repoint`, a substitute's page is passed over if the tree already has a file under one
  of its pictures' names, and a translation that's waiting for another page isn't lent either.
- With `--repoint`, a tree goes through its own language, its substitutes and the source, and takes
  each ready page that it still lacks. Those pages' captioned pictures, and that language's ready
  files that are tied to none of its pages, take the names that are free. The source fills the rest.
- A borrowed page is repointed if the name of one of its captioned pictures holds another language's
  file, and some address of that picture doesn't go through the lender's folder. Each such address
  is changed, in a figure or outside one. A page that needs none changed is a link.
- Only an address's path is replaced, so the spaces around it, its query and its fragment keep their
  bytes. The new path climbs to the top of `live` from the page or from a `<base>` that comes before
  it, and escapes all but ASCII letters, digits and `-._~/`.
- A page in neither UTF-8 nor Windows-1252 is repointed if each of its bytes below 128 is that ASCII
  character. Otherwise, if it needs repointing, the run exits with 1 and names the first such page.
- With `--link-identical`, a tree that borrows a file which is linked in its lender's tree links
  straight to the source's (rule 3). The report still names the lender, and counts the file only
  there.
- Substitutes that are listed after the source are never used. One that's listed twice counts where
  it's first listed.
- A language with no folder or no revisions file has no current pages yet. One that can't be read
  stops the run, and so does a link in its place.
- Hidden names, backups, links, pipes and devices in a language's folder aren't read or published,
  and the report lists them. A backup is a file or folder whose name ends in exactly ~, .bak or
  .orig. One that's hidden too is listed as hidden.
- The report ends with each folder directly in content/ that's neither hidden nor a listed language,
  in the byte order of their names. Nothing in it is read. A file or a link there isn't mentioned.
- Nothing that's ignored changes the exit code.
- These stop the run and leave the site as it was: a damaged list, an unknown substitute, a source
  with no pages, a source page with no revision or a missing captioned picture, any other source
  file that's listed only with a blank revision, a source revision for a file that isn't there, and
  a name that's a file in one language and a folder in another.
- Just before going live, a run fails if languages.json, a listed language's revisions or any file
  in its folder that isn't ignored has changed or gone since the run first saw it, published or not.
  It exits with 3 and names the first such file. Run it again. New files wait for the next run.
- A file has changed if its size or date has, or if another file has taken its name, as when the
  portal's whole folder is replaced.
- SITE has to be new, empty or made by this program, and neither folder may be inside the other.
- A second run on the same site waits for the first, and then reads the portal that's there. It
  fails if SITE was moved meanwhile.
- After a run, every file and folder in `live` has the permissions that a first run under that umask
  would give, even if they were set by hand. SITE's own are left alone.
- A file whose contents and permissions haven't changed keeps its date, and so does a repointed
  copy. One that's linked as identical has the source's date, and a new one when it becomes a copy
  again.
