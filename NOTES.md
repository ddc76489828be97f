# Notes

## Rules that must always hold
1. Every page of the source exists in every language.
2. A page and the captioned pictures that it shows come from the same language, however their
   addresses are written.
3. A borrowed link, or an address that's changed in a repointed page, leads directly to a real file.
   It never leads to a link, to a repointed copy or to nothing.
4. Nobody is shown an outdated translation, even if the only current page is in another language,
   and no empty translation replaces a page that has content.
5. A reader gets their own language if it's ready, and otherwise the first substitute on their
   language's list that is. A shared picture can make an exception, but not with `--repoint`.
6. Updating one language never writes through a link into another, or into the editors' folders.
7. A run that fails or is cut off leaves the old site or the new one, never a mixture. Until it goes
   live, the old one stays as it was, permissions included.
8. A repointed page differs from the lender's only in picture addresses, and each of those leads to
   the lender's own file.
9. Every address in the site gives the same bytes with `--link-identical` as without it.
10. A language that's reported as complete borrows nothing that the source lists.

## Other rules

### Languages
- Each language that's listed gets a tree. There needn't be twelve.
- A language doesn't inherit its substitutes' substitutes. Those that are listed after the source
  are never used, and one that's listed twice counts where it's first listed.
- A language with no folder or no revisions file has no current pages yet. One that can't be read
  stops the run, and so does a link in its place.

### What's current, and what's withdrawn
- A page is a file that ends in .html or .htm. Other files stand alone, unless a page captions them.
- A file that the source's revisions don't list is never reported as lacking. Each tree gets the
  first one along its order.
- A blank row in the source's revisions is passed over if another row gives that file a revision, or
  if it names no file of the source. A translation with no revision, or a blank one, isn't current.
- Only a page, a file that the source lists, or a picture that the translation's page captions has
  to have bytes. Other empty files are published, and so is an unlisted picture of the source's that
  only a withdrawn page captions.
- A translation may caption pictures that the source doesn't have. Languages that borrow from it get
  those, and its other additions too.
- A file is *withdrawn* if the source lacks it, and it's a page or any listed translation's
  revisions name it, even one that has no such file. It's neither published nor lent, except as a
  picture that a published page captions.
- A withdrawn page takes with it only the pictures that the source doesn't have.

### Captioned pictures
- A picture is captioned if a page shows it inside a `<figure>`, which lasts to its `</figure>`, or
  else to the end of the page. No `<figcaption>` is needed, since the caption may be drawn in it.
- A picture that the source's page captions stays captioned where the translated page shows it
  outside a figure.
- If a language has a picture that the source lacks, and any of its pages captions it, even an
  outdated or withdrawn one, it counts as captioned by each of that language's pages that shows it.
- Pictures are found in img, image, source, video, embed, object and iframe elements, including
  data-src and data-srcset. Nothing else in a figure has to match its page's language, since one
  shared icon could then hold back every page. That leaves out embedded pages, styles, scripts,
  other sites, subtitles in a `<track>`, backgrounds, image buttons, an SVG `<use>` and the files
  that a picture itself loads.
- An address is an embedded page if it ends in .html or .htm, if it's an iframe's and isn't an SVG,
  PNG, JPEG, GIF, WebP, AVIF or PDF file, or if it's a folder's in an object or embed. In any other
  element, a folder's address is a missing picture.
- A folder's address is one like `map/`, `./` or `/hi/`, whether or not the folder exists. So is
  `map`, if the page's language or the source has such a folder that isn't ignored, and neither has
  a file of that name. If one has an empty folder `map` and the other a file, it's a picture, since
  readers would get the file (rule 2).
- An address is followed as a browser would, from any `<base>`, before it's matched to a file. A
  captioned picture outside the language's folder counts as missing.
- In a Hindi page, /en/map.png is Hindi's en/map.png, and isn't tied to English's file. If Hindi has
  that file, or the address isn't captioned, the page is published, and a browser shows the English
  picture.

### Pages that share a picture
- Without `--repoint`, a substitute's page is passed over if the tree already has a file under one
  of its pictures' names, and a translation that's waiting for another page isn't lent either.
- With `--repoint`, a tree goes through its own language, its substitutes and the source, and takes
  each ready page that it still lacks. Those pages' captioned pictures, and that language's ready
  files that are tied to none of its pages, take the names that are free. The source fills the rest.
- A borrowed page is repointed if the name of one of its captioned pictures holds another language's
  file, and some address of that picture doesn't go through the lender's folder. Each such address
  is changed, in a figure or outside one, and /map.png is no exception. A page that needs none
  changed is a link.
- Only an address's path is replaced, so the spaces around it, its query and its fragment keep their
  bytes. The new path climbs to the top of `live` from the page or from a `<base>` that comes before
  it, and escapes all but ASCII letters, digits and `-._~/`.

### What's ignored
- Links, pipes and devices in a language's folder are ignored and reported, as hidden names are.
- A backup may be a file or a folder, and its ending has to match exactly. One that's hidden too is
  reported as hidden.
- Nothing is read in a folder that's no listed language's, and the report has those folders in the
  byte order of their names. A file or a link directly in content/ isn't mentioned.

### The report
- It counts each file that the source lists. One that the source captions too counts as part of a
  page, and has no line, only in a tree where some published page, own or borrowed, captions it. So
  totals may differ between languages.
- It says `empty` only if nothing else is wrong with that file.
- A translation that waits for a shared picture is reported with the page that it waits for.
- It names a withdrawn file for each language whose own copy is left out, even if a borrowed picture
  takes that name.
- If a tree borrows a file that `--link-identical` has linked, the report still names the lender,
  and counts the file only there.

### Runs
- These stop the run with 1: a damaged list, an unknown substitute, a source with no pages, a source
  page with no revision or a missing captioned picture, any other source file that's listed only
  with a blank revision, a source revision for a file that isn't there, and a name that's a file in
  one language and a folder in another. Of the pages that can't be repointed, the first is named.
- Just before going live, a run fails if languages.json, a listed language's revisions or any file
  in its folder that isn't ignored has changed or gone since the run first saw it, published or not.
  It names the first such file. New files wait for the next run.
- A file has changed if its size or date has, or if another file has taken its name, as when the
  portal's whole folder is replaced.
- SITE has to be new, empty or made by this program, and neither folder may be inside the other.
- A run that has waited for another reads the portal that's there afterward. It fails if SITE was
  moved meanwhile.
- Permissions that were set by hand in `live` last only until the next run.
- A file whose contents and permissions haven't changed keeps its date, and so does a repointed
  copy. One that's linked as identical has the source's date, and a new one when it becomes a copy
  again.
