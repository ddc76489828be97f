# Notes

## Open questions about the spec
- **Does a language inherit its substitutes' substitutes?** Decided: no. The spec says "its own
  fallback order", so a language tries the languages on its own list, and then the source.
- **What makes a picture captioned?** Decided: an HTML page shows it inside a `<figure>`. No
  `<figcaption>` is needed, since the caption may be drawn in the picture.
- **What if two pages caption the same picture?** A tree has one file under that name, so they
  can't come from different languages. Decided: a translation of one waits until the other is
  translated too, and the report says so.
- **Is an outdated translation better than a current page in another language?** Decided: never.
- **Must there be exactly twelve languages?** Decided: no. Each language that's listed gets a tree.

## Rules that must always hold
1. Every page of the source exists in every language.
2. A page and its captioned pictures come from the same language.
3. A borrowed link points directly at a real translation, never at another link or at nothing.
4. Nobody is shown an outdated translation.
5. A reader gets their own language if it's ready, and otherwise the first substitute on their
   language's list that is.
6. Updating one language never writes through a link into another, or into the editors' folders.
7. A run that fails or is cut off leaves the old site or the new one, never a mixture.
