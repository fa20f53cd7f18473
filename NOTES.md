# Notes

## Open questions about the spec

- **How much of a name is withdrawn?** A story is likelier to say "Mary" than "Mary Napaljarri
  Smith". So each word of a withdrawn name is withdrawn too, apart from initials and the words that
  the artist's new name keeps. A family can have any one of them restored.
- **What counts as the name in free text?** Central Australian languages put endings on names, as
  in "Maryku", so any word that begins with the name counts. "Tim" therefore also holds a document
  that says "time". A false alarm costs a review, and a miss can't be taken back.
- **Whose documents does a withdrawn name hold?** Everybody's, since one artist's story may name
  another, and a namesake may have to give the name up too.
- **May a reviewer let a withdrawn name through?** Yes. The spec blocks the document "until someone
  reviews it", so a named reviewer can pass it as it stands.
- **Does a new yes call for a replacement, as a new no does?** Yes. Any issued document that would
  read differently today is listed, and those that show something withdrawn come first.

## Rules that must always hold

1. My words appear on a certificate, a wall label or a listing only if the latest answer recorded
   for those very words, and for that kind of document, is yes.
2. Every passage that I approved appears whole, exactly as I approved it, and in my order.
3. No document goes out with a withdrawn name in it until someone has reviewed that wording for
   that name.
4. When we change a permission or a name, every issued document that is now wrong is listed, and
   stays listed until someone records that it has been taken back.
5. Nothing goes out without being on record, and that record is never lost or rewritten.
