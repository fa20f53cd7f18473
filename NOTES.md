# Notes

## Rules that must always hold

1. My words appear in a document only if the latest answer for those very words, and for that kind
   of document, is a yes that a named person gave for that painting since it last changed artist.
   Reusing a story never gives one by itself.
2. Every passage that I approved, and that isn't closed, appears whole, exactly as I approved it,
   and in my order.
3. After my no, that document's story has my words only in a passage that I've approved since. The
   same answers never undo that no, even if its passage was removed or reworded.
4. Before my no, the worker is told of every other painting of mine that it would reach.
5. While my words are closed for a kind of document, none of that kind goes out with them, on any
   painting of mine. Only a named person's reopening ends a closure, and it ends no other.
6. No document goes out with a withdrawn name in it until someone has reviewed that wording for
   that name.
7. When we change a permission or a name, or close words, every issued document that is now wrong is
   listed, and stays listed until someone records that it has been taken back. The program leaves
   nothing in `documents/` that may not go out.
8. Nothing goes out without being on record, and that record is never lost or rewritten.
9. No document goes out from a register that was swapped for another until someone has confirmed it,
   and the program never saves over one that it hasn't read.
10. A buyer's name is on their certificate whole, as it was typed, and is never carried onto another
    document without the worker seeing it in the form. What's typed under "Going to" is never
    printed.

## Other rules that a user would notice

### Artists, paintings and passages

- A painting's details and its artist's name go on all three documents, and a blank one is left out.
  Only the name and the catalog number are required.
- Catalog numbers are unique, whatever their case. Artists may share a name. Neither an artist nor a
  painting can be deleted.
- Reassigning opens on the painting's own artist, and choosing them changes nothing. Choosing
  another asks first, naming both. Each yes then reads "not asked", even if there was a no before it
  or the painting is moved back. A no stands, and every earlier answer can still be read.
- Spaces and line breaks in a passage are kept, and a blank one is refused.
- Whatever is printed refuses a control character other than a tab or a line break, even at its ends
  or if an earlier version recorded it. The form stays open, and names the first such field unless
  it's a passage.
- Leaving a form with typing in it takes Esc or Ctrl-C twice. Closing the terminal loses that
  typing.

### Answers

- Who is deciding is asked once each time that a painting is opened. It's whatever the worker types,
  and is kept with each answer, with the local date. Somebody who takes over partway through a
  passage carries on from the same question.
- The latest answer is the one that was recorded last, whatever the dates say. Earlier ones are kept
  until the passage is reworded or removed. Then its painting keeps just each no that stood, for
  good, even through reassigning or a later yes. A kept no changes no answer or document.
- A yes is only for the passage that was asked about. A no is also recorded for each passage that it
  reaches, and the consent screen gives their numbers first.
- A no or a closure reaches whole words, whatever their spacing or underlining. Anything but a
  letter, a digit or an accent ends a word, so "the soak" reaches "the soak's edge" and "the
  soak-water", but not "the soakage". A passage with no letter or digit reaches only its copies. The
  screens for both say what isn't reached.
- While a passage has no answer for a kind, even if it's closed, its consent screen gives one no for
  that kind that would reach it, standing or kept. That doesn't stop a yes.
- The other paintings that a no would reach are counted and named whatever their answers. The offer
  of the same answers names them too, under each passage that has a no.
- If an early version's register has a yes and a no for two copies, which differ at most in case or
  spacing, and nothing says which came last, the no stands.

### Reusing a story

- Reusing adds the passages that this story doesn't have exactly, in order, even one that the source
  has twice. Find there searches catalog numbers, titles and words.
- The same answers are offered once, straight after reusing, and always ask for a name. They're only
  for the added passages. A no is given even for a closed passage. A yes that's skipped for a
  closure or a no is counted, but one that had lapsed isn't.

### Closing words

- An artist's words are one entry only if they're identical, and are listed with the oldest painting
  first. All of them can be closed before there are any.
- Closing needs a person's name, and starts with no kind chosen. It names each painting with a
  passage that it reaches, whatever the answers, and its count leaves out documents that are listed
  already.
- A no is still recorded for closed words. They can be closed again, and each closure needs its own
  reopening. A refused yes names the latest that stands.
- A closure doesn't follow a painting that's reassigned away. So its old document is "Out of date",
  and no longer Urgent, once the new artist has said yes to its words.
- Reopening names a painting only if a passage there has a yes that would count again.

### Withdrawn names

- Each word of a withdrawn name is withdrawn too, apart from initials and the words that the
  artist's new name keeps. Restoring lifts just one of those, and not a namesake's.
- A withdrawn name holds anybody's documents, wherever it's printed, and the preview highlights it.
- Case, accents, underlining, punctuation and ŋ for ng don't hide a name. Any word that begins with
  it counts, as "Maryku" does, so "Tim" also holds "time", but "Mary" doesn't hold "Rosemary".
- A word also begins after a digit or an invisible character, and at a capital that's next to a
  small letter, as in "27MARY" and "AuntyMary". A name may be split over several words, as
  "Maryanne" is in "Mary-Anneku", unless just its last letter begins a longer word after a space, so
  "Tom" doesn't hold "to meet".
- A review needs a person's name. A name that's withdrawn a second time, as for a namesake, needs a
  new one.
- If a buyer has a withdrawn name, saving the form writes nothing until the buyer is changed or
  "Reviewed by" is signed, which reviews and writes in one step.

### Documents

- A document gives no sign that a passage was left out, and may have no story at all.
- Each write is a new document with its own number. After a backup is restored, the numbers of the
  documents that it lacks are used again.
- A buyer is one line, needs no consent and belongs to one certificate. Spaces at its ends are
  dropped, and one with nothing visible is blank. Documents shows two rows of it, and the preview
  all of it.
- Even a new yes puts a document on the list. Those that show something withdrawn are Urgent, and
  come first. One stays selected for as long as it's listed, even if others are added or moved.
- A preview that's opened from Documents has that document's buyer and "Going to", whatever its
  state. That's only for its own kind, and lasts until the preview is left, even to edit the story.
- Writing a replacement doesn't take the old document off the list. Taking it back does, for good.
  So does undoing the change, or a review of a document that still reads the same, and then its file
  comes back.
- Words that were issued, reviewed or refused stay in the register after their passage is removed.

### The folder

- A second copy of the program on the same computer is kept out of the folder.
- A change that can't be saved isn't made, and its form stays open. If the disk fails at the very
  end of a save, the change may still be there at the next start.
- `documents/` is put right at each start and change, and a file that has gone missing is written
  again. While that fails, every screen says so, and it's tried every 5 seconds.
- Its files' names are checked at each change, and their words at each start. Every screen warns of
  those in `unrecorded/`, except one that says just what the register has for the document with its
  number, whatever that document's state.
- A hold starts even for a register that differs by one byte, but never for a kill, a power cut or a
  failed save. A folder with no `last-saved.txt` is held if this version saved its register, or if
  it has documents and no register.
- A hold lasts through restarts, and even if the right register is put back. Documents keep their
  state in the list meanwhile. Each confirmation is kept, and Documents shows the latest.
- While `register.json` isn't what the program last read or saved, each change is refused with the
  advice to quit and start again, and no file is written. Putting it back lets the work go on.
