# Notes

## Rules that must always hold

1. My words appear on a certificate, a wall label or a listing only if the latest answer recorded
   for those very words, and for that kind of document, is yes.
2. Every passage that I approved, and that isn't closed, appears whole, exactly as I approved it, and
   in my order.
3. No document goes out with a withdrawn name in it until someone has reviewed that wording for
   that name.
4. When we change a permission or a name, every issued document that is now wrong is listed, and
   stays listed until someone records that it has been taken back.
5. Nothing goes out without being on record, and that record is never lost or rewritten.
6. No document goes out from a register that was swapped for another until someone has confirmed it,
   and the program never saves over one that it hasn't read.
7. A yes counts only if it was given since the painting last changed artist.
8. After my no, that document's story has my words only in a passage that I've approved since.
9. While my words are closed for a kind of document, none of that kind goes out with them, on any
   painting of mine, and every one that's already out is listed.
10. Only a named person's reopening ends a closure, and it ends no other.
11. Reusing a story never gives consent by itself. Every yes was given by a named person for that
    painting.
12. A buyer's name is on their certificate whole, as it was typed, and is never carried onto another
    document without the worker seeing it in the form.
13. What's typed under "Going to" is never printed.
14. The same answers never undo my earlier no on that painting, even if its passage was removed or
    reworded.
15. Before my no, the worker is told of every other painting of mine that it would reach.
16. The program leaves nothing in `documents/` that may not go out.

## Other rules that a user would notice

- The folder is for one computer at a time. The lock may not keep out another on a shared drive.
- A painting's details, including its title, and its artist's name need no consent, and go on all
  three documents. A blank one is left out. Only the name and the catalog number are required.
- Catalog numbers are unique, whatever their case. Artists may share a name.
- Artists and paintings can't be deleted. A painting can be reassigned. The list opens on its own
  artist, and choosing them changes nothing. Choosing another asks first, naming both, and takes
  `y`.
- Reassigning turns each yes that stands into "not asked", even if there was a no before it or the
  painting is moved back. A no stands, and every earlier answer can still be read.
- Who is deciding is asked once each time that a painting is opened. It's kept with each answer,
  with the local date. There's no sign-in, so it's whatever the worker types. Somebody who takes
  over partway through a passage carries on from the same question.
- The answer that was recorded last stands, whatever the dates say. Earlier ones are kept until the
  passage is reworded or removed. Then its painting keeps just each no that stood, for good, even
  through reassigning or a later yes for the same words. A kept no changes no answer or document.
- While a passage has no answer for a kind, even if it's closed, its consent screen gives one no for
  that kind that would reach it, standing or kept, with who refused and when. That doesn't stop a
  yes.
- A no is also recorded for each passage of the story that has the refused words together, beginning
  and ending on whole words, whatever their case, spacing, punctuation, accents or underlining. It
  doesn't reach a shorter one. A passage with no letter or digit reaches only its copies. The
  consent screen gives the numbers first. A yes is only for the passage that was asked about.
- For a no, anything but a letter, a digit or an accent ends a word. So one for "the soak" reaches
  "the soak's edge" and "the soak-water", but not "the soakage".
- Neither a no nor a closure reaches words that are spread over two passages, or another spelling,
  even ng for ŋ. The screens for both say so.
- A painting that was reassigned before yeses lapsed keeps them, since nothing records the move.
- Answers that were recorded when a no reached less stay as they are, except that if such a register
  has a yes and a no for two copies, which differ at most in case or spacing, the no stands.
- A no stays within its painting, since an artist may allow words with one work and not another. The
  consent screen counts and names the artist's other paintings with a passage that a no for these
  words would reach, whatever the answers there. The offer of the same answers names them too, under
  each passage that has a no.
- Reusing a story that has a passage twice adds both, unless this story had it already. Find there
  searches catalog numbers, titles and words.
- The same answers are offered once, straight after reusing, and always ask for a name. A no is
  given even for a closed passage. A yes that lapsed isn't given, and doesn't count as skipped.
  They're only for the added passages, so one that was here keeps its yes. A yes is skipped, and
  counted, if a closure or a no on this painting, standing or kept, would reach it.
- An artist's words are one entry only if they're identical, and are listed in the catalog's order,
  the oldest painting first.
- Closing starts with no kind chosen. It names each painting with a passage that it reaches,
  whatever the answers, and its count leaves out documents that are listed already. All of an
  artist's words can be closed before there are any.
- Words that are closed already can be closed again, and each closure needs its own reopening. A
  refused yes names the latest of them.
- A closure doesn't follow a painting that's reassigned away. So its old document is "Out of date",
  and no longer Urgent, once the new artist has said yes to its words.
- Reopening names a painting only if a passage there has a yes that would count again.
- Spaces and line breaks in a passage are kept. One that's blank, or has a control character other
  than a tab or a line break, is refused.
- The other printed fields refuse the same control characters, even at their ends, and the form
  stays open and names the first such field. One that was recorded earlier is still printed, but has
  to be taken out before its form can be saved again, even in a replacement's buyer.
- A document gives no sign that a passage was left out, and may have no story at all.
- Each write is a new document with its own number, so each copy can be tracked down. After a backup
  is restored, the numbers of the documents that it lacks are used again.
- A buyer is one line, needs no consent and belongs to one certificate. Spaces at its ends are
  dropped, and one with nothing visible is blank, and left out. Documents shows two rows of it, and
  the preview all of it.
- Any issued document that would read differently today, for the same buyer, is listed, even for a
  new yes. Those that show something withdrawn come first.
- A preview that's opened from Documents has that document's buyer, and its form starts with that
  buyer and its "Going to", whatever its state. That's only for its own kind, and lasts until the
  preview is left, even to edit the story.
- Writing a replacement doesn't take the old document off the list. Taking it back does, for good.
  So does undoing the change, or a review of a document that still reads the same, and then its
  file comes back.
- A document stays selected for as long as it's in the list, even if others are added or moved.
- Words that were issued, reviewed or refused stay in the register after their passage is removed.
- Each word of a withdrawn name is withdrawn too, apart from initials and the words that the
  artist's new name keeps. A family can have any one of them restored.
- A withdrawn name holds anybody's documents, even if it's only in a buyer, and a named reviewer may
  pass one as it stands.
- Any word that begins with a withdrawn name counts, as "Maryku" does, so "Tim" also holds "time".
  The name is found with ŋ or ng, whichever it was withdrawn with.
- A review covers one painting's document of one kind, for as long as it reads exactly the same,
  apart from its buyer. But a name that's in a buyer is passed only by a review with that very
  buyer. If a name is withdrawn a second time, as for a namesake, it needs a new review.
- If a buyer has a withdrawn name, saving the form writes nothing, and adds a field, "Reviewed by".
  The worker can change the buyer, or have it signed, which reviews and writes in one step.
- A withdrawn name isn't looked for in the middle of a word, so "Mary" doesn't hold "Rosemary". But
  a word also begins after a digit or an invisible character, and at a capital that's next to a
  small letter, as in "27MARY" and "AuntyMary". A name may be split over several words, as
  "Maryanne" is in "Mary-Anneku", unless just its last letter begins a longer word after a space, so
  "Tom" doesn't hold "to meet".
- A document's file that has gone missing is written again. Other files in `documents/` are left
  alone. While that folder can't be put right, every screen says so, and it's tried every 5 seconds.
- The hidden file of a document whose writing was cut short is deleted at the next start or change.
- A file in `documents/` that's named like a document, but isn't in the register or doesn't say what
  the register does, is moved to `unrecorded/`. Names are checked at each change, and words at each
  start. Every screen says so until somebody deletes it from there, except while it says just what
  the register has for the document whose number it's named with, whatever that document's state.
- A change that can't be saved isn't made, and its form stays open. If the disk fails at the very
  end of a save, the change may still be there at the next start.
- A hold starts if, at startup, the register is missing or isn't byte for byte the one last saved in
  the folder. A kill, a power cut or a failed save never starts one. A folder with no
  `last-saved.txt` is held if this version saved its register, or if it has documents and no
  register.
- A hold lasts through restarts, and even if the right register is put back, until a named person
  confirms. Each confirmation is kept in the register, and Documents shows the latest.
- In a hold, documents keep their state in the list, but have no file. The files of those that are
  current come back when it ends.
- While `register.json` isn't what the program last read or saved, each change is refused with the
  advice to quit and start again, and no file is written. Putting it back lets the work go on.
- Leaving a form with typing in it takes Esc or Ctrl-C twice. Closing the terminal loses that
  typing.
