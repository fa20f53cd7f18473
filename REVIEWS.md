# Reviews

## 2027-01-07, at 8cac62c (after buyers were added)

Three small bugs. None lost a record, or issued a document with a passage that lacked consent.

### What was tried

All of it was on the built program, in a terminal of 80 by 24 unless it says otherwise.

- Buyers: long, pasted over several lines, with odd characters, with a withdrawn name, and on
  replacements. A folder with a review and a certificate, written by the build before buyers.
- Passages with tabs, line breaks, invisible characters and HTML, and one of 20,000 words.
- About 96,000 random keys and pastes, with restarts and window sizes down to 1 by 1. After each
  run, every file was compared with a separate model of consent and closures. Nothing differed, and
  nothing panicked.
- A register that was restored, cut short, swapped while in use or reached through a link. A second
  copy of the program, about 90 kills while writing certificates, and Alice Springs time.
- 10,000 paintings, whose times were within README.md's.

Not tried: the page in a browser or on paper.

### Bugs, worst first

Each starts with Daisy's painting C-1, whose two passages have three yeses each: A, "This is my
father's country.", and B, "The old men sang at the cave."

**1. After a kill and a restore, a hidden certificate with refused words stays in `documents/`.**

- Input: back up `register.json`. Write certificates for Helen Okafor, and kill the program
  (SIGKILL) until that leaves a hidden file in `documents/`, as 9 of 60 kills did while it was
  writing one after another. Restore the backup before starting again. Start, record a no for B on
  the certificate, and end the hold.
- Right answer: nothing that the program wrote in `documents/` has B. README.md says that the folder
  has the documents that are still right, that a hold empties it, and that an unrecorded one is set
  aside, even through kills. It's the folder that's meant to be safe to send.
- What it did: `documents/.0004-certificate.html.7566eb3b85a6075a.saving~`, the whole certificate
  with B and the buyer, stayed through the hold, the no, two restarts and another certificate. No
  screen mentioned it, and it wasn't moved to `unrecorded/` with the other three. A copy of the
  folder would carry it. After a kill with no restore, the next start does clear such a file.

**2. While a backup is being restored, Documents can show no row of its list.**

- Input: write a certificate going to "Post to 4 Gap Road", for Helen Okafor. Back up the register,
  write another certificate, quit and restore the backup. In the hold, record a no for B on the
  certificate, set the title to "Cave" and the year to 1998, and withdraw Daisy's name for
  "Kumanjayi". Press `3`. With the ticket's long buyer, it happens without the year.
- Right answer: at least the selected row, with its state, Urgent. Listing what needs replacing is
  this screen's job, and the ticket's case 3 asks for the list at this size.
- What it did: "To replace: 1" and the columns' headings, and then no row. The word Urgent is
  nowhere. The selected document's details still show, and `t` is still offered for it.

**3. The initial Ŋ is withdrawn as if it were a name.**

- Input: add the passage "My ngurra is there.", give it three yeses and write a certificate. Then
  withdraw "Ŋ. Marika" (`4`, `w`).
- Right answer: "Ŋ. Marika" and "Marika" are watched for, and the certificate stays Current.
  NOTES.md says that each word is withdrawn "apart from initials".
- What it did: "Now watching for: Ŋ. Marika, Ŋ, Marika." The certificate became Urgent, with "It has
  a withdrawn name", because "ngurra" begins with ng. That line can be restored by hand.

### For the owner to decide

Each of these was seen and could hurt somebody. All but the last are in README.md or NOTES.md.

- **Closed words still go out as a title.** With the title "The old men sang at the cave", closing
  B, or even all of Daisy's words, left that title on a new certificate. The closing screen gave no
  warning. Should it?
- **Closing a passage leaves its parts open.** After B was closed, the approved passages "The old
  men sang" and "at the cave." were printed one after the other. The screen warns of words that are
  spread over two passages, but not that a shorter passage is never reached, even by itself.
- **Closing "Yolŋu country." leaves "Yolngu country." open,** though ŋ and ng count as the same in a
  withdrawn name. The screen warns only of "another spelling".
- **With "Mary" withdrawn, "AUNTYMARY" and "auntymary" went out** with no review.
- **Restoring the whole folder undoes a no with no warning.** The certificate with B was back in
  `documents/`. It's the way that most people would restore a backup.
- **A painting that an early version reassigned keeps its yeses.** Daisy's words went out under the
  new artist's name. Anybody who reassigned a painting then should ask again.
- **Many closures are slow.** With 300 for an artist who has 500 of 10,000 paintings, starting took
  12 s and withdrawing a name 11 s.
- **A linked `register.json` stops being linked.** If it leads to a file inside the folder, such as
  `backup/register.json`, the first save replaces the link without a word, and that file falls
  behind. One that leads out of the folder is refused at the start.

## 2027-01-07, at ae89393 (a second look at the same code)

Four more bugs, all in what the screens say or select. None lost a record, or issued a document with
a passage that lacked consent. The three above weren't tried again.

### What was tried

All of it was on the built program, in a terminal of 80 by 24.

- Folders written by four earlier builds (980003e, b95b61d, f0a8d06 and 03d415d). Each opened with
  no hold, and kept the same documents.
- Losing the register or restoring the wrong one, and then putting the right one back.
- The same passage, artist or catalog number twice, and the same words on several paintings. Removing
  a refused passage and reusing it, and changing a buyer after signing its review.
- Paging through 900 words with underlined and wide letters, on the six screens that show a passage
  in full. None was missing.
- Pasted control characters and bad UTF-8, a paste with no form open, the mouse under a dialog, undo
  and yank in the next form, and Ctrl-Z in the middle of typing.
- A save that fails, a document that can't be removed, a linked or oddly named folder, a pipe for
  input, and odd settings of `TZ`, `TERM` and the locale.
- The consent screen and Find with 10,000 paintings, 500 of them one artist's. Neither was slow.

Not tried: the page in a browser or on paper, since no browser was found here.

### Bugs, worst first

Each starts with Daisy's C-1 and its passages A and B, as above.

**1. The consent screen leaves out some of the other paintings that have the same words.**

- Input: give Daisy three more paintings, each with one passage, three yeses and a certificate. C-2
  has B, C-3 has B without its full stop, and C-4 has "We camped. The old men sang at the cave."
  Open B's consent screen on C-1.
- Right answer: it names C-2, C-3 and C-4, as the closing screen does. NOTES.md says that it "names
  the artist's other paintings that have the same words", and for a no or a closure, punctuation
  doesn't make words different. A no stays within its painting, so this is the worker's warning.
- What it did: "Same words in 1 other painting", and it named only C-2. After a no on both C-1 and
  C-2, the certificates for C-3 and C-4 were still in `documents/`, and neither painting had been
  mentioned. If another painting has A with a curly apostrophe, as pasted from a word processor, A's
  screen gives no warning at all.

**2. After the right register is put back, the worker is told to take back good documents.**

- Input: back up `register.json`, write a certificate for Helen Okafor, and quit. Keep a copy of that
  register. Restore the backup by mistake, start, and quit. Put the right register back, start, end
  the hold, and press `3` and `a`.
- Right answer: nothing says that certificate 1 is missing from the register, or should be taken
  back. It's on record and Current. NOTES.md has the warning last until the file is deleted, but
  that's for a file that isn't in the register or differs from it.
- What it did: one screen lists it as Current, and also says "1 document isn't in the register" and
  "These files don't match the register … Don't send them. Take back any that went out", naming
  `0001-certificate.html`. If `register.json` is moved away for one start and then put back, it says
  that of every current document, even after a restart, though each file in `unrecorded/` is the same
  as the one in `documents/`.

**3. Documents gives a wrong reason when a passage is repeated.**

- Input: write a certificate. Add A again at the end, as a refrain, and give it three yeses. Look in
  Documents.
- Right answer: "It lacks 1 passage approved since", as for any other added passage.
- What it did: "Its passages have been rearranged", though none was moved. Its state, Out of date,
  is right.

**4. Backing out of reassigning selects another painting.**

- Input: add C-2. In Paintings, find "C-1" and open it. Press `r`, Esc, Esc and Enter.
- Right answer: C-1 opens again, as it does with `u` in place of `r`, since nothing was changed.
- What it did: the search was gone, and C-2 opened. Without a search, the selection also jumps to the
  newest painting.

### For the owner to decide

Each of these was seen and could hurt somebody. README.md or NOTES.md allows for the first six.

- **A restore can erase every trace of an Urgent document.** A certificate was written after the
  backup, and a no for B then removed its file. After restoring, entering the no again and ending the
  hold, Documents said "All issued: 0", and nothing was in `unrecorded/`. The buyer still has B. The
  steps for restoring don't say to keep the newer register, or to note what needs replacing first.
- **A no is easy to undo without knowing it.** After a no for B, a new passage "We camped. The old
  men sang at the cave." is asked about with no mention of that no. And removing B removes its no:
  reusing another painting's story with the same answers then put B on a certificate, with no
  warning, and the register had no record that it was ever refused.
- **A no from an early version still leaves its words in a longer passage.** In folders from the
  three oldest builds above, B was refused and still went out on a new certificate, inside "We
  camped. …". Recording those noes again would reach it.
- **An earlier version's backup, copied into a folder that's never been opened, isn't held.** The
  certificate with the refused words was written straight away.
- **A copy in `documents/` outlasts a no.** `0001-certificate copy.html` stayed there with B, and no
  screen mentioned it.
- **An artist who is entered twice is only half closed.** Adding a second Daisy gives no warning, and
  the two rows look the same. Closing all of one's words left the other's certificate current.
- **Some withdrawn names are missed,** though README.md says that case and accents don't hide one.
  "Yılmaz" doesn't hold "YILMAZ", "Søren" doesn't hold "Soren", and "Łucja" doesn't hold "Lucja". Do
  those count as other spellings? Nor does "李明" hold "我和李明去", which has no spaces.
- **Only a passage is checked for control characters.** A buyer that was pasted with a vertical tab,
  which is some word processors' line break, showed as two lines in the form, and the character went
  into the page as it was. So did NUL and Esc. A title takes a vertical tab too.
- **Two catalog numbers can look the same.** "Uluṟu-1" was accepted twice, with ṟ as one character
  and as r with an underline. So was "C-1" with an invisible space after it.
