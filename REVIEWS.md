# Reviews

## 2027-01-07, at 8cac62c (after buyers were added)

Three small bugs. None lost a record, or issued a document with a passage that lacked consent.

### What was tried

All of it was on the built program, in a terminal of 80 by 24 unless it says otherwise.

- Buyers: long, pasted over several lines, with odd characters, with a withdrawn name, and on
  replacements. A folder with a review and a certificate, written by the build before buyers.
- Passages with tabs, line breaks, invisible characters and HTML, and one of 20,000 words.
- About 96,000 random keys and pastes, with restarts and window sizes down to 1 by 1. After each
  run, every file was compared with a separate model of consent and closures. Nothing differed, and
  nothing panicked.
- A register that was restored, cut short, swapped while in use or reached through a link. A second
  copy of the program, about 90 kills while writing certificates, and Alice Springs time.
- 10,000 paintings, whose times were within README.md's.

Not tried: the page in a browser or on paper.

### Bugs, worst first

Each starts with Daisy's painting C-1, whose two passages have three yeses each: A, "This is my
father's country.", and B, "The old men sang at the cave."

**1. After a kill and a restore, a hidden certificate with refused words stays in `documents/`.**

- Input: back up `register.json`. Write certificates for Helen Okafor, and kill the program
  (SIGKILL) until that leaves a hidden file in `documents/`, as 9 of 60 kills did while it was
  writing one after another. Restore the backup before starting again. Start, record a no for B on
  the certificate, and end the hold.
- Right answer: nothing that the program wrote in `documents/` has B. README.md says that the folder
  has the documents that are still right, that a hold empties it, and that an unrecorded one is set
  aside, even through kills. It's the folder that's meant to be safe to send.
- What it did: `documents/.0004-certificate.html.7566eb3b85a6075a.saving~`, the whole certificate
  with B and the buyer, stayed through the hold, the no, two restarts and another certificate. No
  screen mentioned it, and it wasn't moved to `unrecorded/` with the other three. A copy of the
  folder would carry it. After a kill with no restore, the next start does clear such a file.

**2. While a backup is being restored, Documents can show no row of its list.**

- Input: write a certificate going to "Post to 4 Gap Road", for Helen Okafor. Back up the register,
  write another certificate, quit and restore the backup. In the hold, record a no for B on the
  certificate, set the title to "Cave" and the year to 1998, and withdraw Daisy's name for
  "Kumanjayi". Press `3`. With the ticket's long buyer, it happens without the year.
- Right answer: at least the selected row, with its state, Urgent. Listing what needs replacing is
  this screen's job, and the ticket's case 3 asks for the list at this size.
- What it did: "To replace: 1" and the columns' headings, and then no row. The word Urgent is
  nowhere. The selected document's details still show, and `t` is still offered for it.

**3. The initial Ŋ is withdrawn as if it were a name.**

- Input: add the passage "My ngurra is there.", give it three yeses and write a certificate. Then
  withdraw "Ŋ. Marika" (`4`, `w`).
- Right answer: "Ŋ. Marika" and "Marika" are watched for, and the certificate stays Current.
  NOTES.md says that each word is withdrawn "apart from initials".
- What it did: "Now watching for: Ŋ. Marika, Ŋ, Marika." The certificate became Urgent, with "It has
  a withdrawn name", because "ngurra" begins with ng. That line can be restored by hand.

### For the owner to decide

Each of these was seen and could hurt somebody. All but the last are in README.md or NOTES.md.

- **Closed words still go out as a title.** With the title "The old men sang at the cave", closing
  B, or even all of Daisy's words, left that title on a new certificate. The closing screen gave no
  warning. Should it?
- **Closing a passage leaves its parts open.** After B was closed, the approved passages "The old
  men sang" and "at the cave." were printed one after the other. The screen warns of words that are
  spread over two passages, but not that a shorter passage is never reached, even by itself.
- **Closing "Yolŋu country." leaves "Yolngu country." open,** though ŋ and ng count as the same in a
  withdrawn name. The screen warns only of "another spelling".
- **With "Mary" withdrawn, "AUNTYMARY" and "auntymary" went out** with no review.
- **Restoring the whole folder undoes a no with no warning.** The certificate with B was back in
  `documents/`. It's the way that most people would restore a backup.
- **A painting that an early version reassigned keeps its yeses.** Daisy's words went out under the
  new artist's name. Anybody who reassigned a painting then should ask again.
- **Many closures are slow.** With 300 for an artist who has 500 of 10,000 paintings, starting took
  12 s and withdrawing a name 11 s.
- **A linked `register.json` stops being linked.** If it leads to a file inside the folder, such as
  `backup/register.json`, the first save replaces the link without a word, and that file falls
  behind. One that leads out of the folder is refused at the start.
