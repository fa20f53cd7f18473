# Artwork story consent form

This is a terminal program for an art center. A worker sits with an artist, enters a painting and
its story, and records for each passage whether it may appear on a buyer's certificate, a wall label
or a public listing. The program builds each document from those answers. When a permission or a
name changes later, it lists the issued documents that need replacing.

## Running it

Build the program, and give it a folder to keep the records in:

    stet build
    tmp/main ~/art-center

The folder is created if it's missing, and each change is saved as it's made. Use it from one
computer at a time, and quit before you restore or replace anything in it.

- `register.json` has everything, **including words that have no consent**. Back it up, and don't
  share it.
- `last-saved.txt` says which register was last saved here. Don't restore it or delete it.
- `documents/` has the issued documents that are still right, as web pages to print or send. One
  that becomes wrong is removed from there, and so is any that a crash left unfinished. Your own
  files there are left alone.
- `unrecorded/` appears if a document's file doesn't match the register, as after restoring a
  backup. Documents names those files. Take back any that went out, and then delete them. One that
  matches the register again, as after putting the right one back, stays there and isn't named.
  Don't send anything from that folder.

If the program says that it can't read the register, send nothing until it opens again. It leaves
the finished documents in `documents/`, but can't tell whether they're still right.

## An example

This goes from an empty folder to a certificate, and then to its replacement. Start the program with
`tmp/main tmp/demo`, and press the keys in order. Type what's in quotes, without the quotes.

1. **Add the artist.** Press `n` and `n` again, type "Daisy", and press Enter twice.
2. **Catalog her painting.** Press Enter, type "C-1", and press Enter five times, which leaves the
   other details blank.
3. **Take down its story.** Press `a`, type "This is my father's country." and press Enter. Do the
   same for "The old men sang at the cave." and for "Then the rain came."
4. **Ask about the third passage,** which is selected. Press Enter, type "Daisy" as who is deciding,
   and press Enter. Press `y` three times, once for each kind of document.
5. **Ask about the others.** She refuses the second, so press Up, Enter and `n` three times. She
   allows the first, so press Up, Enter and `y` three times.
6. **Write a certificate.** Press `p` to preview it, and then `w`. Type "4 Gap Road" for where it's
   going, and press Enter. Type "Helen Okafor" for its buyer, and press Enter.

The certificate is `tmp/demo/documents/0001-certificate.html`. It has the first and third passages,
and no sign of the cave. Later, Daisy decides that the rain shouldn't be on a certificate either.

7. **Record her no.** Press Esc, Down twice, Enter and `n`. The screen says "1 issued document needs
   replacing", and the certificate's file is removed.
8. **Find what to replace.** Press Esc twice, and then `3`. Certificate 1 is Urgent, and went to 4
   Gap Road.
9. **Write the replacement.** Press Enter and `w`. The form has the same address and buyer, so press
   Enter twice. `tmp/demo/documents/0002-certificate.html` has only the first passage.
10. **Record that the old one has come back.** Press Esc and `t`, type "June" as who confirms it,
    and press Enter. The list says "To replace: 0". Press `q` to quit.

## The other jobs

The bottom line shows the keys that work. `1` to `4` choose a list, Esc goes back and `q` quits.

| To | Press |
|-|-|
| Catalog a painting | `n`, choose the artist (or `n` to add one), Enter |
| Take down its story | `a` for each passage |
| Reuse the story of another of the artist's paintings | `u`, choose it, Enter, then `y` to give the same answers or `n` not to |
| Record or change consent | Enter on a passage, say who is deciding, then `y` or `n` for each document |
| Read the rest of a long passage there | Page Down |
| Preview and write | `p`, Left or Right for the kind of document, `w` |
| Make a certificate out to its buyer | In that form, fill in "Buyer", which is printed. "Going to" never is |
| Give a painting to another artist, who has to be asked again | `r`, choose the artist, Enter, `y` |
| Read an artist's words, on all of their paintings | `2`, `s`, Enter on an entry |
| Close words on all of those paintings | There, `x` for an entry or `a` for all, `1` to `3` for the kinds, Enter |
| Read or reopen a closure | There, `l`, Enter, and `r` to reopen |
| Correct an artist's name | `2`, `e` |
| Withdraw an artist's name, and give the one to use | `2`, `w` |
| Withdraw a nickname or somebody else's name | `4`, `w`. There, `r` restores one |
| Let a held document go out as it is | `r` in its preview. If it's out already, open that from `3`, so that it has its buyer |
| Write for a buyer who has a withdrawn name | Save the form, and then have "Reviewed by" filled in |
| Replace a document | `3`, Enter to preview and write the new one, then `t` once the old one is taken back |

A replacement's form starts with the old document's "Going to" and any "Buyer". Either can be
changed.

A no stays within its painting, which keeps it even if its passage is removed or reworded. The same
answers skip a yes for those words, and the consent screen says who refused them and when. That
screen also names the artist's other paintings that have the words, which need their own no.

A closure covers every painting of that artist, even later ones, and changes no answer. Both a no
and a closure reach any passage that has the words together, whatever its case, punctuation or
accents.

## Restoring a backup

A backup brings back any consent, closed words or name that was withdrawn after it was made. So if
the register is missing at startup, or isn't the one last saved in that folder, every document is
held. That includes one that's copied alone into a new folder. **Restoring the whole folder can't be
noticed,** so follow these steps:

1. If the program still opens, note what Documents lists as needing replacing, and where each one
   went. The backup may not know of them.
2. Quit, and keep a copy of the newer `register.json` outside the folder, even if it's damaged. It
   may be the only record of what was done after the backup.
3. If the folder itself was lost, start the program on a new one, and quit again.
4. Copy in the backup's `register.json`, and nothing else.
5. Start the program. Every screen says "On hold", and `documents/` offers no document.
6. Enter again every change that was made after the backup.
7. Press `c`, and give your name. The documents that are still right come back.

If the whole folder has been restored already, don't send anything from it. Follow these steps with
a new folder, and its `register.json`.

## Known limits

Words that can still go out:

- **A title is printed even if it has refused or closed words.** Consent and closing apply only to
  the story.
- **Neither a no nor a closure reaches another spelling,** even ng for ŋ, or words that are spread
  over two passages, or a passage that has only some of them. Look through the artist's words for
  those, and refuse or close them too.
- **A nickname or another spelling of a withdrawn name isn't found** until it's withdrawn too. Nor
  is a name in the middle of a word, or inside text that has no spaces, such as Chinese.
- The letters ø, ł and ı count as other spellings of o, l and i, both in names and in passages. So
  "Søren" doesn't hold "Soren".
- An artist who's entered twice has to be closed twice.
- A copy that's made by hand in `documents/` outlasts a no.

The folder, and earlier versions of the program:

- No hold starts if the whole folder is restored, or if an earlier version's register is put in a
  folder that has never been opened.
- The lock may not keep out another computer on a shared drive.
- A `register.json` that's a link stops being linked when it's saved.
- **Don't go back to an earlier version.** It would refuse the register, or drop the kept noes.
- A no whose passage was removed before noes were kept is gone.
- An early version's no didn't reach a longer passage or other punctuation, and a painting that an
  early version reassigned still has its old yeses. Ask for those answers again.

The screens and pages:

- At 80 by 24, during a restore, Documents may have no room for its list.
- The initial Ŋ is withdrawn as if it were a name, though other initials aren't.
- Documents explains a repeated passage as "rearranged".
- Backing out of reassigning loses the search.
- Two catalog numbers can look the same, as when one has an invisible character.
- Nobody has yet looked at a document's layout in a browser or on paper.
- Many standing closures slow starting, closing, reopening and withdrawing a name. With 450 of them
  and 10,000 paintings, closing took 3.3 s.

## What's proved

`stet prove` proves these rules of the register, and of the lists that are worked out from it. Where
a rule says "found", the proof starts from what a search found, and the search is only tested.
`stet prove --list-claims` gives every claim in full.

- **Consent.** A document's story is exactly the passages that have consent and aren't closed, each
  one whole and in order. Consent is a latest answer of yes, for that passage and that kind of
  document, since the painting last changed artist. New, reworded and reused passages have none.
- **A no** takes consent from every passage of that story that it's found to reach, and one that
  stands is kept if its passage is removed or reworded. The other paintings that are listed for it
  are exactly the artist's others that it's found to reach.
- **The same answers** give consent only to an added passage that has it on the other painting, and
  that no closure, nor any no on this painting, is found to reach.
- **A closure** refuses a yes for the passages that it's found to reach, keeps them out of its kinds
  of document, and makes Urgent each such document that's out with one. Only a named person's
  reopening ends it.
- **Issuing** is refused in just three cases: the register is on hold, a control character is found
  in the buyer, or a withdrawn name is found that no review has passed. A review counts only for
  that document exactly as it read, or with another buyer in whom the name isn't found.
- **The list to replace** has exactly the documents that are still out and would now, for the same
  buyer, read differently or be held for a name. A file is written only for a Current document, and
  never during a hold, which only a named person's confirmation ends.
- **The record** of an issued document has exactly its buyer, and is never removed or changed,
  except to add who took it back. "Going to" makes no difference to its page.

Three more things are checked each time that the program reads or saves. It refuses a damaged
register, a change that would lose a document's record, and a save over a `register.json` that
something else has changed, unless that happens in the instant between the check and the save.

## What's only tested

`stet test --scripts` runs the tests. These things have tests, but no proof:

- **Finding words:** which passages a no or a closure reaches, and finding a withdrawn name or a
  control character in a text.
- **The keys and the screens:** that each key records what it says, that each warning and count is
  right, and that the same answers really give the noes and the rest of the yeses.
- **The page:** that it and the preview carry the words exactly, with no style that could hide them.
- **The disk:** saving and reading back, opening earlier folders, noticing a restored backup, and
  keeping `documents/` and `unrecorded/` right through kills, power cuts and disk faults.
- **Speed.** With 10,000 paintings and 20,000 documents, starting took up to 1.4 s, a change up to
  0.6 s and withdrawing a name up to 1.3 s. Writing all of `documents/` again, as when a hold ends,
  took up to 40 s.
