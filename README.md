# Artwork story consent form

An art center's intake form for the terminal. A worker sits with an artist, enters a painting and
its story, and records for each passage whether it may appear on a buyer's certificate, a wall label
or a public listing. The form previews and writes each document. When a permission or a name
changes, it lists the issued documents that need replacing.

## Running it

    stet build
    tmp/main ~/art-center

The folder is created if it's missing, and each change is saved as it's made. Use it from one
computer at a time, and quit before you restore or replace anything in it.

- `register.json` has everything, **including words that have no consent**. Back it up, and don't
  share it.
- `last-saved.txt` says which register was last saved here. Don't restore it or delete it.
- `documents/` has the issued documents that are still right, as web pages to print or send. One
  that becomes wrong is removed from there, and so is any that a crash left unfinished. Your own
  files there are left alone.
- `unrecorded/` appears if a document's file doesn't match the register, as after restoring a
  backup. Documents names those files. Take back any that went out, and then delete them. One that
  matches the register again, as after putting the right one back, stays there and isn't named.
  Don't send anything from that folder.

If the program says that it can't read the register, send nothing until it opens again. It leaves
the finished documents in `documents/`, but can't tell whether they're still right.

## Restoring a backup

A backup brings back any consent, closed words or name that was withdrawn after it was made. So if
the register is missing at startup, or isn't the one last saved in that folder, every document is
held. That includes one that's copied alone into a new folder. **Restoring the whole folder can't be
noticed,** and nor can putting an earlier version's register in a folder that has never been opened.
To restore safely:

1. If the program still opens, note what Documents lists as needing replacing, and where each one
   went. The backup may not know of them.
2. Quit, and keep a copy of the newer `register.json` outside the folder, even if it's damaged. It
   may be the only record of what was done after the backup.
3. If the folder itself was lost, start the program on a new one, and quit again.
4. Copy in the backup's `register.json`, and nothing else.
5. Start the program. Every screen says "On hold", and `documents/` offers no document.
6. Enter again every change that was made after the backup.
7. Press `c`, and give your name. The documents that are still right come back.

If the whole folder has been restored already, don't send anything from it. Follow these steps with
a new folder, and its `register.json`.

## Using it

The bottom line shows the keys that work. `1` to `4` choose a list, Esc goes back and `q` quits.

| To | Press |
|-|-|
| Catalog a painting | `n`, choose the artist (or `n` to add one), Enter |
| Take down its story | `a` for each passage |
| Reuse the story of another of the artist's paintings | `u`, choose it, Enter, then `y` to give the same answers or `n` not to |
| Record or change consent | Enter on a passage, say who is deciding, then `y` or `n` for each document |
| Read the rest of a long passage there | Page Down |
| Preview and write | `p`, Left or Right for the kind of document, `w` |
| Make a certificate out to its buyer | In that form, fill in "Buyer", which is printed. "Going to" never is |
| Give a painting to another artist, who has to be asked again | `r`, choose the artist, Enter, `y` |
| Read an artist's words, on all of their paintings | `2`, `s`, Enter on an entry |
| Close words on all of those paintings | There, `x` for an entry or `a` for all, `1` to `3` for the kinds, Enter |
| Read or reopen a closure | There, `l`, Enter, and `r` to reopen |
| Correct an artist's name | `2`, `e` |
| Withdraw an artist's name, and give the one to use | `2`, `w` |
| Withdraw a nickname or somebody else's name | `4`, `w`. There, `r` restores one |
| Let a held document go out as it is | `r` in its preview. If it's out already, open that from `3`, so that it has its buyer |
| Write for a buyer who has a withdrawn name | Save the form, and then have "Reviewed by" filled in |
| Replace a document | `3`, Enter to preview and write the new one, then `t` once the old one is taken back |

A replacement's form starts with the old document's "Going to" and any "Buyer". Either can be
changed.

A no stays within its painting, which keeps it even if its passage is removed or reworded. The same
answers skip a yes for those words, and the consent screen says who refused them and when. That
screen also names the artist's other paintings that have the words, which need their own no.

A closure covers every painting of that artist, even later ones, and changes no answer. Both a no
and a closure reach any passage that has the words together, whatever its case, punctuation or
accents. **Neither reaches words that are spread over two passages, or another spelling,** even ng
for ŋ. The letters ø, ł and ı count as other spellings of o, l and i, and not as accented ones. Look
through the artist's words for those, and refuse or close them too.

## What's proved

These rules are proved of the register, and of the lists that are worked out from it. Two things
that they rely on are only tested:

- **Finding words.** Where a rule says "found", the proof starts from what the search found: the
  passages that a no or a closure reaches, or a withdrawn name or a control character in a text.
- **The keys, the screen, the printed page and the disk.** That includes the form putting each field
  in its own place, the register reading back as it was saved, and noticing a restored backup.

The rules:

- **Consent.** A document's story is exactly the passages that have consent and aren't closed, each
  one whole and in order. A passage has consent if its latest answer for that kind of document is a
  yes, given since the painting last changed artist. Only recording a yes gives consent, and only to
  that passage and that kind. Consent and closing apply to the story alone, so **a title is printed
  even if it has refused or closed words.**
- **A no** takes that kind's consent from the passage, from its exact copies in the story, and from
  any other passage there that it's found to reach. A later yes gives it back to the one passage
  that was asked about. No answer touches another painting.
- **The other paintings** that are listed for some words are exactly that artist's others with a
  passage that a no for those words is found to reach.
- **Keeping a no.** Removing or rewording a passage keeps each no that stood on it with its
  painting, with the words, the kind, the name and the date. Nothing else adds a kept no, and
  nothing removes one. A no stands if it's the passage's last answer for its kind, even after
  reassigning.
- **Closing.** While a closure stands, the passages that it's found to reach are left out of its
  kinds of document, on every painting that's now that artist's. Each such document that's already
  out with one is Urgent. A closure always reaches its exact words, or every passage if all were
  closed. A yes for a closed passage is refused, but a no is recorded. Closing and reopening need a
  person's name, and change no answer. Only reopening ends a closure, and it ends no other.
- **Reusing** a story adds just the passages that this one lacked, word for word, in order and with
  no answers.
- **Giving the same answers** needs a person's name, puts it on each new answer, and keeps every
  earlier answer. An added passage gets consent only if its words have consent on the other
  painting, and no closure, nor any no on this painting, standing or kept, is found to reach it. No
  other passage gets any. That the rest of the yeses, and the noes, really are given is only tested.
- **Reassigning** to another artist leaves no passage with consent, and keeps every passage and
  every recorded answer. Choosing the same artist changes nothing. A painting that an early version
  of this program reassigned still has its old yeses, so ask for those again.
- **Editing.** A passage that's new or reworded has no answers. Adding, rewording, moving or
  removing one leaves the rest of the story as it was. The only other things that change a story are
  reusing, answering and reassigning.
- **Buyers.** A certificate is recorded with exactly the buyer that it's issued for. Having a
  different buyer never makes it need replacing, unless a withdrawn name is found in that buyer.
- **"Going to"** makes no difference to a document's page.
- **Control characters.** No change puts one that's found into an artist's name or community, a
  painting's details or a buyer. One that an earlier version recorded stays.
- **Issuing** a document is refused in just three cases: the register is on hold, a control
  character is found in the buyer, or a withdrawn name is found in the document that no review has
  passed. Every withdrawn name is looked for at every word of the artist's name and community, the
  painting's details, the buyer and the story.
- **Withdrawing a name** holds every document that it's found in, whatever was reviewed before.
  While a document reads the same, only a review or restoring the name frees it. Restoring lifts
  just that withdrawal, not a namesake's.
- **A review** is for one painting's document of one kind, exactly as it reads. It also covers that
  certificate for another buyer, unless the name is found in that buyer.
- **The hold.** While the register is on hold, no document's file is written. Only a confirmation
  ends the hold, and its name and date are kept.
- **Replacing.** The list to replace has exactly the documents that haven't been taken back and that
  would now, for the same buyer, read differently or be held for a withdrawn name. The others that
  are still out are Current. Each of those has the artist's preferred name, and only passages that
  have consent today. A file is written only for a Current document. Taking one document back takes
  back no other.
- **The record** of an issued document is never removed from the register or changed, except to add,
  once, who took it back. A change is acted on only after saving it has succeeded.

## What's checked as it runs

- Before each save, that the record of every issued document is still there. If not, nothing is
  saved. This can't see records that were lost by restoring a backup.
- Before each save, and before documents are written, that `register.json` is what the program last
  read or saved. If not, it's refused. A file that arrives in the instant between that check and the
  save would still be lost.
- As the register is read, that it's well formed, and that each artist, painting and withdrawal that
  it refers to is there. A damaged one is refused and left alone.

## What's only tested

- Matching withdrawn names, and splitting one into words that are withdrawn too. Case, accents,
  underlined letters, punctuation, endings, splitting it up and ŋ for ng don't hide one, with the
  exceptions in NOTES.md. **A different spelling or a nickname does,** until it's withdrawn too. The
  letters ø, ł and ı count as other spellings of o, l and i, so "Søren" doesn't hold "Soren". The
  preview's highlighting of names is only tested too.
- Which passages a no or a closure reaches, that the consent screen gives their numbers, and that a
  no wins over a yes for a copy in a register from an earlier version.
- That the consent screen says who refused a passage's words before, and when, and that it and the
  offer of the same answers show the list of other paintings.
- The list of an artist's words, the paintings and the number of documents that are given before
  closing or reopening, and the number of yeses that were skipped.
- That the same answers, a closure and a reopening are each saved whole or not at all.
- That a no still shows as a no after reassigning, and a yes as "not asked".
- That a restored, missing or copied register starts a hold, which empties `documents/` and lasts
  through restarts, and that no kill, power cut or failed save starts or ends one.
- That the preview and the web page carry the words exactly. The page's style is held to a list of
  properties that can't cut off or hide text, but nobody has yet looked at its layout in a browser
  or on paper.
- That a buyer is on the page whole, even in a file that's written again, that only a replacement's
  form starts filled in, and that a folder from before there were buyers opens as it was.
- That a passage refuses control characters, that a form names the field which has one, and that a
  buyer with nothing visible is blank.
- That each key records what it says, against the passage, painting, document or name on the screen,
  and that the selected question or document doesn't change by itself.
- That the documents which show something withdrawn are listed first.
- Saving, removing wrong or unfinished documents from the folder and setting aside unrecorded ones,
  through kills, power cuts and disk faults, and that a second copy on the same computer is kept
  out.
- That a file in `unrecorded/` is warned of just while it doesn't match the register.
- Speed. With 10,000 paintings and 20,000 documents, starting took up to 1.4 s, a change up to 0.5 s
  and withdrawing a name up to 1.3 s. Writing all of `documents/` again, as after losing it or when
  a hold ends, took up to 40 s. For an artist with 500 of those paintings, closing or reopening took
  0.6 s, and a key in their words under 0.01 s. Opening their consent screen took 0.02 s, and moving
  in it under 0.01 s. With 20,000 files in `unrecorded/`, a change took 0.4 s. Standing closures
  slow starting, closing, reopening and withdrawing a name: with 450 of them, 52 for that artist,
  closing took 3.3 s.
