# Artwork story consent form

An art center's intake form for the terminal. A worker sits with an artist, enters a painting and
its story, and records for each passage whether it may appear on a buyer's certificate, a wall label
or a public listing. The form previews and writes each document. When a permission or a name
changes, it lists the issued documents that need replacing.

## Running it

    stet build
    tmp/main ~/art-center

The folder is created if it's missing, and each change is saved as it's made.

- `register.json` has everything, **including words that have no consent**. Back it up, and don't
  share it.
- `documents/` has the issued documents that are still right, as web pages to print or send. One
  that becomes wrong is removed from there.
- `unrecorded/` appears if a document's file doesn't match the register, as after restoring a
  backup. Take back any of those that went out, and then delete them. **A backup also brings back
  any consent or name that was withdrawn after it was made,** so enter those changes again before
  you send anything.

## Using it

The bottom line shows the keys that work. `1` to `4` choose a list, Esc goes back and `q` quits.

| To | Press |
|-|-|
| Catalog a painting | `n`, choose the artist (or `n` to add one), Enter |
| Take down its story | `a` for each passage |
| Record or change consent | Enter on a passage, say who is deciding, then `y` or `n` for each document |
| Preview and write | `p`, Left or Right for the kind of document, `w` |
| Correct an artist's name | `2`, `e` |
| Withdraw an artist's name, and give the one to use | `2`, `w` |
| Withdraw a nickname or somebody else's name | `4`, `w`. There, `r` restores one |
| Let a held document go out as it is | `r` in its preview |
| Replace a document | `3`, Enter to preview and write the new one, then `t` once the old one is taken back |

## What's proved

- A document's story is exactly the passages whose latest answer for that kind of document is yes:
  each one whole, and in order. An answer affects only its own kind, and rewording a passage clears
  its consent.
- Issuing a document is refused if, and only if, a withdrawn name was found in its details or story
  and nobody has reviewed that very wording for that name. Finding the names is only tested.
- An issued document is on the list to replace if, and only if, it hasn't been taken back and it
  would now read differently or be refused. Any other that's still out has the artist's preferred
  name, and only passages that have consent today. No file is written for any but those.
- None of the register's operations removes or changes the record of an issued document, except to
  add, once, who took it back.

## What's only tested

- Finding withdrawn names. Case, accents, underlined letters, punctuation and endings don't hide
  one. **A different spelling or a nickname does,** until it's withdrawn too.
- That the preview and the web page carry the words exactly. The page has no height limit, but
  nobody has yet looked at its layout in a browser or on paper.
- That each key records what it says, against the passage, painting or name on the screen.
- Saving, and removing wrong documents from the folder, through kills, power cuts and disk faults,
  and that a second copy of the program is kept out. The register is checked as it's read, and a
  damaged one is refused and left alone.
- Speed. With 10,000 paintings and 20,000 documents, a change took about 0.4 s and withdrawing a
  name 1.3 s. Writing all of `documents/` again, as after losing it, took up to 40 s at startup.
