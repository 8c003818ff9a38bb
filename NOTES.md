# Notes

## Open questions

- **May a box be published while an earlier one is unfinished?** Here it may, since the spec
  expects changes "elsewhere in its series". The earlier box then has to fit below the frozen
  numbers. If it shrinks it leaves a gap, and if it grows its extra folders take suffixes, even
  0a and 0b when folder 1 is already published. The 60th of those is 0zzh, and there's no warning
  or undo. Publishing in shelf order avoids both, and the service could insist on that.
- **Should publishing be refused if the box has changed since the archivist read it?** Here it
  isn't. It freezes the box as it stands, with any folder that its claimant has just added, and any
  new numbers from a change to an earlier box. The request could instead say what was reviewed.
- **How is an archivist who leaves shut out?** Here they can't be, since one archivist can't disable
  another, and they can still recover their password by mail. Nor can a volunteer be made an
  archivist under the same address. Either would need a new setting or route.
- **What goes between 47 and 47a?** No run of letters sorts there, so a suffix may also have a
  hyphen, which sorts before `a`: 47, 47-a, 47a, 47aa, 47b.
- **May a published folder be deleted or moved?** Here it may not, since its number may have been
  cited. The archivist can correct its description, or retitle it "Number not used".
- **Should the spreadsheet have unpublished boxes?** Here it has every folder, and its last column
  says whether the number is `published` or `provisional`. Filter on that before printing.
- **Is CSV good enough to print from?** Excel shows the `'` that guards a cell, as in the date
  `'1914-08`, or a note's line that begins with a dash. A title such as `March 1914` gets none, so a
  spreadsheet may take it for a date. An Excel workbook would have neither trouble.
- **Do researchers use this service?** Here they don't. They cite from the printed finding aid, and
  nothing can be read without signing in.

## Rules that must always hold

1. A number that a researcher has cited always leads to the same folder in the same box, whatever
   is later added, moved or deleted in the series.
2. A folder that's added to a published box gets a suffixed number, strictly between its neighbours'.
3. Along a series' shelf the folder numbers only go up, and none is repeated.
4. Numbers run on from box to box, and skip or take a suffix only where a published number forces it.
5. Nobody can take a box that I've claimed.
6. Only I and the archivist can change the folders of a box that I've claimed, and only the
   archivist those of any other box.
7. Only people whom the archivist invited get in, and only my own mailbox can reset my password.
8. No two boxes share an id, and nor do two folders, so a new one never overwrites an old one.

## Other rules

- A folder that's added at the front of a published box takes its suffix from just below that box's
  first number: 47a in front of 48, even if the box before ends at 40.
- After 47z come 47za, 47zb and so on.
- An unpublished folder's number can change whenever its series does. Its id never changes.
- A box's next page goes on from the folders already shown, even if they've been renumbered. If the
  box no longer begins with just those, in that order, it gets 409 `list_changed`: start again.
- The archivist may publish any box that has a folder, whether or not it was handed in.
- To send a box back from review, the archivist releases it, and a volunteer claims it again.
- The archivist may delete an empty box even if it's claimed, which ends that claim.
- A volunteer may hold several boxes, and a claim doesn't expire. A disabled volunteer's boxes stay
  claimed until the archivist releases them.
- Claiming one's own box again, or publishing a published one, succeeds and changes nothing.
- A box's label is the archivist's to choose, is unique in its series, and doesn't follow its place
  on the shelf.
- Only the archivist can find out whether an address has been invited.
- Setting a password with a code ends all of that person's sessions. Nobody is mailed a new reset
  code within ten minutes of an unused one.
- Asking for a reset code for someone who's only been invited mails them a new invitation, which
  replaces the old one and lasts a week. Once it has run out, only the archivist can send another.
- The spreadsheet puts a `'` in front of text that a spreadsheet would run or take for a number,
  such as the title `=1+1` or the lone date `1914-08`. It never does so to a folder number.
- A series holds up to 1,000 boxes and 10,000 folders. A series' title has up to 500 characters and
  a box's label 40. A folder's title has up to 1,000 bytes and its notes 4,000.
