# Notes

README.md explains the words that are used here, such as count, spare, stretch and version.

## Rules that must always hold

1. A number that a researcher has cited always leads to the same folder in the same box, whatever
   is later added, moved, deleted or set aside in the series.
2. Along a series' shelf the folder numbers only go up, and none is repeated. A folder that's added
   to a published box gets a suffixed number, strictly between its neighbours'.
3. Numbers run on from box to box. They skip only a box's spare numbers, and otherwise skip or take
   a suffix only where a published number forces it.
4. No unpublished folder has a suffix while a box in its stretch has a spare number. If no
   unpublished box is moved or ever outgrows its count, I can fill and publish boxes in any order,
   and only folders added after publication get suffixes.
5. Nobody can take a box that I've claimed, and only I and the archivist can change its folders. Only
   the archivist can change those of a box that isn't claimed.
6. Only an archivist can send a box back. It goes to nobody but the person in `handed_in_by`, and no
   folder, number, count or version changes.
7. A box is published with exactly the folders, numbers and descriptions that were listed under the
   version that I sent, even if a change, to a count or anything else, arrives at the same moment.
8. No two boxes share an id, and nor do two folders, so a new one never overwrites an old one.
9. A box is never added with the same label as another in its series, by README.md's rule, even if
   both arrive at the same moment.
10. Only people whom the archivist invited get in, and only my own mailbox can reset my password.
11. Only an archivist can promote, disable or enable anyone, and there's always one who isn't
    disabled, even if two disable each other at the same moment.
12. Whatever an earlier build stored can still be read, changed, published and downloaded, even
    labels that now count as the same, and labels and titles that now count as blank.
13. A build that doesn't know about counts, or about who handed a box in, can't start on a database
    that this build has opened.

## Other rules

### Numbers

- An unpublished folder's number can change whenever its series does. Its id never changes.
- A box in front of a published one has to fit below the frozen numbers. If it shrinks it leaves a
  gap, and its extra folders take suffixes, even 0a and 0b when folder 1 is already published.
- A suffix may have a hyphen, which sorts before `a`: 47, 47-a, 47a, 47aa, 47b. After 47z come 47za,
  47zb and so on.
- A folder that's added at the front of a published box takes its suffix from just below that box's
  first number: 47a in front of 48, even if the box before ends at 40.
- Nothing is refused for leaving a box short, apart from README.md's two cases of `no_room`.
- A series that was numbered by hand is renumbered without warning, the next time that a folder is
  added, moved or deleted, a box is moved or given another count, one is added with a count, or one
  with spare numbers is deleted. Publishing one with spare numbers renumbers the boxes after it.

### Boxes and folders

- A volunteer may hold several boxes, and a claim doesn't expire. A disabled volunteer's boxes stay
  claimed until the archivist releases them. Deleting an empty box ends any claim on it.
- The archivist may publish any box that has a folder, whether or not it was handed in.
- Claiming one's own box again succeeds and changes nothing. So does sending a box back to someone
  who already has it, and publishing a published one with any text as its version.
- A box's `handed_in_by` is null if it was handed in before that was recorded.
- A box's version changes when one of its folders is added, removed, reordered, renumbered or given
  another description, and at no other time. Undoing the change may bring the old one back.
- A box's next page goes on from the folders already shown, even if they've been renumbered. If the
  box no longer begins with just those, in that order, it gets 409 `list_changed`: start again.
- A published folder can't be deleted, but the archivist can retitle it "Number not used".

### The order of refusals

Each of these gets 404 for an unknown box, and then 403 for a volunteer, whatever they send.

- Setting aside then gets 400 for a bad count, and then 409 `published`, even with the count 0.
- Publishing then gets 400 with no version, even for a published box. Next come 409 `box_changed`,
  even for an empty box, then `empty`, and last `earlier_unfinished`.
- Sending back then gets 409 `published`, then `not_handed_in`, then `not_active`, even if the
  disabled person already has the box, and last `not_available`.

### Labels and titles

- A box's label is the archivist's to choose, and doesn't follow its place on the shelf. It's stored
  without the white space at its ends, and otherwise as it was sent. A title is stored just as sent.
- In a label, an accent is any combining mark, and several on one letter may come in any order that
  Unicode takes as the same. Its other equivalents stay different, such as K and the Kelvin sign,
  or a Korean syllable and its parts.
- Correcting a folder whose stored title looks blank takes a title that doesn't.
- The spreadsheet puts a `'` in front of text that a spreadsheet would run or take for a number,
  such as the title `=1+1` or the lone date `1914-08`. It never does so to a folder number, or to a
  date in words, such as `March 1914`. The `'` can also go inside a cell: a note's second line
  `- two` comes out as `'- two`.

### People

- Researchers don't sign in, and can read nothing here. They cite from the printed finding aid.
- An archivist gets 403 for disabling or enabling themselves. Disabling ends a person's sessions and
  mailed codes, and they can't sign in or get a new code. It doesn't undo their invitations or
  promotions. Once enabled, they have the role that they had.
- A promoted volunteer keeps their password and their claims. Promoting someone who's disabled, or
  hasn't set a password, gets 409. Otherwise, promoting an archivist succeeds and changes nothing.
  There's no demotion.
- Setting a password with a code ends all of that person's sessions. Nobody is mailed a new reset
  code within ten minutes of an unused one.
- Asking for a reset code for someone who's only been invited mails them a new invitation, which
  replaces the old one and lasts a week. Once it has run out, only the archivist can send another.
