# Notes

## Rules that must always hold

1. A number that a researcher has cited always leads to the same folder in the same box, whatever
   is later added, moved or deleted in the series.
2. A folder that's added to a published box gets a suffixed number, strictly between its neighbours'.
3. Along a series' shelf the folder numbers only go up, and none is repeated.
4. Numbers run on from box to box. They skip only a box's spare numbers, and otherwise skip or take
   a suffix only where a published number forces it.
5. Nobody can take a box that I've claimed, not even by sending it back to someone else.
6. Only I and the archivist can change the folders of a box that I've claimed, and only the
   archivist those of any other box.
7. Only people whom the archivist invited get in, and only my own mailbox can reset my password.
8. No two boxes share an id, and nor do two folders, so a new one never overwrites an old one.
9. A box is published with exactly the folders, numbers and descriptions that were listed under the
   version that I sent, even if a change, to a count or anything else, arrives at the same moment.
10. There's always an archivist who isn't disabled, even if two disable each other at the same moment.
11. Only an archivist can promote, disable or enable anyone.
12. If no unpublished box is moved or ever outgrows its count, I can fill and publish boxes in any
    order, and only folders added after publication get suffixes.
13. No unpublished folder has a suffix while a box in its stretch has a spare number. A stretch is a
    run of unpublished boxes between published ones, or the series' ends.
14. Setting aside never changes a published number.
15. Only an archivist can send a box back, and it goes to nobody but the person in `handed_in_by`.
16. Sending back changes no folder, number, count or version, in that box or any other.
17. A build that doesn't know about counts, or about who handed a box in, can't start on a database
    that this build has opened.
18. A box is never added with the same label as another in its series, by README.md's rule, even if
    both arrive at the same moment.
19. Whatever an earlier build stored can still be read, changed, published and downloaded, even
    labels that now count as the same, and labels and titles that now count as blank.

## Other rules

- A box may be published while an earlier one is unfinished. The earlier box then has to fit below
  the frozen numbers. If it shrinks it leaves a gap, and if it grows its extra folders take
  suffixes, even 0a and 0b when folder 1 is already published. There's no undo.
- Publishing gets 409 `earlier_unfinished` if an earlier box in the same stretch is unprocessed or
  claimed and has no spare number, even if it has just filled its count. The message has the first
  such box's label just as the box shows it, with no quotes or escapes, and the server's log doesn't.
  That check comes last, and it's the only one that `anyway` skips.
- A box's count starts at 0. It stays through claiming, releasing, handing in, sending back and
  moving, and goes when the box is published or deleted. The unpublished boxes after it then close up.
- A stretch's folders have first call on its whole numbers. What's left goes to its boxes as spare
  numbers, in shelf order. A box that's left short keeps its count, and gets them when there's room.
- Raising a count, or adding a box with one above 0, gets 409 `no_room` if any box in that stretch
  would then be short, even one that already was. Nothing else is refused for leaving a box short.
- Setting aside gets 404 for an unknown box, then 403 for a volunteer, then 400 for a bad count, and
  then 409 for a published box, even with the count 0.
- Spare numbers count toward no limit, and have no rows in the spreadsheet.
- A suffix may have a hyphen, which sorts before `a`: 47, 47-a, 47a, 47aa, 47b.
- A published folder is never deleted or moved. The archivist can correct its description, or
  retitle it "Number not used".
- A folder that's added at the front of a published box takes its suffix from just below that box's
  first number: 47a in front of 48, even if the box before ends at 40.
- After 47z come 47za, 47zb and so on.
- An unpublished folder's number can change whenever its series does. Its id never changes.
- A series that was numbered by hand is renumbered without warning, the next time that a folder is
  added, moved or deleted, a box is moved or given another count, one is added with a count, or one
  with spare numbers is deleted. Publishing one with spare numbers renumbers the boxes after it.
  Published boxes keep their numbers.
- A box's next page goes on from the folders already shown, even if they've been renumbered. If the
  box no longer begins with just those, in that order, it gets 409 `list_changed`: start again.
- A box's version changes when one of its folders is added, removed, reordered, renumbered, or given
  another title, dates or notes, and at no other time, so not with its own count. Undoing the change
  may bring the old one back.
- Apart from `earlier_unfinished`, the archivist may publish any box that has a folder, whether or
  not it was handed in, by sending its current version. Any other text gets 409 `box_changed`, even
  for an empty box, and changes nothing. A volunteer gets 403, whatever they send.
- A box's `handed_in_by` starts as null, even if it was handed in before that was recorded. Handing
  in a claimed box sets it to the claimant, whoever asks. Nothing else changes it.
- Sending back gets 404 for an unknown box, then 403 for a volunteer, and then 409: `published`,
  `not_handed_in` if `handed_in_by` is null, `not_active` if that person is disabled, even if they
  already have the box, and last `not_available` if someone else has claimed it. Otherwise, sending
  back a box that they already have succeeds and changes nothing. No mail is sent.
- The archivist may delete an empty box even if it's claimed, which ends that claim.
- A volunteer may hold several boxes, and a claim doesn't expire. A disabled volunteer's boxes stay
  claimed until the archivist releases them.
- Claiming one's own box again succeeds and changes nothing. So does publishing a published one,
  with any text as its version, though with none it gets 400.
- A box's label is the archivist's to choose, and doesn't follow its place on the shelf. It's stored
  without the white space at its ends, and otherwise as it was sent. A title is stored just as sent.
- In a label, an accent is any combining mark, and several on one letter may come in any order that
  Unicode takes as the same. Its other equivalents stay different, such as K and the Kelvin sign,
  or a Korean syllable and its parts.
- Correcting a folder whose stored title looks blank takes a title that doesn't.
- Researchers don't sign in. They cite from the printed finding aid, and nothing can be read here
  without signing in.
- An archivist may disable or enable anyone else, but gets 403 for themselves. Disabling ends that
  person's sessions and mailed codes, and they can't sign in or get a new code, even if their address
  is in the settings at a restart. Once enabled, they have the role that they had.
- Disabling an archivist doesn't undo their invitations or promotions.
- A promoted volunteer keeps their password and their claims. Promoting someone who's disabled, or
  hasn't set a password, gets 409. Otherwise, promoting an archivist succeeds and changes nothing.
  There's no demotion.
- Only the archivist can find out whether an address has been invited.
- Setting a password with a code ends all of that person's sessions. Nobody is mailed a new reset
  code within ten minutes of an unused one.
- Asking for a reset code for someone who's only been invited mails them a new invitation, which
  replaces the old one and lasts a week. Once it has run out, only the archivist can send another.
- The spreadsheet is CSV. It has every folder, and its last column says whether the number is
  `published` or `provisional`.
- The spreadsheet puts a `'` in front of text that a spreadsheet would run or take for a number,
  such as the title `=1+1` or the lone date `1914-08`. It never does so to a folder number, or to a
  date in words, such as `March 1914`. The `'` can also go inside a cell: a note's second line
  `- two` comes out as `'- two`.
- A series holds up to 1,000 boxes and 10,000 folders. A series' title has up to 500 characters and
  a box's label 40. A folder's title has up to 1,000 bytes and its notes 4,000.
