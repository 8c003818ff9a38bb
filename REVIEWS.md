# Reviews

The owner has settled all the choices below. The second review's first and third were fixed, and the
rest stay as built. README.md and NOTES.md say what holds today.

## 2027-01-07, a second review, where the first didn't look

**No bug was found.**

### What was tried

All of it was on the built server, with Postgres. The mail relay was a stand-in that spoke SMTP.

- Two copies on one database, started together on an empty one. Six callers then made 18,000 random
  tries at a change, retrying under an `Idempotency-Key`, while a copy was killed 36 times and
  connections to the database were cut 2,257 times. No folder was lost or doubled, the numbers stayed
  in order, and each of 33 published boxes kept the list that was reviewed.
- Mail over STARTTLS with a login, from both copies, to a relay that refused, deferred, stalled or hung
  up, and with the server killed during a mail. Ten requests at once for a reset code sent one mail.
- Upgrading the databases of two earlier builds, a dump and restore, and missing or wrong settings.
- Backward and odd dates, malformed bodies, disabling oneself by another spelling of one's id, 1,100
  people, 250 series, and suffixes with hyphens in the spreadsheet.
- A series of 9,900 folders typed in through the routes. Renumbering it took 1.4 s, or 3.2 s with the
  database 20 ms away. One like it took 1.6 s among 300,000 other folders. Six 80 MB spreadsheets at
  once took 2.7 s and 380 MB. A change that waited 30 s for its turn got 503 and changed nothing.

### For the owner to decide

Each of these was seen. The first review's nine, below, are still open.

1. **An older build still runs on an upgraded database, and breaks the newer rules.** README.md says
   that copies may share a database, and doesn't say that they have to be the same build. Ann handed
   in a box, it was released, and Bob claimed it and handed it in through the previous build. Sending
   it back then gave it to Ann. A build from before counts ignored a count of 10, and turned the next
   box's folder 11 into 2. Stop every old copy when upgrading, or should one refuse to start?
2. **The archivist isn't told when an invitation can't be mailed.** The relay refused one address as
   unknown, and couldn't take `zoë@example.org`. Both got 201, and `GET /people` shows them like
   anyone else who's invited. Only the server's log says that a mail was given up.
3. **Labels that look the same can be in one series.** `1` was accepted again with a zero-width space
   after it, and so were both Unicode spellings of `é`. A published box's label can't be corrected.
   A folder's title can also be just a zero-width space, which looks blank.
4. **A series that's loaded by SQL can be slow at first.** With 9,900 folders put into a nearly empty
   database, the first renumbering got 503 after 30 s, the second took 16 s and the third 1.4 s. Run
   `analyze` after such a load. It didn't happen when the folders were typed in.
5. **A busy series holds up the others.** While 20 changes each renumbered 9,900 folders, adding a
   folder to another series took 10 s, and signing in took 6 s. Three of the 20 got 503.

## 2027-01-07, after "Send a box back"

**No bug was found.**

### What was tried

All of it was on the running server, with Postgres.

- 10,800 random changes by an archivist and three volunteers, 4,800 of them eight at a time. After
  each one, or each eight, the numbers, spare numbers and spreadsheet were checked against the rules.
  For the single ones, so were versions, `handed_in_by`, sending back, and that a refusal changes nothing.
- Odd titles, notes, labels, dates, addresses, ids and cursors, and misspelt fields.
- An `Idempotency-Key` sent ten times at once, for another box, by another person, and after a restart.
- A stranger, and sessions and codes from before a disabling. Two archivists disabling each other.
- Stopping during a long change, restarting with a volunteer's address as the archivist's, and an
  invitation made while the mail relay was down, which was mailed after a restart.
- 999 boxes with 9,900 folders. A renumbering took 1.6 s, and the last of eight at once took 14 s.
  A 75 MB spreadsheet took 0.9 s. 600 late folders, each in front of the last, were all accepted.

### For the owner to decide

Each of these was seen, and follows from README.md or NOTES.md. Those that can't be undone are first.

1. **A box that's in review has no room kept for it.** Ann hands in box 1 with folders 1 and 2, and
   box 2 is published as 3, with no warning. Box 1 is sent back, and the folder that she had missed
   becomes 2a. If one is deleted instead, there's a gap. Sending back makes this likelier. Should
   `earlier_unfinished` cover a box in review too?
2. **Moving a box gives no warning.** Box 1 is published as folder 1, and box 2 is moved in front of
   it. Its folders become 0a and 0b, and it can be published like that. A move can also take spare
   numbers: a box with a count of 5, moved in front of one with 10, left that one 5. Raising a count
   would have got `no_room`.
3. **A folder that's put in a published box by mistake is there for good.** Adding or moving it needs
   no version or confirmation, and deleting it then gets 409 `published`.
4. **A series that was numbered by hand is renumbered without warning.** Unpublished folders 10, 20
   and 30 became 1, 2 and 3 when a fourth was added at the end.
5. **A description has no history, even once it's published.** The archivist can give a cited number
   a quite different title. A `PUT` with only a title also erases the dates and notes.
6. **Sending back has a refusal that the ticket doesn't list.** If someone else has claimed the box,
   even the archivist who's asking, it gets 409 `not_available`. This is NOTES.md's open question.
7. **The spreadsheet's `'` also goes inside a cell,** which NOTES.md doesn't say. A note with the
   lines `one`, `- two` and `- three` comes out as `one`, `'- two` and `'- three`. With the `'` in
   front of `1914-18` and `1914-08-04`, that has to be tidied before the finding aid is printed.
8. **Anyone who knows an invited address can renew the invitation.** With one backdated by six days,
   `POST /forgot-password` mailed a new code, and the first stopped working. So an invitation that
   went to the wrong address can be kept alive. Disabling that person ends it.
9. **Disabling doesn't undo what's under way.** A disabled archivist's invitation still let its
   holder in. A box that's sent back as its volunteer is disabled stays claimed by them.
