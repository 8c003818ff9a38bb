# Volunteer box processing log

This is an HTTP service for a history society that catalogues donated papers. The papers are kept
in folders, the folders in boxes, and a run of boxes on the shelf is a *series*. Volunteers claim
boxes and type in their folder lists, and the folders' numbers run on from one box to the next.

The archivist reviews each box and publishes it. That freezes its numbers so that researchers can
cite them, and a folder that's added to it later gets a number with a suffix, such as 47a. The
archivist then downloads the series as a spreadsheet for the printed finding aid. There can be
several archivists, and "the archivist" means any of them.

## Cataloguing your first box

From the project's folder, build the server and start it on a new, empty development database. It
sends no mail here, and writes each one to server.log instead.

    stet build
    export ARCHIVIST_EMAIL=archivist@example.org ARCHIVIST_PASSWORD='choose a long one'
    export SMTP=log MAIL_FROM=log@example.org
    DATA=$(mktemp -d) kit/bin/with-database tmp/main > server.log 2>&1

Run the rest in a second shell, in the same folder. It begins by waiting for the server.

    until curl -s 127.0.0.1:8080/healthz; do sleep 1; done
    api() { curl -s -w '\n' -H "Authorization: Bearer $1" "127.0.0.1:8080$2" "${@:3}"; }
    field() { sed "s/.*\"$1\":\"\([^\"]*\)\".*/\1/"; }
    log_in() {
      curl -s 127.0.0.1:8080/login --json "{\"email\": \"$1\", \"password\": \"$2\"}" | field token
    }

The archivist adds a series with one box, and invites Ann.

    archivist=$(log_in archivist@example.org 'choose a long one')
    api "$archivist" /series --json '{"title": "Mill papers"}'
    api "$archivist" /series/1/boxes --json '{"label": "1"}'
    api "$archivist" /people --json '{"email": "ann@example.org"}'

Ann accepts by choosing a password, with the code from her mail.

    until grep -q 'Code: ' server.log; do sleep 1; done
    code=$(sed -n 's/.*Code: \([A-Za-z0-9._-]*\).*/\1/p' server.log)
    curl -s 127.0.0.1:8080/password --json "{\"code\": \"$code\", \"password\": \"a long one for Ann\"}"
    ann=$(log_in ann@example.org 'a long one for Ann')

She claims the box, lists its folders and hands it in.

    api "$ann" /boxes/1/claim -X POST
    api "$ann" /boxes/1/folders --json '{"title": "Deeds", "dates": {"from": "1880", "to": "1891"}}'
    api "$ann" /boxes/1/folders --json '{"title": "Wills", "notes": "Water damage"}'
    api "$ann" /boxes/1/submit -X POST

The archivist reads her list, which comes with a *version* that stands for all that's in it. Sending
that version back publishes just what was read. One more folder then turns up, and goes in front of
the one whose id is 2.

    version=$(api "$archivist" /boxes/1/folders | field version)
    api "$archivist" /boxes/1/publish --json "{\"reviewed\": \"$version\"}"
    api "$archivist" /boxes/1/folders --json '{"title": "Leases", "before": 2}'
    api "$archivist" /series/1/folders.csv

The last command prints the spreadsheet. The last column would say `provisional` for a box that
isn't published yet.

```csv
Box,Folder,Title,Dates,Notes,Numbering
1,1,Deeds,1880 to 1891,,published
1,1a,Leases,undated,,published
1,2,Wills,undated,Water damage,published
```

## Reviewing a box

A box's `status` goes from `unprocessed` to `claimed`, then to `in_review` when it's handed in, and
last to `published`. Its *editors* are the archivist and its claimant, who is the one person that has
claimed it. Handing it in ends the claim.

To publish a box, read its folders and send their `version` as `reviewed`. If the box has changed
since, the reply is 409 `box_changed` and nothing happens. A version stands for the whole box, so if
two of its pages have different ones, read it again from the start. Publishing can't be undone.

When a claimed box is handed in, by either editor, its claimant's id is kept as `handed_in_by`. That
is null until then, and nothing else changes it. If you find a mistake in the box, send it back, even
if you've already released it. That person then has an ordinary claim on it, and gets no mail. The
reply is 409 `not_handed_in` if `handed_in_by` is null, `not_active` if that person is disabled, and
`not_available` if someone else has claimed the box since, in which case release it first.

## Working out of order

Publishing a box leaves the boxes in front of it only the numbers below its own. So first set aside
as many numbers as each of those might need in all. That's the box's *count*, which starts at 0. The
numbers that it hasn't used yet are *spare*, and the next box runs on after them. This goes on from
the example above:

    api "$archivist" /series --json '{"title": "Farm papers"}'
    api "$archivist" /series/2/boxes --json '{"label": "1", "set_aside": 50}'  # its id is 2
    api "$archivist" /series/2/boxes --json '{"label": "2"}'                   # its id is 3
    api "$archivist" /boxes/2/set-aside --json '{"count": 60}'                 # replaces the 50
    api "$archivist" /boxes/3/folders --json '{"title": "Maps"}'               # becomes 61
    version=$(api "$archivist" /boxes/3/folders | field version)
    api "$archivist" /boxes/3/publish --json "{\"reviewed\": \"$version\"}"
    api "$archivist" /boxes/2/folders --json '{"title": "Rent books"}'         # becomes 1
    api "$archivist" /boxes/2                                                  # has "spare":59

Publishing or deleting a box gives up its count and its spare numbers, and the unpublished boxes
after it close up. So publishing in shelf order leaves no gaps, and a generous guess costs only a gap
in front of a box that was published early.

A box may outgrow its count. A run of unpublished boxes, between published ones or the series' ends,
is a *stretch*, and its boxes share the numbers there. Folders come first, and then spare numbers in
shelf order, so the last boxes are left *short* first. A short box keeps its count, and gets its
spare numbers when there's room. Only when no spare number is left does a folder take a suffix.

- **409 `no_room`** means that raising that count, or adding a box with one above 0, would leave a
  box in the stretch short, even if it already was. Ask for less, or lower another count first.
- **409 `earlier_unfinished`** is a warning when you publish. It gives the label of the first earlier
  box in the stretch that's unprocessed or claimed and has no spare number, even if it has just
  filled its count. Set some aside for it and read your box again, hand it in if it's finished, or
  send `"anyway": true` beside `reviewed`, which skips this check and no other.

## Routes

Bodies are JSON, and `?` marks a field that may be left out. `before` is the id of the box or folder
to go in front of, and without it the place is the end. `dates` is `{from, to}`, and each end is like
`"1914"`, `"1914-08"` or `"1914-08-04"`. A write to a series that's sent again within a day, with the
same `Idempotency-Key` header, is done only once. NOTES.md has the finer rules.

| Route | Who | What it does |
|-|-|-|
| `GET /healthz` | Anyone | Answers 200 and `ok` while the server is up |
| `POST /login` `{email, password}` | Anyone | Returns a bearer `token` |
| `POST /forgot-password` `{email}` | Anyone | Mails a code that lasts an hour |
| `POST /password` `{code, password}` | Anyone | Sets a password with a mailed code |
| `POST /logout` | Signed in | Ends the session |
| `GET /people`, `POST /people` `{email}` | Archivist | Lists people, or mails an invitation that lasts a week |
| `POST /people/:id/disable`, `…/enable` | Archivist | Shuts a volunteer or another archivist out, or lets them back in |
| `POST /people/:id/promote` | Archivist | Makes a volunteer an archivist, from their next request. They needn't sign in again |
| `GET /series` | Signed in | Lists series, 100 at a time. Pass a reply's `next` as `?after=` |
| `POST /series` `{title}` | Archivist | Adds a series |
| `GET /series/:id/folders.csv` | Archivist | Returns every folder of the series as a spreadsheet |
| `GET /series/:id/boxes`, `GET /boxes/:id` | Signed in | Shows a series' boxes, or one box |
| `POST /series/:id/boxes` `{label, before?, set_aside?}` | Archivist | Adds a box, with `set_aside` as its count |
| `POST /boxes/:id/set-aside` `{count}` | Archivist | Sets an unpublished box's count |
| `POST /boxes/:id/move` `{before?}` | Archivist | Moves an unpublished box, along with its count |
| `DELETE /boxes/:id` | Archivist | Deletes an empty box |
| `POST /boxes/:id/claim` | Signed in | Claims an unprocessed box |
| `POST /boxes/:id/release` | Editor | Makes an unpublished box unprocessed again, and keeps its folders |
| `POST /boxes/:id/submit` | Editor | Hands an unpublished box in for review |
| `POST /boxes/:id/send-back` | Archivist | Gives an unpublished box back to the person in `handed_in_by` |
| `POST /boxes/:id/publish` `{reviewed, anyway?}` | Archivist | Freezes its numbers for good, sets its count to 0, and ends any claim |
| `GET /boxes/:id/folders` | Signed in | Lists folders in shelf order, 500 at a time, with the box's `version`. Pass a reply's `next` as `?after=` |
| `POST /boxes/:id/folders` `{title, dates?, notes?, before?}` | Editor | Adds a folder |
| `PUT /folders/:id` `{title, dates?, notes?}` | Editor | Replaces its *description*, which is those three fields |
| `POST /folders/:id/move` `{box_id, before?}` | Editor of both | Moves a folder from an unpublished box, within its series |
| `DELETE /folders/:id` | Editor | Deletes a folder from an unpublished box |

Every reply that shows a box has its `status`, `claimant`, `handed_in_by`, `set_aside`, `spare` and
`folder_count`. Its `first_number` and `last_number` are text, or null if it's empty.

A 201 for an invitation doesn't mean that its mail was delivered. The mail is sent afterward, and if
the relay refuses it, only the server's log says so. Only the archivist can find out whether an
address has been invited.

To hand over as archivist, promote your successor, who then disables you. If two archivists disable
each other at once, one of them gets 401, and both replies can take a second.

## Limits

| What | At most | Past that |
|-|-|-|
| A series | 1,000 boxes and 10,000 folders, however many spare numbers it has | 409 `series_full` |
| A series' title | 500 characters | 400 |
| A box's label | 40 characters | 400 |
| A box's count | 1,000 | 400 |
| A folder's title | 1,000 bytes of UTF-8, in which `é` takes two | 400 |
| A folder's notes | 4,000 bytes of UTF-8 | 400 |
| A request's body | 64 KiB | 413 |

A label that's the same as another in its series gets 409 `label_taken`. Two labels are the same if
they match once invisible characters (Unicode's *default ignorable* ones) are left out, white space
is dropped at the ends and counted as one space elsewhere, and the two spellings of an accented
letter are taken as one. Nothing else makes them the same. Case and accents count, and so do
look-alike letters from different alphabets, so a series can have both a Latin and a Cyrillic `A 1`.
A label or a title with nothing but white space and invisible characters gets 400.

## Running it for real

Build it with `stet release`, which writes the program to out/. It needs Postgres 14 or later, and
makes its own tables. Several copies of one build may share a database. Point a monitor at `/healthz`.

| Setting | Meaning |
|-|-|
| `DATABASE_URL` | The database |
| `ARCHIVIST_EMAIL`, `ARCHIVIST_PASSWORD` | Adds an archivist. Each address is added once, so starting with a new one adds another. A volunteer's address can't be used, and a disabled archivist stays disabled |
| `SMTP` | The mail relay's `host:port`, which has to offer TLS. `log` prints each mail instead |
| `SMTP_LOGIN` | `user:password@host`, if the relay needs it |
| `MAIL_FROM` | The sender's address |
| `HOST`, `PORT`, `HOSTS` | Where it listens (127.0.0.1:8080), and the host names that it answers to |

**Stop every old copy before you upgrade.** One that's already running carries on, and breaks the
rules that it doesn't know. The new build upgrades any older database as it starts. From then on, a
build from before counts, or before `handed_in_by`, exits with an error and leaves the data alone.
The last build from before the rule for look-alike labels can still start. Going back to it lets
such labels in, and titles that look blank too.

Changes to a series take turns. One that renumbers 10,000 folders takes about two seconds, and one
that has waited 30 seconds for its turn gets a 503 and changes nothing. Each page of a box's folders
hashes the whole box, which adds about 0.1 s for the largest. If you load a large series by SQL, run
`analyze` afterward, or its first changes can be slow.

## What's proved, and what's only tested

### The spec's promises

These are proved of every change to a series, as it's worked out in memory (src/shelf.stet).

- **A published number never changes.** The box stays published under its label, and each folder
  stays in it with the same number. Descriptions aren't frozen.
- **A folder that's added or moved to a published box gets a suffixed number.**
- **Numbers strictly increase along the shelf,** so none is repeated.
- **Numbers run on from box to box.** An unpublished folder has the next whole number after the
  folder or spare number before it, and takes a suffix only if a published number leaves no room.
- **A box has one claimant at most.** Apart from sending back, only an unprocessed box is claimed,
  and only for the person who asks. A claim ends only when its claimant or the archivist releases,
  hands in, publishes or deletes the box, and never passes straight to another person.
- **Only a box's editors** add, delete or reorder its folders, or get permission to describe them.

### Also proved

The first four of these are also about the change in memory.

- **Changes.** One is accepted whenever this page and NOTES.md allow it and any new id is unused, and
  one that's refused changes nothing. A box or a folder goes just where it was sent, and the others
  keep their order. Within a series no two boxes share an id, and nor do two folders. No label
  changes, and none is added that's the same as another.
- **Counts.** Only the archivist changes one, by setting it or by publishing or deleting its box.
  Raising it, or adding a box with one, leaves no box in the stretch short. Spare numbers are shared
  out as described above. No unpublished folder has a suffix if its stretch has a spare number, or
  has room for all its counts and folders. Nor does one ever get a suffix in a series that began
  empty, if no box is moved and no unpublished one outgrows its count.
- **Publishing.** Only the archivist publishes. That changes nothing unless `reviewed` matches the
  version that's read for that box after the call that locks its series (src/shelving.stet). Without
  `anyway`, it's refused if an earlier box in the stretch is unprocessed or claimed and has no spare
  number. It renumbers only later boxes, and only if this one had spare numbers.
- **Sending back.** Only handing in a claimed box sets `handed_in_by`, and sets it to the claimant.
  Only the archivist sends a box back, only to that person, and only if nobody else has claimed it
  and they weren't found to be disabled. Nothing else changes.
- **Rows** (src/shelf_rows.stet). Turning boxes into rows and back loses and invents nothing, in
  whatever order the rows load. The promises about published folders, about who gets or loses a
  claim, and about whose boxes gain or lose a folder are proved again of the rows.
- **Routes** (src/main.stet). A series is changed only as the caller whom `accounts.user_of` names in
  that transaction. A description is saved only after the same transaction has added that folder or
  got permission for it. Nothing else writes boxes, folders or descriptions, as long as
  src/access.stet gives out no other way. Only an archivist disables an account, and never their own.

### Where the proofs stop

They're about calls that return, so they don't rule out a panic, which fails that request and rolls
it back. They don't see what a SQL statement does, and they take the libraries on trust. Numbers that
were typed into the tables by hand needn't follow the rules for running on, suffixes and spare
numbers. If a published box was left empty by hand, it isn't proved that a count which fits is accepted.

So these are only tested:

- **Requests and replies.** A route makes just the change that it's named for, in the right series,
  with just what it was sent. Lists and the spreadsheet show what's stored. Generated requests are
  compared with a plain model of the spec for both. Paging, a box's `folder_count` and first and last
  numbers, and each refusal's code are tested too. So are which box the warning names, and that it
  gives the label exactly and keeps it out of the log.
- **Text and numbers.** The tests cover which labels are the same, which labels and titles are blank,
  the limits on their size, dates, and which of the suffixes that fit a place is chosen.
- **Versions.** A version changes just when its box's list does, and a page has the version of its own
  folders. A change that arrives as a box is published, even to a count, isn't frozen with it.
- **Saving.** A series' rows are loaded, just what the change left is saved, and the lock makes
  changes take turns. Each race is tried in about 200 orders. A retried request is done once, which
  is tried with about half of the possible faults.
- **People.** The tests cover who the caller is, their role and which routes they may call, as well as
  sign-in, invitations, recovery, promoting, enabling and shutting out. They also cover finding who's
  disabled when a box is sent back, and that sending back changes no version and sends no mail. Only
  the archivist can tell whether an address was invited, though reply times aren't compared. That an
  archivist remains when two disable each other rests on the library, and is run on two real servers.
- **Upgrades.** An older database is upgraded, and a build that lacks a migration then can't start on
  it. The tests run that build's migrations, and not its program.

### Checked at run time

When a series is loaded for a change, its numbers have to be in order, its ids distinct and each
folder in one of its boxes. A new id has to be unused in that series. Otherwise the request gets a
500. The database also refuses an id that another series has, a repeated number, any change to a
published folder's number or box, more spare numbers than a box's count, and a count on a published box.
