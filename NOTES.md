# Notes

## Open questions

- **May a box be published while an earlier one is unfinished?** Here it may, since the spec
  expects changes "elsewhere in its series". The earlier box then has to fit below the frozen
  numbers. If it shrinks it leaves a gap, and if it grows its extra folders take suffixes, even
  0a and 0b when folder 1 is already published. Publishing in shelf order avoids both.
- **What goes between 47 and 47a?** No run of letters sorts there, so a suffix may also have a
  hyphen, which sorts before `a`: 47, 47-a, 47a, 47aa, 47b.
- **May a published folder be deleted or moved?** Here it may not, since its number may have been
  cited. The archivist can correct its description, or retitle it "Number not used".

## Rules that must always hold

1. A number that a researcher has cited always leads to the same folder in the same box, whatever
   is later added, moved or deleted in the series.
2. A folder that's added to a published box gets a suffixed number, strictly between its neighbours'.
3. Along a series' shelf the folder numbers only go up, and none is repeated.
4. Numbers run on from box to box, and skip or take a suffix only where a published number forces it.
5. Nobody can take a box that I've claimed.
6. Only I and the archivist can change the folders of a box that I've claimed, and only the
   archivist those of any other box.
7. Only people whom the archivist invited get in, and only my own mailbox can reset my password.
