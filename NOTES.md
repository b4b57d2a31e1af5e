# Notes

## Rules that must always hold
1. Every part of a piece that I chose, its inside too, is on a sheet that I'm given or have printed.
2. A plan has every piece that I asked for, each whole on one taping map, or it's refused.
3. No sheet is listed twice, and I'm never told to print one that my pieces don't touch, or that I
   already have.
4. A sheet that the designer has replaced or removed since I printed it never counts as printed.
5. A printout is recorded only at its sheet's current revision, and never from an entry whose url
   names a different sheet.
6. Only its designer can change a pattern, and nobody else can learn anything of its draft, or of
   the pattern while it's unpublished. Only I can see or change what I've printed.
7. Every outline and sheet lies on the grid of a pattern that exists.
8. After a successful upload, its url serves the file that I sent. Two different files are never
   downloaded under one name.
9. Nothing is left half done. A refused request changes no pattern, no draft and no record of
   printing. Even in a crash, a pattern is deleted whole or not at all, and a draft is published
   whole or not at all, so every plan comes wholly from before that or wholly from after.
10. Staging changes no plan, and nothing that counts as printed.
11. Just after publishing, every piece in every size has all of its sheets.
12. Publishing never replaces or removes a sheet or a piece that's newer than my last staging of it.
    What an older release staged, with no record of what it would replace, is never overtaken.
13. Removing a sheet changes no other sheet, no piece, nothing that's staged, and no plan that
    doesn't need it.
14. A write never goes ahead while ignoring a query, a condition or a wrong password.
15. No change edits more than 5,000 rows, since everyone else's writes wait for it. That counts our
    own tables, and not the store's bookkeeping for files.

## Other rules

### Plans and printouts
- A piece needs a sheet even if it only touches the very edge, or only reaches an overlap margin
  that a neighbor shows too. So a cutting line is never lost between two sheets.
- An outline may cross itself. Whatever it winds around, once or more, is inside the piece.
- Pieces share a map only if they share a sheet, directly or through other chosen pieces.
- Sheets come map by map, in reading order. Maps are in the order of their first sheets.
- Names of pieces and sizes are matched exactly. The first unknown choice is the error's `field`,
  and its message begins with that.
- A plan's query with any name but `piece`, even an empty one, gets its 400 whatever else is wrong
  with it. The first such name is given in the same way. A stray `&` is harmless.
- A plan that needs a removed sheet is refused even for a sewer who has printed it.
- A sheet may be recorded with no `url`, or a null one. If it has one, that must be exactly what a
  plan gives for this pattern and the entry's row, column and revision, or the whole list gets 400
  `wrong_url`. That comes after an unknown pattern's 404, and before any sheet's `not_current`.
  A `url` that isn't a string is a malformed body, which gets a plain 400.
- A sewer's printouts of a deleted pattern stay in the store until they next record any, or leave.

### Sheets and pieces
- Going back to an earlier file is a replacement, and so is sending a removed sheet's very same file
  again. A removed sheet's links get 404 until its position has a file, and 410 afterward.
- Sending a sheet's current file again gives its link a new `ETag`. A download that's under way
  finishes, one that's resumed with the old tag as `If-Range` gets the whole file, and one with the
  old tag as `If-Match` gets 412.
- An upload that repeats an `Idempotency-Key` gets the first reply and stores nothing, so mending a
  sheet takes a new key.
- Only a file's first bytes are checked, so a damaged PDF replaces a good one, which isn't kept.
- An outline that leaves the grid is refused, with the first such size as the error's `field`.
- Sending a piece again replaces all of its sizes, and doesn't change which sheets count as printed.

### Drafts
- A staged file that's the very same as the current one stays staged. So publishing puts it back if
  the sheet has been removed meanwhile, and it's overtaken if the sheet has been replaced.
- A sheet that's replaced and then put back overtakes a staged file, since it has a new revision. A
  piece that's changed or deleted and then put back doesn't. Nor does the order of its sizes count.
- Publishing a sheet's own file keeps whichever copy was sent last, so it never undoes a mend. It
  doesn't check that copy, so a staged one that has been damaged has to be sent again like any
  other.
- A staged removal stays, and counts toward the draft's limit, even if the piece is then deleted
  outside the draft. Staging it again gets 404 until there's a piece of that name.
- A staged piece is listed in `pieces` even if it's the same as the current one.
- A staged file is downloaded under a name with its pattern, its position and its SHA-256.
- A pattern with no pieces may be published.
- What's changed while a pattern is being published is either checked and published with it, or
  comes after it.
- Checking or publishing mustn't hold up another member's request by more than a second. It may take
  its designer up to five minutes, and is then given up with nothing changed.

### Accounts, and every write
- Sign-up is open and there are no prices, so any member may use any published pattern, or add one.
- For `DELETE /me`, a null `password` is none, and so is a misspelled field such as `Password`. Any
  other `password` that isn't a string gets 403 `bad_password`.
- A designer's patterns are deleted with their account, one after another, each with its draft.
- A write's 400 for a query, a condition or a stray body is for the first of those, in that order.
  It comes after a stranger's 401, and before any other refusal of its route. An empty name or
  header counts. Spaces in an empty body or `{}` are harmless.

### Limits
- A title has up to 200 characters, a size's name 20, and a piece's name 60.
- A piece's name has no colon or ASCII control character. It may have `/`, `\` and `;`, each of
  which divides it into parts, but no whole part may be `.` or `..`.
- A grid has at most 100 rows, 100 columns and 1,000 sheets, each up to 2 m a side and 20 MiB.
- A piece has 1 to 40 sizes, and an outline 3 to 2,000 corners, in at most 4 MiB of JSON (413). The
  largest piece fits in that if it isn't indented.
- A pattern has at most 1,000 pieces, and a draft changes at most 1,000, removals included. One more
  gets 409. At either limit, a piece that already counts can still be sent again or removed, and
  deleting one of a pattern's makes room.
- A plan takes up to 200 choices, in a request whose address and headers fit in 32 KB.
- A member may have 1,000 patterns, 50,000 outlines with 5 million corners in all, and printed
  sheets of 2,000 patterns (409 past those), and 20,000 files (507) that total 1 GiB (403). The
  last two refusals give their limits.
- Whatever is staged counts toward those quotas, on top of what it would replace. That includes a
  file that's the very same as the current one.
- Total storage has no cap. If the memory or the disk fills, writes that add data get 507 for
  everyone.
