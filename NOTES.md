# Notes

## Open questions
- Sending a sheet's file again always stores the new copy, since the file library gives us no way
  to tell whether the old one is healthy. The link then has a new `ETag`. A download that's under way
  finishes, and one that's resumed with `If-Range` gets the whole file, but one that sends the old
  tag as `If-Match` gets 412 and has to start over. Is that acceptable?

## Rules that must always hold
1. Every part of a piece that I chose, its inside too, is on a sheet that I'm given or have printed.
2. No sheet is listed twice.
3. A sheet that the designer has replaced or removed since I printed it never counts as printed.
4. I'm never told to print a sheet that my pieces don't touch, or one that I already have.
5. Each of my pieces is whole on one taping map.
6. Only its designer can change a pattern, and only I can see or change what I've printed.
7. A printout is recorded only at its sheet's current revision.
8. Every outline and sheet lies on the grid of a pattern that exists.
9. Two different files are never downloaded under one name.
10. No change edits more than 5,000 rows, since everyone else's writes wait for it. That counts our
    own tables, and not the store's bookkeeping for files.
11. A sheet is never recorded as printed from an entry whose url names a different sheet.
12. A plan has every piece that I asked for, or it's refused.
13. A refused request changes no pattern, no draft and no record of printing.
14. A pattern is never left partly deleted.
15. Nobody else can learn anything of my draft or my unpublished pattern.
16. Staging changes no plan, and nothing that counts as printed.
17. Publishing is all or nothing, even in a crash: every plan comes wholly from before it or wholly
    from after.
18. Just after publishing, every piece in every size has all of its sheets.
19. Removing a sheet changes no other sheet, no piece, nothing that's staged, and no plan that
    doesn't need it.
20. A write never goes ahead while ignoring a query, a condition or a wrong password.
21. Publishing never replaces or removes a sheet or a piece that's newer than my last staging of it.
    What an older release staged, with no record of what it would replace, is never overtaken.
22. After a successful upload, its url serves the file that I sent.

## Other rules
- A sheet is needed even if a piece only reaches its overlap margin, and a neighbor shows the same
  strip. A plan gets 409 if that sheet is missing.
- Touching a sheet's very edge counts, so a cutting line is never lost between two sheets.
- A blank sheet in the middle of a piece is needed like any other, so the designer has to upload it.
  Positions that no piece touches can stay empty.
- An outline may cross itself. Whatever it winds around, once or more, is inside the piece.
- An outline that leaves the grid is refused, with the first such size as the error's `field`.
  Sending a piece again replaces all of its sizes, and doesn't change which sheets count as printed.
- A sheet is printed when the sewer says so. A download doesn't count, since printers jam.
- Uploading the very same file isn't a replacement. Going back to an earlier file is one.
- An upload that repeats an `Idempotency-Key` gets the first reply and stores nothing, so mending a
  sheet takes a new key.
- A position never uses a revision twice (rules 3 and 9). After its sheet is removed, the next file
  there gets the next revision, even if it's the very same file, so sewers print it again. The
  removed sheet's links get 404 until then, and 410 afterward. README.md warns of the one exception,
  which is restoring an older copy of the data.
- A sheet may be removed while a piece needs it. A plan that needs it then gets 409, even for a
  sewer who has printed it.
- Only a file's first bytes are checked, so a damaged PDF replaces a good one, which isn't kept.
- A piece or sheet that's sent outside the draft takes effect as it arrives, so a plan that's made
  partway through such a correction can mix new outlines with old sheets.
- A pattern has one grid, which never changes: one sheet size, one overlap between columns and one
  between rows.
- There are no prices, so any member may use any published pattern, or add one.
- Sign-up is open, and total storage has no cap. If the memory or the disk fills, writes that add
  data get 507 for everyone.
- Pieces share a map only if they share a sheet, directly or through other chosen pieces.
- Sheets come map by map, in reading order. Maps are in the order of their first sheets.
- Names of pieces and sizes are matched exactly. One unknown choice refuses the whole plan, with 404.
  The error's `field` is the first such choice, and its message begins with that.
- A plan's query with any name but `piece`, even an empty one, gets 400, whatever else is wrong with
  it. The first such name is given in the same way. A stray `&` is harmless.
- A write's 400 for a query, a condition or a stray body is for the first of those, in that order. It
  comes after a stranger's 401, and before any other refusal of its route. An empty name or header
  counts, and so does `If-Unmodified-Since` (rule 20). Spaces in an empty body or `{}` are harmless.
- A pattern is published as soon as it's added, unless that's with `"draft":true`. It's never
  unpublished again.
- For `DELETE /me`, a null `password` is none. Any other that isn't a string gets 403 `bad_password`.
- A designer's patterns are deleted with their account, one after another, each with its draft.
- Every route of a deleted pattern gets 404. A sewer's printouts of it stay in the store until they
  next record any, or leave.
- A pattern has at most 1,000 pieces, and one more gets 409. At that limit a piece can still be sent
  again, and deleting one makes room.
- A grid has at most 100 rows, 100 columns and 1,000 sheets, each up to 2 m a side and 20 MiB.
- A piece has 1 to 40 sizes, and an outline 3 to 2,000 corners, in at most 4 MiB of JSON (413). The
  largest piece fits in that if it isn't indented.
- A plan takes up to 200 choices, in a request whose address and headers fit in 32 KB.
- A sheet may be recorded with no `url`, or a null one. If it has one, that must be exactly what a
  plan gives for this pattern and the entry's row, column and revision, or the whole list gets 400
  `wrong_url`. That comes after an unknown pattern's 404, and before any sheet's `not_current`.
  A `url` that isn't a string is a malformed body, which gets a plain 400.
- A title has up to 200 characters, a size's name 20, and a piece's name 60. A piece's name has no
  colon or ASCII control character, and may have slashes, but not `.` or `..` as a whole part.
- A member may have 1,000 patterns, 50,000 outlines with 5 million corners in all, and printed
  sheets of 2,000 patterns (409 past those), and 20,000 files (507) that total 1 GiB (403). The
  last two refusals give their limits.

## Other rules for drafts
- A draft changes at most 1,000 pieces, removals included, and one more gets 409. At that limit a
  piece that it already changes can still be staged again, or removed.
- Whatever is staged counts toward the quotas, on top of what it would replace. That includes a file
  that's the very same as the current one.
- Such a file stays staged, so publishing puts it back if the sheet has been removed meanwhile, and
  it's overtaken if the sheet has been replaced.
- A sheet that's replaced and then put back overtakes a staged file, since it has a new revision. A
  piece that's changed or deleted and then put back doesn't. Nor does the order of its sizes count.
- Publishing a sheet's own file keeps whichever copy was sent last, so it never undoes a mend. It
  doesn't check that copy, so a staged one that has been damaged has to be sent again like any other.
- Only a piece's removal can be staged, and not a sheet's.
- A staged removal stays, and counts toward the 1,000, even if the piece is then deleted outside the
  draft. Staging it again gets 404 until there's a piece of that name.
- A staged piece is listed in `pieces` even if it's the same as the current one.
- A staged file is downloaded under a name with its pattern, its position and its SHA-256.
- A pattern with no pieces may be published.
- What's changed while a pattern is being published is either checked and published with it, or
  comes after it.
- Checking or publishing mustn't hold up another member's request by more than a second. It may take
  its designer up to five minutes, and is then given up with nothing changed.
