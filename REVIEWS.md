# Reviews

## 2027-01-09, at 35e66bf
One bug, which takes a damaged file on the server's disk. None was found without that.

### What was tried
All of it was against the built server.
- 30,000 random requests on 150 grids, with kills and restarts, were compared with a new, independent
  model. That covered 4,369 plans with their maps, diagrams, seams and downloads, and also drafts,
  removals and printed lists. Nothing differed.
- Odd names, sizes, numbers, paths and queries, repeated idempotency keys, and strangers. The
  catalog's pages and cursors showed none of 997 unpublished patterns.
- Uploads that were cut off, or whose designer left meanwhile. 20 MiB each way at 125 KB/s, and a
  download whose sheet was removed meanwhile.
- 25 kills during staging and publishing, with plans racing them. No plan mixed old and new sheets.
  A designer of 1,000 patterns left just before a kill, and their patterns and files still went.
- A full 1 GiB quota, replaced and published. Drafts of 5 million corners with the longest names and
  coordinates took up to 23 s to check, and held up another member for at most a third of a second.
- Stored files that were cut short, altered or missing. No wrong bytes were ever served.

### Bug: sending a damaged sheet's file again is accepted, but the good copy is thrown away
**Input.** Ann uploads `%PDF-1.7 good` at r1c1. Its file in `$DATA/blobs` is then cut short or lost,
so `GET …/sheets/1/1/1` gets 503. She uploads the same file there again.

**Right answer.** The url in the reply serves the file that she has just sent, or else the upload is
refused. An upload that succeeds has to leave a sheet that can be downloaded, and sending the file
again is the first thing that a designer would try.

**What it did.** The upload got 200, with revision 1 and its url, which still got 503.

A draft goes the same way. Staged, the file downloaded correctly. The draft's `GET` listed nothing to
change and nothing missing, and publishing got 204 and emptied the draft. After that and a restart,
a plan still gave the url, which still got 503. Removing the sheet and then uploading it did work,
but at revision 2, so everyone has to print it again.

### For the owner to decide
NOTES.md or README.md gives each of the first six as a rule. They could still hurt someone.
1. **Publishing can undo a later correction.** Stage a file, upload a fix there outside the draft,
   and publish: the older file is back, and the fix is gone. Likewise, stage a piece's removal,
   delete the piece, add a new one of that name, and publish: the new one is deleted. Should
   publishing refuse or warn when something has changed since it was staged?
2. **A broken file replaces a good one for good.** The five bytes `%PDF-` were taken as a new
   revision, and the old one then got 410.
3. **Removing a needed sheet takes the taping map from a sewer who has printed everything.** Their
   plan gets 409, and says that the designer "hasn't uploaded" the sheet. Deleting the pattern takes
   it too.
4. **A piece that's redrawn without new sheets is planned on the old printouts.** The plan had
   nothing to print, and no sign that the outline had changed.
5. **A correction that's sent outside the draft** gives plans with new outlines and old sheets until
   it's finished. Item 4 is what a sewer sees meanwhile.
6. **Sign-up is open, and total storage has no cap.** Each new account can store another 1 GiB. One
   account was filled, but not the disk.
7. **Only a plan refuses a query that it doesn't know.** `POST /patterns?draft=true` published the
   pattern, which can't be undone. `PUT …/sheets/1/1?draft=true` replaced the real sheet, and
   `DELETE …/printed?row=2&column=2` forgot every sheet. None of those is in the API, but they're
   easy mistakes. Should they get 400?

## 2027-01-09, at b3353f4
No new bug. The code hasn't changed since the review above, so its bug and its questions still stand.

### What was tried
All of it was against the built server, but for the full disk, which was simulated.
- Data from the first build was taken through two later ones to this one, with a kill before each.
  Plans, files, printouts and a draft survived. Older builds refused the newer data, and left it be.
- The quotas of 20,000 files and 2,000 printed patterns, with many callers racing for the last
  places. Both held exactly, and deleting made room. Leaving deleted all 20,000 files.
- Full memory, a full disk and writes that failed. Writes were refused, nothing was seen to be lost,
  and they worked again once there was room.
- A journal that was cut short, altered, lost or replaced while in use, two servers on one folder,
  and folders reached through links. The server refused to start or to write, or logged what it had
  dropped. It never served wrong bytes.
- Up to 40 checks of the largest draft at once, and up to 100 publishings. Nobody else waited more
  than half a second. Drafts of 5 million corners were published after a restart.
- Resumed and conditional downloads, uploads a byte at a time, a reused idempotency key with another
  file, repeated JSON keys, odd numbers, and joining again under a deleted account's name.
- 12,719 piece names and 4,368 size names, made of up to three awkward parts. Each that was accepted
  could be chosen in a plan. NOTES.md doesn't say that `\` and `;` also divide a name into parts,
  so that `a;..` gets 400, but no real piece is likely to be called that.

### For the owner to decide
8. **A wrong password deletes an account.** Within ten minutes of logging in, `DELETE /me` with
   `{"password":"not the password"}` got 204, which takes the designer's patterns too. README.md says
   that none is needed that soon. Should one that's sent, and wrong, be refused?
9. **Hanging up doesn't cancel publishing.** A designer began to publish a large unpublished pattern,
   hung up, and then staged another piece. The pattern was still private at that point. Seconds later
   it was public for good, with that piece. NOTES.md allows this, and nothing shows that it's under way.
10. **Restoring an older copy of the data uses revisions again,** against rules 3 and 9. Copy the
    data at revision 1, upload a second file, and let Bob download it. Restore the copy, and upload
    a third. It's revision 2 too, with the same url and download name. Bob's old `to_print` was then
    recorded, and his plan had nothing to print. README.md doesn't mention restoring.
11. **A write's conditions are ignored.** An upload with `If-None-Match: *`, or with an `If-Match`
    that didn't match, replaced the sheet, and a removal with such an `If-Match` removed it. Downloads
    do send an `ETag` and honor both, so a client could think that it's protected. Like item 7's
    query, a body that lists one sheet is ignored by `DELETE …/printed`, which forgets them all.
12. **One member's plans can hold up another's.** While 40 very large plans were being made at once,
    a plan of two sheets waited 5 s. All were answered. The one-second rule covers only drafts.
