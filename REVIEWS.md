# Reviews

## 2027-01-09, at 35e66bf
One bug, which takes a damaged file on the server's disk. None was found without that.

### What was tried
All of it was against the built server.
- 30,000 random requests on 150 grids, with kills and restarts, were compared with a new, independent
  model. That covered 4,369 plans with their maps, diagrams, seams and downloads, and also drafts,
  removals and printed lists. Nothing differed.
- Odd names, sizes, numbers, paths and queries, repeated idempotency keys, and strangers. The
  catalog's pages and cursors showed none of 997 unpublished patterns.
- Uploads that were cut off, or whose designer left meanwhile. 20 MiB each way at 125 KB/s, and a
  download whose sheet was removed meanwhile.
- 25 kills during staging and publishing, with plans racing them. No plan mixed old and new sheets.
  A designer of 1,000 patterns left just before a kill, and their patterns and files still went.
- A full 1 GiB quota, replaced and published. Drafts of 5 million corners with the longest names and
  coordinates took up to 23 s to check, and held up another member for at most a third of a second.
- Stored files that were cut short, altered or missing. No wrong bytes were ever served.

### Bug: sending a damaged sheet's file again is accepted, but the good copy is thrown away
**Input.** Ann uploads `%PDF-1.7 good` at r1c1. Its file in `$DATA/blobs` is then cut short or lost,
so `GET …/sheets/1/1/1` gets 503. She uploads the same file there again.

**Right answer.** The url in the reply serves the file that she has just sent, or else the upload is
refused. An upload that succeeds has to leave a sheet that can be downloaded, and sending the file
again is the first thing that a designer would try.

**What it did.** The upload got 200, with revision 1 and its url, which still got 503.

A draft goes the same way. Staged, the file downloaded correctly. The draft's `GET` listed nothing to
change and nothing missing, and publishing got 204 and emptied the draft. After that and a restart,
a plan still gave the url, which still got 503. Removing the sheet and then uploading it did work,
but at revision 2, so everyone has to print it again.

### For the owner to decide
NOTES.md or README.md gives each of the first six as a rule. They could still hurt someone.
1. **Publishing can undo a later correction.** Stage a file, upload a fix there outside the draft,
   and publish: the older file is back, and the fix is gone. Likewise, stage a piece's removal,
   delete the piece, add a new one of that name, and publish: the new one is deleted. Should
   publishing refuse or warn when something has changed since it was staged?
2. **A broken file replaces a good one for good.** The five bytes `%PDF-` were taken as a new
   revision, and the old one then got 410.
3. **Removing a needed sheet takes the taping map from a sewer who has printed everything.** Their
   plan gets 409, and says that the designer "hasn't uploaded" the sheet. Deleting the pattern takes
   it too.
4. **A piece that's redrawn without new sheets is planned on the old printouts.** The plan had
   nothing to print, and no sign that the outline had changed.
5. **A correction that's sent outside the draft** gives plans with new outlines and old sheets until
   it's finished. Item 4 is what a sewer sees meanwhile.
6. **Sign-up is open, and total storage has no cap.** Each new account can store another 1 GiB. One
   account was filled, but not the disk.
7. **Only a plan refuses a query that it doesn't know.** `POST /patterns?draft=true` published the
   pattern, which can't be undone. `PUT …/sheets/1/1?draft=true` replaced the real sheet, and
   `DELETE …/printed?row=2&column=2` forgot every sheet. None of those is in the API, but they're
   easy mistakes. Should they get 400?
