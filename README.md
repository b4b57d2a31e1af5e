# Only the Pattern Sheets Needed

This is an HTTP store of sewing patterns, for someone who wants one sleeve from a pattern that
prints on eighty sheets. A designer uploads each sheet as a file of its own, along with each piece's
outline in every size. A sewer chooses some pieces and sizes, and gets a *plan*, which says which
sheets to print and how to tape them together. The store remembers what they've printed, so another
size takes only the extra sheets.

A designer can correct a sheet at any time, or prepare changes in a private draft and publish them
all at once. Each file that a position in the grid has had is a *revision*, numbered from 1. A
printout counts only while it's of the current revision, so a corrected sheet is printed again.

## Running it

`stet build` writes the server to tmp/main, and running that starts it. It listens on `HOST` and
`PORT` (127.0.0.1:8080), and keeps its data in the folder `DATA` (data). To serve it under a name,
list that in `HOSTS`.

With a new server running, paste this into another shell. It plays both the designer and the sewer,
and downloads two sheets into the current folder.

```sh
field() { grep -o "\"$1\":\"[^\"]*" | cut -d'"' -f4; }
site=http://127.0.0.1:8080
token=$(curl -s $site/join --json '{"name":"ann","password":"a long password"}' | field token)
api() { route=$1; shift; curl -s -H "Authorization: Bearer $token" "$site$route" "$@"; }

# A designer adds a pattern of eighty sheets, a sleeve in two sizes and three stand-in files.
pattern=/patterns/$(api /patterns --json '{"title":"Wizard robe","grid":{"rows":8,"columns":10,
  "sheet_width":190,"sheet_height":270,"column_overlap":10,"row_overlap":10}}' | field id)
api $pattern/pieces/sleeve -X PUT --json '{"outlines":{
  "S":[[20,20],[170,20],[20,400]],"M":[[20,20],[300,20],[20,420]]}}'
for cell in 1/1 1/2 2/1; do
  api $pattern/sheets/$cell -X PUT --data-binary "%PDF-1.7 $cell" -o /dev/null
done

# A sewer downloads the small sleeve's sheets in order, and says that they've printed them.
for url in $(api "$pattern/plan?piece=sleeve:S" | field url); do api $url -OJ; done
api $pattern/printed --json '{"sheets":[
  {"row":1,"column":1,"revision":1},{"row":2,"column":1,"revision":1}]}'

# The medium sleeve then takes one more sheet.
api "$pattern/plan?piece=sleeve:M"
```

It prints only that last plan, which is spaced out here, with … in place of the pattern's id.

```json
{"to_print": [{"row": 1, "column": 2, "revision": 1, "url": "/patterns/…/sheets/1/2/1"}],
 "maps": [{
   "pieces": ["sleeve:M"],
   "diagram": ["r1c1 r1c2",
               "r2c1 ."],
   "sheets": [
     {"row": 1, "column": 1, "revision": 1, "printed": true, "tape": []},
     {"row": 1, "column": 2, "revision": 1, "printed": false,
      "tape": [{"edge": "left", "over_row": 1, "over_column": 1, "overlap": 10.00}]},
     {"row": 2, "column": 1, "revision": 1, "printed": true,
      "tape": [{"edge": "top", "over_row": 1, "over_column": 1, "overlap": 10.00}]}]}]}
```

### Reading a plan

`to_print` lists the sheets that you still need, in order. Download each from its `url`, print it at
full size, and then say that you have, since a download doesn't count as a printout.

Each of the `maps` is a *taping map*: a group of sheets to tape together, and the `pieces` that you
then cut from it. Its `diagram` shows how the sheets lie on the table, with a line for each row.
`r1c2` is the sheet at row 1, column 2, and a dot is a gap where no sheet goes. Its `sheets` include
those that you already have, which are marked `printed`.

Lay the sheets down in the order that they're listed. Each entry in a sheet's `tape` says which of
its edges goes over which neighbor, and by how many millimeters. So above, you'd put down r1c1, lay
the left edge of r1c2 over it by 10 mm, and lay the top edge of r2c1 over it by 10 mm.

### Restoring a backup

**Restoring an older copy of the data can reuse revisions,** which nothing else does. A file that's
uploaded afterward may get the revision, url and download name of one that the restore lost, so a
sewer's printout of the lost file can count as one of the new file.

## The API

Lengths are millimeters, with up to two decimal places. Rows and columns count from 1. A sheet's
width and height are those of its printed area, overlaps included. An outline is a closed polygon
of `[x, y]` corners, measured right and down from the top left of the first sheet. A designer has to
upload every sheet that a piece touches, even a blank one in its middle, and may leave the rest out.

| Route | What it does |
|-|-|
| `POST /join`, `POST /login` | Each takes a `name` and a `password`, and returns the token that the routes below need |
| `POST /logout`, `DELETE /me` | The first ends the session, and the second deletes the account. From ten minutes after login, deleting takes the `password`. One that's sent sooner must be right too (403) |
| `GET /patterns?from=&limit=` | Lists the catalog. Pass its `next` as `from` |
| `POST /patterns` | Adds a pattern, with you as its designer. With `"draft":true`, it's absent for everyone else until you publish |
| `GET`, `DELETE /patterns/:id` | Shows its grid, pieces, sizes and sheets, or deletes all of it at once |
| `PUT`, `GET`, `DELETE /patterns/:id/pieces/:name` | Saves, shows or deletes a piece, with its outline in every size. Escape the name, as in `3%2F4%20sleeve` |
| `PUT /patterns/:id/sheets/:row/:column` | Uploads or replaces a sheet: a PDF, PNG or JPEG. The very same file keeps its revision, and mends a stored copy that's damaged or lost (503) |
| `DELETE /patterns/:id/sheets/:row/:column` | Removes a sheet, even one that a piece needs. Printouts of it are marked `replaced`, and a later file there gets the next revision |
| `GET /patterns/:id/sheets/:row/:column/:revision` | Downloads a sheet, named for its pattern, position and revision. It gets 410 if it has been replaced |
| `GET /patterns/:id/plan?piece=sleeve:M&piece=cuff:L` | Makes a plan. It gets 400 if the query has any other name, 404 if a choice is unknown, and 409 if a needed sheet hasn't been uploaded or has been removed |
| `POST /patterns/:id/printed` | Records `sheets`, such as a plan's `to_print`. None is recorded if any has the wrong `url` (400) or isn't current (409) |
| `GET`, `DELETE /patterns/:id/printed` | Lists what you've printed, or forgets it all |
| `DELETE /patterns/:id/printed/:row/:column` | Forgets one sheet, such as one that you've lost or cut up |

### Drafts

Every pattern has one draft, which only its designer can use. "As drafted" means the pattern as it
is now, with the draft laid over it. The routes above leave the draft alone and take effect at once,
so a plan that's made partway through a correction by them can mix new outlines with old sheets.

A staged change is *overtaken* if publishing would replace or remove something newer: a sheet that
has got its revision since the change was last staged, or a piece that didn't have those outlines
then. So it isn't if the real one is absent, or already matches it. Staging it again settles it.

| Route | What it does |
|-|-|
| `PUT`, `GET /patterns/:id/draft/sheets/:row/:column` | Stages a file, or downloads the one that's staged |
| `PUT`, `GET`, `DELETE /patterns/:id/draft/pieces/:name` | Stages a piece, shows it as drafted, or stages its removal |
| `GET /patterns/:id/draft` | Says what publishing would do now |
| `POST /patterns/:id/draft/publish` | Makes the pattern as drafted the real one, and empties the draft. It gets 409 if it would have over 1,000 pieces, or else if a sheet is missing, or else if a change is `overtaken` |
| `DELETE /patterns/:id/draft` | Empties the draft |

A draft's `GET` gives a reply like this:

```json
{"published": true, "sheets": [{"row": 1, "column": 1, "revision": 2}], "pieces": ["sleeve"],
 "removed": ["cuff"], "missing": [{"row": 1, "column": 2, "needed_by": "sleeve:M"}],
 "overtaken": {"sheets": [{"row": 1, "column": 1}], "pieces": ["cuff"]}}
```

`sheets` has the staged files that are new or changed, with the revision that each would get. A file
that's the very same as the current one keeps its revision, so nobody reprints it, though it does
mend a damaged copy. `missing` has each position that has no file as drafted, and that some piece as
drafted needs in some size.

### All routes

Every route but a `GET` gets 400, and changes nothing, if the request has a query, an `If-Match`,
`If-None-Match` or `If-Unmodified-Since`, or a body other than `{}` where the route takes none.

`GET /healthz` needs no token. An error looks like `{"error":"missing_sheet","message":"…"}`.
NOTES.md has the limits.

## What's proved, and what's only tested

### What a sewer can rely on

All of this is proved, except where it says otherwise.
- **No part of a piece is left off.** Every point on or inside a chosen outline, even between
  hundredths of a millimeter, is on an uploaded sheet that you're told to print, or whose current
  revision you've printed.
- **You print nothing that you don't need.** `to_print` has just the sheets that a chosen piece is
  on and whose current revision you haven't printed. Each comes once, at its current revision.
- **A replaced sheet never counts as printed.** A printout is recorded only at its sheet's current
  revision, and never counts as one of a different file that its position gets later, or of any file
  there after a removal. A sheet on a map is marked `printed` just when you've printed its current
  revision.
- **Each piece is whole on one map.** The planner's maps have just the sheets that your pieces are
  on, each once in all, and a map lists just the pieces that are on it. The reply names every choice
  on a map. It's only tested that its maps are the planner's, with the right sheets, names and
  revisions.
- **You get a plan whenever there is one.** A plan for 1 to 200 choices is refused just when the
  pattern is unknown or someone else's unpublished one, a choice is unknown, or a needed sheet is
  missing.
- **What you've printed is your own.** Only you can change your record of it. Your plans, your list
  of printed sheets and any refusal of them don't depend on what someone else has printed.

### What a designer can rely on

This is proved too, except where it says otherwise.
- **Only you can change your patterns,** with their pieces, sheets and drafts. A pattern's grid
  never changes, and a published pattern is never unpublished.
- **Everything stays on the grid.** An outline or a sheet is saved or staged only on its pattern's
  grid, and doesn't outlast the pattern. So every stored outline lies on its grid, which the planner
  requires and also checks.
- **A position never uses a revision twice.** Its new file gets a higher revision than its last one,
  even if that was removed. Only a fresh copy of its current file keeps the revision.
- **Unpublished work doesn't show in a plan or a list of printed sheets.** Staging changes no
  pattern, piece, sheet or printout. Neither of those replies, nor any refusal of them, depends on
  what's staged, and for others both refuse your unpublished pattern just as if it didn't exist.
- **Publishing puts in the whole draft,** even if the pattern is being changed meanwhile. The pieces
  become just those as drafted, each staged file becomes its sheet's, and no other piece or sheet
  changes. A position's first file is at revision 1, the very same file as the current one keeps its
  revision, and any other rises by one, even after a removal. Just afterward, every piece in every
  size has all of its sheets.
- **Publishing doesn't undo a later correction.** Each staging records its position's last revision,
  or a hash of the real piece. Publishing replaces a sheet only if it had its revision by then, and
  replaces or removes a piece only if it had its outlines then. That leaves out what an older
  release staged.
- **A draft is refused only for too many pieces, a missing sheet or an overtaken change,** and then
  nothing changes. That's proved of the step that saves it. A large draft is also checked
  beforehand, and it's only tested that this check lets a good one through.
- **Removing a sheet empties its position,** and changes no other sheet, no piece, nothing that's
  staged and no printout. If it had no sheet, that's reported and nothing changes. A plan that
  doesn't need it has the same sheets and revisions to print, and is refused just if it was before.
  It's only tested that its order and its maps stay the same.

### Where the proofs stop

The proofs begin once a request has been read, and end before its reply is written. They say nothing
of timing, or of a request that panics or that a busy server turns away. They trust the store,
sign-in, SHA-256 to tell files and outlines apart, and a new pattern never to get an old one's id.
That every stored outline is on its grid, and that no old printout counts for a new file, also take
a store that has always kept the rules in src/state/rules.stet. A sheet counts as there if it's on
record, even if its file has been damaged on the disk and can't be downloaded.

Those rules are checked at every change, as well as proved. The limit of 5,000 rows in a change is
checked but not proved, and so are the quotas of patterns, of a pattern's or a draft's pieces, of
outlines and of printed patterns. Nothing checks that a file shows what its designer says it does,
or that it's printed at full size.

### What's only tested

The tests run random histories of uploading, removing, redrawing, staging, publishing, printing,
forgetting, deleting and restarting. At every step, they compare whole plans and what each draft's
`GET` lists with a slow model (src/model.tests). Other tests try races, crashes, disk faults and the
largest sizes. Only tests show that:
- Unrelated pieces get separate maps, and a plan's order, diagrams, seams and urls are right. So is
  your list of printed sheets, including which are `replaced`.
- The routes pass on the real caller, accept valid requests, save what was sent, remove or forget
  what's asked, and serve the right file, under a name that no other file has.
- A plan's query is read whole or refused, and every write refuses a query, a condition, or a body
  that it doesn't take. A refusal gives the name, choice, size or limit at fault.
- A refused request changes nothing, so a list with a wrong url records nothing, and a wrong
  password deletes no account. The compiler does forbid `database.change`, by which a request could
  save before its one write.
- A pattern is deleted whole or not at all, and its routes then get 404. So do a removed sheet's
  links, and its file is deleted and frees its bytes of quota. All of a member's data is deleted
  after they leave.
- Sending a sheet's file again mends it, counts once, and doesn't break a download under way.
- No other route, and no write, tells anyone else what you've printed or staged, or that you have an
  unpublished pattern.
- A draft's `GET` is right, and a piece's hash covers all of its outlines and nothing else.
  Publishing ends, gives the right refusal or else empties the draft and puts the pattern in the
  catalog, and is found whole by a crash or a racing plan.

Timings depend on the machine. On those that we've tried, the slowest plan that we could make took
two or three seconds. Checking or publishing the largest draft took 12 to 38 seconds, and held up
other members' writes for about a third of a second.
