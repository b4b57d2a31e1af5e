# Only the Pattern Sheets Needed

An HTTP store of sewing patterns. Choose some pieces and sizes, and it works out which sheets to
print and how to tape them together. It remembers what you've printed, so another size takes only
the extra sheets. A designer can prepare changes in a private draft, and publish them all at once.

## Running it

`stet build` writes the server to tmp/main. It listens on `HOST` and `PORT` (127.0.0.1:8080), and
keeps its data in the folder `DATA` (data). To serve it under a name, list that in `HOSTS`.

**Restoring an older copy of the data can reuse revisions.** A file that's uploaded afterward may get
the revision, url and download name of one that the restore lost, so a sewer's printout of the lost
file can count as one of the new file.

```sh
field() { grep -o "\"$1\":\"[^\"]*" | cut -d'"' -f4; }
site=http://127.0.0.1:8080
token=$(curl -s $site/join --json '{"name":"ann","password":"a long password"}' | field token)
api() { route=$1; shift; curl -s -H "Authorization: Bearer $token" "$site$route" "$@"; }

# A designer adds a pattern of eighty sheets, a sleeve in two sizes and three stand-in files.
pattern=/patterns/$(api /patterns --json '{"title":"Wizard robe","grid":{"rows":8,"columns":10,
  "sheet_width":190,"sheet_height":270,"column_overlap":10,"row_overlap":10}}' | field id)
api $pattern/pieces/sleeve -X PUT --json '{"outlines":{
  "S":[[20,20],[170,20],[20,400]],"M":[[20,20],[300,20],[20,420]]}}'
for cell in 1/1 1/2 2/1; do api $pattern/sheets/$cell -X PUT --data-binary "%PDF-1.7 $cell"; done

# A sewer downloads the small sleeve's sheets in order, and says that they've printed them.
for url in $(api "$pattern/plan?piece=sleeve:S" | field url); do api $url -OJ; done
api $pattern/printed --json '{"sheets":[
  {"row":1,"column":1,"revision":1},{"row":2,"column":1,"revision":1}]}'

# The medium sleeve then takes one more sheet.
api "$pattern/plan?piece=sleeve:M"
```
```json
{"to_print": [{"row": 1, "column": 2, "revision": 1, "url": "/patterns/…/sheets/1/2/1"}],
 "maps": [{
   "pieces": ["sleeve:M"],
   "diagram": ["r1c1 r1c2",
               "r2c1 ."],
   "sheets": [
     {"row": 1, "column": 1, "revision": 1, "printed": true, "tape": []},
     {"row": 1, "column": 2, "revision": 1, "printed": false,
      "tape": [{"edge": "left", "over_row": 1, "over_column": 1, "overlap": 10.00}]},
     {"row": 2, "column": 1, "revision": 1, "printed": true,
      "tape": [{"edge": "top", "over_row": 1, "over_column": 1, "overlap": 10.00}]}]}]}
```

## The API

Lengths are millimeters, with up to two decimal places. Rows and columns count from 1. A sheet's
width and height are those of its printed area, overlaps included. An outline is a closed polygon
of `[x, y]` corners, measured right and down from the top left of the first sheet.

| Route | What it does |
|-|-|
| `POST /join`, `POST /login` | Take a `name` and a `password`, and return the token that the routes below need |
| `POST /logout`, `DELETE /me` | End the session, or the account. Ten minutes after login, that takes the `password`. One that's sent sooner must be right too (403) |
| `GET /patterns?from=&limit=` | Lists the catalog. Pass its `next` as `from` |
| `POST /patterns` | Adds a pattern, with you as its designer. With `"draft":true`, it's absent for everyone else until you publish |
| `GET`, `DELETE /patterns/:id` | Shows its grid, pieces, sizes and sheets, or deletes all of it at once |
| `PUT`, `GET`, `DELETE /patterns/:id/pieces/:name` | A piece, with its outline in every size. Escape the name, as in `3%2F4%20sleeve` |
| `PUT /patterns/:id/sheets/:row/:column` | Uploads or replaces a sheet: a PDF, PNG or JPEG. The very same file keeps its revision, and mends a stored copy that's damaged or lost (503) |
| `DELETE /patterns/:id/sheets/:row/:column` | Removes a sheet, even one that a piece needs. Printouts of it are marked `replaced`, and a later file there gets the next revision |
| `GET /patterns/:id/sheets/:row/:column/:revision` | Downloads a sheet, named for its pattern, position and revision. 410 if it has been replaced |
| `GET /patterns/:id/plan?piece=sleeve:M&piece=cuff:L` | Makes a plan. 400 if the query has any other name, 404 if a choice is unknown, and 409 if a needed sheet hasn't been uploaded or has been removed |
| `POST /patterns/:id/printed` | Records `sheets`, such as a plan's `to_print`. None is recorded if any has the wrong `url` (400) or isn't current (409) |
| `GET`, `DELETE /patterns/:id/printed` | Lists what you've printed, or forgets it all |
| `DELETE /patterns/:id/printed/:row/:column` | Forgets one sheet, such as one that you've lost or cut up |

### Drafts

Every pattern has one draft, which only its designer can use. "As drafted" means the pattern as it
is now, with the draft laid over it. The routes above take effect at once and leave the draft alone.

A staged change is *overtaken* if publishing would replace or remove something newer: a sheet that
has got its revision since the change was last staged, or a piece that didn't have those outlines
then. So it isn't if the real one is absent, or already matches it. Staging it again settles it.

| Route | What it does |
|-|-|
| `PUT`, `GET /patterns/:id/draft/sheets/:row/:column` | Stages a file, or downloads the one that's staged |
| `PUT`, `GET`, `DELETE /patterns/:id/draft/pieces/:name` | Stages a piece, shows it as drafted, or stages its removal |
| `GET /patterns/:id/draft` | Says what publishing would do now |
| `POST /patterns/:id/draft/publish` | Makes the pattern as drafted the real one, and empties the draft. 409 if it would have over 1,000 pieces, or else if a sheet is missing, or else if a change is `overtaken` |
| `DELETE /patterns/:id/draft` | Empties the draft |

```json
{"published": true, "sheets": [{"row": 1, "column": 1, "revision": 2}], "pieces": ["sleeve"],
 "removed": ["cuff"], "missing": [{"row": 1, "column": 2, "needed_by": "sleeve:M"}],
 "overtaken": {"sheets": [{"row": 1, "column": 1}], "pieces": ["cuff"]}}
```

`sheets` has the staged files that are new or changed, with the revision that each would get. A file
that's the very same as the current one keeps its revision, so nobody reprints it, though it does
mend a damaged copy. `missing` has each position that has no file as drafted, and that some piece as
drafted needs in some size.

### All routes

Every route but a `GET` gets 400, and changes nothing, if the request has a query, an `If-Match`,
`If-None-Match` or `If-Unmodified-Since`, or a body other than `{}` where the route takes none.

`GET /healthz` needs no token. An error looks like `{"error":"missing_sheet","message":"…"}`.
NOTES.md has the limits.

## What's proved, and what's tested

**Proved of the planner,** for any grid, outlines on it, uploaded sheets and printed sheets:
- Every point on or inside a chosen outline is on an uploaded sheet that you're told to print, or
  whose current revision you've printed. That includes points between hundredths of a millimeter.
- A sheet is on a map just when some point of a chosen piece is on it. Of those, you're told to
  print just the ones whose current revision you haven't printed.
- No sheet is listed twice to print, twice on a map, or on two maps.
- Every chosen piece is whole on one map, and a map lists just the pieces that are on it.
- It refuses only when a needed sheet is missing.

**Proved of a plan's reply,** from the stored rows:
- `to_print` has just the sheets that a chosen piece is on and whose current revision you haven't
  printed. Each comes once, with its current revision.
- A sheet on a map is marked `printed` just when you've printed its current revision.
- Every choice is named on a map. That the reply's maps are the planner's, with the right sheets,
  names and revisions, is only tested.
- Given 1 to 200 choices, it refuses just when the pattern is unknown or someone else's unpublished
  one, a choice is unknown, or a needed sheet is missing.
- Your plan and your list of printed sheets don't depend on what someone else has printed, or on
  anything that's staged. Nor does any refusal of them.
- For both, someone else's unpublished pattern gets the same refusal as one that doesn't exist.

**Proved of publishing,** from the stored rows, even if the pattern is being changed meanwhile:
- Just afterward, every piece in every size has all of its sheets.
- The pieces become just those as drafted, and each staged file becomes its sheet's. A position's
  first file is at revision 1, and each later one rises by one, even after a removal. The very same
  file as the current one keeps its revision. No other piece or sheet changes.
- It replaces a sheet only if that had its revision when the file was last staged, and replaces or
  removes a piece only if that had its outlines then. That leaves out what an older release staged.
- If it's refused, nothing changes.
- A designer's draft is refused only for too many pieces, a missing sheet or an overtaken change.
  That's proved of the step that saves it. A large draft is also checked beforehand, and it's only
  tested that this check lets a good one through.

**Proved of removing a sheet,** from the stored rows:
- The position is left empty. If it had no sheet, that's reported and nothing changes.
- No other sheet changes, and no piece, nothing that's staged and no record of printing.
- A plan that doesn't need it has the same sheets and revisions to print, and is refused just if it
  was before. That its order and its maps stay the same is only tested.

**Proved of every change to the stored data,** and also checked as each is made:
- A position's new file gets a higher revision than its last one, even if that was removed. Only a
  fresh copy of its current file keeps the revision.
- A pattern's grid never changes.
- An outline or a sheet is saved or staged only on its pattern's grid, and doesn't outlast the
  pattern.
- A change that stages anything changes no pattern, piece, sheet or record of printing.
- Each staging records its position's last revision, or a hash of the real piece, as it then is.
- A published pattern is never unpublished.
- A printout is recorded only at its sheet's current revision.
- A member can change only their own patterns, pieces, sheets, drafts and record of what they've
  printed.

**Proved to follow from those,** in a store that has always kept them:
- Every stored outline lies on its pattern's grid, as the planner requires. It checks that too.
- When a sheet's file changes, or a removed sheet's position gets a file, no printout that anyone
  had recorded counts as one of the new file.

**Where the proofs stop.** They trust the store, sign-in, SHA-256 to tell files and outlines apart,
and a new pattern never to get an old one's id. A sheet counts as there if it's on record, even if
its file has been damaged on the disk and can't be downloaded. They say nothing of timing, or of a
request that panics or that a busy server turns away. They begin once a request has been read, and
end before its reply is written.

**Only checked at each change:** the quotas of patterns, a pattern's or a draft's pieces, outlines
and printed patterns, and that no change edits more than 5,000 rows.

**Only tested:**
- That unrelated pieces get separate maps, the order of maps and sheets, diagrams, seams and urls.
- What your list of printed sheets says, including which are `replaced`.
- That the routes pass on the real caller, accept valid requests, save what was sent, remove or
  forget what's asked, and serve the right file, under a name that no other file has.
- That a plan's query is read whole or refused, and that a refusal gives the name, choice, size or
  limit at fault.
- That every write refuses a query, a condition, or a body that it doesn't take.
- That a wrong password doesn't delete an account.
- That nothing is recorded from a list with a wrong url, and a deleted pattern's routes get 404.
- That a refused request changes nothing, and that a pattern is deleted whole or not at all. The
  compiler does forbid `database.change`, by which a request could save before its one write.
- That a removed sheet's links get 404, and that its file is deleted and frees its bytes of quota.
- That sending a sheet's file again mends it, counts once, and doesn't break a download under way.
- That all of a member's data is deleted after they leave.
- That no other route, and no write, tells anyone else what you've printed or staged, or that you
  have an unpublished pattern.
- What a draft's `GET` says, and which refusal publishing gives.
- That what's hashed of a piece is all of its outlines, and nothing else.
- That publishing does end, empties the draft and puts the pattern in the catalog, and that a crash
  or a racing plan finds it whole.
- Races, crashes, disk faults and the largest sizes. The slowest plan that we could make takes
  about two seconds. Checking or publishing the largest draft took 12 to 23 seconds, and held up
  other members' writes for about a third of a second.

The tests run random histories of uploading, removing, redrawing, staging, publishing, printing,
forgetting, deleting and restarting. At every step, they compare whole plans and what each draft's
`GET` lists with a slow model (src/model.tests).

**Not checked:** that a file shows what its designer says it does, or that it's printed at full size.
