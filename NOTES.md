# Notes

## Open questions
- **Is a sheet needed if a piece only reaches its overlap margin?** The spec asks for the sheets that
  the outlines touch, so it is, even when a neighbor shows the same strip. That can cost a sheet
  more than the fewest possible, but a piece's sheets then always join along whole sides.
- **When is a sheet printed?** When the sewer says so. A download doesn't count, since printers jam.
- **Is uploading the very same file a replacement?** No, so a designer can run an upload of eighty
  sheets again without costing anyone paper. Going back to an earlier file is one.
- **Can sheets have different margins?** No. A pattern has one sheet size, one overlap between
  columns and one between rows. They never change, since that would move every printed sheet.
- **Does the store sell?** The spec has no prices, so any member may use any pattern, or add one.

## Rules that must always hold
1. Every part of a piece that I chose, its inside too, is on a sheet that I'm given or have printed.
2. No sheet is listed twice.
3. A sheet that the designer has replaced since I printed it never counts as printed.
4. I'm never told to print a sheet that my pieces don't touch, or one that I already have.
5. Each of my pieces is whole on one taping map.
6. Only its designer can change a pattern, and only I can see or change what I've printed.
