# Notes

## Open questions for the owner

- **Should a file be rejected when we can't tell whether a hole is on its face?** In these cases it's
  accepted, with exit code 0 and an unchecked item, though the hole may be off the steel:
  - The holes follow an unsupported block, and their BO is missing. They pass for its data.
- **Should a hole that's on its face but unwise be reported?** Nothing is said of holes that overlap
  or repeat, one in the root radius, a flange's hole over the web, or a depth beyond the steel.
- **Should an odd contour be rejected?** Nothing is said of one that crosses itself, lies beyond the
  beam or encloses nothing.
- **Can the shop's headers leave out their free text?** If not, we could require it. Today a short
  block with an indented code can pass for that text, and is listed as remarks, unless it has a
  readable coordinate. And a real remark that starts like one, such as "v2 2027", is rejected.
- **Does the edge mark change what y means?** We take it that it doesn't. As we know DSTV, y always
  counts up from the face's bottom edge, and the mark (`o`, `s` or `u`) only tells the machine which
  edge to measure from on the real beam. A file that writes y as an offset from the center line is
  misread, and its negative offsets are rejected as off the face. We had no copy of the standard
  and no real files, so try some of the shop's own first.
- **Should a coordinate with no edge mark be rejected?** The spec only rejects a wrong mark, so we
  report a missing one as unchecked.
- **May a hole break through an edge on purpose,** as a relief hole in the corner of a cope does? We
  can't tell one from a misplaced hole, so we reject it.

## Rules that must always hold

1. A file with a contour that doesn't return to its start is never accepted.
2. A file with a coordinate that's marked from the wrong edge, by my shop's rule, is never accepted.
3. A file that puts any part of a hole off its face is never accepted. The open questions list the
   cases where we can't tell.
4. Every rejection tells me the line and the reason, and a sound file isn't rejected.
5. Nothing is skipped in silence. Every unsupported block is reported as unchecked, even in a
   rejected file, and a line that can't be read gets the file rejected.
6. Every hole and contour that was read is listed under its own face, with the file's numbers.

## Other rules

- Unchecked items don't get a file rejected.
- A file is one part. It starts with ST and ends with EN, and only comments and blank lines lie outside.
- A block code stands alone in the first column, and data lines are indented. `**` starts a comment line.
- In an unsupported block, a line that's just an indented block code is rejected.
- A file is read as UTF-8, or else as Latin-1.
- Lines end with LF or CR LF. A line with a lone CR in it is rejected, even if it's a comment.
- The header needs its first 20 fields. Its four lines of free text may be left out.
- Free text that starts like a coordinate, with a face's letter and two numbers, is rejected.
- A number has at most 6 decimals, and lies within 1,000,000 of 0.
- A line that leaves out its face or its mark takes the last one in its block. A new face drops the mark.
- A wrong mark is rejected on the line that writes it, and not on those that inherit it.
- One edge rule holds for a face's holes and its contours alike.
- The back of the web (`h`) has the same edge rule, coordinates and contours as its front (`v`).
- A slot's line has to give a depth, even if it's 0.
- Only a mark (`m`) may have a diameter of 0.
- A slot's position is the center of its first end. Its length and width are the distances that the
  drill's center travels, and it's turned counterclockwise about that position.
- An AK or IK block is one contour of at least 3 points, on one face. Notch lines aren't points.
- A radius bends the way to the next point, counterclockwise if it's positive, by at most half a
  circle. One that's more than 0.02 mm too small for that is rejected.
- A hole may overlap a contour by 0.001 mm, but a mark with no diameter has to stay that far from it.
- Outer contours of a flange that lie apart are its pieces, and a hole may be in any one. Where they
  touch or overlap, and always on the web, a hole has to be inside them all.
- Holes aren't compared with an open contour.
- A header or a contour that can't be read gets one rejection, for its first fault, and isn't listed.
