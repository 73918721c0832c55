# Notes

## Open questions for the owner

- **Does the edge mark change what y means?** We take it that it doesn't. As we know DSTV, y always
  counts up from the face's bottom edge, and the mark (`o`, `s` or `u`) only tells the machine which
  edge to measure from on the real beam. A file that writes y as an offset from the center line is
  misread, and its negative offsets are rejected as off the face. We had no copy of the standard
  and no real files, so try some of the shop's own first.
- **Should a coordinate with no edge mark be rejected?** The spec only rejects a wrong mark, so we
  report a missing one as unchecked.
- **May a hole break through an edge on purpose,** as a relief hole in the corner of a cope does? We
  can't tell one from a misplaced hole, so we reject it.

## Rules that must always hold

1. A file with a contour that doesn't return to its start is never accepted.
2. A file with a coordinate that's marked from the wrong edge, by my shop's rule, is never accepted.
3. A file that puts any part of a hole off its face is never accepted.
4. Every rejection tells me the line and the reason, and a sound file isn't rejected.
5. Nothing is skipped in silence. Every unsupported block is reported as unchecked, even in a
   rejected file, and a line that can't be read gets the file rejected.
6. Every hole and contour that was read is listed under its own face, with the file's numbers.
