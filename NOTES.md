# Notes

README.md explains the words that are used here.

## Rules that must always hold

1. A file is never accepted if one of its contours doesn't return to its start, meets itself, or is
   an outer contour beyond the beam.
2. A file with a coordinate that's marked from the wrong edge, by my shop's rule, is never accepted.
3. A file that puts any part of a hole off its face, or in a drilled corner, is never accepted.
   README.md lists the known limits, by which a hole that's off the steel can still pass.
4. A sound file isn't rejected, unless it leaves a hole in one of the doubts that README.md lists,
   falls short of a clearance that I give, or has a contour that meets itself, an outer contour beyond
   the beam or a header that may be out of step. A hole is never rejected for a doubt that it's clear
   of, or for a clearance that it has.
5. Every rejection is shown with its line and its reason, even if I waive it. That includes one for
   every pair of holes that's too near, by my spacing. README.md lists the holes that take no part.
6. Nothing is skipped in silence. Every unsupported block is reported as unchecked, even in a
   rejected file, and a line that can't be read gets the file rejected.
7. Every hole and contour that was read is listed under its own face, with the file's numbers.
8. When I give a clearance, a file with a hole that lacks it is never accepted, in whatever order its
   holes and blocks come, unless I waive that hole's line.
9. Giving a clearance never gets a rejected file accepted, and one that I don't give is neither
   checked nor reported.
10. Waiving a line changes nothing that's reported for another.

## Other rules

### The file

- A file is one part. It starts with ST and ends with EN, and only comments and blank lines lie outside.
- A block code stands alone in the first column, and data lines are indented. `**` starts a comment line.
- Lines after an unsupported block's code are that block's data, even if they look like holes. But
  one that's just an indented block code is rejected.
- A file is read as UTF-8, or else as Latin-1.
- Lines end with LF or CR LF. A line with a lone CR in it is rejected, even if it's a comment.
- The header needs its first 20 fields. Its four lines of free text may be left out.
- Free text that starts like a coordinate, with a face's letter and two numbers, is rejected.
- A number has at most 6 decimals, and lies within 1,000,000 of 0. So `20270106` on a header's 21st
  line is free text, and doesn't show that the header is out of step.
- A header or a contour that can't be read gets one rejection, for its first fault, and isn't listed.

### Faces and edge marks

- A line that leaves out its face or its edge mark takes the last one in its block. A new face drops
  the edge mark.
- A wrong edge mark is rejected on the line that writes it, and not on those that inherit it.
- The shop's rule holds for a face's holes and its contours alike.
- The back of the web (`h`) is measured from the same edge as its front (`v`), and has the same
  coordinates and contours.

### Contours

- An AK or IK block is one contour of at least 3 points, on one face.
- A radius bends the way to the next point, counterclockwise if it's positive, by at most half a
  circle. One that's more than 0.02 mm too small for that is rejected.
- When a notch line is taken as a corner, its radius and that of the line before it bend nothing, and
  a block's first and last lines are neighbors. Otherwise an arc is followed past any notch line.

### Holes

- A slot's line has to give a depth, even if it's 0.
- A slot's position is the center of its first end. Its length and width are the distances that the
  drill's center travels, and it's turned counterclockwise about that position.
- Only a center mark (`m`) may have a diameter of 0.
- A hole that breaks an edge is rejected, even if it's meant to, as a relief hole in a cope is.
- A hole may overlap a contour by 0.001 mm, but a center mark with no diameter has to stay that far
  from it. Either may reach 0.001 mm into a drilled corner.
- Outer contours of a flange that lie apart are its pieces, and a hole may be in any one. Where they
  touch or overlap, and always on the web, a hole has to be inside them all. A hole that's in no
  piece, with or without the notches, is rejected by the first, even if another is nearer.
- Holes aren't compared with an open contour.
- A hole on `h` that's in a drilled corner "may be off the web". Its other rejections for where it is
  say "the back of the web".

### Clearances and waivers

- A clearance is read by its value, so `2.500` and `25e-1` are both 2.5.
- Two edges tie if their distances are the same once they're rounded.
- A countersink is only let off its clearances at exactly the x and y of its hole. That hole may come
  before it or after, may have a left thread, and may be rejected itself.
- A countersink that's a slot has to match its hole's slot number for number, so 30.00 matches 30, but
  an angle of 360 doesn't match 0. A slot of 0 by 0 is a slot too.
- A hole with a wrong edge mark has its clearances checked, and counts as a neighbor.
- Along a flange, the web's outer contour counts wherever it crosses or just touches the flange's middle.
- A line to waive is written in digits alone, so `027` is 27, and `+27` and `27.0` are refused.
- A waived line with a rejection that stands is listed under "Waived" as `only a lack of clearance can
  be waived`, after any rejections of its own that were.
