# Notes

README.md explains the words that are used here.

## Rules that must always hold

1. A file is never accepted if one of its contours doesn't return to its start, meets itself, or is
   an outer contour beyond the beam.
2. A file with a coordinate that's marked from the wrong edge, by my shop's rule, is never accepted.
3. A file that puts any part of a hole off its face, or in a drilled corner, is never accepted.
   README.md lists the known limits, by which a hole that's off the steel can still pass.
4. A sound file isn't rejected, unless it leaves a hole in one of the doubts that README.md lists,
   falls short of a clearance that I give, or has a contour that meets itself, an outer contour beyond
   the beam or a header that may be out of step. A hole is never rejected for a doubt that it's clear
   of, or for a clearance that it has.
5. Every rejection is shown with its line and its reason, even if I waive it. That includes one for
   every pair of holes that's too near, by my spacing. README.md lists the holes that need no clearance.
6. Nothing is skipped in silence. Every unsupported block is reported as unchecked, even in a
   rejected file, and a line that can't be read gets the file rejected.
7. Every hole and contour that was read is listed under its own face, with the file's numbers.
8. When I give a clearance, a file with a hole that lacks it is never accepted, in whatever order its
   holes and blocks come, unless I waive that hole's line.
9. Giving a clearance never gets a rejected file accepted, and one that I don't give is neither
   checked nor reported.
10. Waiving a line changes nothing that's reported for another.

## Other rules

### The file

- A file is one part. It starts with ST and ends with EN, and only comments and blank lines lie outside.
- A block code stands alone in the first column, and data lines are indented. `**` starts a comment line.
- Lines after an unsupported block's code are that block's data, even if they look like holes. But
  one that's just an indented block code is rejected.
- A file is read as UTF-8, or else as Latin-1. Control characters in its text are shown as `�`.
- Lines end with LF or CR LF. A line with a lone CR in it is rejected, even if it's a comment.
- The header needs its first 20 fields. Its four lines of free text may be left out.
- In counting a header's lines, blank ones count, but comments and the ST don't. One that may be out
  of step is unreadable at its 21st line, if no earlier line has a fault.
- With a root gap, a web thickness of 0 or less, or a negative root radius, makes the header unreadable.
- Free text that starts like a coordinate, with a face's letter and two numbers, is rejected.
- A number has at most 6 decimals, and lies within 1,000,000 of 0. So `20270106` on a header's 21st
  line is free text, and doesn't show that the header is out of step.
- A header or a contour that can't be read gets one rejection, for its first fault, and isn't listed.

### Faces and edge marks

- A line that leaves out its face or its edge mark takes the last one in its block. A new face drops
  the edge mark.
- A wrong edge mark is rejected on the line that writes it, and not on those that inherit it.
- The shop's rule holds for a face's holes and its contours alike.
- The back of the web (`h`) is measured from the same edge as its front (`v`), and has the same
  coordinates and contours.

### Contours

- An AK or IK block is one contour of at least 3 points, on one face. One whose points are all within
  0.01 mm of its first is rejected, even if it has a radius.
- A radius bends the way to the next point, counterclockwise if it's positive, by at most half a
  circle. Within 0.02 mm of half its chord, either way, it makes a half circle, and is still listed as
  written. One that's smaller still is rejected.
- When a notch is taken as a corner, it's joined to its neighbors by straight lines, and a block's
  first and last lines are neighbors. Otherwise an arc is followed past any notch.
- In whether a contour meets itself, notches are left out, and so is any side whose ends are within
  0.01 mm in both x and y. The first and last remaining sides are neighbors, and sides that are exactly
  0.001 mm apart meet. It's rejected once, where the first side that meets an earlier one starts.
- The beam reaches from 0 to its length in x, and to the web's height or the flange's width in y. An
  outer contour that's beyond it is rejected once, at the first such point, if the header is usable.
- A contour that meets itself or is beyond the beam is still listed as closed, and holes are still
  compared with it. On one line, those two rejections come after any others, in that order.

### Holes

- A slot's line has to give a depth, even if it's 0.
- A slot's position is the center of its first end. Its length and width are the distances that the
  drill's center travels, and it's turned counterclockwise about that position.
- Only a center mark (`m`) may have a diameter of 0.
- A hole that breaks an edge is rejected, even if it's meant to, as a relief hole in a cope is.
- A hole may overlap a contour by 0.001 mm, but a center mark with no diameter has to stay that far
  from it. Either may reach 0.001 mm into a drilled corner or an angled end.
- Outer contours of a flange that lie apart are its pieces, and a hole may be in any one. Where they
  touch or overlap, and always on the web, a hole has to be inside them all. A hole that's in no
  piece, with or without the notches, is rejected by the first, even if another is nearer.
- Holes aren't compared with an open contour, or with its drilled corners.
- A hole gets one rejection for where it is: that it's surely off its face, or else its first doubt.

### Doubts

- The web's outer contour leaves a flange out where it doesn't reach halfway through it.
- The header's four angles are for the web's start and end, and then the flanges'. At each end, the
  stretch in doubt is height × tan(web's angle) + flange width × tan(flanges' angle), ignoring signs,
  or the whole beam for an angle of 90 or more. The start is named before the end.
- An angled end is drawn for a hole if its own web or flange has a closed outer contour, or if the web
  has one and the flanges' angle at that end is 0.
- With the notches as corners, a hole is judged again against the contours, and for whether its flange
  is left out. The first contour that it fails is named.
- A drilled corner is a circle about its line's x and y, with its radius, ignoring sign. The file's
  first that the hole reaches into is named.
- A hole on `h` that's in a drilled corner "may be off the web". Its other rejections for where it is
  say "the back of the web".

### Clearances

- A clearance is read by its value, so `2.500` and `25e-1` are both 2.5. The report lists those given.
- A slot is measured from the line or filled rectangle that the drill's center covers.
- Each distance and need is rounded to 0.01 mm, halves up, and a hole is rejected if its distance is
  then less than its need.
- A hole's rejections for clearances come after any other on its line. It gets at most one for edge
  distance, then at most one for the root, and then one for each earlier hole that's too near, in line
  order, even if that hole lacks a clearance itself.
- Edge distance names the nearest edge. On a tie after rounding, the order is the beam's start, its
  end, the face's bottom edge, its top edge, and then the contours in the file's order.
- An angled end that isn't drawn for a hole is as near as its stretch.
- Every closed contour of the hole's web or flange is an edge, both without its notches and with them
  as corners. Its drilled corners are part of it, but only in its own web or flange.
- For a flange with no closed outer contour, the web's outer contours are edges too. They're measured
  along x, to wherever they cross or just touch the middle of the flange's thickness.
- The root runs the beam's whole length, whatever is cut away, and inside it the distance is 0. On the
  web, it's all within flange thickness plus root radius of the bottom or top edge. On an I section's
  flange, it's within half the web thickness plus root radius of the center line. On a channel's, it's
  within web thickness plus root radius of y 0.
- For spacing, the web's front and back count as one, and depths are ignored.
- A countersink is only let off its clearances at exactly the x and y of its hole, in the same web or
  flange. That hole may come before it or after, may have a left thread, and may be rejected itself.
- A countersink that's a slot has to match its hole's slot number for number, so 30.00 matches 30, but
  an angle of 360 doesn't match 0. A slot of 0 by 0 is a slot too.
- A hole with a wrong edge mark has its clearances checked, and counts as a neighbor.

### Waivers

- A line to waive is from 1 to 999999999, in digits alone, so `027` is 27, and `+27` and `27.0` are
  refused.
- The "Waived" section stands between "Unchecked" and "Rejected". It names and counts each rejection
  that's waived, and says `nothing to waive` of a line that has no rejection.
- A waived line with a rejection that stands is listed there as `only a lack of clearance can be
  waived`, after any rejections of its own that were.
