# Reviews

## 2027-01-06, of 007ff97

**No bug found.** All of this was tried on the built program:
- The 24 given cases, and 4,000 random beams against a model that was written for this review. They
  had 120,000 holes, slots, marks and countersinks, with arcs, notches, angled ends, both shapes, all
  three clearances and waivers. The kinds of rejection, the distances and what was waived all agreed.
  71 holes within 0.02 mm of a limit weren't compared.
- A file cut short at every byte, given twice, inside another, with a block after EN, through a link
  or a pipe, and the report itself as input. A byte order mark, CR LF, lone CRs, tabs, Latin-1 and
  UTF-16. Odd numbers, bad options, sizes of 1,000,000, angles at and near 90, and a full disk.
- 50,000 holes, each with a countersink, take 15 s with all the clearances.

### For the owner to decide

Each of these was seen, and could hurt. The beam is a HEB400, 2000 long, whose first hole is on line
27. A `;` separates the file's lines.

1. **Should a waiver show every neighbor that it lets off?** Take the holes `v 600o 200 22;
   v 1105o 200 22; v 1000o 200 200`, with `--edge-distance 1.2 --spacing 2.5 --waive 29`. It's
   accepted, and the only spacing shown is 400 mm to line 27. Nothing says that the bolt hole on line
   28 breaks 6 mm into the service hole. With the service hole written first and waived, both bolt
   holes are rejected. README.md says that it works this way, but it strains rules 7 and 10.
2. **Should a notch's radius count?** A cope's corner is `200 300; 200 300w 30; 200 300`, and the
   hole `v 212o 288 22` lies wholly within that radius of it. It's accepted, with the notch listed as
   unchecked. NOTES.md says that the radius is ignored, but that isn't one of rule 3's two limits.
3. **Should a cut-out in the web count for a flange that it passes through?** The hole
   `o 1000s 75 22`, with the IK `v 900o 300; 1100 300; 1100 400; 900 400; 900 300`, is accepted with
   nothing unchecked. Only the web's outer contour puts a flange in doubt.
4. **Should a flange's contour be trusted over the web's?** With the web coped to x 200, and a full
   rectangle for the top flange, `o 100s 75 22` is accepted. Nothing says that the two disagree.
5. **Should a saw cut (SC) put holes in doubt, as an angled end does?** It's only listed as
   unchecked, so the file exits with 0 wherever the cut lies.
6. **Is a contour closed if a notch line follows its last point?** The IK `v 900o 150; 1000 150;
   1000 250; 900 150; 1500 300t` is accepted, with the notch unchecked, though it ends far away.
7. **Is a channel's web always at y 0?** With profile code U and `--root-gap 2`, `o 500s 290 18` is
   accepted. If the shop's files have the web on the other side, that hole is over it.
8. **Should `--waive` lift more than a clearance?** `v 5o 200 22` with `--waive 27` is still rejected,
   as off its face. That's safe, but it's less than the ticket's words. It's open in NOTES.md too.

These follow from answers that the owner has already given, and still exit with 0:
- Both of README.md's limits, with its own examples.
- A round countersink of any size: `o 500s 90 22; o 500s 90s 130 5` reaches over the web, with
  `--root-gap 2`.
- A hole at x 5000 after an SI block, if its BO is missing, or is indented and followed by a comment.
- A short block with an indented code, after a header that leaves out its free text. An SC block, or a
  BO with decimal commas, passes for remarks there, with nothing unchecked.
- A hole in a round opening whose second radius has the wrong sign, so that it encloses nothing.

### Too small or unlikely to count as bugs

- A hole's x may be `1E2` but not `1e2`, which is rejected as a bad y. NOTES.md reads as if `25e-1`
  were a number anywhere in a file.
- A DOS end-of-file byte (Ctrl-Z) after EN gets a sound file rejected.
- A flange in two pieces of 1,000 points each takes 47 s with 1,000 holes. With 200 points each and
  200 holes, it takes 0.3 s.
