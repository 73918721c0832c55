# Reviews

## 2027-01-06, of 007ff97

**No bug found.** All of this was tried on the built program:
- The 24 given cases, and 4,000 random beams against a model that was written for this review. They
  had 120,000 holes, slots, marks and countersinks, with arcs, notches, angled ends, both shapes, all
  three clearances and waivers. The kinds of rejection, the distances and what was waived all agreed.
  71 holes within 0.02 mm of a limit weren't compared.
- A file cut short at every byte, given twice, inside another, with a block after EN, through a link
  or a pipe, and the report itself as input. A byte order mark, CR LF, lone CRs, tabs, Latin-1 and
  UTF-16. Odd numbers, bad options, sizes of 1,000,000, angles at and near 90, and a full disk.
- 50,000 holes, each with a countersink, take 15 s with all the clearances.

### For the owner to decide

Each of these was seen, and could hurt. The beam is a HEB400, 2000 long, whose first hole is on line
27. A `;` separates the file's lines.

1. **Should a waiver show every neighbor that it lets off?** Take the holes `v 600o 200 22;
   v 1105o 200 22; v 1000o 200 200`, with `--edge-distance 1.2 --spacing 2.5 --waive 29`. It's
   accepted, and the only spacing shown is 400 mm to line 27. Nothing says that the bolt hole on line
   28 breaks 6 mm into the service hole. With the service hole written first and waived, both bolt
   holes are rejected. README.md says that it works this way, but it strains rules 7 and 10.
2. **Should a notch's radius count?** A cope's corner is `200 300; 200 300w 30; 200 300`, and the
   hole `v 212o 288 22` lies wholly within that radius of it. It's accepted, with the notch listed as
   unchecked. NOTES.md says that the radius is ignored, but that isn't one of rule 3's two limits.
3. **Should a cut-out in the web count for a flange that it passes through?** The hole
   `o 1000s 75 22`, with the IK `v 900o 300; 1100 300; 1100 400; 900 400; 900 300`, is accepted with
   nothing unchecked. Only the web's outer contour puts a flange in doubt.
4. **Should a flange's contour be trusted over the web's?** With the web coped to x 200, and a full
   rectangle for the top flange, `o 100s 75 22` is accepted. Nothing says that the two disagree.
5. **Should a saw cut (SC) put holes in doubt, as an angled end does?** It's only listed as
   unchecked, so the file exits with 0 wherever the cut lies.
6. **Is a contour closed if a notch line follows its last point?** The IK `v 900o 150; 1000 150;
   1000 250; 900 150; 1500 300t` is accepted, with the notch unchecked, though it ends far away.
7. **Is a channel's web always at y 0?** With profile code U and `--root-gap 2`, `o 500s 290 18` is
   accepted. If the shop's files have the web on the other side, that hole is over it.
8. **Should `--waive` lift more than a clearance?** `v 5o 200 22` with `--waive 27` is still rejected,
   as off its face. That's safe, but it's less than the ticket's words. It's open in NOTES.md too.

These follow from answers that the owner has already given, and still exit with 0:
- Both of README.md's limits, with its own examples.
- A round countersink of any size: `o 500s 90 22; o 500s 90s 130 5` reaches over the web, with
  `--root-gap 2`.
- A hole at x 5000 after an SI block, if its BO is missing, or is indented and followed by a comment.
- A short block with an indented code, after a header that leaves out its free text. An SC block, or a
  BO with decimal commas, passes for remarks there, with nothing unchecked.
- A hole in a round opening whose second radius has the wrong sign, so that it encloses nothing.

### Too small or unlikely to count as bugs

- A hole's x may be `1E2` but not `1e2`, which is rejected as a bad y. NOTES.md reads as if `25e-1`
  were a number anywhere in a file.
- A DOS end-of-file byte (Ctrl-Z) after EN gets a sound file rejected.
- A flange in two pieces of 1,000 points each takes 47 s with 1,000 holes. With 200 points each and
  200 holes, it takes 0.3 s.

## 2027-01-06, a second review, of 8a759ab

**No bug found.** This looked where the review above didn't, on the built program:
- Holes at their limits, on 6,000 beams drawn on a 10 mm grid, against a new model. Their 216,000 holes
  gave 8,400 distances equal to their needs, and 16,600 ties between edges. It compared the rejections'
  order and wording, apart from which edge of the uncut beam a hole passes, and every row of the
  tables. Contours ran either way from any point, and the blocks' order, the spaces, the comments and
  the numbers' spelling varied. All but four holes agreed, as the last list says. Notches were only
  tried by hand.
- Signals while it reads, works and prints. A closed or non-blocking output, a reader or a writer that
  stalls for 75 s, and a file that's rewritten during 500 runs. No faulty file exited with 0.
- Odd file names, `..` after a link, two files, options in any place, and terminal escapes in the file.
- 100,000 blocks, 200 flange pieces, 5,000 slanted slots, 40 openings of 360 points each, and 20 MB of
  noise. Each took under 2 s.

### For the owner to decide

These add to the eight above, with the same beam. Each was seen, and exits with 0.

9. **Should a header with a line too many be rejected?** With its length written twice, the beam is
   read as 2000 high, with flanges of 400 by 300, and `o 500s 350 22` is accepted on a flange that's
   really 300 wide. With a fifth angle, as in `0; 0; 0; 0; 45`, the 45 becomes a remark, and
   `o 1950s 250 22` is accepted with nothing unchecked. Both headers have 25 lines, the last four blank.
10. **Should a contour that crosses itself be reported?** The AK `v 200o 0; 2000 0; 2000 400; 300 400;
    300 150; 0 150; 0 250; 200 250; 200 0` has two copes that overlap. `v 100o 200 22` lies in both,
    and is accepted, though it's rejected with just the top cope. Swapping two corners of a square
    cut-out lets a hole in it through too. You've said that odd contours aren't judged, but they aren't
    listed as unchecked either, and this isn't one of rule 3's two limits.
11. **Should a radius that's rounded to one decimal still make a half circle?** The IK
    `v 1000o 38.05 162.0; 1000 361.95 162.0; 1000 38.05` is meant as an opening 323.9 across, but is
    read 8 mm narrower. `v 1169.5o 200 22` reaches 3.45 mm into the round opening, and is accepted with
    nothing unchecked. With a radius of 161.95, it's rejected.
12. **Should a contour that reaches beyond the beam be reported?** The AK `o 0s -150; 2000 -150;
    2000 150; 0 150; 0 -150` shows that the file counts y from the center line. Yet `o 500s 20 22` is
    taken as 20 mm from the edge, and passes `--root-gap 2`, though by that count it's in the root.
13. **Should a hole beyond the saw length, or beyond both flanges, be in doubt?** With the length
    `2000.00,1900.00`, `v 1950o 200 22` is accepted, and the saw length isn't shown. So is
    `v 1800o 200 22`, where both flanges' contours end at x 1500, and the web has none.
14. **Should a depth that passes the hole's own plate be reported?** `o 500s 75 22 500` is deep enough
    to drill the bottom flange too, and is accepted with nothing unchecked.

### Too small or unlikely to count as bugs

- NOTES.md lets a hole overlap a contour by 0.001 mm, but at exactly that it can go either way. With a
  flange's outer contour starting at x 200, `o 210.999s 75 22` is rejected. Moved 100 mm along, both
  pass. The four holes that differed from the model were of this kind, and all were rejected.
- A contour whose first and last lines are the same notch line is rejected as open.
- A file with a byte order mark and a Latin-1 remark is rejected as having lines before its ST.
- A tab in a remark, or a Windows-1252 `€` or dash, is shown as `�`.
