# Reviews

## 2027-01-09, of d3cd1bd

**No bug found.**

### Tried, on the built server

- **Answers.** About 1,500 random sites and 7,700 flight plans matched a model written for this review, as did their repeat plans and views. They had bent, turned and tiered rows, ties, coordinates near the grid's edge, and turns up to 1,000. README.md's examples give what it shows.
- **Input.** Odd numbers, names, content types and page cursors, the greatest sharpness, and a footprint as large as the grid.
- **Callers.** A stranger, a technician who writes, another site's ids under one's own site, wrong join codes, and two managers who dismiss each other at once.
- **Uploads.** Ones that were slow, cut off, repeated 16 times at once, or 100 MiB. Demoting the pilot or deleting the survey during one, and removing one of two with the same bytes.
- **Storage.** Five kills during uploads lost none of 2,225 accepted pictures. A picture's file that's cut short or altered gets 503, a journal that's cut short stops the start, and a linked data folder works.
- **Size.** With 500,000 panels, even as one-panel rows with the longest names, a plan or flights took at most 1.4 s, and 5 s with twelve at once. A panel's views among a million overlapping pictures took 1 s.

### For the owner to decide

README.md or NOTES.md names each of these gaps, or gives the rule that leads to it. I saw each one, and it could hurt a user. The worst is first.

1. **A pass can name panels that it doesn't fly over, with no warning.** A straight row of 20 by 4 panels, each 1 m by 2 m and all missed, gets one diagonal pass from (0.5, 1) to (19.5, 7). That's nearly 6 m from two of its corner panels. An L-shaped row from (0, 0) through (100, 0) to (100, 80) gets one pass that's 62 m from the panel at the bend. A pilot who flies it misses those panels again. Should a run or a pass end when it strays too far from one of its panels?
2. **A file that's no picture can cover panels.** `<html>502</html>` sent as `image/tiff` got 201, and its panel left the repeat plan. So did a JPEG cut down to its first three bytes, which "Known limits" doesn't mention. Nobody finds out until a technician opens the view. You've accepted this for TIFFs. Does that go for a JPEG or a PNG that was cut short before it was sent?
3. **Missed panels in two tiers can break a row into many passes, and each now costs a turn.** In a row of 20 by 3 panels with only the middle tier covered, there are 40 runs of one panel. With turn=15 the flight is 648 m, of which 600 m is turns, where two passes would take under 80 m. In a two-high row with its upper tier missed, one missed lower panel makes three runs. That follows your rule for runs, but README.md said that a missed tier is always one run, which I've corrected. Should each tier be grouped by itself?
4. **One account can slow other sites' flights past 10 s.** With 20,000 footprints of 2 km by 1 m, at every angle over 500,000 panels, a survey's plan gets 504 after 30 s. While that account asked for it 40 times at once, another site's flights took 11 s, and not 1.2 s. An upload wasn't held up. Without JOIN_CODE, any stranger can do this.
5. **A turn can put a panel out of range.** One that's 50 m away gets no flight with range=100&turn=5, and is listed in `out_of_range`. That's the open question in NOTES.md. It seems the safe answer.

No document mentions this last one: a misspelt `turn`, such as `turns=5` or `Turn=5`, is ignored. The reply is 200 and counts no turns, so a flight can be too long for the battery. Should an unknown name in that query get 400?
