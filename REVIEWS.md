# Reviews

The owner has answered the questions in both reviews of 2027-01-09. README.md and NOTES.md say what holds now.

## 2027-01-09, of d3cd1bd

**No bug found.**

### Tried, on the built server

- **Answers.** About 1,500 random sites and 7,700 flight plans matched a model written for this review, as did their repeat plans and views. They had bent, turned and tiered rows, ties, coordinates near the grid's edge, and turns up to 1,000. README.md's examples give what it shows.
- **Input.** Odd numbers, names, content types and page cursors, the greatest sharpness, and a footprint as large as the grid.
- **Callers.** A stranger, a technician who writes, another site's ids under one's own site, wrong join codes, and two managers who dismiss each other at once.
- **Uploads.** Ones that were slow, cut off, repeated 16 times at once, or 100 MiB. Demoting the pilot or deleting the survey during one, and removing one of two with the same bytes.
- **Storage.** Five kills during uploads lost none of 2,225 accepted pictures. A picture's file that's cut short or altered gets 503, a journal that's cut short stops the start, and a linked data folder works.
- **Size.** With 500,000 panels, even as one-panel rows with the longest names, a plan or flights took at most 1.4 s, and 5 s with twelve at once. A panel's views among a million overlapping pictures took 1 s.

### For the owner to decide

README.md or NOTES.md names each of these gaps, or gives the rule that leads to it. I saw each one, and it could hurt a user. The worst is first.

1. **A pass can name panels that it doesn't fly over, with no warning.** A straight row of 20 by 4 panels, each 1 m by 2 m and all missed, gets one diagonal pass from (0.5, 1) to (19.5, 7). That's nearly 6 m from two of its corner panels. An L-shaped row from (0, 0) through (100, 0) to (100, 80) gets one pass that's 62 m from the panel at the bend. A pilot who flies it misses those panels again. Should a run or a pass end when it strays too far from one of its panels?
2. **A file that's no picture can cover panels.** `<html>502</html>` sent as `image/tiff` got 201, and its panel left the repeat plan. So did a JPEG cut down to its first three bytes, which "Known limits" doesn't mention. Nobody finds out until a technician opens the view. You've accepted this for TIFFs. Does that go for a JPEG or a PNG that was cut short before it was sent?
3. **Missed panels in two tiers can break a row into many passes, and each now costs a turn.** In a row of 20 by 3 panels with only the middle tier covered, there are 40 runs of one panel. With turn=15 the flight is 648 m, of which 600 m is turns, where two passes would take under 80 m. In a two-high row with its upper tier missed, one missed lower panel makes three runs. That follows your rule for runs, but README.md said that a missed tier is always one run, which I've corrected. Should each tier be grouped by itself?
4. **One account can slow other sites' flights past 10 s.** With 20,000 footprints of 2 km by 1 m, at every angle over 500,000 panels, a survey's plan gets 504 after 30 s. While that account asked for it 40 times at once, another site's flights took 11 s, and not 1.2 s. An upload wasn't held up. Without JOIN_CODE, any stranger can do this.
5. **A turn can put a panel out of range.** One that's 50 m away gets no flight with range=100&turn=5, and is listed in `out_of_range`. That's the open question in NOTES.md. It seems the safe answer.

No document mentions this last one: a misspelt `turn`, such as `turns=5` or `Turn=5`, is ignored. The reply is 200 and counts no turns, so a flight can be too long for the battery. Should an unknown name in that query get 400?

## 2027-01-09, a second look, of 0179fdb

**No bug found.** The code is the same as in the review above, so this one looked where that one didn't. Its questions are still open.

### Tried, on the built server

- **Retries.** An upload's `Idempotency-Key` with other bytes, details, survey or pilot, and again after a kill, a demotion and a dismissal. Uploads that were compressed, partial, in a form or sent a byte at a time.
- **Accounts.** About 40 odd names and addresses. Each that could sign up could be dismissed. Logging out outlasts a kill. A join code that was sent twice or in the query got no account, and a forged X-Forwarded-For didn't get round the limit on guesses.
- **Quotas and paging.** With 16 or more callers at once, the limits on sites, crew, launch points, surveys and a survey's pictures held exactly. Pages lost and repeated nothing while their items were being deleted.
- **Storage.** Data from eed2150, before launch points, gave the same replies after an upgrade. That older build then refused to start, as did a second server on one folder. When the files could grow no more, uploads got 507, and all 3,725 accepted pictures outlasted a kill. Removing a picture frees its file.
- **Size.** On sites of about 500,000 panels, no plan or flights took over 1.4 s. They had rows in rings, 250 copies of one row, a missed middle tier, or 50,000 pictures that were oblique, at any heading, or far off by a GPS fault. With too little memory, the largest plans got 503 or 507, and uploads went on.
- **A change during a plan.** While a picture of the whole site was added and removed 69 times, each of 25 flight plans showed just one moment.

### For the owner to decide

I saw each one, and it could hurt a user. The worst is first. NOTES.md or README.md gives the rule that leads to 1, 3 and 4.

1. **One wrong digit in a corner can cover panels that nobody photographed.** Take 20 rows, 5 m apart, of 500 panels of 1 m by 2 m, starting at (500000, 5000000). With `corners=500000,4999999,500020,4999999,500020,5000015,500000,5000015`, a picture covers 60 panels. With the second x typed as `5000200`, it's 4,500 km wide, gets 201, and covers 1,500. The other 1,440 leave the repeat plan with no warning. You've accepted huge footprints, but README.md only says that they're slow. Should a survey have a largest footprint?
2. **A picture whose file is lost or damaged still covers its panels.** I deleted one file in data/blobs, and altered another. Their downloads failed, with 503 or a reply that broke off, but each stayed the best view with `is_covered` true, even after a good copy was uploaded. Removing the bad picture cures that. With all of data/blobs gone, the server starts with no warning and the plan is the same. README.md doesn't say how to back the data up. Should it, and should the server look for missing files when it starts?
3. **Anyone with an account can put a look-alike site in a pilot's list.** Eve makes a site with the real one's name, and adds the pilot. The pilot's GET /sites then has two entries that differ only in `id`, and leaving Eve's gets 403. Eve could download the picture that the pilot uploaded there. Should people be able to leave a crew, or have to accept first?
4. **A removed picture can't be sent again under its key for a day, though the reply says 201.** Upload with `Idempotency-Key: k3`, remove the picture, and send the same upload again. It gets 201 with the removed picture's id, and the survey stays empty. Only the header `x-already-done` shows that nothing was saved. That's usual for such keys, but it would catch a script that uses the file's name as its key. Should README.md say to use a new key after a removal?
5. **No route changes a password.** If a manager's leaks, the only cure is to make a new account a manager of each site, and dismiss the old one before someone else uses it. Is one wanted?
