# Notes

## Open questions about the spec

None.

## Rules that must always hold

1. A panel counts as covered only when one sufficiently sharp picture contains all four of its corners.
2. Every panel is either covered or in exactly one repeat run, never both.
3. Pictures from another survey never fill a gap.
4. A run stays in one row. If it has two or more panels, its line from `from` to `to` never passes through the inside of a covered panel of that row.
5. The view that a technician is given shows the whole panel, and that survey has no sharper one that does.
6. A picture that the service accepted is still there after a crash, byte for byte.
7. Only a site's crew can see it. Only its managers can change the layout, the launch points or the sharpness that's needed, and only they and its pilots can add or remove pictures.
8. A saved picture is never altered or moved. A change that adds or removes one does nothing else to a site's data, so no picture is dropped as a side effect.
9. While JOIN_CODE is set, nobody gets an account without it. The code is never in a reply or the log.
10. No flight is longer than the range, counting the way out and the way home.
11. A survey's flights name every missed panel exactly once, in a pass or as out of range, and name no covered panel.
12. A pass of two or more panels never passes through the inside of a covered panel of its row.
13. A flight's `length` is the sum of its rounded legs, plus `turn` for each of its passes.
14. Leaving `turn` out is the same as `turn=0`, and then the legs alone decide the flights.
15. No picture is accepted with two corners more than 500 m apart. Larger ones that were saved before that limit are kept, and count like any other.
16. Someone who isn't a site's manager can change its crew only by leaving it.
17. Once a password is changed, neither the old one nor an earlier token gets in, even after a crash.

## Other rules

- While JOIN_CODE is set, the code is checked before the name and the password. A body that can't be read, or whose `code` isn't text, counts as having none.
- One address gets 600 sign-ups at once, and then one every 6 s. A try without the right code counts as one, and a try that has it but fails, as for a taken name, doesn't. Past the limit even the right code gets 429, so a guesser holds up others who share their address.
- An account gets ten wrong guesses at its old password, and then one every 30 s. Past that even the right one gets 429, so someone with a stolen token can hold up its owner's change.
- A new password is checked before the old one, so if both are bad the reply is 400. It may be the same as the old one, which still ends the earlier tokens.
- A site always keeps at least one manager.
- Someone who isn't in a site's crew gets 404 for everything in it. Someone whose role doesn't allow a change gets 403.
- A manager adds people without asking them, and may add them again after they leave.
- An account whose name is an email address can't be added to a crew, since nothing confirms that the address is theirs. It can still make a site, and that site's managers can change its role or take it out.
- Accounts and sites can't be deleted.
- A survey can be deleted only once it has no pictures.
- Corners that are too far apart are refused for that, even if their shape isn't convex either.
- Within that limit, the service trusts a pilot's corners and score. JPEG and PNG are recognized by their first bytes.
- The manager sets the sharpness that each survey needs, on whatever scale the pilots use. Higher is sharper, and a score that equals the minimum is enough.
- The best view is the sharpest picture that shows the whole panel, and the earliest upload of those that tie.
- A run in the repeat plan has no greatest length, and the runs aren't in an order to fly. The flights have both.
- A new layout applies to old surveys too, so correcting a misplaced row corrects every survey. A row that was built later shows as missed in the earlier ones.
- A row's panels are put in order by their centres, whatever order they were sent in: from west to east, or from south to north if the row is longer that way. Runs go in that direction, and rows are in the order of their names as text, so "10" comes before "2".
- Panels may overlap. A missed panel whose centre is inside a covered one of its row is then always a run by itself, since any line from there passes through that one.
- Launch points belong to the site, so moving one changes the flights of every survey. Two may be at the same place, and then the first name gets all of their panels.
- A request for flights is refused for a bad range or turn first (400), then for any other name in its query (400), then for a site or a survey that the caller can't see (404), and then for having no launch point (409), even if nothing was missed.
- A row keeps the passes that it has without `turn`, unless one of them doesn't fit with its turn. Only that row is then grouped again.
- Only a pass has to keep clear of covered panels. The legs to it and from it may cross anything.
