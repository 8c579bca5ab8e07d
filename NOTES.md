# Notes

## Open questions about the spec

None.

## Rules that must always hold

1. A panel counts as covered only when one sufficiently sharp picture contains all four of its corners. Pictures from another survey never fill a gap.
2. Every missed panel is named exactly once in a survey's repeat plan, in a run, and exactly once in its flights, in a pass or as out of range. Neither names a covered panel.
3. A run or a pass stays in one row. If it has two or more panels, its line from `from` to `to` never passes through the inside of a covered panel of that row.
4. A flight's `length` is the sum of its rounded legs, counting the way out and the way home, plus `turn` for each of its passes. It's never more than the range. Leaving `turn` out is the same as `turn=0`.
5. The view that a technician is given shows the whole panel, and that survey has no sharper one that does.
6. A picture that the service accepted is still there after a crash, byte for byte.
7. A saved picture is never altered or moved. A change that adds or removes one does nothing else to a site's data, so no picture is dropped as a side effect.
8. No picture is accepted with two corners more than 500 m apart. Larger ones that are already saved are kept, and count like any other.
9. Only a site's crew can see it. Only its managers can change its crew, layout, launch points or surveys, except that anyone may leave the crew. Only its managers and pilots can add or remove pictures. It always keeps at least one manager.
10. While JOIN_CODE is set, nobody gets an account without it. The code is never in a reply or the log.
11. Once a password is changed, neither the old one nor an earlier token gets in, even after a crash.

## Other rules

Accounts and crews:

- While JOIN_CODE is set, the code is checked before the name and the password. A body that can't be read, or whose `code` isn't text, counts as having none.
- One address gets 600 sign-ups at once, and then one every 6 s. A try without the right code counts as one, and a try that has it but fails, as for a taken name, doesn't. Past the limit even the right code gets 429, so a guesser holds up others who share their address.
- An account gets ten wrong guesses at its old password, and then one every 30 s. Past that even the right one gets 429, so someone with a stolen token can hold up its owner's change.
- A new password is checked before the old one, so if both are bad the reply is 400. It may be the same as the old one, which still ends the earlier tokens.
- Someone who isn't in a site's crew gets 404 for everything in it. Someone whose role doesn't allow a change gets 403.
- A manager adds people without asking them, and may add them again after they leave.
- An account whose name is an email address can't be added to a crew, since nothing confirms that the address is theirs. It can still make a site, and that site's managers can change its role or take it out.
- Accounts and sites can't be deleted.

Layouts and pictures:

- A row's panels are put in order by their centres, whatever order they were sent in: from west to east, or from south to north if the row is longer that way. Runs go in that direction, and rows are in the order of their names as text, so "10" comes before "2".
- A site's layout and launch points apply to all of its surveys, so correcting a misplaced row corrects every survey. A row that was built later shows as missed in the earlier ones.
- Corners that are too far apart are refused for that, even if their shape isn't convex either.

Plans:

- A run in the repeat plan has no greatest length, and the runs aren't in an order to fly. The flights have both.
- Panels may overlap. A missed panel whose centre is inside a covered one of its row is then always a run by itself, since any line from there passes through that one.
- Two launch points may be at the same place, and then the first name gets all of their panels.
- Only a pass has to keep clear of covered panels. The legs to it and from it may cross anything.
- A request for flights is refused for a bad range or turn first (400), then for any other name in its query (400), then for a site or a survey that the caller can't see (404), and then for having no launch point (409), even if nothing was missed.
