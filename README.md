# Solar Panel Survey Coverage

An HTTP store of drone pictures of a solar farm. A manager supplies the panel layout, and pilots upload each picture with its four ground corners and a sharpness score. The service works out which panels each picture fully shows, gives technicians the best view of a panel from each survey, groups the missed panels into runs to fly again, and plans flights over them that fit a battery.

    stet build
    tmp/main

It serves http://127.0.0.1:8080 and saves its data in data/. HOST, PORT and DATA change those.

**On any shared network, set JOIN_CODE.** Without it, anyone who can reach the server can sign up, make sites of their own and fill it. With it, POST /join also needs that exact `code` in its body, or it gets 403 `bad_join_code`. The code needs at least 16 characters, or the server won't start, and an empty one counts as not set. Setting or changing it makes no difference to the accounts that exist.

## A first survey

    api=http://127.0.0.1:8080
    field() { python3 -c "import json, sys; print(json.load(sys.stdin)['$1'])"; }
    token=$(curl -s $api/join --json '{"name": "ann", "password": "a long password"}' | field token)
    call() { curl -s -H "Authorization: Bearer $token" "$@"; }

    site=$api/sites/$(call $api/sites --json '{"name": "Hilltop"}' | field id)
    call -X PUT $site/rows/A --json '{"panels": [
      {"name": "1", "corners": [{"x":0,"y":0}, {"x":1,"y":0}, {"x":1,"y":2}, {"x":0,"y":2}]},
      {"name": "2", "corners": [{"x":1,"y":0}, {"x":2,"y":0}, {"x":2,"y":2}, {"x":1,"y":2}]},
      {"name": "3", "corners": [{"x":2,"y":0}, {"x":3,"y":0}, {"x":3,"y":2}, {"x":2,"y":2}]}]}'
    survey=$site/surveys/$(call $site/surveys --json '{"name": "May", "min_sharpness": 50}' | field id)

    call "$survey/pictures?corners=-1,-1,1.5,-1,1.5,3,-1,3&sharpness=82.5&name=heat.jpg" --data-binary @heat.jpg
    call $site/rows/A/panels/1/views
    call $survey/repeat-plan

Use any JPEG as heat.jpg. The picture has all of panel 1 and half of panel 2, so the plan is:

    {"covered_count":1,"missed_count":2,"runs":[{"row":"A","panels":["2","3"],"from":{"x":1.500,"y":1.000},"to":{"x":2.500,"y":1.000}}]}

`from` and `to` are the centres of the run's first and last panels. Upload the repeat flight's pictures to the same survey.

## How runs are made

A row's missed panels are taken in the row's order, and the first starts a run. Each later one joins the latest run, unless the straight line from that run's `from` to the panel's centre passes through the inside of a covered panel of the same row. Then it starts a new run. A line may touch an edge or a corner, and other rows' panels make no difference.

So a row may be two or more panels high. In a straight row, a missed tier is one run if the other tiers are covered. With panels missed in several tiers, there may be many short runs, or one that goes diagonally and passes beside some of its panels. A run's line can also pass beside its panels in a bent row, so supply each straight part as a separate row.

## Flights that fit a battery

Give the site a place to take off from, and say how many metres one battery flies:

    call -X PUT $site/launch-points/Gate --json '{"x": 1.5, "y": -9}'
    call "$survey/flights?range=500"

For the survey above, that's one flight over panels 2 and 3:

    {"missed_count":2,"length":21.050,"flights":[{"launch_point":"Gate","length":21.050,"passes":[
      {"row":"A","panels":["2","3"],"from":{"x":1.500,"y":1.000},"to":{"x":2.500,"y":1.000}}]}],
     "out_of_range":[]}

Before each pass the drone brakes, turns and lines up. To count that, give what one turn uses of the battery, as metres of flight:

    call "$survey/flights?range=500&turn=15"

That flight's `length` is then 36.050. Every pass adds a turn, even a flight's first or one over a single panel, and going home adds none. `turn` is from 0 to 1,000, with up to three decimals. It's 0 if it's left out, and isn't saved. So that a misspelt one isn't ignored, any name in this query but exactly `range` or `turn` gets 400 `unknown_name`.

**The range must still leave a reserve for climbing and wind.** A flight may use all of it, and its length is only its turns and the straight legs over flat ground, each rounded up to a millimetre.

1. Each missed panel belongs to the launch point nearest its centre, or the first by name of those that tie. If the trip there and back is longer than the range, the panel is listed in `out_of_range`, under its `row`.
2. A launch point's panels in each row are grouped into straight passes, as for runs. A pass also ends where the trip out to it, along it and back would be longer than the range.
3. A flight goes to the nearest end of any of its launch point's unflown passes, flies that pass, and picks again from there. Ties go to the first row name, then the earlier pass, then the end that's first in the row's order.
4. If the battery that's left after the legs and turns so far wouldn't last for the picked pass, its turn and the way home, the flight goes home instead, and the next starts afresh.

If one of a row's passes is too long to fly with its turn, even by itself, steps 1 and 2 are done again for that row, with a turn added to each trip. So `turn` can end a pass sooner, or put a panel out of range.

Flights are listed by launch point's name, and then in the order flown. A pass's `panels`, `from` and `to` are in the direction flown. The range is above 0 and at most 100,000, with up to three decimals. A site with no launch point gets 409 `no_launch_point`.

## Routes

SITE stands for /sites/:site, and SURVEY for SITE/surveys/:survey. All of a site's crew can use its GET routes.

| Route | Who | What it does |
|-|-|-|
| POST /join, /login | anyone | Takes `name` and `password`, and returns a bearer `token`. POST /logout ends it. If JOIN_CODE is set, /join takes `code` too |
| POST /password | signed in | Takes `old_password` and `new_password`, and replies as /login does. All of the account's earlier tokens stop working. A wrong old password gets 403 `bad_password`, and a new one that /join would refuse gets 400 |
| POST, GET /sites | signed in | Makes a site from a `name`, with you as its manager, or lists yours |
| GET SITE/crew | | Lists the crew |
| PUT SITE/crew/:name | manager | Gives an account the `role` manager, pilot or technician |
| DELETE SITE/crew/:name | manager, or that person | Takes them out of the crew, so anyone can leave. Their pictures stay. The last manager gets 409 |
| GET SITE/rows, SITE/rows/:row | | Lists the rows, or one row's panels |
| PUT, DELETE SITE/rows/:row | manager | Sets a row's `panels`, or removes the row |
| GET SITE/launch-points | | Lists the places to take off from, in the order of their names |
| PUT, DELETE SITE/launch-points/:name | manager | Makes or moves one, with `x` and `y`, or removes it |
| GET SITE/surveys | | Lists the surveys, newest first |
| POST SITE/surveys, PUT SURVEY | manager | Makes or revises a survey, with `name` and `min_sharpness` |
| DELETE SURVEY | manager | Removes a survey that has no pictures |
| POST SURVEY/pictures | pilot, manager | Saves the body, with `corners`, `sharpness` and an optional `name` in the query |
| DELETE SURVEY/pictures/:picture | pilot, manager | Removes a picture |
| GET SURVEY/pictures | | Lists the pictures |
| GET SURVEY/pictures/:picture | | Lists the panels that it fully shows. Add /image for the picture itself |
| GET SURVEY/repeat-plan | | Counts the covered panels, and gives the runs |
| GET SURVEY/flights?range=R | | Plans flights over the missed panels, each at most R metres long. An optional `turn=T` counts T metres for each pass |
| GET SITE/rows/:row/panels/:panel/views | | Gives the best view from each survey. If that's too blurred, `is_covered` is false, and if no picture has the whole panel, `picture` is null too |

- Coordinates are metres east (x) and north (y) on one flat grid, such as UTM, and not latitude and longitude. They're within 10,000 km of 0. Corners go in order, in either direction, around a convex shape. A corner on a picture's edge is inside it.
- No two of a picture's corners may be more than 500 m apart, or the upload gets 400. That catches a slip such as an extra digit in a UTM coordinate. **A smaller slip is still trusted,** and can cover panels that nobody photographed. Larger pictures that were saved before this limit count as they always did, and panels have no such limit.
- Coordinates and scores may have three decimals. More are refused, and never rounded.
- The name of a row, a panel or a launch point has up to 40 letters, digits, hyphens or underscores. A panel's name is unique in its row.
- A picture is a JPEG, a PNG, or a TIFF that's sent with `Content-Type: image/tiff`. To retry an upload without saving it twice, give it an `Idempotency-Key` header. To send a removed picture again, use a new key: for a day, the old one gets the first reply again, and saves nothing.
- A list has `items` and `next`. Pass `next` as `?from=` for the following page, and `?limit=` for up to 1,000 items.
- A picture may have 100 MiB, a row 2,000 panels and a survey 50,000 pictures. A site may have 500,000 panels, 100 launch points, 1,000 surveys, 500 people, and a million pictures or 1 TiB of them. An account may make 100 sites.

## Backups

Everything is in the data folder, with the pictures' files in data/blobs. Stop the server with Ctrl-C or SIGTERM, wait for it to exit, and copy the whole folder:

    cp -a data /another/disk/data-2027-01-09

Then start it again. A copy that's made while it runs may not hold together. Keep backups off the machine, and keep them private, since they have every site's data and the passwords' hashes.

To restore one, stop the server, move the data folder aside, copy the backup to where it was, and start the server. Whatever happened after the backup is undone. **That brings back old passwords, their tokens and people who had left a crew,** so repeat those changes at once.

## Known limits

- **Some footprints make a plan slow, or time out.** A convex footprint is accepted however thin it is. On the largest site, 50,000 that were 499 m by 1 m and crossed at every angle made that survey's plan take 16 s, and other large plans are slower meanwhile. Thousands that are kilometres long, from before the 500 m limit, can make a plan or flights end with 504 after 30 s, even if they're only 19 times as long as they're wide. Removing those pictures cures it.
- **The largest flight plans need memory.** If each of 500,000 panels is a flight by itself, the reply can be 140 MB, and the server needs about 600 MB in all. One such request may use up to 1 GiB.
- **A TIFF's bytes aren't checked.** Whatever is sent as `image/tiff` is kept as one and covers panels, even if it's an error page.
- **A broken picture still covers panels, until it's removed.** That goes for a JPEG or a PNG that was cut short before it was sent, since only its first bytes are checked. It also goes for a picture whose file is later lost or damaged, which you only find out when you download it.

## What's proved, and what's tested

Proved, for every input, taking the library's store and sign-in on trust:

- **What a picture has.** A point is in a picture exactly when it's within its outline or on it, at any angle or skew. A picture that has a panel's four corners has the whole panel. An outline is accepted exactly when it's convex, with no three corners in a line.
- **A new picture's size.** No route saves one with two corners more than 500 m apart, so it never covers two places that are further apart than that in x or in y. Corners that are within the limit, and go around a convex shape, pass the upload's check.
- **Covered.** A panel is covered exactly when one picture that's stored in that survey meets the survey's sharpness and contains all four of its corners. No other survey's pictures count.
- **The repeat plan.** Every panel of every row is either covered or named in exactly one run, and the two counts are right.
- **Runs.** A run names missed panels of one row in order, and skips no missed one. `from` and `to` are the centres of its first and last panels, to within a millimetre. The line from `from` to any later panel of the run never passes through a covered panel of that row. A run ends only at the row's last missed panel, or where the line to the next one would pass through a covered one.
- **A flight's length.** It's the sum of the flight's legs, from its launch point and back, each rounded up to a millimetre, plus one turn for each pass. It's never more than the range.
- **A flight plan's panels.** Every missed panel is named exactly once, in a pass or as out of range, and no covered panel is named. A panel is only out of range if no launch point could reach it, turn and get back.
- **Passes.** A pass goes from the centre of its first panel to that of its last. If it has two or more, it never passes through a covered panel of its row.
- **What a line passes through.** It passes through a panel exactly when some place on it is inside the panel. Touching the outline doesn't count.
- **Views.** The best view is from that survey and shows the whole panel, and no sharper picture there does. Of two that tie, it's the one with the lower id. There's a view whenever any picture there shows the whole panel, and its `is_covered` follows the same rule as the plan.
- **The panels that a picture shows.** Its list has all the panels that it contains, from every row, and no others. Its `is_sharp_enough` is right.
- **Rows.** Well-formed panels make a row exactly when there are 1 to 2,000 of them, with different names. The row keeps them all, in order from west to east if their centres spread further that way, and from south to north if they spread further that way.
- **Who may join.** Only POST /join signs anyone up with a password. While the server has a join code, it does so only for a request whose `code` is exactly that.
- **Who may change what.** No route lets anyone but a manager change a site's crew, layout, launch points or surveys, or anyone but a pilot or a manager change its pictures. The one exception is that anyone in a crew may take themselves out of it, in a change that alters nothing else about the site.
- **How pictures change.** No route alters or moves a saved picture, or leaves one without its survey. A change that adds or removes a picture does nothing else to any site. Once a pilot's or a manager's file has been received, and isn't empty, it's added to the survey that was named. A removal takes just the picture that was named.
- **Who may see what.** Only a site's crew can read its panels, where its launch points are, its surveys and its pictures' details. The check that turns an outsider away gives the same refusal whether or not the site exists. That every route makes that check first is only tested, and so is keeping the site's name, its crew, and the names of its rows and launch points from outsiders.

Where the proofs stop:

- **Nothing says that a run or a pass goes over each panel that it names.** It may not, if the row bends or the panels come from several tiers.
- The proofs start from what's stored, and from a request that has already been read. It's only tested that ids, corners, scores, the range and the turn are used as they were sent, and that a layout, a survey or a launch point is saved as it was sent. So are receiving a file and checking its type, paging, copying a picture's details into a reply, and writing the JSON.
- The proofs and the code share the formula for the distance between two points, so that formula is only tested.
- "Exactly one run" and "exactly once" rely on a row's panels having different names. That's proved when the row is made, and isn't checked again when it's loaded.
- The proofs don't say that a request gets its answer. It may still time out, panic, go over a quota or be refused by the library, as for a full disk.

Only tested:

- That an accepted picture's bytes survive a crash, a power loss or a disk fault. Each single fault that the simulator knows is tried on one upload, on two at once and on a removal.
- Reading JOIN_CODE at the start, that the right code gets an account, that a refusal is the same for a taken name, that refused tries count toward the limit on sign-ups, and that the code stays out of replies and the log.
- Changing a password: that the old one and the earlier tokens then stop working, even after a crash or for an upload that's under way, that guesses are limited, and that /join and /password refuse the same passwords. Each single fault that the simulator knows is tried on one change.
- That a manager can demote or dismiss anyone in the crew, and that anyone but the last manager can leave it, whatever their name.
- The direction of a row that's equally long both ways, the order of the runs, and that ids follow the order of uploads.
- Which launch point a panel is flown from, where a pass ends, which panels it names between its ends and in what order, that a row keeps its passes if they all fit with a turn, which pass is picked next, when a flight goes home early, the order of the flights and of what's out of range, and their `missed_count` and total `length`.
- That leaving `turn` out gives the same reply as `turn=0`, and that any other name in the flights' query is refused.
- That the largest site's flights take under 10 s, with turns or without, from one launch point or 100, when every panel or every second one is missed.
- That an outsider can't tell from a reply whether a site, a row, a survey or a picture exists. Whether they could tell from its timing isn't tested.
- That a straight row that's one panel high has one run for each gap, and that a plan stays quick when a whole tier is missed, at any angle.
- That a picture from before the 500 m limit still loads, downloads, covers its panel and can be removed, on data that the older program wrote.
- Callers who act at once, and the largest picture, layout and survey.
- That a plan stays quick however much a flight's pictures overlap, at any size or angle. "Known limits" names the footprints for which it doesn't.

Generated surveys also compare the server's plans, flights, views and pictures' findings with a plain model, using skewed pictures over rows that are one to three panels high, at any angle, at UTM coordinates.

Checked on every change, and not proved: a site keeps a manager, and the quotas hold.
