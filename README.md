# Solar Panel Survey Coverage

A drone survey of a solar farm produces thousands of heat pictures that look alike. This HTTP service stores them, works out which panels they missed, and plans flights over those panels that fit a battery. It also gives technicians the best view of any panel from each survey.

A site's manager supplies the panel layout, and pilots upload each picture with its four ground corners and a sharpness score. A panel is *covered* when one picture in that survey is sharp enough and contains all four of its corners. Otherwise it's *missed*.

## From a layout to the flights

Build the server and start it:

```
stet build
tmp/main
```

It serves http://127.0.0.1:8080, and saves its data in data/. The variables HOST, PORT and DATA change those. **On any shared network, set [JOIN_CODE](#keeping-strangers-out) too.**

Run the rest in a second terminal, which needs curl and python3. Each reply is shown below its command, and … stands for an id. First sign up, and make a site and a survey that needs a sharpness of 50:

```sh
api=http://127.0.0.1:8080
field() { python3 -c "import json, sys; print(json.load(sys.stdin)['$1'])"; }
token=$(curl -s $api/join --json '{"name": "ann", "password": "a long password"}' | field token)
call() { curl -s -w '\n' -H "Authorization: Bearer $token" "$@"; }
site=$api/sites/$(call $api/sites --json '{"name": "Hilltop"}' | field id)
survey=$site/surveys/$(call $site/surveys --json '{"name": "May", "min_sharpness": 50}' | field id)
```

Supply the layout, a row at a time. This row has three panels, and the coordinates are in metres:

```sh
call -X PUT $site/rows/A --json '{"panels": [
  {"name": "1", "corners": [{"x":0,"y":0}, {"x":1,"y":0}, {"x":1,"y":2}, {"x":0,"y":2}]},
  {"name": "2", "corners": [{"x":1,"y":0}, {"x":2,"y":0}, {"x":2,"y":2}, {"x":1,"y":2}]},
  {"name": "3", "corners": [{"x":2,"y":0}, {"x":3,"y":0}, {"x":3,"y":2}, {"x":2,"y":2}]}]}'
```
```json
{"name":"A","panel_count":3}
```

Upload a picture that shows all of panel 1 and half of panel 2. A JPEG's first four bytes stand in for it here, and a real one would be sent with `--data-binary @heat.jpg`:

```sh
printf '\377\330\377\340' |
  call "$survey/pictures?corners=-1,-1,1.5,-1,1.5,3,-1,3&sharpness=82.5" --data-binary @-
```
```json
{"id":"…","corners":[{"x":-1.000,"y":-1.000},{"x":1.500,"y":-1.000},{"x":1.500,"y":3.000},{"x":-1.000,"y":3.000}],"sharpness":82.500,"image":"/sites/…/surveys/…/pictures/…/image"}
```

The repeat plan groups the missed panels into *runs*. Each is a straight line from the centre of its first panel to that of its last:

```sh
call $survey/repeat-plan
```
```json
{"covered_count":1,"missed_count":2,"runs":[{"row":"A","panels":["2","3"],"from":{"x":1.500,"y":1.000},"to":{"x":2.500,"y":1.000}}]}
```

To plan the flights, give the site a place to take off from:

```sh
call -X PUT $site/launch-points/Gate --json '{"x": 1.5, "y": -9}'
```
```json
{"name":"Gate","x":1.500,"y":-9.000}
```

Then say how many metres one battery flies, and how many of those it takes to turn and line up for each straight *pass*:

```sh
call "$survey/flights?range=500&turn=15"
```
```json
{"missed_count":2,"length":36.050,"flights":[{"launch_point":"Gate","length":36.050,"passes":[{"row":"A","panels":["2","3"],"from":{"x":1.500,"y":1.000},"to":{"x":2.500,"y":1.000}}]}],"out_of_range":[]}
```

That's one flight, with 21.05 m of straight legs and one turn. Upload its pictures to the same survey, and ask again until nothing is missed.

**The range must leave a reserve for climbing and wind.** A flight may use all of it, and its length is only its turns and the straight legs over flat ground, each rounded up to a millimetre.

## How the plans are made

### Runs

A row's missed panels are taken in the row's order. Each joins the latest run, unless the line from that run's start to the panel's centre passes through the inside of a covered panel of the same row. Then it starts a new run. A line may touch an edge or a corner.

A row may be several panels high. In a straight row, a missed tier is one run if the other tiers are covered. With panels missed in several tiers, there may be many short runs, or a diagonal one. **A run or a pass can go beside some of the panels that it names,** if it's diagonal or the row bends. So supply each straight part as a separate row.

### Flights

1. Each missed panel belongs to the launch point nearest its centre, or the first by name of those that tie. If the trip there and back is longer than the range, the panel is listed in `out_of_range`.
2. A launch point's panels in each row are grouped into passes, as for runs. A pass also ends where the trip out to it, along it and back would be longer than the range.
3. If one of a row's passes is too long to fly with its turn, steps 1 and 2 are done again for that row, with a turn added to each trip. So `turn` can end a pass sooner, or put a panel out of range.
4. A flight goes to the nearest end of any of its launch point's unflown passes, flies that pass, and picks again from there. Ties go to the first row name, then the earlier pass, then the end that's first in the row's order.
5. If the battery wouldn't last for the picked pass, its turn and the way home, the flight goes home instead, and the next starts afresh.

Every pass costs one turn, and going home costs none. Flights are listed by launch point's name and then in the order flown, and each pass is given in the direction flown.

`range` is above 0 and at most 100,000. `turn` is from 0 to 1,000, is 0 if it's left out, and isn't saved. So that a misspelt one isn't ignored, any other name in the query gets 400 `unknown_name`. A site with no launch point gets 409 `no_launch_point`.

## Routes

SITE stands for /sites/:site, and SURVEY for SITE/surveys/:survey. A site's crew is its managers, pilots and technicians.

| Route | Who | What it does |
|-|-|-|
| GET /healthz | anyone | Replies with 200 while the server is ready |
| POST /join, /login | anyone | Takes `name` and `password`, and returns a bearer `token`. POST /logout ends it |
| POST /password | signed in | Takes `old_password` and `new_password`, ends all of the account's tokens, and returns a new one. A wrong old password gets 403 `bad_password`, and a new one that /join would refuse gets 400 |
| POST, GET /sites | signed in | Makes a site from a `name`, with you as its manager, or lists yours |
| GET SITE/crew | crew | Lists the crew |
| PUT SITE/crew/:name | manager | Gives an account the `role` manager, pilot or technician |
| DELETE SITE/crew/:name | manager, or that person | Takes them out of the crew. Their pictures stay. The last manager gets 409 |
| GET SITE/rows, SITE/rows/:row | crew | Lists the rows, or one row's panels |
| PUT, DELETE SITE/rows/:row | manager | Sets a row's `panels`, or removes the row |
| GET SITE/launch-points | crew | Lists the launch points, by name |
| PUT, DELETE SITE/launch-points/:name | manager | Makes or moves one, with `x` and `y`, or removes it |
| GET SITE/surveys | crew | Lists the surveys, newest first |
| POST SITE/surveys, PUT SURVEY | manager | Makes or revises a survey, with `name` and `min_sharpness` |
| DELETE SURVEY | manager | Removes a survey that has no pictures |
| POST SURVEY/pictures | pilot, manager | Saves the body, with `corners`, `sharpness` and an optional `name` in the query |
| DELETE SURVEY/pictures/:picture | pilot, manager | Removes a picture |
| GET SURVEY/pictures | crew | Lists the pictures, oldest first |
| GET SURVEY/pictures/:picture | crew | Lists the panels that it fully shows. Add /image for the picture itself |
| GET SURVEY/repeat-plan | crew | Counts the covered panels, and gives the runs |
| GET SURVEY/flights | crew | Plans the flights, with `range` and an optional `turn` in the query |
| GET SITE/rows/:row/panels/:panel/views | crew | Gives each survey's sharpest picture of the whole panel, or the earliest of those that tie. If it's too blurred, `is_covered` is false, and if there's none, `picture` is null too |

- **Coordinates** are metres east (x) and north (y) on one flat grid, such as UTM, and not latitude and longitude. They're within 10,000 km of 0.
- **Corners** go in order around a convex shape, in either direction, and come back anticlockwise. A corner on a picture's edge is inside it. An upload gets 400 if two of its corners are more than 500 m apart. Larger pictures that were saved before that limit still count, and panels have no such limit.
- **Sharpness** is on whatever scale the pilots use. Higher is sharper, and a score that equals the survey's minimum is enough.
- **Numbers** may have three decimals, and are never rounded. Extra zeros, as in 1.0000, are accepted in a JSON body and in an upload's `corners`, but get 400 in a query's `sharpness`, `range` or `turn`. Any other digit past the third decimal gets 400.
- **The name** of a row, a panel or a launch point has up to 40 letters, digits, hyphens or underscores. A panel's name is unique in its row.
- **A picture** is a JPEG, a PNG, or a TIFF that's sent with `Content-Type: image/tiff`. To retry an upload without saving it twice, give it an `Idempotency-Key` header. To send a removed picture again, use a new key, since for a day the old one gets the first reply again and saves nothing.
- **A list** has `items` and `next`. Pass `next` as `?from=` for the following page, and `?limit=` for 1 to 1,000 items.

## Running it for others

### Keeping strangers out

Without JOIN_CODE, anyone who can reach the server can sign up, make sites of their own and fill it. With it, POST /join also needs that exact `code` in its body, or it gets 403 `bad_join_code`. The server won't start with a code of under 16 characters, and an empty one counts as not set. Accounts that exist already don't need it.

### Backups

Stop the server with Ctrl-C or SIGTERM, wait for it to exit, and copy the whole data folder, as with `cp -a`. A copy that's made while it runs may not hold together. Keep backups off the machine, and keep them private, since they have every site's data and the passwords' hashes.

To restore one, stop the server, move the data folder aside, and copy the backup to where it was. That undoes whatever happened after the backup. **It brings back old passwords, their tokens and people who had left a crew,** so repeat those changes at once.

## Limits

A picture may have 100 MiB, a row 2,000 panels and a survey 50,000 pictures. A site may have 500,000 panels, 100 launch points, 1,000 surveys, 500 people, and a million pictures or 1 TiB of them. An account may make 100 sites.

- **A pilot's corners and score are trusted.** The 500 m limit catches a slip such as an extra digit in a UTM coordinate, but a smaller one can cover panels that nobody photographed.
- **A broken picture covers panels until it's removed.** Only the first bytes of a JPEG or a PNG are checked, and none of a TIFF's, so a file that was cut short counts, and so does an error page that's sent as `image/tiff`. If a file is later lost or damaged, you only find out when you download it.
- **Thin footprints can make a plan slow.** On the largest site, 50,000 that were 499 m by 1 m and crossed at every angle made a plan take 16 s, and other large plans are slower meanwhile. Thousands that are kilometres long, from before the 500 m limit, can make a plan or flights end with 504 after 30 s, even if they're only 19 times as long as they're wide. Removing those pictures cures it.
- **The largest flight plans need memory.** If each of 500,000 panels is a flight by itself, the reply can be 140 MB, and the server needs about 600 MB. One such request may use up to 1 GiB.

## What's proved, and what's only tested

`stet prove` proves the statements below for every input, taking the library's store and sign-in on trust. `stet test --scripts` runs the tests, which also compare the server with a plain model on generated surveys.

The proofs start from what's stored, and from a request that has already been read. So it's only tested that what you send is used and saved as you sent it, that replies and their pages are written correctly, and that callers who act at once get the right answers. Nor do the proofs say that a request gets its answer, since it may still time out, panic, go over a quota or meet a full disk.

### Is a panel really covered?

It's proved that a panel is covered exactly when one sharp enough picture in that survey contains its four corners, and that this picture then contains the whole panel, at any angle or skew. A picture lists just the panels that it contains. A panel's view is the survey's sharpest picture of all of it, and agrees with the plan on whether it's covered. An outline passes the check of its shape exactly when it's convex, with no three corners in a line, and no route saves a picture whose corners are over 500 m apart.

It's only tested that a tie between views goes to the earlier upload, and that a larger picture from before the limit still loads and counts.

### Will the pilot be sent to every missed panel?

It's proved that the repeat plan names each missed panel exactly once and no covered one, and that its counts are right. The flights name each exactly once too, in a pass or as out of range. This relies on a row's panels having different names, which is proved when the row is made, and isn't checked again when it's loaded.

It's also proved that a run or a pass joins the centres of its end panels, to within a millimetre, and that if it has two or more panels it never passes through a covered one of its row. A row keeps all of its panels, in order along it, and a run follows that order until its line would be blocked. **Nothing says that a line goes over each panel that it names.**

The order of the runs is only tested, and so is the direction of a row that's equally long both ways.

### Will the battery last?

It's proved that a flight's length is the sum of its legs and turns, from its launch point and back, and is never more than the range. A panel is only out of range if no launch point could reach it, turn and get back.

The formula for a distance is only tested, since the proofs share it with the code. So are the choices in the five steps above, the order of the flights and of a pass's panels, and the reply's `missed_count` and total `length`.

### Are the pictures safe?

It's proved that no route alters or moves a saved picture, or leaves one without its survey, and that adding or removing one changes nothing else in any site. Once a pilot's or a manager's file has been received, and isn't empty, it's added to the survey that was named.

Receiving a file and checking its type are only tested. So is keeping its bytes through a crash, a power loss or a disk fault. Each single fault that the simulator knows is tried on one upload, on two at once and on a removal.

### Who can see and change a site?

It's proved that only its crew can read its panels, its surveys, its pictures' details and where its launch points are. Only its managers can change its crew, layout, launch points or surveys, except that anyone may leave, and only they and its pilots can change its pictures. Only POST /join signs anyone up with a password, and while the server has a join code, it does so only for a request with that code.

That a site keeps a manager, and that the quotas hold, is checked on every change and isn't proved.

It's only tested that an outsider can't read a site's other names or its crew, or tell from a reply what exists. Whether they could tell from its timing isn't tested. Reading JOIN_CODE, keeping it out of replies and the log, the limits on guessing, and being able to dismiss someone or leave are only tested too. So is changing a password, which is tried with each single fault.

### Is it fast enough?

Speed is only tested. The tests send the largest picture, layout and survey, and check that the largest site's flights take under 10 s. They also check that a plan stays quick when pictures overlap heavily or a whole tier is missed, though not for the thin footprints under "Limits".

## Working on it

AGENTS.md is a map of the code and the tests. NOTES.md has the rules that must always hold, and the finer ones that this page leaves out.
