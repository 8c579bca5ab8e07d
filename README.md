# Solar Panel Survey Coverage

An HTTP store of drone pictures of a solar farm. A manager supplies the panel layout, and pilots upload each picture with its four ground corners and a sharpness score. The service works out which panels each picture fully shows, gives technicians the best view of a panel from each survey, and groups the missed panels into runs to fly again.

    stet build
    tmp/main

It serves http://127.0.0.1:8080 and saves its data in data/. HOST, PORT and DATA change those. Anyone who can reach it can sign up and make a site of their own.

## A first survey

    api=http://127.0.0.1:8080
    field() { python3 -c "import json, sys; print(json.load(sys.stdin)['$1'])"; }
    token=$(curl -s $api/join --json '{"name": "ann", "password": "a long password"}' | field token)
    call() { curl -s -H "Authorization: Bearer $token" "$@"; }

    site=$api/sites/$(call $api/sites --json '{"name": "Hilltop"}' | field id)
    call -X PUT $site/rows/A --json '{"panels": [
      {"name": "1", "corners": [{"x":0,"y":0}, {"x":1,"y":0}, {"x":1,"y":2}, {"x":0,"y":2}]},
      {"name": "2", "corners": [{"x":1,"y":0}, {"x":2,"y":0}, {"x":2,"y":2}, {"x":1,"y":2}]},
      {"name": "3", "corners": [{"x":2,"y":0}, {"x":3,"y":0}, {"x":3,"y":2}, {"x":2,"y":2}]}]}'
    survey=$site/surveys/$(call $site/surveys --json '{"name": "May", "min_sharpness": 50}' | field id)

    call "$survey/pictures?corners=-1,-1,1.5,-1,1.5,3,-1,3&sharpness=82.5&name=heat.jpg" --data-binary @heat.jpg
    call $site/rows/A/panels/1/views
    call $survey/repeat-plan

Use any JPEG as heat.jpg. The picture has all of panel 1 and half of panel 2, so the plan is:

    {"covered_count":1,"missed_count":2,"runs":[{"row":"A","panels":["2","3"],"from":{"x":1.500,"y":1.000},"to":{"x":2.500,"y":1.000}}]}

`from` and `to` are the centres of the run's first and last panels. Upload the repeat flight's pictures to the same survey.

## Routes

SITE stands for /sites/:site, and SURVEY for SITE/surveys/:survey. All of a site's crew can use its GET routes.

| Route | Who | What it does |
|-|-|-|
| POST /join, /login | anyone | Takes `name` and `password`, and returns a bearer `token`. POST /logout ends it |
| POST, GET /sites | signed in | Makes a site from a `name`, with you as its manager, or lists yours |
| GET SITE/crew | | Lists the crew |
| PUT, DELETE SITE/crew/:name | manager | Gives an account the `role` manager, pilot or technician, or removes it |
| GET SITE/rows, SITE/rows/:row | | Lists the rows, or one row's panels |
| PUT, DELETE SITE/rows/:row | manager | Sets a row's `panels`, or removes the row |
| GET SITE/surveys | | Lists the surveys, newest first |
| POST SITE/surveys, PUT SURVEY | manager | Makes or revises a survey, with `name` and `min_sharpness` |
| DELETE SURVEY | manager | Removes a survey that has no pictures |
| POST SURVEY/pictures | pilot, manager | Saves the body, with `corners`, `sharpness` and an optional `name` in the query |
| DELETE SURVEY/pictures/:picture | pilot, manager | Removes a picture |
| GET SURVEY/pictures | | Lists the pictures |
| GET SURVEY/pictures/:picture | | Lists the panels that it fully shows. Add /image for the picture itself |
| GET SURVEY/repeat-plan | | Counts the covered panels, and gives the runs |
| GET SITE/rows/:row/panels/:panel/views | | Gives the best view from each survey. If that's too blurred, `is_covered` is false, and if no picture has the whole panel, `picture` is null too |

- Coordinates are metres east (x) and north (y) on one flat grid, such as UTM, within 10,000 km of 0. Corners go in order, in either direction, around a convex shape. A corner on a picture's edge is inside it.
- Coordinates and scores may have three decimals. More are refused, and never rounded.
- A row's or a panel's name has up to 40 letters, digits, hyphens or underscores. A panel's name is unique in its row.
- A picture is a JPEG, a PNG, or a TIFF that's sent with `Content-Type: image/tiff`. To retry an upload without saving it twice, give it an `Idempotency-Key` header.
- A list has `items` and `next`. Pass `next` as `?from=` for the following page, and `?limit=` for up to 1,000 items.
- A picture may have 100 MiB, a row 2,000 panels and a survey 50,000 pictures. A site may have 500,000 panels, 1,000 surveys, 500 people, and a million pictures or 1 TiB of them. An account may make 100 sites.

## What's proved, and what's tested

Proved, for every input, taking the library's store on trust:

- A panel is treated as covered exactly when one picture in that survey meets the survey's sharpness and contains all four of its corners. No other survey's pictures count.
- Within each row, every panel is either covered or in exactly one run. No run is empty or has a covered panel, and no two could be joined.
- The best view is from that survey and shows the whole panel, and no sharper picture there does. There's a view whenever any picture there shows the whole panel.
- A picture's list for a row has just the panels that it contains.
- No route lets anyone but a manager change a site's crew, layout or surveys, or anyone but a pilot or a manager change its pictures. Only its crew can read its panels' outlines, its surveys and its pictures' details.

All of those rest on one test of whether a point is inside a shape. It's proved to accept the shape's own corners, and nothing outside the rectangle around them. The rest of it is tested.

Only tested: reading requests, and putting the rows' results together as replies, including their counts, waypoints and `is_covered`; the order of a row's panels; and which of two equally sharp views is chosen. Generated surveys compare most of that with a plain model. Tests also try crashes and disk faults during uploads, callers acting at once, every route as an outsider, and the largest picture, layout and survey.

Checked on every change: a site keeps a manager, and the quotas hold.
