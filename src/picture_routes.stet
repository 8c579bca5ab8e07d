// The routes for a survey's pictures.
import error
import json { Json }
import server/attachments
import server/http { Created, Reply, Request, Response, SignedIn }
import server/private_rows { Private }
import server/saved_state { Tx }
import server/verbs { Verbs }
import ./access
import ./coverage { Sharpness, Shot }
import ./footprint_limit { NewShot }
import ./ground { Point, Quad, convex_rule }
import ./paging { Listing, Wanted }
import ./picture_files { Received }
import ./site { Title }
import ./state { database, State }
import ./survey { Picture }

pub fn add_routes(edit router: http.Router<Text>) {
  router.with(http.Options { max_body: picture_files.max_bytes, stream_body: true }, group => {
    group.write_stream("POST /sites/:site/surveys/:survey/pictures", upload)
  })

  router.read("GET /sites/:site/surveys/:survey/pictures", list)
  router.stream("GET /sites/:site/surveys/:survey/pictures/:picture/image", download)
  router.write("DELETE /sites/:site/surveys/:survey/pictures/:picture", delete)
}

pub data PictureResponse is Json {
  id: Text,
  name: Text?,
  corners: [Point; 4],
  sharpness: Sharpness,
  image: Text,  // the path to download it from
}

pub fn describe(site: Str, survey: Str, id: Str, picture: Picture) -> PictureResponse {
  PictureResponse {
    id,
    name: picture.name,
    corners: picture.shot.footprint.corners(),
    sharpness: picture.shot.sharpness,
    image: "/sites/{site}/surveys/{survey}/pictures/{id}/image",
  }
}

// An upload's body is the picture itself, so what's known about it goes in the query.
data Details is http.Query { corners: Text, sharpness: Sharpness, name: Title? }

fn Details.shot(self) -> NewShot {
  claim succeeds
    == (ground.read_corners(@corners) is some([a, b, c, d])
      and footprint_limit.fits_one_picture([a, b, c, d])
      and Quad.through(a, b, c, d) is not none)
  claim if succeeds {
    ground.read_corners(@corners) is some([a, b, c, d])
      and Quad.through(a, b, c, d) == result.footprint
      and result.sharpness == @sharpness
  }

  [a, b, c, d] = error.check_field(
    "corners",
    ground.read_corners(@corners),
    "must be x,y,x,y,x,y,x,y in metres, with at most three decimals, and within 10,000 km of 0",
  )

  // This comes first, since a corner that's far off may well spoil the shape too.
  if not footprint_limit.fits_one_picture([a, b, c, d]) {
    fail error.with_field(error.bad_request("must all be within 500 m of each other"), "corners")
  }

  footprint = error.check_field("corners", Quad.through(a, b, c, d), convex_rule)
  Shot { footprint, sharpness: @sharpness }
}

fn upload(
  caller: SignedIn<Text>,
  edit out: http.Stream,
  request: Request,
  site: Str,
  survey: Str,
  details: Details,
) {
  shot = details.shot()
  picture_files.receive(
    caller,
    request,
    edit out,
    (state, tx) => authorize_upload(state, tx, site, survey),
    (state, tx, Received { file, media_type }) => {
      picture = Picture { name: details.name, shot, file, media_type }
      save(edit state, edit tx, site, survey, picture)
    },
  )
}

// Returns whose quota the file counts against, which is the site's.
fn authorize_upload(state: State, tx: Tx, site: Str, survey: Str) -> Text {
  _ = access.survey(state, access.writer_for(state, tx, site, :handle_pictures), survey)
  site
}

fn save(edit state: State, edit tx: Tx, site: Str, survey: Str, picture: Picture) -> Response {
  // An upload that's allowed is accepted, and is saved as it was sent, in the survey that it names.
  claim succeeds
    == ((old state).role(site, old tx.user_id) is some(:manager | :pilot)
      and (old state).surveys.row((site, survey)) is not none
      and picture.file.blob.size > 0)
  claim if succeeds {
    any id: Text {
      (old state).pictures.row((site, survey, id)) is none
        and state.pictures.row((site, survey, id)) == Private(site, picture)
    }
  }

  _ = authorize_upload(state, tx, site, survey)
  error.check(picture.file.blob.size > 0, "The picture is empty.", code: "empty_picture")
  id = tx.new_id()
  state.pictures.insert((site, survey, id), Private(site, picture))
  Created(describe(site, survey, id, picture)).respond()
}

// They're in the order that they were uploaded.
fn list(
  caller: SignedIn<Text>,
  request: Request,
  site: Str,
  survey: Str,
  wanted: Wanted,
) -> Listing<PictureResponse> {
  database.read(request, state => {
    viewer = access.viewer_for(state, caller, site)
    _ = access.survey(state, viewer, survey)
    pictures = state.pictures.all().under((site, survey))
    paging.listing(pictures.page(wanted.from, wanted.limit, ((_, _, id), stored) => {
      describe(site, survey, id, viewer.open(stored))
    }))
  })
}

fn download(
  caller: SignedIn<Text>,
  edit out: http.Stream,
  request: Request,
  site: Str,
  survey: Str,
  picture: Str,
) {
  found = database.read(request, state => {
    access.picture(state, access.viewer_for(state, caller, site), survey, picture)
  })

  attachments.show(request, database.upload_folder(), found.file, found.media_type, edit out)
}

fn delete(
  caller: SignedIn<Text>,
  request: Request,
  site: Str,
  survey: Str,
  picture: Str,
) -> Response {
  database.write(request, caller, (state, tx) => {
    remove(edit state, tx, site, survey, picture)
    http.empty(204)
  })
}

fn remove(edit state: State, tx: Tx, site: Str, survey: Str, id: Str) {
  claim succeeds
    == ((old state).role(site, tx.user_id) is some(:manager | :pilot)
      and (old state).pictures.row((site, survey, id)) is not none)
  claim if succeeds { state.pictures.row((site, survey, id)) is none }
  claim state.pictures.differs_only_at(old state.pictures, (site, survey, id))

  _ = access.picture(state, access.writer_for(state, tx, site, :handle_pictures), survey, id)
  state.pictures.remove((site, survey, id))
}
