// Receives a picture's file, and settles what type it is.
import error
import server/attachments
import server/http { Request, Response, SignedIn }
import server/marks
import server/rules
import server/saved_state { EditWith, Tx }
import ./state { database, State }

pub const max_bytes = 100 << 20

pub data Received { file: attachments.File, media_type: Text }

// Stores the request's body, and sends the reply that `save` returns. `authorize` and `save` are
// used as `attachments.receive` uses them.
pub fn receive(
  caller: SignedIn<Text>,
  request: Request,
  edit out: http.Stream,
  authorize: pure fn(State, Tx) -> Text fails error.Error allowing marks.Rows,
  save: EditWith<State, Received, Response>,
) {
  (by, folder) = (rules.caller(caller), database.upload_folder())

  // Heat cameras often write TIFF. The library can't recognize it, so we take the pilot's word.
  // That needs another of its functions, since the one that checks a file's type always does.
  if request.media_type() == "image/tiff" {
    attachments.receive(
      request,
      by,
      folder,
      max_bytes,
      edit out,
      database,
      authorize,
      (state, tx, file) => save(edit state, edit tx, Received { file, media_type: "image/tiff" }),
    )
  } else {
    attachments.receive_only(
      [:jpeg, :png],
      request,
      by,
      folder,
      max_bytes,
      edit out,
      database,
      authorize,
      (state, tx, file, file_type) => {
        save(edit state, edit tx, Received { file, media_type: file_type.media_type })
      },
    ) catch e {
      fail with_tiff_advice(e)
    }
  }
}

// The library doesn't know that we take TIFFs. It also sends 415 for a body that's compressed or in
// a form, and only its words tell the two apart.
fn with_tiff_advice(take failure: error.Error) -> error.Error {
  if failure.reason != "the file has to be a JPEG or PNG" { return failure }
  error.new(
    415,
    "the file has to be a JPEG or PNG, or a TIFF that's sent with Content-Type: image/tiff",
    code: "bad_type",
  )
}
