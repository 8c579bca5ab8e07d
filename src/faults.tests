// An accepted picture is kept, byte for byte. Each run of these tests has a different fault, such
// as a crash, a power loss, a full disk or a failed sync.
import sim { FaultKind }
import tasks
import server/scenarios { Reply, TestClient, power_loss, start, wait }
import ./steps { Farm, area, jpeg, upload, with_server }

fn upload_once(pilot: TestClient, survey: Str, i: Int) -> Reply {
  upload(pilot.with_header("idempotency-key", "key-{i}"), survey, area(0, 0, 9, 9), 80, "{i}")
}

// `send` makes upload `i` for each `i` below `count`, and returns their replies.
fn expect_uploads_kept(count: Int, send: fn(TestClient, Str) -> List<Reply>) {
  with_server(() => {
    Farm { ann, survey, .. } = Farm()
    for i, reply in send(ann, survey) {
      if reply.end is :status(201) {
        expect ann.get(reply.text_at("image")).bytes() == jpeg("{i}")
      }
    }

    images = List.filled_by(count, i => upload_once(ann, survey, i).text_at("image"))
    for i, image in images { expect ann.get(image).bytes() == jpeg("{i}") }
    expect ann.get("{survey}/pictures").int_at("items.size") == count

    // After a failed sync, what can be read now may still not be on the disk.
    last = upload(ann, survey, area(0, 0, 9, 9), 80, "{count}").text_at("image")
    power_loss()
    start([])
    for i, image in images + [last] { expect ann.get(image).bytes() == jpeg("{i}") }
  })
}

test "whatever fails, an accepted picture is kept, and a retry doesn't save it twice"
    with scenarios {
  set_time_limit(120s)

  // A TIFF takes another path through the route.
  media_type = each("image/jpeg", "image/tiff")
  expect_uploads_kept(1, (pilot, survey) => {
    [simulate(() => upload_once(pilot.with_header("content-type", media_type), survey, 0))]
  })
}

// Two uploads have more faults than one simulation tries, so these three share them out.
const stops: [FaultKind] = [:crash, :power_loss]

fn upload_two(pilot: TestClient, survey: Str) -> List<Reply> {
  tasks.map_index(2, i => upload_once(pilot, survey, i))
}

test "two uploads at once are kept through a crash or a power loss" with scenarios {
  expect_uploads_kept(2, (pilot, survey) => simulate(only: stops, () => upload_two(pilot, survey)))
}

test "two uploads at once are kept through a disk's errors" with scenarios {
  expect_uploads_kept(
    2,
    (pilot, survey) => simulate(only: [:error], () => upload_two(pilot, survey)),
  )
}

test "two uploads at once are kept through any other fault" with scenarios {
  expect_uploads_kept(2, (pilot, survey) => {
    simulate(except: stops + [:error], () => upload_two(pilot, survey))
  })
}

test "whatever fails, removing a picture leaves its twin, which has the same bytes" with scenarios {
  with_server(() => {
    Farm { ann, survey, .. } = Farm()
    (kept, twin) =
      (upload(ann, survey, area(0, 0, 9, 9), 80), upload(ann, survey, area(0, 0, 9, 9), 80))
    removal = simulate(() => ann.delete("{survey}/pictures/{twin.text_at("id")}"))

    wait(1h)  // A removed picture's file is deleted in the background.
    power_loss()
    start([])
    expect ann.get(kept.text_at("image")).bytes() == jpeg("a")
    expect ann.get("{survey}/pictures").json_at("items.0") == kept.body

    // The other is wholly there, or wholly gone.
    image = ann.get(twin.text_at("image"))
    if ann.get("{survey}/pictures").int_at("items.size") == 1 {
      expect image.status() == 404
    } else {
      expect removal.end is not :status(204) and image.bytes() == jpeg("a")
    }
  })
}
