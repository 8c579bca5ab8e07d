// Signing up, with and without JOIN_CODE.
import json
import server/scenarios { Reply, anonymous, as_user, checkpoint, kill, start }
import ./steps { sign_up, with_server }

const code = "sunny-hilltop-2027"

fn restart_with(join_code: Str) {
  kill()
  start(["JOIN_CODE={join_code}"])
}

fn join_as(name: Str, sent_code: Str? = none) -> Reply {
  var body = json.object().put("name", name).put("password", "{name} password")
  if sent_code is some(text) { body = body.put("code", text) }
  anonymous().post("/join", body.finish())
}

fn can_log_in(name: Str) -> Bool {
  body = json.object().put("name", name).put("password", "{name} password").finish()
  status = anonymous().post("/login", body).status()
  expect status is 200 | 401
  status == 200
}

fn is_refusal(reply: Reply) -> Bool {
  reply.status() == 403 and reply.text_at("error") == "bad_join_code"
}

test "once JOIN_CODE is set, joining needs it, and logging in doesn't" with scenarios {
  with_server(() => {
    _ = sign_up("ann")
    restart_with(code)
    expect steps.log_in("ann").get("/sites").status() == 200

    refused = join_as("bob", "Sunny-hilltop-2027")
    expect is_refusal(join_as("bob")) and is_refusal(refused)
    expect not can_log_in("bob")
    taken = join_as("ann", "Sunny-hilltop-2027")
    expect is_refusal(taken) and taken.body == refused.body

    expect as_user("bob").with_login(join_as("bob", code)).get("/sites").status() == 200
    expect join_as("ann", code).status() == 409

    restart_with("a different code, for 2028")
    expect can_log_in("ann") and can_log_in("bob")
    expect is_refusal(join_as("cy", code))
  })
}

test "the server doesn't start with a JOIN_CODE of under 16 characters" with scenarios {
  with_server(() => {
    short = each("abcdefghijklmno", "Ω", "ééééééééééééééé")
    kill()
    since = checkpoint()
    start(["JOIN_CODE={short}"])
    expect since.exit_codes() == [2]
    expect since.was_logged("JOIN_CODE") and not since.was_logged(short)
    expect not since.was_logged("listening") and since.output() == ""

    start(["JOIN_CODE=abcdefghijklmnop"])
    expect join_as("ann", "abcdefghijklmnop").status() == 200
  })
}

test "with an empty JOIN_CODE anyone may join, and a code that's sent is ignored" with scenarios {
  with_server(() => {
    restart_with("")
    expect join_as("ann").status() == 200 and join_as("bob", "anything").status() == 200
  })
}
