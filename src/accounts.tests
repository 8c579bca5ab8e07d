// Signing up, with and without JOIN_CODE.
import json
import tasks
import server/scenarios {
  Reply, anonymous, as_user, checkpoint, count_writes_containing, kill, start, wait,
}
import ./steps { sign_up, with_server }

const code = "sunny-hilltop-2027"

fn restart_with(join_code: Str) {
  kill()
  start(["JOIN_CODE={join_code}"])
}

fn join_as(name: Str, sent_code: Str? = none) -> Reply {
  var body = json.object().put("name", name).put("password", "{name} password")
  if sent_code is some(text) { body = body.put("code", text) }
  anonymous().post("/join", body.finish())
}

fn can_log_in(name: Str) -> Bool {
  body = json.object().put("name", name).put("password", "{name} password").finish()
  status = anonymous().post("/login", body).status()
  expect status is 200 | 401
  status == 200
}

fn is_refusal(reply: Reply) -> Bool {
  reply.status() == 403 and reply.text_at("error") == "bad_join_code"
}

test "once JOIN_CODE is set, joining needs it, and logging in doesn't" with scenarios {
  with_server(() => {
    _ = sign_up("ann")
    restart_with(code)
    expect steps.log_in("ann").get("/sites").status() == 200

    refused = join_as("bob", "Sunny-hilltop-2027")
    expect is_refusal(join_as("bob")) and is_refusal(refused)
    expect not can_log_in("bob")
    expect is_refusal(anonymous().post("/join", "[[["))
    taken = join_as("ann", "Sunny-hilltop-2027")
    expect is_refusal(taken) and taken.body == refused.body

    expect as_user("bob").with_login(join_as("bob", code)).get("/sites").status() == 200
    expect join_as("ann", code).status() == 409

    restart_with("a different code, for 2028")
    expect can_log_in("ann") and can_log_in("bob")
    expect is_refusal(join_as("cy", code))
  })
}

test "the server doesn't start with a JOIN_CODE of under 16 characters" with scenarios {
  with_server(() => {
    short = each("abcdefghijklmno", "Ω", "ééééééééééééééé")
    kill()
    since = checkpoint()
    start(["JOIN_CODE={short}"])
    expect since.exit_codes() == [2]
    expect since.was_logged("JOIN_CODE") and not since.was_logged(short)
    expect not since.was_logged("listening") and since.output() == ""

    start(["JOIN_CODE=abcdefghijklmnop"])
    expect join_as("ann", "abcdefghijklmnop").status() == 200
  })
}

test "with an empty JOIN_CODE anyone may join, and a code that's sent is ignored" with scenarios {
  with_server(() => {
    restart_with("")
    expect join_as("ann").status() == 200 and join_as("bob", "anything").status() == 200
  })
}

// ## Whatever a stranger sends

type Position = Int where 0 <= it < code.size
const extras: [Str] = ["x", " ", "\n", "\u{0}", "é", code]
type Extra = Int where 0 <= it < extras.size

type Guess =
  | right
  | cut_short(Position)
  | changed(Position)
  | before(Extra)
  | after(Extra)
  | capitals

fn Guess.text(self) -> Text {
  match self {
    :right => code
    :cut_short(at) => code[..at]
    :changed(at) => "{code[..at]}?{code[at + 1..]}"
    :before(extra) => "{extras[extra]}{code}"
    :after(extra) => "{code}{extras[extra]}"
    :capitals => code.upper_ascii()
  }
}

// Only the first two put it where it belongs.
type Place =
  | json_body
  | form_body
  | query
  | header
  | list
  | broken_json
  | whole_body
  | replaced_by_true
  | replaced_by_null

data Attempt { name: Which, guess: Guess, place: Place }

const names: [Str] = ["ann", "bob", "cy"]
type Which = Int where 0 <= it < names.size

fn Attempt.send(self) -> Reply {
  (name, guess) = (names[@name], @guess.text())
  login = json.object().put("name", name).put("password", "{name} password").finish()
  opening = "{login.trim_suffix("}")},\"code\":"
  match @place {
    :json_body => join_as(name, guess)
    :form_body => {
      form = "name={name}&password={name}+password&code={guess.percent_encode()}"
      anonymous().post("/join", form, :form)
    }
    :query => anonymous().post("/join?code={guess.percent_encode()}", login)
    :header => anonymous().with_header("code", guess.percent_encode()).post("/join", login)
    :list => anonymous().post("/join", "{opening}[{json.quote(guess)}]}")
    :broken_json => anonymous().post("/join", "{opening}{json.quote(guess)}")
    :whole_body => anonymous().post("/join", guess)
    :replaced_by_true => anonymous().post("/join", "{opening}true}")
    :replaced_by_null => anonymous().post("/join", "{opening}null}")
  }
}

test "just those who send the code get accounts, and nothing gives the code away" (
  attempts: [Attempt; 12],
) with scenarios {
  with_server(() => {
    _ = sign_up("ann")
    since = checkpoint()
    restart_with(code)
    refusal = join_as("nobody")
    expect is_refusal(refusal)

    var joined = Set.of(["ann"])
    for attempt in attempts {
      reply = attempt.send()
      expect not reply.contains(code)
      if attempt.guess is :right and attempt.place is :json_body | :form_body {
        expect reply.status() == if joined.add(names[attempt.name]) { 200 } else { 409 }
      } else {
        expect reply.status() == 403 and reply.body == refusal.body
      }
    }

    for name in names { expect can_log_in(name) == joined.has(name) }
    wait(5s)  // The log is written a little later.
    expect since.was_logged("POST /join") and since.places_reached(code) == []
    expect count_writes_containing(code) == 0
  })
}

test "refused tries and sign-ups share one limit, even when they come at once" with scenarios {
  with_server(() => {
    restart_with(code)
    expect join_as("ann", code).status() == 200
    expect join_as("ann", code).status() == 409  // As without a code, this doesn't count.
    for _ in 0..595 { expect is_refusal(join_as("bob", "a guess")) }

    // Four of the 600 are left. After those, even a right guess learns nothing.
    statuses = tasks.map_index(10, i => join_as("guesser{i}", "guess {i}").status())
    expect statuses.count(it => it == 403) == 4 and statuses.count(it => it == 429) == 6
    limited = join_as("bob", code)
    expect limited.status() == 429 and limited.body == join_as("bob").body
    expect can_log_in("ann") and not can_log_in("bob")

    wait(6s)
    expect join_as("bob", code).status() == 200 and join_as("cy", code).status() == 429
  })
}
