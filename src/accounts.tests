// Signing up, with and without JOIN_CODE, and changing a password.
import json
import tasks
import server/scenarios {
  Reply, TestClient, anonymous, as_user, checkpoint, count_writes_containing, kill, power_loss,
  start, wait,
}
import ./steps { Credentials, Farm, add_site, area, send_passwords, sign_up, upload, with_server }

const code = "sunny-hilltop-2027"

fn restart_with(join_code: Str) {
  kill()
  start(["JOIN_CODE={join_code}"])
}

fn join_as(name: Str, sent_code: Str? = none) -> Reply {
  anonymous().post("/join", Credentials(name, code: sent_code).to_json())
}

fn can_log_in(name: Str, password: Str? = none) -> Bool {
  status = anonymous().post("/login", Credentials(name, password).to_json()).status()
  expect status is 200 | 401
  status == 200
}

fn is_refusal(reply: Reply) -> Bool {
  reply.status() == 403 and reply.text_at("error") == "bad_join_code"
}

test "once JOIN_CODE is set, joining needs it, and logging in doesn't" with scenarios {
  with_server(() => {
    _ = sign_up("ann")
    restart_with(code)
    expect steps.log_in("ann").get("/sites").status() == 200

    refused = join_as("bob", "Sunny-hilltop-2027")
    expect is_refusal(join_as("bob")) and is_refusal(refused)
    expect not can_log_in("bob")
    expect is_refusal(anonymous().post("/join", "[[["))
    taken = join_as("ann", "Sunny-hilltop-2027")
    expect is_refusal(taken) and taken.body == refused.body

    expect as_user("bob").with_login(join_as("bob", code)).get("/sites").status() == 200
    expect join_as("ann", code).status() == 409

    restart_with("a different code, for 2028")
    expect can_log_in("ann") and can_log_in("bob")
    expect is_refusal(join_as("cy", code))
  })
}

test "the server doesn't start with a JOIN_CODE of under 16 characters" with scenarios {
  with_server(() => {
    short = each("abcdefghijklmno", "Ω", "ééééééééééééééé")
    kill()
    since = checkpoint()
    start(["JOIN_CODE={short}"])
    expect since.exit_codes() == [2]
    expect since.was_logged("JOIN_CODE") and not since.was_logged(short)
    expect not since.was_logged("listening") and since.output() == ""

    start(["JOIN_CODE=abcdefghijklmnop"])
    expect join_as("ann", "abcdefghijklmnop").status() == 200
  })
}

test "with an empty JOIN_CODE anyone may join, and a code that's sent is ignored" with scenarios {
  with_server(() => {
    restart_with("")
    expect join_as("ann").status() == 200 and join_as("bob", "anything").status() == 200
  })
}

// ## Whatever a stranger sends

type Position = Int where 0 <= it < code.size
const extras: [Str] = ["x", " ", "\n", "\u{0}", "é", code]
type Extra = Int where 0 <= it < extras.size

type Guess =
  | right
  | cut_short(Position)
  | changed(Position)
  | before(Extra)
  | after(Extra)
  | capitals

fn Guess.text(self) -> Text {
  match self {
    :right => code
    :cut_short(at) => code[..at]
    :changed(at) => "{code[..at]}?{code[at + 1..]}"
    :before(extra) => "{extras[extra]}{code}"
    :after(extra) => "{code}{extras[extra]}"
    :capitals => code.upper_ascii()
  }
}

// Only the first two put it where it belongs.
type Place =
  | json_body
  | form_body
  | query
  | header
  | list
  | broken_json
  | whole_body
  | replaced_by_true
  | replaced_by_null

data Attempt { name: Which, guess: Guess, place: Place }

const names: [Str] = ["ann", "bob", "cy"]
type Which = Int where 0 <= it < names.size

fn Attempt.send(self) -> Reply {
  (name, guess) = (names[@name], @guess.text())
  login = Credentials(name).to_json()
  opening = "{login.trim_suffix("}")},\"code\":"
  match @place {
    :json_body => join_as(name, guess)
    :form_body => anonymous().post("/join", Credentials(name, code: guess).to_form(), :form)
    :query => anonymous().post("/join?code={guess.percent_encode()}", login)
    :header => anonymous().with_header("code", guess.percent_encode()).post("/join", login)
    :list => anonymous().post("/join", "{opening}[{json.quote(guess)}]}")
    :broken_json => anonymous().post("/join", "{opening}{json.quote(guess)}")
    :whole_body => anonymous().post("/join", guess)
    :replaced_by_true => anonymous().post("/join", "{opening}true}")
    :replaced_by_null => anonymous().post("/join", "{opening}null}")
  }
}

test "just those who send the code get accounts, and nothing gives the code away" (
  attempts: [Attempt; 12],
) with scenarios {
  with_server(() => {
    _ = sign_up("ann")
    since = checkpoint()
    restart_with(code)
    refusal = join_as("nobody")
    expect is_refusal(refusal)

    var joined = Set.of(["ann"])
    for attempt in attempts {
      reply = attempt.send()
      expect not reply.contains(code)
      if attempt.guess is :right and attempt.place is :json_body | :form_body {
        expect reply.status() == if joined.add(names[attempt.name]) { 200 } else { 409 }
      } else {
        expect reply.status() == 403 and reply.body == refusal.body
      }
    }

    for name in names { expect can_log_in(name) == joined.has(name) }
    wait(5s)  // The log is written a little later.
    expect since.was_logged("POST /join") and since.places_reached(code) == []
    expect count_writes_containing(code) == 0
  })
}

test "refused tries and sign-ups share one limit, even when they come at once" with scenarios {
  with_server(() => {
    restart_with(code)
    expect join_as("ann", code).status() == 200
    expect join_as("ann", code).status() == 409  // As without a code, this doesn't count.
    for _ in 0..595 { expect is_refusal(join_as("bob", "a guess")) }

    // Four of the 600 are left. After those, even a right guess learns nothing.
    statuses = tasks.map_index(10, i => join_as("guesser{i}", "guess {i}").status())
    expect statuses.count(it => it == 403) == 4 and statuses.count(it => it == 429) == 6
    limited = join_as("bob", code)
    expect limited.status() == 429 and limited.body == join_as("bob").body
    expect can_log_in("ann") and not can_log_in("bob")

    wait(6s)
    expect join_as("bob", code).status() == 200 and join_as("cy", code).status() == 429
  })
}

// ## Changing a password

const fresh = "another long one"

fn is_signed_in(person: TestClient) -> Bool {
  status = person.get("/sites").status()
  expect status is 200 | 401
  status == 200
}

test "a new password ends the account's earlier tokens, and keeps its sites" with scenarios {
  with_server(() => {
    (first, second, pat) = (sign_up("ann"), steps.log_in("ann"), sign_up("pat"))
    _ = add_site(first)
    since = checkpoint()
    join_code = each("", code)
    restart_with(join_code)

    wrong = send_passwords(first, "pat password", fresh)
    expect wrong.status() == 403 and wrong.text_at("error") == "bad_password"
    expect send_passwords(first, "ann password", "short").status() == 400
    expect first.post("/password", `{"new_password":"another long one"}`).status() == 400
    expect send_passwords(anonymous(), "ann password", fresh).status() == 401
    expect is_signed_in(first) and is_signed_in(second) and can_log_in("ann")

    changed = send_passwords(first, "ann password", fresh)
    expect changed.status() == 200 and not is_signed_in(first) and not is_signed_in(second)
    wait(5s)  // The log is written a little later.
    expect since.places_reached(fresh) == [] and count_writes_containing(fresh) == 0

    restart_with(join_code)
    expect not is_signed_in(first) and not is_signed_in(second) and is_signed_in(pat)
    expect as_user("ann").with_login(changed).get("/sites").text_at("items.0.role") == "manager"
    expect not can_log_in("ann")
    login = anonymous().post("/login", Credentials("ann", fresh).to_json())
    expect login.body.replace(login.text_at("token"), changed.text_at("token")) == changed.body
  })
}

test "a bad new password is refused before a wrong old one" with scenarios {
  with_server(() => {
    ann = sign_up("ann")
    expect send_passwords(ann, "not her password", "short").status() == 400 and is_signed_in(ann)
  })
}

test "a new password is refused just if /join would refuse it" with scenarios {
  with_server(() => {
    name = "Zoë Strauß"
    weak: List<Text> = ["", "7 chars", "ééééééé", "password", "12345678", "        "]
    like_the_name: List<Text> = [
      name,
      "ZOË STRAUSS",
      " zoe\u{308} strauß\n",
      "Zoe Strauß",
      "{name}\u{0}",
    ]
    long: List<Text> = ["ab ".repeat(1_365) + "c", "ab ".repeat(1_365) + "cd", "é ".repeat(2_000)]
    passwords = weak + like_the_name + long
    password = passwords[each(0..passwords.size)]

    joined = anonymous().post("/join", Credentials(name, password).to_json())
    if joined.status() == 200 {
      zoe = as_user("zoe").with_login(joined)
      expect send_passwords(zoe, password, password).status() == 200 and not is_signed_in(zoe)
    } else {
      zoe = as_user("zoe").with_login(join_as(name))
      refusal = send_passwords(zoe, "{name} password", password)
      expect refusal.status() == 400 and refusal.body == joined.body
      expect is_signed_in(zoe) and can_log_in(name)
    }
  })
}

test "a stolen token gets ten guesses at the password, and then one every 30 s" with scenarios {
  with_server(() => {
    thief = sign_up("ann")
    for i in 0..10 {
      expect send_passwords(thief, "guess {i}", fresh).status() == 403
    }

    expect send_passwords(thief, "ann password", fresh).status() == 429

    wait(30s)
    statuses = tasks.map_index(10, i => send_passwords(thief, "guess {i}", fresh).status())
    expect statuses.count(it => it == 403) == 1 and statuses.count(it => it == 429) == 9
    expect is_signed_in(thief) and can_log_in("ann")

    wait(30s)
    expect send_passwords(thief, "ann password", fresh).status() == 200
  })
}

test "of two changes at once only one is made, and a login meanwhile doesn't outlast it"
    with scenarios {
  with_server(() => {
    (ann, thief) = (sign_up("ann"), steps.log_in("ann"))
    (hers, theirs, login) = simulate(
      only: [],
      () => tasks.all(
        () => send_passwords(ann, "ann password", fresh),
        () => send_passwords(thief, "ann password", "the thief's own"),
        () => anonymous().post("/login", Credentials("ann").to_json()),
      ),
    )

    expect (hers.status() == 200) != (theirs.status() == 200)
    for (reply, password) in [(hers, fresh), (theirs, "the thief's own")] {
      expect can_log_in("ann", password) == (reply.status() == 200)
      if reply.status() == 200 { expect is_signed_in(as_user("ann").with_login(reply)) }
    }

    expect not is_signed_in(ann) and not is_signed_in(thief) and not can_log_in("ann")
    if login.status() == 200 { expect not is_signed_in(as_user("ann").with_login(login)) }
  })
}

test "an upload that's under way, or a repeated request, doesn't get an earlier token in"
    with scenarios {
  with_server(() => {
    Farm { survey, .. } = Farm()
    repeater = anonymous().with_header("idempotency-key", "login")
    thief = as_user("thief").with_login(repeater.post("/login", Credentials("ann").to_json()))
    changer = steps.log_in("ann").with_header("idempotency-key", "change")

    // A short upload is refused as it's saved. A long one is cut off when its token is next
    // checked.
    (duration, status) = each((2s, 401), (60s, 504))
    (uploaded, changed) = tasks.all(
      () => upload(thief.with_slow_body(duration), survey, area(0, 0, 9, 9), 80),
      () => {
        wait(1s)
        send_passwords(changer, "ann password", fresh)
      },
    )

    expect uploaded.status() == status
    expect as_user("ann").with_login(changed).get("{survey}/pictures").int_at("items.size") == 0
    expect repeater.post("/login", Credentials("ann").to_json()).status() == 401
    expect send_passwords(changer, "ann password", fresh).status() == 401
  })
}

test "whatever fails, the old password and its tokens end together, and for good" with scenarios {
  with_server(() => {
    (first, second) = (sign_up("ann"), steps.log_in("ann"))
    reply = simulate(() => send_passwords(first, "ann password", fresh))

    power_loss()
    start([])
    is_changed = can_log_in("ann", fresh)
    expect can_log_in("ann") == not is_changed
    expect is_signed_in(first) == not is_changed and is_signed_in(second) == not is_changed
    if reply.end is :status(200) {
      expect is_changed and is_signed_in(as_user("ann").with_login(reply))
    }
  })
}
