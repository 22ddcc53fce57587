// Signing up, with and without a join code.
import json
import server/scenarios { Reply, anonymous, as_user, start }
import ../main { with_server }
import ./lab { expect_refusal, log_in, new_lab, sign_up }

// `more` is any other members of the JSON body, each after a comma.
fn try_to_join(name: Str, more: Str = "") -> Reply {
  anonymous()
    .post("/join", "\{\"name\": {json.quote(name)}, \"password\": \"a long password\"{more}}")
}

test "a server with a join code signs up only those who send it" with scenarios {
  with_server(() => {
    _ = sign_up("ann")
    start(["JOIN_CODE=blue giraffe"])
    saved = scenarios.stored_rows()
    wrong = [`"Blue giraffe"`, `"blue giraffe "`, `"blue"`, `""`, `"\u0000"`, "null", "7", "[]"]
    for more in wrong.map(sent => ", \"join_code\": {sent}") + [""] {
      for name in ["dee", "ann", "dee@lab.example"] {
        expect_refusal(try_to_join(name, more), 403, "bad_join_code")
      }
    }

    expect scenarios.stored_rows() == saved

    right = `, "join_code": "blue giraffe"`
    expect as_user("dee").with_login(try_to_join("dee", right)).get("/studies").status() == 200
    expect try_to_join("ann", right).status() == 409
    expect anonymous()
      .post("/join", "name=eve&password=eve+password&join_code=blue+giraffe", :form)
      .contains("token")
    expect log_in("ann").get("/studies").status() == 200
    expect scenarios.count_writes_containing("blue giraffe") == 0
  })
}

test "a server with no join code, or an empty one, ignores any that's sent" with scenarios {
  with_server(() => {
    expect try_to_join("ann", `, "join_code": 7`).contains("token")
    start(["JOIN_CODE="])
    expect try_to_join("bo").contains("token")
    expect try_to_join("cy", `, "join_code": "blue giraffe"`).contains("token")
  })
}

test "nobody gets an account under an email address, which no lead could add" with scenarios {
  with_server(() => {
    expect_refusal(try_to_join("ann@lab.example"), 400, "bad_name")
  })
}

// Each printable ASCII character that isn't a letter or a digit, and some from other scripts.
fn odd_characters() -> List<Text> {
  ascii = List.filled_by(95, at => u8(32 + at))
  others: List<Text> = ["É", "李", "＠"]
  ascii.filter(byte => not byte.is_letter() and not byte.is_digit()).map(byte => "{Char(byte)}")
    + others
}

test "whoever gets an account can be added to a study by its name, and removed" with scenarios {
  with_server(() => {
    lab = new_lab()
    var refused = List<Text>()
    for name in odd_characters().flat_map(odd => [odd, "{odd}a", "a{odd}", "a{odd}b.c"]) {
      joined = try_to_join(name)
      if joined.status() == 400 {
        refused.push(name)
        continue
      }

      observer = as_user(name).with_login(joined)
      expect lab.add_observer(name).status() == 204 and observer.get(lab.path).status() == 200
      expect lab.remove_observer(name).status() == 204 and observer.get(lab.path).status() == 404
    }

    // Refusing every name would pass the rest of this test.
    expect refused == [" ", " a", "a ", ".", "/", "/a", "a/", "a/b.c", "a@", "a@b.c"]
  })
}
