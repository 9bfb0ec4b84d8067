import tasks
import server/scenarios { anonymous, as_user }
import ./testing/club { enroll, outcome, signed_in, with_server }

with scenarios

const new_member = `{"name":"eve","password":"eve password","role":"superintendent"}`

test "only the superintendent adds members" {
  with_server(() => {
    sue = signed_in("sue")
    dee = enroll(sue, "dee", "dispatcher")
    expect anonymous().post("/members", new_member).status() == 401
    expect dee.post("/members", new_member).status() == 403
    expect dee.get("/members").json_at("members")
      == `[{"name":"dee","role":"dispatcher"},{"name":"sue","role":"superintendent"}]`
    expect outcome(sue.post("/members", new_member)) == "201"
    expect outcome(sue.post("/members", new_member)) == "409 taken"
  })
}

test "a new role applies to a token that's already out, and so does a removal" {
  with_server(() => {
    sue = signed_in("sue")
    (cal, dee) = (enroll(sue, "cal", "crew"), enroll(sue, "dee", "dispatcher"))
    expect cal.post("/members", new_member).status() == 403
    expect outcome(sue.put("/members/cal/role", `{"role":"superintendent"}`)) == "204"
    expect cal.post("/members", new_member).status() == 201
    expect outcome(sue.delete("/members/dee")) == "204"
    expect dee.get("/members").status() == 401
    expect sue.delete("/members/dee").status() == 404
  })
}

test "the club can't lose its last superintendent" {
  with_server(() => {
    sue = signed_in("sue")
    expect outcome(sue.delete("/members/sue")) == "403 own_account"
    expect outcome(sue.put("/members/sue/role", `{"role":"crew"}`)) == "403 own_account"
  })
}

test "when two superintendents demote each other at once, one remains" {
  with_server(() => {
    sue = signed_in("sue")
    sam = enroll(sue, "sam", "superintendent")
    statuses = simulate(
      only: [],
      () => tasks.all(
        () => sue.put("/members/sam/role", `{"role":"crew"}`).status(),
        () => sam.put("/members/sue/role", `{"role":"crew"}`).status(),
      ),
    )

    expect statuses is (204, 403) | (403, 204)
    expect sue.get("/members").body.count("superintendent") == 1
  })
}

test "a member changes their password, and the superintendent resets a forgotten one" {
  with_server(() => {
    sue = signed_in("sue")
    first = enroll(sue, "cal", "crew")
    wrong = `{"old_password":"not this one","password":"a better one"}`
    expect outcome(first.put("/me/password", wrong)) == "403 bad_password"
    right = `{"old_password":"cal password","password":"a better one"}`
    second = as_user("cal").with_login(first.put("/me/password", right))
    expect first.get("/members").status() == 401 and second.get("/members").status() == 200

    expect outcome(sue.put("/members/cal/password", `{"password":"cal password"}`)) == "204"
    expect second.get("/members").status() == 401
    expect signed_in("cal").get("/members").status() == 200
  })
}
