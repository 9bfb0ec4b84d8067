import server/scenarios
import ./testing/club { add_cars, dispatch, move_to, outcome, pick_up, report, spot, with_server }
import ./testing/layouts { Club, open_line, start_session }

with scenarios

test "the history has each accepted report, newest first" {
  with_server(() => {
    Club { dee, cal, .. } = start_session()
    expect outcome(pick_up(cal, "box")) == "200"
    expect outcome(spot(cal, "box", "mill")) == "409 out_of_reach"
    expect outcome(move_to(dee, "barrow")) == "200"
    expect outcome(spot(cal, "box", "mill")) == "200"

    all = cal.get("/history")
    expect all.int_at("reports.size") == 3
    expect all.json_at("reports.0.move")
      == `{"type":"car","car":"box","from":{"train":"local"},"to":{"siding":"mill"},"from_step":1,"to_step":2}`
    expect all.json_at("reports.1.move")
      == `{"type":"train","train":"local","from":"ashby","to":"barrow"}`
    expect all.text_at("reports.0.by") == "cal" and all.text_at("reports.1.by") == "dee"
    expect all.is_time_near("reports.0.time", 0s)
  })
}

test "the history comes in pages, and by car or by train" {
  with_server(() => {
    cal = start_session().cal
    expect outcome(pick_up(cal, "box")) == "200"
    for stretch in ["barrow", "cove"] { expect outcome(move_to(cal, stretch)) == "200" }

    expect cal.get("/history?car=box").int_at("reports.size") == 1
    expect cal.get("/history?train=extra").int_at("reports.size") == 0
    expect cal.get("/history?train=local&car=box").status() == 400
    first = cal.get("/history?train=local&limit=2")
    second = cal.get("/history?train=local&limit=2&from={first.text_at("next")}")
    expect first.int_at("reports.size") == 2 and second.int_at("reports.size") == 1
    expect second.text_at("reports.0.move.car") == "box"
  })
}

test "a `from` that isn't the `next` of a page with the same filter gets the first page" {
  with_server(() => {
    sue = open_line([("mill", "b", 50)])
    add_cars(sue, [("K", 50, "dock", "mill")])
    dispatch(sue, "a", ["b"])
    report(sue, "+K b K>mill")
    first = sue.get("/history?limit=1")
    expect first.text_at("reports.0.move.to.siding") == "mill"
    expect sue.get("/history?limit=1&from={first.text_at("next")}").json_at("reports.0.move")
      == `{"type":"train","train":"local","from":"a","to":"b"}`
    for from in ["zz", sue.get("/history?limit=1&car=K").text_at("next")] {
      expect sue.get("/history?limit=1&from={from}").json_at("reports") == first.json_at("reports")
    }
  })
}
