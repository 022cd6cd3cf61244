// Recording and lifting freezes.
import server/scenarios { wait }
import ../main { with_server }
import ./helpers { freeze, log_in, march }

with scenarios

test "a freeze covers whole minutes, and is listed until it ends or is lifted" {
  with_server(() => {
    ida = log_in("ida")
    later = freeze(ida, "05T00:00", "08T00:00").text_at("id")
    expect freeze(ida, "2027-03-01T11:00:30+01:00", "2027-03-01T11:00:01Z").status() == 201
    listed = ida.get("/freezes")
    expect listed.text_at("freezes.0.from") == march("01T10:00")
    expect listed.text_at("freezes.0.until") == march("01T11:01")

    wait(3h)
    expect ida.get("/freezes").int_at("freezes.size") == 1
    expect ida.delete("/freezes/{later}").status() == 200
    expect ida.delete("/freezes/{later}").status() == 404
    expect ida.get("/freezes").int_at("freezes.size") == 0
  })
}

test "a freeze has to end after it begins, in the future and in a year that can be written" {
  with_server(() => {
    ida = log_in("ida")
    expect freeze(ida, "05T00:00", "05T00:00").status() == 400
    expect freeze(ida, "01T07:00", "01T08:00").status() == 400
    expect freeze(ida, "05T00:00", "9999-12-31T23:59:59Z").status() == 400
    expect freeze(ida, "0000-01-01T00:00:00Z", "9999-12-31T23:59:00Z").status() == 201
  })
}
