// Canceling a release, and reporting its success.
import server/scenarios { wait }
import ./helpers { Company, act, book, march, starts_in, with_company }

with scenarios

test "an owner cancels a release until it begins, and then only an admin can" {
  with_company((Company { ida, ann, bo }) => {
    (first, second) = (book(ann, "api", "01T10:00"), book(ann, "api", "01T10:00", gets: "01T11:00"))
    expect act(bo, first, "cancel").status() == 403
    expect starts_in(act(ann, first, "cancel"), "moved") == []
    expect act(ann, first, "cancel").text_at("error") == "wrong_stage"
    _ = book(bo, "db", "01T10:00")

    wait(125m)
    expect act(ann, second, "cancel").status() == 403
    canceled = act(ida, second, "cancel")
    expect canceled.text_at("end") == march("01T11:05")
      and canceled.text_at("history.0.by") == "ida"
    _ = book(bo, "db", "01T10:00", gets: "01T11:06")
  })
}

test "success is reported after the observation, and gives back the rollback time" {
  with_company((Company { ann, bo, .. }) => {
    id = book(ann, "api", "01T10:00")
    wait(99m)
    expect act(ann, id, "succeed").text_at("error") == "wrong_stage"
    wait(1m)
    expect act(bo, id, "succeed").status() == 403
    expect act(ann, id, "succeed").text_at("status") == "succeeded"
    expect act(ann, id, "succeed").text_at("error") == "wrong_stage"
    _ = book(bo, "db", "01T10:00", gets: "01T10:41")
  })
}
