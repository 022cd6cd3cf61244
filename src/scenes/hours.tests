// Recording people's shifts and absences.
import json
import tasks
import server/scenarios
import ../hours { Shift }
import ../main { with_server }
import ./helpers {
  Company, add_person, book, give_leave, log_in, march, set_daily_hours, set_hours, starts_in,
  with_company,
}

with scenarios

test "an admin records a person's hours" {
  with_server(() => {
    ida = log_in("ida")
    _ = add_person(ida, "ann")
    ann = log_in("ann")
    expect ann.get("/people/ann/hours").status() == 404
    expect set_hours(ann, "ann", "09:00", "17:00").status() == 403
    expect set_hours(ida, "eve", "09:00", "17:00").status() == 404
    expect set_hours(ida, "ann", "09:00", "17:00").status() == 200
    expect ann.get("/people/ann/hours").text_at("shifts.0.until") == "17:00"

    for (field, hours) in [
      ("zone", `{"zone":"Mars/Olympus","shifts":[]}`),
      ("shifts[0].from", `{"zone":"UTC","shifts":[{"days":["mon"],"from":"9am","until":"17:00"}]}`),
      (
        "away[0].until",
        `{"zone":"UTC","shifts":[],"away":[{"from":"2027-04-02T00:00:00Z","until":"2027-04-01T00:00:00Z"}]}`,
      ),
    ] {
      expect ida.put("/people/ann/hours", hours).text_at("field") == field
    }
  })
}

test "new hours keep a person's absences, unless a list of them is sent" {
  with_company((Company { ida, ann, .. }) => {
    leave = give_leave(ida, "ann", "08T00:00", "22T00:00").json_at("away")
    shifts: List<Shift> = [
      Shift { days: [:mon, :tue, :wed, :thu, :fri], from: "10:00", until: "18:00" },
    ]
    hours = json.object().put("zone", "UTC").put("shifts", shifts).finish()
    expect ida.put("/people/ann/hours", hours).json_at("away") == leave
    api = book(ann, "api", "08T09:00", gets: "22T10:00")

    erased = set_hours(ida, "ann", "10:00", "18:00", away: [])
    expect erased.json_at("away") == "[]" and starts_in(erased, "moved") == []
    expect ann.get("/releases/{api}").text_at("start") == march("22T10:00")
    _ = book(ann, "blog", "08T09:00", gets: "08T10:00")
  })
}

test "leave is kept even if someone changes the shifts at the same moment" {
  with_company((Company { ida, .. }) => {
    statuses = simulate(only: [], () => tasks.map_index(2, i => {
      if i == 0 {
        return give_leave(ida, "ann", "08T00:00", "22T00:00").status()
      }

      set_daily_hours(ida, "ann", 10, 18).status()
    }))

    expect statuses == [200, 200]
    expect ida.get("/people/ann/hours").text_at("away.0.until") == march("22T00:00")
  })
}

// It takes the fields from what's saved, so that it also covers any that are added later.
test "a field that's left out of a PUT, or is null, never loses what was saved" {
  (path, is_null) = (each("/people/ann/hours", "/systems/api"), each(false, true))
  with_company((Company { ida, .. }) => {
    _ = give_leave(ida, "ann", "08T00:00", "22T00:00")
    saved = ida.get(path)
    names = json.decode<Map<Text, json.RawJson>>(saved.body).keys()
    fields = names.filter(name => name != "name" and name != "related")
    for left_out in [""] + fields {
      members = fields.filter_map(name => {
        if name != left_out { return "\"{name}\":{saved.json_at(name)}" }
        if is_null { "\"{name}\":null" } else { none }
      })

      is_optional = left_out == "" or (left_out == "away" and not is_null)
      expect ida.put(path, "\{{members.join(",")}}").status() == if is_optional { 200 } else { 400 }
      expect ida.get(path).body == saved.body
    }
  })
}
