// Random days of requests, which the referee judges.
import json
import random
import server/scenarios { wait }
import ../referee { Calendar, Listed, Referee }
import ./helpers {
  Company, Length, act, ask, drop, freeze, hand_over, is_wrong_stage, read_calendar, record_system,
  set_daily_hours, with_company,
}

with scenarios

type Step =
  | request
  | emergency
  | report
  | clear
  | freeze
  | lift
  | change_hours
  | change_dependency
  | follow
  | drop
  | hand_over

// Requests and reports come most often, so that the calendar fills up.
const plain_steps: List<Step> = Step.all.filter(step => step is not :follow | :drop | :hand_over)
  + [:request, :request, :request, :request, :emergency, :report]

const steps_with_followers: List<Step> = plain_steps + [:follow, :follow, :follow, :follow, :drop]

const steps_with_handovers: List<Step> = steps_with_followers + List.filled(5, Step.hand_over)

// Returns the id of the release that the step ended, if it ended one.
fn take_step(
  company: Company,
  edit referee: Referee,
  edit rng: random.Rng,
  steps: [Step],
  before: Calendar,
  now: Moment,
) -> Text {
  ida = company.ida
  systems = referee.depends_on.keys()
  system = systems[rng.below(systems.size)]
  (owner, client) = if rng.below(2) == 0 { ("ann", company.ann) } else { ("bo", company.bo) }
  soon = now + 1m * rng.below(240)
  step = steps[rng.below(steps.size)]
  match step {
    :request | :emergency | :follow => {
      (observation, emergency) = (rng.below(100), step is :emergency)
      listed = (before.order + before.waiting).map(each => each.id)
      after = listed.filter(_ => step is :follow and rng.below(listed.size) < 2)
      length = Length { rollout: 5, observation, rollback: 15 }
      var reply = ask(client, system, "{soon}", length, copy after.first_items(10), emergency)
      if emergency { reply = act(ida, reply.text_at("id"), "approve") }
      release = json.decode<Listed>(reply.body)
      expect release.start == referee.earliest(release, 1m * (observation + 20), soon, before, now)
      expect emergency
        or read_calendar(ida).order.filter(each => each.id != release.id) == before.order
    }
    :report => if not before.order.is_empty() {
      id = before.order[rng.below(min(before.order.size, 3))].id
      action = ["fail", "fail", "succeed", "cancel"][rng.below(4)]
      if act(ida, id, action).status() == 200 {
        if action != "succeed" { referee.fallen_through.add(id) }
        return id
      }
    }
    :drop => if before.waiting.first_where(each => not each.waiting_for.is_empty()) is some(held) {
      expect drop(ida, held.id, held.after[rng.below(held.after.size)]).status() == 200
    }
    :hand_over => {
      listed = before.order + before.waiting
      release = listed.get(rng.below(listed.size + 1)) else return ""
      to = if release.owner == "ann" { "bo" } else { "ann" }
      reply = hand_over(client, release.id, to)
      if release.owner != owner {
        expect reply.status() == 403
      } else if release.emergency or (release.start is some(start) and start <= now) {
        expect is_wrong_stage(reply)
      } else {
        expect reply.status() == 200 and reply.text_at("owner") == to
      }
    }
    :clear => if before.failures.first() is some(failed) {
      expect act(ida, failed.id, "clear").status() == 200
    }
    :freeze => {
      until = soon + 1m * (1 + rng.below(180))
      referee.freezes.push((freeze(ida, "{soon}", "{until}").text_at("id"), soon, until))
    }
    :lift => if referee.freezes.pop() is some((id, _, _)) {
      expect ida.delete("/freezes/{id}").status() == 200
    }
    :change_hours => {
      (from, until) = (6 + rng.below(6), 14 + rng.below(6))
      expect set_daily_hours(ida, owner, from, until).status() == 200
      referee.hours[owner] = (from, until)
    }
    :change_dependency => {
      depends_on = systems.filter(_ => rng.below(5) == 0)
      reply = record_system(ida, system, depends_on)
      if reply.status() == 200 {
        referee.depends_on[system] = depends_on
      } else {
        expect reply.text_at("error") == "under_way"
      }
    }
  }

  ""
}

test "a busy day or two passes the referee" {
  set_time_limit(5m)
  steps = each(plain_steps, steps_with_followers, steps_with_handovers)
  var rng = random.new(each(0..8))
  with_company(company => {
    var referee = Referee {
      depends_on: Map.of_pairs([
        ("db", []),
        ("api", ["db"]),
        ("web", ["api"]),
        ("reports", ["db"]),
        ("blog", []),
      ]),
      hours: Map.of_pairs([("ann", (9, 17)), ("bo", (9, 17))]),
    }

    for name in ["ann", "bo"] { _ = set_daily_hours(company.ida, name, 9, 17) }
    for _ in 0..100 {
      wait(1m * rng.below(40))
      (now, before) = (Clock.now().round_down(1m), read_calendar(company.ida))
      closed = take_step(company, edit referee, edit rng, steps, before, now)
      referee.judge(before, read_calendar(company.ida), closed, now)
    }
  })
}
