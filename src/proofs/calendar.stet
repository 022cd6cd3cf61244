// Carries what's proved of the planner's answer over to the stored rows.
part of calendar

// One call of `replan`, with the values that it works out.
spec data Replanning {
  before: State,
  after: State,
  survey: Survey,
  in_line: List<InLine>,
  jobs: List<Job>,
  begun: List<Slot>,
  standings: List<Standing>,
}

spec fn Replanning.is_read(self) -> Bool {
  @survey.describes(@before)
    and @survey.has_slots(false, @begun)
    and line.is_line_of(@before.releases, @survey.now, @in_line)
    and @jobs.size == @in_line.size
    and (every at in 0..@in_line.size {
      @survey.has_prerequisites(@before, @in_line, at, @jobs[at].after)
    })
    and every at, entry in @in_line {
      @survey.is_job_of(@before, @jobs[at], entry.release) and @jobs[at].standing == entry.standing
    }
}

spec fn Replanning.is_planned(self) -> Bool {
  @standings.size == @jobs.size
    and (every at in 0..@jobs.size {
      planner.is_sound(@survey.facts, @begun, @jobs[at], @standings[at])
    })
    and (every at in 0..@jobs.size {
      planner.heeds_prerequisites(@jobs[..at], @standings[..at], @jobs[at], @standings[at])
    })
    and every later in 0..@jobs.size {
      every earlier in 0..later {
        planner.get_along(
          @survey.facts,
          @jobs[earlier],
          @standings[earlier],
          @jobs[later],
          @standings[later],
        )
      }
    }
}

spec fn Replanning.is_saved(self) -> Bool {
  identical(@after.systems, @before.systems)
    and identical(@after.freezes, @before.freezes)
    and identical(@after.hours, @before.hours)
    and @standings.size == @in_line.size
    and (every at, entry in @in_line {
      line.is_saved(entry, @standings[at], @after.releases.row(entry.id))
    })
    and every id: Text {
      identical(@after.releases.row(id), @before.releases.row(id))
        or any entry in @in_line { entry.id == id }
    }
}

proof fn is_well_booked(run: Replanning) {
  require run.is_read(), run.is_planned(), run.is_saved()
  claim promises.are_well_booked(run.after, run.survey.now)

  prove every at in 0..run.in_line.size {
    if run.after.releases.row(run.in_line[at].id) is some(release)
        and release.stage is :booked(start) {
      fits(run.after, release, start, run.survey.now)
        and not is_blocked(run.after, release)
        and is_free(run.after, run.in_line[at].id, release, start)
    }
  } by {
    booking_is_good(run, at)
  }

  prove every at in 0..run.in_line.size {
    if run.after.releases.row(run.in_line[at].id) is some(release)
        and release.stage is :booked(start) {
      not is_held(run.after.releases, release)
        and is_after_prerequisites(run.after.releases, release, start)
    }
  } by {
    booking_is_ready(run, at)
  }
}

proof fn booking_is_ready(run: Replanning, at: Int) {
  require run.is_read(), run.is_planned(), run.is_saved(), 0 <= at < run.in_line.size
  claim if run.after.releases.row(run.in_line[at].id) is some(release)
      and release.stage is :booked(start) {
    not is_held(run.after.releases, release)
      and is_after_prerequisites(run.after.releases, release, start)
  }

  if run.after.releases.row(run.in_line[at].id) is some(release)
      and release.stage is :booked(start) {
    prerequisites_agree(run, at, release, start)
  }
}

// What the planner is told of a job's prerequisites is true of their rows, once those are saved.
proof fn prerequisites_agree(run: Replanning, at: Int, release: Release, start: Minute) {
  require run.is_read(), run.is_saved(), 0 <= at < run.in_line.size
  require release.after == run.in_line[at].release.after
  claim planner.is_held(run.standings[..at], run.jobs[at]) == is_held(run.after.releases, release)
  claim planner.is_behind_prerequisites(run.jobs[..at], run.standings[..at], run.jobs[at], start)
    == order.is_behind_prerequisites(run.after, release, start)

  prove run.survey.has_prerequisites(run.before, run.in_line, at, run.jobs[at].after)
  prove run.jobs[at].after.size == release.after.size
  prove every index in 0..release.after.size { run.agrees_on(at, index, start) }
}

spec fn Replanning.agrees_on(self, at: Int, index: Int, start: Minute) -> Bool {
  0 <= at < min(@jobs.size, @standings.size)
    and @jobs[at].after.get(index) is some(prerequisite)
    and @in_line.get(at) is some(entry)
    and entry.release.after.get(index) is some(id)
    and @after.releases.row(id) is some(other)
    and prerequisite.has_time(@standings[..at]) == promises.has_time(other)
    and prerequisite.is_passed_by(@jobs[..at], @standings[..at], start)
      == (not promises.ends_after(other, start)
        and if other.stage is :displaced(place) { place <= start })
}

proof fn keeps_followers_behind(run: Replanning) {
  require run.is_read(), run.is_planned(), run.is_saved(), are_turns_unique(run.before)
  require line.is_in_order(run.in_line), line.keeps_ties(run.after, run.in_line, run.in_line.size)
  claim order.followers_are_behind(run.after, run.survey.now)

  prove every at, entry in run.in_line {
    every index in 0..entry.release.after.size {
      run.after.releases.row(entry.id) is some(release)
        and run.after.releases.row(entry.release.after[index]) is some(other)
        and if other.is_in_line(run.survey.now) { order.is_ahead(other, release) }
    }
  } by {
    follower_is_behind(run, at, index)
  }
}

proof fn follower_is_behind(run: Replanning, at: Int, index: Int) {
  require run.is_read(), run.is_planned(), run.is_saved(), are_turns_unique(run.before)
  require line.is_in_order(run.in_line), line.keeps_ties(run.after, run.in_line, run.in_line.size)
  require 0 <= at < run.in_line.size, 0 <= index < run.in_line[at].release.after.size
  claim run.after.releases.row(run.in_line[at].id) is some(release)
    and run.after.releases.row(run.in_line[at].release.after[index]) is some(other)
    and if other.is_in_line(run.survey.now) { order.is_ahead(other, release) }

  (entry, job) = (run.in_line[at], run.jobs[at])
  id = entry.release.after[index]
  prove run.survey.has_prerequisites(run.before, run.in_line, at, job.after)
  if job.after[index] is :in_line(position) {
    prove 0 <= position < at and run.in_line[position].id == id
    prove planner.heeds_prerequisites(run.jobs[..at], run.standings[..at], job, run.standings[at])
    prove if run.standings[at] is :booked(_) { run.standings[position] is :booked(_) }
  }
}

proof fn booking_is_good(run: Replanning, at: Int) {
  require run.is_read(), run.is_planned(), run.is_saved(), 0 <= at < run.in_line.size
  claim if run.after.releases.row(run.in_line[at].id) is some(release)
      and release.stage is :booked(start) {
    fits(run.after, release, start, run.survey.now)
      and not is_blocked(run.after, release)
      and is_free(run.after, run.in_line[at].id, release, start)
  }

  (entry, job) = (run.in_line[at], run.jobs[at])
  if run.after.releases.row(entry.id) is some(release) and release.stage is :booked(start) {
    prove run.standings[at] == :booked(start)
    run.survey.rules_agree(run.before, job, entry.release)
    run.survey.slots_agree(run.before, false, run.begun, job, entry.release, start)
    prove not is_blocked(run.after, release)
    prove every other_at in 0..run.in_line.size {
      if other_at != at and run.after.releases.row(run.in_line[other_at].id) is some(other) {
        not promises.collides(run.after, release, start, other)
      }
    }
  }
}

proof fn keeps_order(run: Replanning) {
  require run.is_read(), run.is_planned(), run.is_saved()
  require line.is_in_order(run.in_line), line.keeps_ties(run.after, run.in_line, run.in_line.size)
  claim order.is_kept(run.before, run.after, run.survey.now)

  prove every later in 0..run.in_line.size {
    every earlier in 0..later {
      if run.after.releases.row(run.in_line[earlier].id) is some(mine)
          and run.after.releases.row(run.in_line[later].id) is some(yours) {
        order.isnt_overtaken(
          run.after,
          run.in_line[earlier].release,
          mine,
          run.in_line[later].release,
          yours,
        )
      }
    }
  }
}

spec fn Replanning.is_planned_promptly(self, at: Int) -> Bool {
  0 <= at < @jobs.size
    and @standings.size == @jobs.size
    and planner.is_prompt(
      @survey.facts,
      @begun,
      @jobs[..at],
      @standings[..at],
      @jobs[at],
      @standings[at],
    )
}

proof fn is_prompt(run: Replanning) {
  require run.is_read(), run.is_planned(), run.is_saved(), line.is_in_order(run.in_line)
  require every at in 0..run.jobs.size { run.is_planned_promptly(at) }
  claim order.bookings_stay(run.before, run.after, run.survey.now)
  claim order.all_go_promptly(run.before, run.after, run.survey.now)
  claim order.places_stay(run.before, run.after, run.survey.now)

  prove every at, entry in run.in_line {
    every start: Int { run.is_prompt_for(entry, start) }
  } by {
    one_is_prompt(run, at, start)
  }

  prove every at, entry in run.in_line {
    every start: Int { run.keeps_place_for(entry, start) }
  } by {
    one_keeps_its_place(run, at, start)
  }
}

spec fn Replanning.is_prompt_for(self, entry: InLine, start: Minute) -> Bool {
  (was, now) = (entry.release, @survey.now)
  if @after.releases.row(entry.id) is some(release)
      and order.is_open_to(@before, @after, entry.id, was, start, now) {
    (if not was.is_emergency and was.stage == :booked(start) { release.stage == was.stage })
      and if order.is_in_turn(@before, @after, entry.id, was, start, now) {
        release.stage is :booked(found) and found <= start
      }
  }
}

proof fn one_is_prompt(run: Replanning, at: Int, start: Minute) {
  require run.is_read(), run.is_planned(), run.is_saved(), line.is_in_order(run.in_line)
  require run.is_planned_promptly(at)
  claim run.is_prompt_for(run.in_line[at], start)

  (entry, job, facts, now) = (run.in_line[at], run.jobs[at], run.survey.facts, run.survey.now)
  (ahead, standings) = (run.jobs[..at], run.standings[..at])
  if order.is_open_to(run.before, run.after, entry.id, entry.release, start, now) {
    run.survey.rules_agree(run.before, job, entry.release)
    run.survey.slots_agree(run.before, false, run.begun, job, entry.release, start)
    prove fits(run.before, entry.release, start, now)
    prove promises.has_failed(run.before.releases, entry.release.system)
      == promises.has_failed(run.after.releases, entry.release.system)
    prove not is_blocked(run.before, entry.release)
    prove every earlier in 0..at {
      run.after.releases.row(entry.id) is some(release)
        and run.after.releases.row(run.in_line[earlier].id) is some(other)
        and not promises.collides(run.after, entry.release, start, other)
        and not order.would_overtake(
          run.after,
          entry.release,
          release,
          start,
          run.in_line[earlier].release,
          other,
        )
    }

    if run.after.releases.row(entry.id) is some(release) {
      prerequisites_agree(run, at, release, start)
    }

    prove planner.is_open(facts, run.begun, ahead, standings, job, start)
    prove if job.place() is some(place) and place <= start {
      planner.is_behind_own(facts, ahead, standings, job, start)
    }

    prove if order.is_in_turn(run.before, run.after, entry.id, entry.release, start, now) {
      planner.is_behind_displaced(facts, ahead, standings, job, start)
    }
  }
}

spec fn Replanning.keeps_place_for(self, entry: InLine, start: Minute) -> Bool {
  if @after.releases.row(entry.id) is some(release)
      and release.stage is :displaced(place)
      and order.is_in_turn(@before, @after, entry.id, entry.release, start, @survey.now)
      and order.overtakes_nobody(@before, @after, entry.id, entry.release, start, @survey.now)
      and order.is_behind_prerequisites(@after, release, start) {
    place <= start
  }
}

proof fn one_keeps_its_place(run: Replanning, at: Int, start: Minute) {
  require run.is_read(), run.is_planned(), run.is_saved(), line.is_in_order(run.in_line)
  require run.is_planned_promptly(at)
  claim run.keeps_place_for(run.in_line[at], start)

  (entry, job, facts, now) = (run.in_line[at], run.jobs[at], run.survey.facts, run.survey.now)
  (ahead, standings) = (run.jobs[..at], run.standings[..at])
  if order.is_in_turn(run.before, run.after, entry.id, entry.release, start, now)
      and order.overtakes_nobody(run.before, run.after, entry.id, entry.release, start, now) {
    prove planner.is_behind_own(facts, ahead, standings, job, start)
    prove planner.is_behind_displaced(facts, ahead, standings, job, start)
    if run.after.releases.row(entry.id) is some(release) {
      prerequisites_agree(run, at, release, start)
    }
  }
}
