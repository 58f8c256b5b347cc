// Starts the radio for the messages that wait for it, or drops them.
part of scheduler

// Starts the radio once that leaves every waiting reserve's floor, if the startup is still covered
// without the messages that have to be dropped. The caller doesn't get a turn in between, or it
// could hold up the start forever by submitting those again.
fn Scheduler.judge_start(edit self) {
  proved require @can_finish_emergency_job()
  claim @can_finish_emergency_job()
  claim @has_served_since(old self) and @has_radio_for_messages_since(old self)

  while @accounts.can_start_radio() {
    invariant @has_served_since(old self) and @has_radio_for_messages_since(old self)

    if not @accounts.would_start_break_a_floor() { return @start_radio() }
    @drop_highest_floors()
  }
}

fn Scheduler.drop_highest_floors(edit self) {
  proved require @accounts.is_startup_covered() and @accounts.would_start_break_a_floor()
  proved require @can_finish_emergency_job()
  claim @can_finish_emergency_job()
  claim @has_served_since(old self) and @has_radio_for_messages_since(old self)

  tasks = @accounts.waiting_with_highest_floor().map(id => @waiting_task(:reserve(id)))
  @accounts.note_hold_ups()
  for task in tasks {
    invariant @has_served_since(old self) and @has_radio_for_messages_since(old self)
    invariant every other in tasks { @accounts.has_held_up_radio(other) }

    @drop_waiting_message(task)
  }
}

fn Scheduler.waiting_task(self, account: Account) -> Size {
  @backlog.first(account) else panic("an account that waits for the radio has a task")
}

fn Scheduler.start_radio(edit self) {
  proved require @accounts.is_startup_covered() and @accounts.can_start_within_floors()
  proved require @can_finish_emergency_job()
  claim @can_finish_emergency_job()
  claim @has_served_since(old self) and @is_radio_on()

  @events.push_back(:radio_started)
  senders = @accounts.start_radio()
  spec paid = self
  for at, task in senders {
    invariant @can_finish_emergency_job() or @has_emergency_task(senders)
    invariant every other, _ in paid.backlog.jobs {
      earlier = paid.standing(other)
      if senders[..at].has(other) {
        @standing(other) == Standing { ..earlier, job: none, finishes: earlier.finishes + 1 }
      } else {
        @standing(other) == earlier
      }
    }

    @finish(task)
  }

  for at, task in senders {
    invariant @can_finish_emergency_job() or @has_emergency_task(senders[at..])
    invariant @has_served_since(old self)

    @advance_queue(@accounts.bills[task].account)
  }
}

fn Scheduler.drop_waiting_message(edit self, task: Size) {
  proved require @can_finish_emergency_job() and task < @backlog.jobs.size
  proved require match @accounts.bills[task].account {
    :emergency => @accounts.waiting_cost(task) is not none and not @accounts.is_startup_covered()
    :reserve(_) => @may_be_dropped_for_start(task)
  }

  claim @can_finish_emergency_job()
  claim @has_served_since(old self) and @has_radio_for_messages_since(old self)

  account = @accounts.bills[task].account
  @interrupt(account)
  @drop_unaffordable(task)
  @advance_queue(account)
}
