# Notes

## Rules that must always hold
1. No energy appears or vanishes. What was spent, plus what's in the battery and every reserve, is
   exactly the starting charge.
2. The energy for my final upload is still there when I need it. Only an emergency task can lower
   the emergency reserve.
3. The radio starts only when the tasks that wait for it have together covered its startup cost, and
   nobody else is charged for that.
4. A task runs only while its own reserve can pay, and no reserve goes below zero.
5. No reserve can hoard. One with no job holds at most what came in during this drain period and the
   last, and a gift counts from when its energy left the battery. What a job saves past the drain is
   for that job alone, and is never given to another reserve. What's left of it goes back to the
   battery at the reserve's next payment, or when the job is canceled or dropped.
6. An idle reserve costs no work, and when or how often I look at it makes no difference. One with a
   floor costs none until it's cut off, and none afterward.
7. The emergency reserve never pays for a millisecond of a job that it can't pay to finish. A
   compute job that it can pay for in full is finished, unless I cancel it or another emergency job
   takes the energy.
8. Once I've had every event, the ordinary energy covers the next payment of each ordinary job
   that's first in its reserve, plus that reserve's floor. A job that it covers is never dropped,
   unless it's a waiting message whose floor a radio start would break, and no waiting reserve has a
   higher one.
9. No payment by a task, alone or in a radio start, leaves the ordinary energy below its own
   reserve's floor.
10. Once I've had every event, a reserve whose floor is above the ordinary energy holds nothing, and
    has no job. It's reported once each time that it becomes cut off.
11. A gift is either refused and changes nothing, or arrives in full. None of it goes back to the
    battery before the current drain period ends, unless the receiver becomes cut off. The gift
    itself spends nothing and is billed to nobody, and what the receiver's tasks then spend is
    billed to them.

## Other rules
### Taps and time
- A tap can't join a reserve to itself. Longer loops are allowed, but one that nothing feeds can't
  be closed until it's fed again.
- When the battery is flat, less than one millisecond of the taps' flow may be left in it.
- A deadline in the past lets no time pass.
- Reserves, taps and tasks are never removed.

### The processor
- A millisecond on the processor is paid for as it starts, before that millisecond's energy flows
  in.
- A compute job of 0 ms finishes at once, for nothing, even in a reserve that's cut off.
- A task that shares a reserve goes to the back as its millisecond ends. So if that millisecond left
  too little for its next one, it's only dropped when it comes first again.

### The radio
- A task offers the radio nothing until it can pay for its own message, so a large message doesn't
  hold up other reserves' small ones. A canceled task pays nothing toward the startup.
- Sending takes no time, and doesn't keep the radio awake any longer.
- A start isn't held up for the messages behind a reserve's first. They go too only if the reserve
  can pay for them before the radio sleeps again. A radio whose `awake_for` is 0 sends the messages
  that started it, and is asleep again at once.
- The radio starts inside `next_event` or `run_until`, so messages that are submitted together share
  a startup if each is first in its own reserve, and that reserve can pay for it by then. Their
  `finished` events come in no promised order. Either call between two submits may start the radio
  or drop an emergency message without the second, even if no time passes.

### Drops, floors and cut-offs
- A job that a message or a start leaves too little for is dropped at that moment, after that
  payment's events and those of the messages that the payers' own reserves send next. One that a
  millisecond on the processor leaves too little for is dropped as that millisecond ends. The same
  goes for a cut-off. Drops and cut-offs that come together have no promised order.
- A dropped job is charged nothing more, and otherwise ends as if it were canceled.
- When a floor holds up the radio, the start is judged again before I get the `unaffordable` events.
  So submitting a dropped message again can't hold up a start that the others cover. The message
  behind a dropped one counts as waiting then, if its reserve can pay for it.
- A floor may be any amount. It limits what a reserve spends, and not what it saves, and it isn't
  passed along a tap.
- A reserve that's cut off keeps its taps and its net rate. The power that it would keep stays in
  the battery, and doesn't count toward pausing the taps. Restoring it brings no event, and it fills
  from empty.
- A cut-off is still reported if I restore the reserve before I've had the event. Changing the floor
  of a reserve that stays cut off brings no new event.

### Gifts
- A gift needs no tap, takes no time and changes no rate. A gift of 0 changes nothing, and is
  refused only if it's from a reserve to itself.
- The receiver uses a gift like its own energy. A job that was short goes ahead at that moment, and
  the gift counts toward the radio's startup.
- The giver's job carries on with what's left. If it can still make its next payment, it keeps its
  place in line for the processor. If not, it goes to the back once it has saved enough again.

### Emergency jobs
- An emergency task gets no priority for the processor.
- An emergency job comes up for a turn as soon as it's first among the emergency jobs. So one that's
  too big is reported then, even if ordinary tasks are ahead of it for the processor.
- An emergency message doesn't wait for help with the startup. It's dropped if the startup can't be
  covered at that moment, even if ordinary tasks would have saved the rest a millisecond later. It
  gets no help from a message that's dropped for its floor.
