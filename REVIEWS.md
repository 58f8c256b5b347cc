# Reviews
The owner has since decided the questions in both reviews of 2027-01-07. README.md and NOTES.md say
what holds today.

## 2027-01-07, after gifts were added
**No bug was found.**

### What was tried
- From a separate program that adds the package: the cases below, and "send now" with the demo's
  survey and report taps at 1,800 moments. The report went at once whenever the gift was accepted.
- 300,000 random runs of 120 steps, with amounts, periods and deadlines of every size up to the
  largest Int. Each was played both with and without stops during its waits. None panicked, lost
  energy or differed.
- 1,000 longer runs against the plain model, with up to 30 reserves and 40 taps where the tests have
  6 and 8. All agreed.
- A gift takes about 0.06 µs beside no other reserves, or a million that are idle, have floors or
  wait for the radio, and 0.2 µs beside a million that are saving. Five kinds of wait to the largest
  deadline each took under a second.

### For the owner to decide
README.md or NOTES.md allows each of these, but they could hurt a user. The handheld is the gift
ticket's: 36,000 J with 60 J for emergencies, a 9 J radio start and a ten-minute drain. A gets
100 mW, and B has no tap. In 1 to 3, `give` succeeds, and nothing reports that the energy went back
to the battery.

1. **A gift that covers a whole job may pay for one millisecond of it.** Submitting the job first,
   as README.md advises, doesn't help. Should a job keep a gift until it ends?
   - A submits a 1,000 J message. After an hour, B submits 1 W for 3 s, and A gives it 3 J. B reads
     3 J, but is billed 1 mJ and loses the rest. A day later its job is still waiting.
   - If two of B's tasks each submit a 1 J message instead, and A gives 11 J, only the first is sent.
   - A needn't have a job. If it has none, and the same 3 J are given for the same compute job at
     1,199,000 ms, B is billed 1.001 J, loses the rest and never finishes.
2. **A gift to a reserve with no job may never arrive.** A submits a 1,000 J message, and after an
   hour gives B 100 J. A falls from 360 J to 260 J, and B holds nothing. A caller can't read how much
   of a level is expired, so it can't tell beforehand. This is NOTES.md's first open question.
3. **Nor does a gift to a reserve that's cut off.** With B's floor at 36,000 J, A gives it 4 J at
   100 s. A falls to 6 J, and B holds nothing. This is the second open question.
4. **A job that's never meant to finish is now a way around the drain.** A submits a 30,000 J
   message, and after three days holds 25,920 J. B submits a 25,000 J message, A gives it 25,009 J
   and cancels its own, and B's is sent at once. Before gifts, such savings could only pay for the
   job that saved them. Should expired energy be givable at all?

These were settled in an earlier ticket, and still behave as README.md says:
- One 35,935 J message from A fits, but not with the startup. After five days A holds all 35,940 J,
  the battery is flat, and there has been no event.
- After a 10 J emergency compute job, a 45 J final upload that has to start the radio is dropped.
- An ordinary task's id from another kernel spent 54 J of the emergency reserve.

## 2027-01-07, a second review of the same code
**No bug was found.** This one looked at what the first didn't.

### What was tried
- **Known answers.** 20,000 compute jobs, and 20,000 radio starts among up to 40 reserves with many
  ties, against formulas. Every time was exact, and every share was within a nanojoule per reserve.
- **One change that shouldn't matter.** 5,000 runs of 150 calls in joules, minutes and hours, with
  floors and gifts. Each was played again with its taps routed through middle reserves, with starved
  reserves in between, a million drain periods later, beside a copy of the kernel that was changed,
  and with refused calls mixed in. Those with no emergency task were also given a larger emergency
  reserve. No answer differed.
- **A million that aren't idle:** tasks in one reserve, emergency messages, taps in a chain, tied
  waiters, floors crossed one by one or all at once, waiters dropped for one start, and drops that
  each cause the next. Each took under a second, and about ten times as long as 100,000 did.
  30 million jobs through one task used no more memory than 3 million.
- **Other builds.** All 146 tests pass as JavaScript and as Wasm. A program that adds the package
  prints README.md's example and can be released, and `stet prove deps` passes there. The demo runs,
  and the benchmark's times and the memory per reserve are within README.md's figures.

### For the owner to decide
README.md allows each of these, but they could hurt a user. The handheld is the same as above.

1. **Messages that are queued in one reserve each pay for a radio start.** Ten tasks in a reserve
   with the demo's 8 mW each submit a 1 J message at 0 ms. The radio starts ten times, they cost
   100 J, and the last goes after 208 minutes. From ten reserves with 0.8 mW each, they share one
   start, cost 19 J and all go after 40 minutes. NOTES.md's "messages that are submitted together
   share a startup" reads as if it covered this. Should a start wait for the messages behind the
   first? If not, that line should say when they don't share one.
2. **One small message can lock up the last of the battery.** This is README.md's message that fits,
   but not with the startup, and it needn't be a huge one. It can be any app's last report as the
   battery runs down. With 9.5 J of ordinary energy, a 1 J report on 8 mW takes all of it
   within an hour, and is never sent or dropped. A 0.4 J survey job that's submitted then is still
   waiting two days later, with no event. Should such a message be dropped?
3. **A floor limits what a reserve spends, and not what it holds.** Two reserves with 100 mW and a
   6,000 J floor each submit a 20,000 J message. After three days they hold all 35,940 J, and the
   battery is empty. A 1 J report on 8 mW that's submitted then is still waiting on day 30. There's
   no event, even from an empty reserve with a 1,000 J floor as a low-battery warning. Should
   savings have to leave the floor too?
4. **A floor doesn't stop a reserve that's fed through it.** The map gets 110 mW, has a 6,000 J
   floor and passes 100 mW to a reserve with none, which submits 900 mW for 100 hours. The map is
   cut off after 83 hours, and the other spends the last 6,000 J by hour 100. Should it inherit the
   floor?
5. **A message holds up the compute jobs in its reserve.** On 8 mW, one task submits 1 mW for 2 ms,
   and another a 1 J message. The compute job's second millisecond comes 21 minutes after its first.
