# Reviews

## 2027-01-07, after gifts were added
**No bug was found.**

### What was tried
- From a separate program that adds the package: the cases below, and "send now" with the demo's
  survey and report taps at 1,800 moments. The report went at once whenever the gift was accepted.
- 300,000 random runs of 120 steps, with amounts, periods and deadlines of every size up to the
  largest Int. Each was played both with and without stops during its waits. None panicked, lost
  energy or differed.
- 1,000 longer runs against the plain model, with up to 30 reserves and 40 taps where the tests have
  6 and 8. All agreed.
- A gift takes about 0.06 µs beside no other reserves, or a million that are idle, have floors or
  wait for the radio, and 0.2 µs beside a million that are saving. Five kinds of wait to the largest
  deadline each took under a second.

### For the owner to decide
README.md or NOTES.md allows each of these, but they could hurt a user. The handheld is the gift
ticket's: 36,000 J with 60 J for emergencies, a 9 J radio start and a ten-minute drain. A gets
100 mW, and B has no tap. In 1 to 3, `give` succeeds, and nothing reports that the energy went back
to the battery.

1. **A gift that covers a whole job may pay for one millisecond of it.** Submitting the job first,
   as README.md advises, doesn't help. Should a job keep a gift until it ends?
   - A submits a 1,000 J message. After an hour, B submits 1 W for 3 s, and A gives it 3 J. B reads
     3 J, but is billed 1 mJ and loses the rest. A day later its job is still waiting.
   - If two of B's tasks each submit a 1 J message instead, and A gives 11 J, only the first is sent.
   - A needn't have a job. If it has none, and the same 3 J are given for the same compute job at
     1,199,000 ms, B is billed 1.001 J, loses the rest and never finishes.
2. **A gift to a reserve with no job may never arrive.** A submits a 1,000 J message, and after an
   hour gives B 100 J. A falls from 360 J to 260 J, and B holds nothing. A caller can't read how much
   of a level is expired, so it can't tell beforehand. This is NOTES.md's first open question.
3. **Nor does a gift to a reserve that's cut off.** With B's floor at 36,000 J, A gives it 4 J at
   100 s. A falls to 6 J, and B holds nothing. This is the second open question.
4. **A job that's never meant to finish is now a way around the drain.** A submits a 30,000 J
   message, and after three days holds 25,920 J. B submits a 25,000 J message, A gives it 25,009 J
   and cancels its own, and B's is sent at once. Before gifts, such savings could only pay for the
   job that saved them. Should expired energy be givable at all?

These were settled in an earlier ticket, and still behave as README.md says:
- One 35,935 J message from A fits, but not with the startup. After five days A holds all 35,940 J,
  the battery is flat, and there has been no event.
- After a 10 J emergency compute job, a 45 J final upload that has to start the radio is dropped.
- An ordinary task's id from another kernel spent 54 J of the emergency reserve.
