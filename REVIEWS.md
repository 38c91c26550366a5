# Reviews

## 2027-01-07, of 6251b28

Two bugs, neither of which loses data or gives an unsafe pass. Below, jobs are MTN's and take 60
minutes, landlords allow 06:00-22:00, and Ada starts from the depot at 10:30, unless it says so.

### Bugs

**1. A second emergency is refused for want of a journey that nobody would make.**
- **Input:** enter just depot-Ikeja and Ikeja-Lekki, at 30 minutes each. Add an emergency at Ikeja,
  which gets 11:00-12:00. Then add one at Lekki.
- **Right answer:** 201, with Lekki at 12:30-13:30. By NOTES.md, an emergency never puts off an
  earlier one, and needs a time from "the first place that it could take in the chain". That's
  behind Ikeja, and Ikeja-Lekki is entered. No time for depot-Lekki could matter: with each from 1
  to 1,440 entered, the program itself offers 12:30-13:30.
- **What it did:** 409 `no_travel_time`, "No travel time has been entered from depot to lekki."
  Handing the emergency to Ada gets the same, and offers list her as refused. The same job is
  offered 12:30-13:30 if it's routine.

**2. Listing a site's cabinets in another order voids its gate codes.**
- **Input:** Ikeja has MTN's cabinets `a` and `c`, and Ada has a pass there. She reports a delay of
  200. `PUT /sites/ikeja` with the same landlord and the same cabinets, but `c` before `a`.
- **Right answer:** her day doesn't change. By NOTES.md, a pass "keeps its time and code for as long
  as it works", and a change to a site slides only the days "that it makes wrong". Her pass has the
  same time and covers the same cabinets.
- **What it did:** gave her a new code: "The pass for ikeja is still for 14:20-15:20, and it covers
  c, a. Its old code is void." Correcting her delay then got 409 `no_delay`. In a run with a pass
  that was open, the gate refused the code that the engineer held, with `void_code`.

### For the owner to decide

README.md or NOTES.md allows each of these. Each was seen, and could hurt a user.

1. **An emergency is lost while a routine job keeps its pass.** Ada has a routine job at 11:00, and
   emergencies at 12:30 and at 14:00, the last at a site that closes at 16:00. A delay of 70
   withdraws that one. A replan fits all three.
2. **An emergency's pass can leave too little real travel time.** At 10:59 Ada should be a minute
   from Ikeja. An emergency 5 minutes from the depot, and 30 from Ikeja, gets 11:04-11:19.
3. **No travel time is kept across midnight.** One engineer got 23:00-24:00 at one site, and
   00:00-01:00 at another 30 minutes away, where her next day was entered as starting. A delay until
   02:00 also left the next date's 00:30 pass alone.
4. **An earlier dusk can't be entered for someone who is inside but whose key was revoked.** It gets
   `no_key`, and the gate goes on showing climbing until 21:01, though dusk should be 18:30.
5. **A mistyped dusk ends a visit's climbing for good.** Entering 08:30 took it away, and entering
   the right dusk straight after didn't bring it back.
6. **A visit keeps a cabinet that has gone to another carrier.** The gate still shows it as allowed.
7. **Today's missed jobs can stay out of `/unplaced`.** At 20:00, with three passes that ran out
   unused by 15:00 and no change since, the list was empty.
8. **A correction takes the last delay, whoever reported it.** Ada reports 200, a dispatcher reports
   10, and Ada corrects to 20. That changes the 10, and her 200 stands. The day's 100th delay can't
   be corrected at all.
9. **A late arrival is let in with no time to work.** Entering at 11:59 on an 11:00-12:00 pass gives
   one minute for a 60-minute job.
10. **A gate's key can guess codes without limit.** 5,000 guesses took 2.4 s, and none was held off.

The open question in NOTES.md behaves as it says there, and gave no pass outside the current hours.

### What was tried, and found nothing

- 50,000 random steps over HTTP on twin days. One got wrong delays and then corrections (11,700
  times), and the other just the right delays. They always agreed, and kept to hours, travel,
  daylight and cabinets. Offers came true, and old codes were void. These were on future dates.
- On the real clock: entries, exits and a correction during a visit. On the simulated one: late
  corrections, an overstay, passes that had run out, and midnight.
- Strangers, other engineers and gates; odd times, dates, cursors and notes; misspelled fields.
- Retries with an `Idempotency-Key`, also after a restart or a new key. Two entries racing a delay,
  and two handovers racing a correction. Kills while busy.
- Data from three older builds, and data behind a link, which all opened. A journal that was cut
  short, and a second server on the same data, which were both refused.
- 1,000 days of 29 sites, with ways round and 14 emergencies each. Offers for an emergency took
  25 s, near that route's limit of 30 s. A change to the directory took 1 to 4.5 s, and gates waited
  for it. A restart took 5 s.
