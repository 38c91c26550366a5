# Reviews

The four bugs below have since been fixed, and so has the first review's gap 7, about `/unplaced`.
The other gaps stand.

## 2027-01-07, second review, of acb0d4d

The code is as it was for the review below, so its bugs and gaps still stand. This one looked at
where a new emergency is placed, at days on which time has passed, and at mistakes that people make.

Two more bugs. Each takes away a pass that still works, and neither gives an unsafe one. In both,
NOTES.md says "If an emergency has to wait for its landlord, passes that don't hold it up stay ahead
of it", and "A pass keeps its time and code for as long as it works".

The day is that of TICKET.md's cases. Ada starts from the depot at 10:30, and has Ikeja
(11:00-12:00), Lekki (12:30-13:30) and Yaba (14:00-15:00). Yaba's landlord allows 08:00-16:00,
Apapa's 15:30-17:00, and the others 06:00-22:00. Jobs take 60 minutes, and journeys 30.

### Bugs

**1. For want of one travel time, an emergency moves the whole day behind it, and costs a job.**
- **Input:** enter just depot-Ikeja, Ikeja-Lekki, Lekki-Yaba, depot-Apapa and Ikeja-Apapa. Plan the
  day, and add an emergency at Apapa.
- **Right answer:** 409 `no_travel_time` for Yaba-Apapa, and no change. The emergency has to wait
  until 15:30, after all three passes have ended, and "adding a job or an emergency needs entered
  times for the journeys to and from it". With Yaba-Apapa entered too, the program itself gives
  Apapa 15:30-16:30 and moves nothing.
- **What it did:** 201, with Apapa at 15:30, Ikeja at 17:00 and Lekki at 18:30, so Ada has nothing
  to do until 15:00. Yaba was withdrawn for `landlord_hours`, as it "can't start before 20:00".
  Nothing in the reply says that a journey is missing. A handover does the same, and the offer
  shows the same cost. With no job at Yaba, the other two still move by six hours.

**2. An emergency withdraws a pass that's open, to bring back two that have run out.**
- **Input:** enter every journey, and plan the day for today. Ada uses neither of her first two
  passes, and nothing changes the day. At 14:05, add an emergency at Apapa. Then try her code at
  Yaba.
- **Right answer:** Yaba keeps 14:00-15:00 and its code, Apapa gets 15:30-16:30, and Ikeja and Lekki
  are withdrawn as `missed`. Yaba doesn't hold the emergency up, and it starts no sooner for going
  first. The program gives just that if any change comes first, such as entering the same daylight
  again.
- **What it did:** 201, with Apapa at 15:30, and new passes for Ikeja at 17:00 and Lekki at 18:30.
  Yaba was withdrawn for `landlord_hours`, and its gate said `void_code`. The passes were the same
  at 13:40. Those times are on the simulated clock. The built program did the same on the real one,
  with shorter jobs.

### For the owner to decide

README.md or NOTES.md allows each of these. Each was seen, and could hurt a user.

1. **A replan that was made from an old view of the day undoes a cancel.** One dispatcher cancels
   Lekki, and Ada reports 45. Another then sends the order 3, 2, 1 from 10:30. Lekki has a pass
   again and the delay is gone. The notice doesn't say that the job had been canceled.
2. **A mistyped travel time slides every open day that uses it, and can't be taken back.** Entering
   300 for depot-Ikeja and then 30 left three dates with Ikeja at 15:30 and Yaba withdrawn. The
   reply was just `{"minutes": 300}`, and names no day. Each needs its own replan.
3. **A small delay brings back a skipped stop, at another job's cost.** Ada skips Ikeja, and reports
   15 at 12:20 on her way to Lekki. Ikeja comes back at 12:35, Lekki goes to 14:05, and Yaba is
   withdrawn.
4. **An engineer with no waiting pass can't report a delay on the road.** Her 120 minutes got
   `nothing_to_delay`, and an emergency then gave her a pass for 11:00 as if the road were clear.
5. **Any visit counts as the job done.** Signed out two minutes after entering, Ada got `used_code`
   at the gate. A replan can't bring the job back, and it isn't in `/unplaced`.
6. **A forgotten sign-out lengthens a delay, and outlasts the day.** Five minutes, reported at 12:25
   near Lekki, moved that pass by 30. The next day Ikeja's gate still listed her as inside, though
   she had entered Lekki. Her next exit from Ikeja was recorded for both dates, and changed the old
   day's unplaced jobs from `missed` to `landlord_hours`.
7. **A delay can take a visit past the landlord's hours, with no warning.** 180 minutes, reported
   inside Yaba, runs to 18:00. There was no notice, and at 17:00 the gate's list didn't mark her as
   overdue.

### What was tried, and found nothing

- 214,000 random requests on today's date and the real clock, over three servers of 990 days each.
  They had short jobs, missing journeys, split hours, 1,100 entries and every kind of change but
  revoking a key. Passes kept to hours, travel and daylight, visits stood, old codes stayed void,
  and each changed pass had a notice. Refusals changed nothing, the paged lists matched the days,
  and a kill lost nothing.
- A disk that stops taking writes, and a data folder that's replaced while in use. Writes were
  refused, even a gate's entry or a revocation. None that had been accepted was lost.
- Dates up to 9999-12-31, a history cursor from another engineer's day, huge job numbers, a repeated
  field, and a repeated request for a key. The log held no code or key.
- The clock set back during a visit. No pass went wrong, but if it goes back past midnight, an exit
  is shown as `-1:-55`.
- Growth: a day of six jobs and four delays keeps about 11 KB of memory, or 4 GB a year at 1,000
  such days a date.

## 2027-01-07, of 6251b28

Two bugs, neither of which loses data or gives an unsafe pass. Below, jobs are MTN's and take 60
minutes, landlords allow 06:00-22:00, and Ada starts from the depot at 10:30, unless it says so.

### Bugs

**1. A second emergency is refused for want of a journey that nobody would make.**
- **Input:** enter just depot-Ikeja and Ikeja-Lekki, at 30 minutes each. Add an emergency at Ikeja,
  which gets 11:00-12:00. Then add one at Lekki.
- **Right answer:** 201, with Lekki at 12:30-13:30. By NOTES.md, an emergency never puts off an
  earlier one, and needs a time from "the first place that it could take in the chain". That's
  behind Ikeja, and Ikeja-Lekki is entered. No time for depot-Lekki could matter: with each from 1
  to 1,440 entered, the program itself offers 12:30-13:30.
- **What it did:** 409 `no_travel_time`, "No travel time has been entered from depot to lekki."
  Handing the emergency to Ada gets the same, and offers list her as refused. The same job is
  offered 12:30-13:30 if it's routine.

**2. Listing a site's cabinets in another order voids its gate codes.**
- **Input:** Ikeja has MTN's cabinets `a` and `c`, and Ada has a pass there. She reports a delay of
  200. `PUT /sites/ikeja` with the same landlord and the same cabinets, but `c` before `a`.
- **Right answer:** her day doesn't change. By NOTES.md, a pass "keeps its time and code for as long
  as it works", and a change to a site slides only the days "that it makes wrong". Her pass has the
  same time and covers the same cabinets.
- **What it did:** gave her a new code: "The pass for ikeja is still for 14:20-15:20, and it covers
  c, a. Its old code is void." Correcting her delay then got 409 `no_delay`. In a run with a pass
  that was open, the gate refused the code that the engineer held, with `void_code`.

### For the owner to decide

README.md or NOTES.md allows each of these. Each was seen, and could hurt a user.

1. **An emergency is lost while a routine job keeps its pass.** Ada has a routine job at 11:00, and
   emergencies at 12:30 and at 14:00, the last at a site that closes at 16:00. A delay of 70
   withdraws that one. A replan fits all three.
2. **An emergency's pass can leave too little real travel time.** At 10:59 Ada should be a minute
   from Ikeja. An emergency 5 minutes from the depot, and 30 from Ikeja, gets 11:04-11:19.
3. **No travel time is kept across midnight.** One engineer got 23:00-24:00 at one site, and
   00:00-01:00 at another 30 minutes away, where her next day was entered as starting. A delay until
   02:00 also left the next date's 00:30 pass alone.
4. **An earlier dusk can't be entered for someone who is inside but whose key was revoked.** It gets
   `no_key`, and the gate goes on showing climbing until 21:01, though dusk should be 18:30.
5. **A mistyped dusk ends a visit's climbing for good.** Entering 08:30 took it away, and entering
   the right dusk straight after didn't bring it back.
6. **A visit keeps a cabinet that has gone to another carrier.** The gate still shows it as allowed.
7. **Today's missed jobs can stay out of `/unplaced`.** At 20:00, with three passes that ran out
   unused by 15:00 and no change since, the list was empty.
8. **A correction takes the last delay, whoever reported it.** Ada reports 200, a dispatcher reports
   10, and Ada corrects to 20. That changes the 10, and her 200 stands. The day's 100th delay can't
   be corrected at all.
9. **A late arrival is let in with no time to work.** Entering at 11:59 on an 11:00-12:00 pass gives
   one minute for a 60-minute job.
10. **A gate's key can guess codes without limit.** 5,000 guesses took 2.4 s, and none was held off.

The open question in NOTES.md behaves as it says there, and gave no pass outside the current hours.

### What was tried, and found nothing

- 50,000 random steps over HTTP on twin days. One got wrong delays and then corrections (11,700
  times), and the other just the right delays. They always agreed, and kept to hours, travel,
  daylight and cabinets. Offers came true, and old codes were void. These were on future dates.
- On the real clock: entries, exits and a correction during a visit. On the simulated one: late
  corrections, an overstay, passes that had run out, and midnight.
- Strangers, other engineers and gates; odd times, dates, cursors and notes; misspelled fields.
- Retries with an `Idempotency-Key`, also after a restart or a new key. Two entries racing a delay,
  and two handovers racing a correction. Kills while busy.
- Data from three older builds, and data behind a link, which all opened. A journal that was cut
  short, and a second server on the same data, which were both refused.
- 1,000 days of 29 sites, with ways round and 14 emergencies each. Offers for an emergency took
  25 s, near that route's limit of 30 s. A change to the directory took 1 to 4.5 s, and gates waited
  for it. A restart took 5 s.
