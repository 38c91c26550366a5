# Notes

## Open questions
- **Does rule 19 cover a way round that other passes could take through the emergency's site?** As
  built, it covers just the emergency's own journeys, to it and on to the next pass. Entering
  another journey to its site could shorten a later pass's way round, and so spare that pass a
  slide. The emergency is still accepted and that pass slides, since none may rest on a guess.

## Rules that must always hold
1. A pass never falls outside its landlord's hours.
2. An engineer always has time to reach each pass, by the entered journey or else by a way round
   made of entered journeys, within one date.
3. Nobody is allowed to climb after dusk, or before dawn.
4. Once a pass is replaced or withdrawn, its gate code never opens a gate again.
5. A visit that is underway is never moved.
6. A pass covers only the cabinets of its job's carrier.
7. A change to the day never loses a job: it keeps a pass, or is listed as withdrawn, with why.
8. A pass is as long as its job, and allows enough climbing for it, all within the pass. A job with
   no climb gets none.
9. A pass slides no further than it must, and isn't withdrawn for lack of time while some would do.
10. A gate code is shown only to dispatchers, and to its own engineer's current key.
11. A delay that a wait absorbs changes no pass and no code.
12. No change but a replan withdraws an emergency for lack of time when going ahead of routine
    passes would save it.
13. A job is never lost or doubled. However often it's handed over, it belongs to exactly one day,
    and no other can give it a pass.
14. A handover changes both days or neither, even through a crash or a retry.
15. Asking for offers changes nothing, and each offer or refusal is just what handing over or adding
    the job would then do.
16. Every withdrawn job stays in the unplaced list until it gets a pass, is handed over or is
    canceled.
17. Correcting a delay at once gives the same times as reporting the right one would have.
18. A correction that's refused changes nothing.
19. A missing travel time never makes a new emergency move or withdraw a pass that it would leave
    alone if that journey took one minute.
20. Entering a site's same cabinets again, in any order, changes no day.
21. A job whose pass has run out unused is in the unplaced list until it gets a new pass, is handed
    over or is canceled.

## Other rules
**Times and the directory**
- A pass lies within one date, and each date is its own chain. A delay or a late exit doesn't reach
  the next date, so an engineer who's late after midnight reports a delay on the new date.
- Times are whole minutes, and seconds are dropped. A pass for 11:00-12:00 opens at 11:00, and no
  longer at 12:00.
- Daylight is entered for each engineer's day, since dusk differs across the country.
- A job's `climb_minutes` have to be in daylight, and the rest of it needn't be. A job with none
  gets no climbing permission. One with some may climb for all of its pass that is in daylight.
- The way back takes as long as the way there, unless it has its own time.
- A journey with no entered time takes the quickest way round through the sites of that day's jobs,
  whatever became of those jobs, by each leg's current time. An entered time always wins, even if
  it's longer. With no way round, the pass is withdrawn.
- Adding a job or an emergency needs entered times for the journeys to and from it.
- A change to a landlord, a site or a travel time slides each day that it makes wrong, from today
  on.
- A new pass lists its cabinets in the order of their labels. Their order is no difference between
  two passes, so one that an earlier build saved in another order keeps its code.
- A visit stands when its landlord's hours or its site's cabinets change.
- An earlier dusk cuts a visit's climbing short, and the visit keeps its time. It can't be entered
  while the engineer has no key.
- Ids are 1 to 40 lower-case letters, digits and hyphens.

**Sliding**
- A pass keeps its time and code for as long as it works, and otherwise moves only later. Only a
  replan or a correction moves one earlier, or brings back a withdrawn job. Neither can bring back
  one that was handed over.
- Any difference in a pass, even in its climbing or cabinets alone, gives it a new code. A way
  round isn't part of a pass, so a change to that alone doesn't.
- During a visit, a delay means that many more minutes there. On the road, it counts from when the
  engineer could reach the next site, setting off now or as soon as they're free, and not before an
  earlier delay is over. If the next pass starts earlier than that, it counts from the pass's start.
- No delay counts from the past. The engineer is taken to be held up until its end, even for an
  emergency or a nearer site, unless a replan or a correction says otherwise.
- The service doesn't know where an engineer is on the road. They're taken to set off as soon as
  they're free, and travel to a newly added job is counted in full from their last known place. A
  replan's `from` and `at` correct that.
- Nothing slides just because time passes. A pass that ran out unused is withdrawn as missed at the
  day's next change, unless the engineer can't have got there before now. Then it slides. That's so
  after a delay or an overstay, and during a longer journey.
- Before a new emergency is placed, each pass that has run out is withdrawn as missed, if the
  engineer could have gone straight there before now. So an emergency never brings one back.
- A new job that doesn't fit at the end is refused, and nothing changes. So is an emergency that
  fits nowhere. It gets no exception from hours or dusk, and never puts off an earlier one.
- A new emergency's place is the one that it would take if each journey to or from it that has no
  entered time took one minute. If that place needs such a journey, to it or on to the next pass,
  it's refused with `no_travel_time`, which names the first. No pass or way round uses that minute.
- A pass that the emergency would withdraw even then isn't its next pass, and needs no journey. That
  withdrawal, or the refusal of an emergency that fits nowhere, gives the reason that holds at one
  minute.
- If an emergency has to wait for its landlord, passes that don't hold it up stay ahead of it. Of
  equally early places, it takes the one that withdraws the fewest passes, and then the latest.
- A day in the past, or one whose engineer has no key, can't be changed, except to sign its engineer
  out, or to cancel or hand over a job.
- A cancel takes a job that's waiting or withdrawn. One that's already canceled, has been visited or
  isn't known gets `no_pass`.
- On a past day whose engineer was never signed out, a cancel or a handover takes them to be still
  inside, so it may change why the other jobs are unplaced, as from `missed` to `landlord_hours`.

**Correcting a delay**
- A correction gives the day the times, the order and the `held_up_until` that it would have had if
  that number had been reported instead, at the same moment. With 0, it's as if that delay had never
  been reported. Earlier delays still count.
- The rules on sliding and overtaking apply to it as of that moment, from the passes that the delay
  found. So a waiting emergency can move earlier, or go back behind a job that it overtook.
- The time since then counts as at any other change, so a pass that has run out may be missed.
- A change to the directory that leaves a day's passes right isn't a change to that day, so its
  delay can still be corrected. The correction counts from the same minute as its delay, and lays
  the passes out by the directory as it is now. So after longer hours, a job may get a pass that the
  right delay would have withdrawn.
- It works while the day's last change is a delay or a correction, even one to 0. Its refusals come
  in this order: `day_over`, `no_key`, no such day (404), `no_delay` and `too_many_delays`. A delay
  that was saved by a build from before corrections gets `no_delay`.
- A pass that it leaves as it is keeps its code. One that goes back to an earlier time, or comes
  back after being withdrawn, gets a new one.
- The history keeps the delay, and adds the correction, with the number that last stood and the new
  one. Its notices compare the day with how it was just before the correction. They say that an
  emergency went ahead of each job that the corrected delay has it overtake.

**Overtaking**
- If any change but a replan would withdraw a waiting emergency for hours or daylight, it overtakes
  as few routine passes as will save it. Emergencies are taken in their order.
- It never overtakes another emergency or a visit, and never starts earlier than its pass did. If it
  can just slide, or no place saves it, it overtakes nothing. One that's being withdrawn is in no
  later one's way.
- It doesn't overtake to save a later emergency. With a routine job and then two emergencies, a
  delay can slide the first and withdraw the second, though both would fit ahead of the routine job.
  That takes a replan.
- When a new emergency is added, a waiting one overtakes in the same way to keep its time, so that
  the new one can start sooner. If an overstay has moved that time, it keeps the later one.
- Overtaken passes follow it in their order, and slide or are withdrawn as usual. Their notices
  begin "An emergency went ahead."

**Handovers, offers and unplaced jobs**
- The new day takes a job just as it would take a new one, or a new emergency if it was one. The old
  day changes as for a cancel, and can't cancel the job or hand it over again.
- A handover's refusals come in this order: an unknown day or job (404), `handed_over` or
  `visit_begun`, `same_day`, no such other day (404), and then the other day's own.
- Each engineer is told the other end's engineer, date and job number, and nothing more of that day.
- `handed_to` names the day that took the job, even after that day has handed it on.
- Offers go by earliest start, then fewest withdrawn, then fewest moved, then name. An offer holds
  nothing, and its `withdrawn` counts a pass that has run out and would be withdrawn as missed.
- The unplaced jobs are the withdrawn ones that weren't canceled or handed over, and each waiting
  pass from the minute that it runs out, as `missed`. Reading the list changes nothing, so a later
  change may still slide such a pass, and its job then leaves the list.
- They're listed emergencies first, and then by date, engineer and job number.

**The gate**
- A code has eight digits, works once, and is never issued again at its site.
- Wrong guesses at a gate aren't limited.
- Arriving late doesn't extend a pass. Leaving late slides the later ones, and leaving early
  doesn't.
- A valid code opens its gate even if the last guard didn't sign the engineer out. That ends the
  day's earlier visit, with no time of leaving.
- Replacing an engineer's key gives their waiting passes new codes, and revoking it withdraws them.
  A request that the old key had already begun gets 401, even if it only reads.

**Quotas**
- There can be 1,000 days from today on, across all engineers. A day has at most 30 jobs, counting
  those canceled or handed over, and 100 delays, counting each correction. A site has at most 24
  cabinets, and a note 200 characters.
- Days can't be deleted, so a mistaken one counts toward the 1,000 until its date has passed.
- Past days, their history and their codes are kept for good, in memory as well as on disk.
