# Notes

## Rules that must always hold
1. A waiting pass never falls outside its landlord's hours, and covers only the cabinets of its
   job's carrier.
2. An engineer always has time to reach each pass, by the entered journey or else by a way round
   made of entered journeys, within one date.
3. Nobody is allowed to climb after dusk, or before dawn.
4. Once a pass is replaced or withdrawn, its gate code never opens a gate again.
5. A visit that is underway is never moved.
6. A pass is as long as its job, and allows enough climbing for it, all within the pass. A job with
   no climb gets none.
7. A job is never lost or doubled. However often it's handed over, it belongs to exactly one day,
   where it has a pass or a visit, or is listed as withdrawn, with why.
8. A pass slides no further than it must, and isn't withdrawn for lack of time while some would do.
   So a delay that a wait absorbs changes no pass and no code.
9. A gate code is shown only to dispatchers, and to its own engineer's current key.
10. No change but a replan withdraws an emergency for lack of time when going ahead of routine
    passes would save it.
11. A change that's refused changes nothing. A handover changes both days or neither, even through
    a crash or a retry.
12. Asking for offers changes nothing, and each offer or refusal is just what handing over or adding
    the job would then do.
13. A job that's withdrawn, or whose pass has run out unused, is in the unplaced list until it gets
    a new pass, is handed over or is canceled.
14. Correcting a delay at once gives the same times as reporting the right one would have.
15. A missing time for one of a new emergency's own two journeys, to it and on to the next pass,
    never makes it move or withdraw a pass that it would leave alone if that journey took one
    minute.
16. Entering a site's same cabinets again, in any order, changes no day.

## Other rules
**Times and the directory**
- A pass lies within one date. An engineer who's late after midnight reports a delay on the new one.
- Times are whole minutes, and seconds are dropped. A pass for 11:00-12:00 opens at 11:00, and no
  longer at 12:00.
- A job's `climb_minutes` have to be in daylight, and the rest of it needn't be. A job with some may
  climb for all of its pass that is in daylight.
- The way back takes as long as the way there, unless it has its own time.
- A journey with no entered time takes the quickest way round through the sites of that day's jobs,
  whatever became of those jobs, by each leg's current time. Its pass lists those sites in
  `by_way_of`. An entered time always wins, even if it's longer. With no way round, the pass is
  withdrawn.
- A change to a landlord, a site or a travel time slides each day that it makes wrong, from today
  on.
- A new pass lists its cabinets in the order of their labels. One that an earlier build saved in
  another order keeps its code.
- Ids are 1 to 40 lower-case letters, digits and hyphens.

**Sliding**
- A pass keeps its time and code for as long as it works, and otherwise moves only later. Only a
  replan or a correction moves one earlier, or brings back a withdrawn job.
- Any difference in a pass, even in its climbing or cabinets alone, gives it a new code. A way
  round isn't part of a pass, so a change to that alone doesn't.
- During a visit, a delay means that many more minutes there. On the road, it counts from when the
  engineer could reach the next site, setting off now or as soon as they're free, and not before an
  earlier delay is over. If the next pass starts earlier than that, it counts from the pass's start.
- No delay counts from the past. The engineer is taken to be held up until its end, even for an
  emergency or a nearer site. The day's `held_up_until` shows that end, until an entry or a replan.
- An engineer is taken to set off as soon as they're free, and travel to a newly added job is
  counted in full from their last known place. A replan's `from` and `at` correct that.
- Nothing slides just because time passes. A pass that ran out unused is withdrawn as missed at the
  day's next change, unless the engineer can't have got there before now. Then it slides. That's so
  after a delay or an overstay, and during a longer journey.

**Which changes a day takes**
- A day in the past, or one whose engineer has no key, can't be changed, except to sign its engineer
  out, or to cancel or hand over a job.
- A job that doesn't fit at the end is refused, and so is an emergency that fits nowhere. Either
  needs entered times for the journeys to and from it, and gets no way round.
- A cancel takes a job that's waiting or withdrawn. One that's already canceled, has been visited or
  isn't known gets `no_pass`.
- A replan has to list every waiting job once, and may add withdrawn ones that weren't handed over.
  During a visit, it has to start from that site.
- On a past day whose engineer was never signed out, a cancel or a handover takes them to be still
  inside, so it may change why the other jobs are unplaced, as from `missed` to `landlord_hours`.

**Placing a new emergency**
- First, each pass that has run out is withdrawn as missed, if the engineer could have gone straight
  there before now. So an emergency never brings one back.
- It starts as early as it can without putting off or withdrawing an earlier emergency. If it has to
  wait for its landlord, passes that don't hold it up stay ahead of it. Of equally early places, it
  takes the one that withdraws the fewest passes, and then the latest.
- Its place is the one that it would take if each journey to or from it that has no entered time
  took one minute. If that place needs such a journey, it's refused with `no_travel_time`, which
  names the first. No pass or way round uses that minute.
- A pass that the emergency would withdraw even then isn't its next pass, and needs no journey. That
  withdrawal, or the refusal of an emergency that fits nowhere, gives the reason that holds at one
  minute.

**Overtaking**
- If any change but a replan would withdraw a waiting emergency for hours or daylight, it overtakes
  as few routine passes as will save it. Emergencies are taken in their order.
- It never overtakes another emergency or a visit, and never starts earlier than its pass did. If it
  can just slide, or no place saves it, it overtakes nothing, even to save a later emergency. One
  that's being withdrawn is in no later one's way.
- When a new emergency is added, a waiting one overtakes in the same way to keep its time, so that
  the new one can start sooner. If an overstay has moved that time, it keeps the later one.
- Overtaken passes follow it in their order. Their notices begin "An emergency went ahead."

**Correcting a delay**
- A correction gives the day the times, the order and the `held_up_until` that it would have had if
  that number had been reported instead, at the same moment. So a waiting emergency can move
  earlier, or go back behind a job that it overtook. With 0, it's as if that one delay had never
  been reported. The day then slides as of now, so a pass that has run out may be missed.
- A change to the directory that leaves a day's passes right isn't a change to that day, so its
  delay can still be corrected. The correction counts from the same minute as its delay, and lays
  the passes out by the directory as it is now. So after longer hours, a job may get a pass that the
  right delay would have withdrawn.
- It works while the day's last change is a delay or a correction, even one to 0. Its refusals come
  in this order: `day_over`, `no_key`, no such day (404), `no_delay` and `too_many_delays`. A delay
  that was saved by a build from before corrections gets `no_delay`.
- The history keeps the delay, and adds the correction, with the number that last stood and the new
  one. Its notices compare the day with how it was just before the correction. They say that an
  emergency went ahead of each job that the corrected delay has it overtake.

**Handovers, offers and unplaced jobs**
- The new day takes a job under its next number, just as it would take a new one, or a new emergency
  if it was one. The old day changes as for a cancel, and can't cancel the job or hand it over
  again.
- A handover's refusals come in this order: an unknown day or job (404), `handed_over` or
  `visit_begun`, `same_day`, no such other day (404), and then the other day's own.
- Each engineer is told the other end's engineer, date and job number, and nothing more of that day.
- The old day lists the job as `handed_over`. Its `handed_to` names the day that took the job, even
  after that day has handed it on.
- Offers go by earliest start, then fewest withdrawn, then fewest moved, then name. An offer holds
  nothing, and its `withdrawn` counts a pass that has run out and would be withdrawn as missed.
- A waiting pass is unplaced from the minute that it runs out, as `missed`. Reading the list changes
  nothing, so a later change may still slide such a pass, and its job then leaves the list.
- Unplaced jobs are listed emergencies first, and then by date, engineer and job number.

**The gate**
- A code has eight digits, works once, and is never issued again at its site.
- Leaving late slides the later passes, and leaving early doesn't.
- A valid code opens its gate even if the last guard didn't sign the engineer out. That ends the
  day's earlier visit, with no time of leaving.
- Replacing an engineer's key gives their waiting passes new codes, and revoking it withdraws them.
  A request that the old key had already begun gets 401, even if it only reads.

**Quotas and saved data**
- The 1,000 days are counted across all engineers. Days can't be deleted, so a mistaken one counts
  until its date has passed.
- A day's 30 jobs include those canceled or handed over, and its 100 delays include each correction.
- A site has at most 24 cabinets, and a note 200 characters.
- Once a delay is saved, a build from before corrections can't open the data. The same goes for a
  handover, and a build from before those.
