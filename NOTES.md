# Notes

README.md explains the words that are used here, and numbers the [known limits](README.md#known-limits).

## What must always hold
1. If I answered truthfully on a map that was right, my door is never ruled out while I still come home the
   same way. That holds when a side lane opens or closes, a lane is widened or narrowed, or a junction or a
   bend is moved. Limits 3 and 8 fall short of this, and so can answers from
   [earlier releases](README.md#earlier-releases).
2. What I said of a landmark that's been removed never passes to another. Answers from before the landmark-ids
   upgrade or the revisions upgrade can fall short of this.
3. Left and right are taken from the way that I said I was travelling, and a courier's from the way that the
   directions send them.
4. My directions start on a main road, and follow connected lanes to my door without turning back. No way from
   a main road to my place is less effort than my newly planned route. Limit 1 falls short of this.
5. A courier is never sent down a footpath on a motorcycle, and is told where to stop.
6. A courier is never told that my door is before a landmark when another that its name could mean comes first
   on my lane.
7. If several places fit, my address says that it's uncertain, and lists every one, unless I've accepted a
   find. That's my own word on where I live, and outranks my answers. Limit 10 falls short of this.
8. Only I change my address. A courier's find counts only once I accept it, and then it's the very place that
   I was shown.
9. Confirmed directions lead to the spot and the side where my door was found, whichever way either courier
   travels. Limits 1 and 4 fall short of this.
10. Only I see my answers and my waiting finds, and nothing that a courier is told on reporting a find depends
    on my answers. Only the area's couriers see my directions, and their warnings about the landmarks and
    turnings that found my door. Limit 11 says what those give away.
11. If a point of my lane has moved more than 10 m, however gradually, my place is out of date.
12. A nudge adds no place to my address and drops none, and doesn't change whether it's certain or confirmed,
    though it may add a place to my next save. A place can still lose its directions, by limit 9 or if it's
    from before the nudges upgrade.
13. A correction never raises trust in a landmark, and one courier can't discredit it alone. Limit 5 falls
    short of this.

## Other rules

### Questions and answers
- She may come home by any way from a main road, and not only the shortest, but not out of a dead end.
- A name means every landmark that has all of its words in one name or nickname, whatever the case, accents
  and punctuation (but see limit 15). So "mpesa" means M-Pesa too, and "Njeri" means Njeri's. An unknown name
  is refused, with up to five suggestions.
- A "no" to "Do you pass…?" is about the landmarks that have just that name and those nicknames, and stops
  counting if those change. A "yes" may mean any landmark of that name, since she may not know their nicknames.
- A fork of about 11 to 45 degrees fits both "straight" and a turn.
- An answer that would leave no place is refused, and not kept. So is one to any question but the current one,
  or to one whose landmark has since been given another name or nicknames.
- While more than 10 places are left, she's asked what else she passes in place of "Do you pass…?", until she
  answers that with `unsure`.
- She's asked about no more landmarks once she has named 12 or given 200 answers. At most 20 turnings may
  follow one.

### Answers after the map changes
- Take the ways that fitted what she said of a landmark, from it to a door, on the map that she answered on.
  Her count and turns after it go stale if a lane of one of those ways is removed or given other ends, or a
  junction that one goes through gains or loses a lane. Nothing else makes them stale, such as an edit
  elsewhere, moving a junction or a bend, or swapping a lane's `from` and `to`.
- Her turns narrow those ways, but her answers about other landmarks don't. An `unsure` count has none.
- Undoing an edit doesn't make stale answers good again.
- Her next question is a stale count, and then its turns, whichever landmark it was. `unsure` settles it too.
  With several, she takes them in the order that she named them. One that's set aside waits until it counts
  again. If any lane is added, removed or given other ends before she has given the turns of a new count, those
  wait until she has given the other stale counts.
- A count that she gives again is added to her answers, and replaces the earlier count and turns. Once she has
  had to go back, a question about a name that several landmarks have says which answer named it.
- Her answer about a footpath rules out no lane that's been added since, even under a removed one's id. A lane
  counts as added when it's given another end and made longer, since it may have taken in hers.
- A turn doesn't fit a corner that it fitted only for a while, between when she gave it and today.
- A landmark that's added under a removed one's id is another landmark even if it's identical, and also for a
  question that she's being asked and for couriers' warnings. One that's replaced without being removed is the
  same landmark.

### Saved places
- She may save at any point. Later answers, new landmarks and warnings change no saved place or status until
  she saves again.
- A count that was already stale or set aside when she saved doesn't set `has_changed_turnings`.
- A nudge's 10 m are in a straight line. Accepting a find or saving a confirmed address doesn't restart them.
- On a nudged lane, a saved place keeps its distances from the lane's `from`, as landmarks do.
- A place or a find isn't out of date while its lane has the points that it had, whatever its name or kind.
  One that is out of date is listed with the stretch that it had at first, and is good again once its lane is
  back within a nudge.

### Finds
- A courier may report a find anywhere on the area's map, whatever she has answered, saved or confirmed.
- A courier's later find replaces their waiting one, under a new id. The newest 10 wait, even if their couriers
  leave. One that has been pushed out never comes back.
- A find `fits_answers` if a place that her answers leave today includes the spot, ends included, and allows
  that side. What she has saved or confirmed makes no difference to that. A spot that a nudge has left past the
  lane's end is compared as if it were at the end, and a find that's out of date fits no answers.
- Every reply that shows her address has its `finds`, such as the reply to an answer.
- Accepting a find clears all that wait, and replaces any earlier confirmation. Withdrawing it brings back no
  find or earlier confirmation.
- A confirmed address counts as saved, and has no question. Her `answers` and `set_aside` are still shown.

### Directions
- A route's effort is measured to the middle of the place, and the main road that it starts on counts for
  nothing. Of two routes with equal effort, the one with less walking is taken.
- A saved route is kept while it can be followed, even if an easier one is mapped later (but see limit 12). If
  a lane on the way closes, narrows or widens so that it can't be, couriers get a newly planned one. Saving
  again plans a new one too.
- Directions start at a landmark only if its name means no other on the same main road. Otherwise they start at
  a junction, and give its id if it has no name or shares one with another on that road.
- The last step says "before" the next landmark unless the map has another that its name could mean earlier on
  that lane, as the courier travels, on either side, doubted or not. Then just that phrase is left out. One
  that faces it isn't earlier.

### Corrections, members and maps
- Questions and directions prefer the more trusted landmark (but see limit 14).
- Corrections outlast their courier's account and edits to the landmark. They go when a mapper clears them or
  removes the landmark.
- Once the admin has deleted their account, anyone may join under that name, as a plain member.
- Every lane connects to a main road, and main roads have names. No two lanes leave a junction in exactly the
  same direction. A landmark is strictly between its lane's ends.
- An area has up to 2,000 each of junctions, lanes and landmarks, within 100 km each way of its origin. A
  junction has up to 8 lanes, a lane 16 bends, and a landmark 8 nicknames.
