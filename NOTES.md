# Notes

## What must always hold
1. If I answer truthfully and the map is right, my door is never ruled out. While I still come home the
   same way, no side lane that opens or closes afterwards rules it out.
2. Left and right are taken from the way that I said I was travelling, and a courier's from the way
   that the directions send them.
3. My directions start on a main road, and follow connected lanes to my door without turning back.
   No way from a main road to my place is less effort than my newly planned route.
4. A courier is never sent down a footpath on a motorcycle, and is told where to stop.
5. If several places fit, my address says that it's uncertain, and lists every one, unless I've accepted
   a find. That's my own word on where I live, and outranks my answers.
6. A correction never raises trust in a landmark, and one courier can't discredit it alone.
7. Only I see my answers and my waiting finds, or change my address. Only the area's couriers see my
   directions, and their warnings about the landmarks and turnings that found my door.
8. No courier changes my address. A find counts only once I accept it, and then it's the very place
   that I was shown.
9. Confirmed directions lead to the spot and the side where my door was found, whichever way either
   courier travels.
10. Nothing that a courier is told on reporting a find depends on my answers.
11. If a point of my lane has moved more than 10 m, however gradually, my place is out of date.
12. A nudge adds no place to my address and drops none, and doesn't change whether it's certain or
    confirmed. It may add a place to my next save, but never rules out my door.
13. If I answered truthfully on a right map, my door isn't ruled out when a footpath is widened, a lane
    narrows to a footpath, or a junction or a bend is moved.
14. What I said of a landmark that's been removed never passes to another.
15. A courier is never told that my door is before a landmark when another that its name could mean comes
    first on my lane.

## Other rules
- A place that her answers leave is a stretch of one lane, between one landmark or junction and the
  next. Not knowing which side of it the door is on doesn't make an address uncertain.
- A turning is a junction of three or more lanes that she comes to, whether or not she turns there.
- She may come home by any way from a main road, and not only the shortest, but not out of a dead end.
- Take the ways that fitted what she said of a landmark, from it to a door, on the map that she answered
  on. Her count and turns after it go stale if a lane of one of those ways is removed or given other
  ends, or a junction that one goes through gains or loses a lane. Nothing else makes them stale, such
  as an edit elsewhere, moving a junction or a bend, or swapping a lane's `from` and `to`.
- Undoing an edit doesn't make stale answers good again.
- Her turns narrow those ways, but her answers about other landmarks don't. An `unsure` count has none.
- Stale answers rule nothing out, and her other answers stand. Her next question is that count again,
  and then its turns, whichever landmark it was. `unsure` settles it too. With several, she takes them
  in the order that she named them. One that's set aside waits until it counts again.
- Directions say `has_changed_turnings` once the answers that they were saved on have gone stale, until
  she saves again. That changes no saved place or status. A count that was already stale or set aside
  when she saved isn't one of those answers.
- A count that she gives again is added to her answers, and replaces the earlier count and turns. Once
  she has had to go back, a question about a name that several landmarks have says which answer named it.
- Her answer about a footpath rules out only a lane that it ruled out when she gave it, and still does.
  So it rules out none that's been added since, even under a removed one's id. A lane counts as added when
  it's given another end and made longer, since it may have taken in hers.
- A fork of about 11 to 45 degrees fits both "straight" and a turn.
- A turn fits the corners that it fitted when she gave it, however far junctions and bends have moved, and
  those that it fits today. It doesn't fit one that it only fitted in between.
- A name means every landmark that has all of its words in one name or nickname, whatever the case,
  accents and punctuation. So "mpesa" means M-Pesa too, and "Njeri" means Njeri's. An unknown name is
  refused, with suggestions.
- A "no" to "Do you pass…?" is about the landmarks that have just that name and those nicknames. A
  "yes" may mean any landmark of that name, since she may not know their nicknames.
- An answer that would leave no place is refused, and not kept. So is one to any question but the
  current one, or to one whose landmark has since been given another name or nicknames.
- While more than 10 places are left, she's asked what else she passes in place of "Do you pass…?", until
  she answers that with `unsure`.
- She's asked about no more landmarks once she has named 12 or given 200 answers. At most 20 turnings
  may follow one.
- She may save at any point. Later answers and new landmarks change no saved place until she saves again.
- More than 50 places can't be saved, so a list is never cut short.
- A lane is nudged if it has the same `from` and `to` and as many bends, and each end and bend is at most
  10 m from where it was, in a straight line. That's measured from when she last saved the place from her
  answers, or when the find was reported. Accepting a find or saving a confirmed address doesn't restart it.
- A saved place, a find or a confirmed place is out of date while its lane is removed, or has other points
  than it had then and isn't just nudged. A new name or kind doesn't count. It's good again once the lane
  is back within those limits. Meanwhile it's listed with the stretch that it had at first, and no directions.
- On a nudged lane, a saved place keeps its distances from the lane's `from`, as landmarks do. One that
  reached the lane's `to` still does. A find keeps its distance from the end that its courier measured from.
- A nudge that shortens a lane cuts a place off at its end, and the place is out of date if nothing is left.
  A find's spot that's then past the end is compared with her answers as if it were at the end.
- Earlier releases didn't keep a place's `from` and `to`. Such a place is kept through a nudge if each end
  is nearer to where it was than any other junction is, and the lane hasn't been removed or given other
  ends since the upgrade.
- Nor did they keep the end that a find was measured from. Its place stays as far from the lane's `from`,
  and is made just long enough to include the spot as measured from either end.
- A courier may report a find anywhere on the area's map, whatever she has answered, saved or confirmed.
  Its place is its lane from 5 m before the spot to 5 m after, cut off at the lane's ends.
- A courier's later find replaces their waiting one, under a new id. The newest 10 wait, even if their
  couriers leave, and go when the address does. One that has been pushed out never comes back.
- A find `fits_answers` if a place that her answers leave today includes the spot, ends included, and
  allows that side. What she has saved or confirmed makes no difference to that.
- Every reply that shows her address has its `finds`, such as the reply to an answer.
- Accepting a find clears all that wait, and replaces any earlier confirmation. Withdrawing it brings back
  her interview and what she had saved from it, but no find or earlier confirmation.
- A confirmed address is `certain` and saved, with one place, no question and no warning about landmarks
  or turnings. Her `answers` and `set_aside` are still shown, but any answer or taking back is refused.
  Saving only plans a new route.
- A find or a confirmed place that's out of date fits no answers, and can't be accepted or saved.
- The "nearest" main road is the one with the route of least effort to the middle of the place. A metre
  ridden counts 1, a metre on foot 5, and the main road that it starts on nothing. Everything from the
  first footpath on is on foot. Of two routes with equal effort, the one with less walking is taken.
- Directions start at a landmark only if its name means no other on the same main road. Otherwise they
  start at a junction, and give its id if it has no name or shares one with another on that road.
- The last step says "before" the next landmark unless the map has another that its name could mean earlier
  on that lane, as the courier travels, on either side, doubted or not. Then just that phrase is left
  out. One that faces it isn't earlier.
- A saved route is kept while it can be followed, even if an easier one is mapped later. If a lane
  on the way closes, narrows or widens so that it can't be, couriers get a newly planned one. Saving
  again plans a new one too.
- Trust starts at 100, and halves for each courier who corrects the landmark. Questions and directions
  prefer the more trusted.
- Below 50 a landmark is doubted. Directions and questions leave it out, and an answer whose name may
  mean it is listed in `set_aside` and rules nothing out.
- A doubted or moved landmark warns couriers, and changes no saved place or status. A move is taken as
  a correction to the map.
- `doubted_landmarks` names to couriers each doubted landmark that she named or said "no" to, even off
  their route.
- Once a mapper moves or removes a landmark that one of her answers could have meant, the address says
  `has_moved_landmarks` until she saves again. One that was saved before that field was added never does.
- An answer is also set aside once a landmark that its name could have meant is removed or renamed. A
  "no" stops counting if its landmark's name or nicknames change.
- A landmark that's added under a removed one's id is another landmark, even if it's identical. That goes
  for all of her answers, a question that she's being asked, and couriers' warnings. One that's replaced
  without being removed is the same landmark.
- An answer that was stored before maps had a history is taken as given on the map as it stood at the
  upgrade that brought one.
- The first release didn't keep which landmarks an answer was about. So its "no" counts only if just
  one landmark has that name, and otherwise she's asked again. Its names mean whatever they match today.
  Neither counts if all that it matches has been added since the upgrade.
- Corrections outlast their courier's account and edits to the landmark. They go when a mapper clears
  them or removes the landmark.
- The admin appoints mappers and couriers, for one area at a time. The admin may delete their own
  account, and anyone may then join under that name, as a plain member.
- Every lane connects to a main road, and main roads have names. No two lanes leave a junction in
  exactly the same direction. A landmark is strictly between its lane's ends.
- An area has up to 2,000 each of junctions, lanes and landmarks, within 100 km each way of its origin.
  A junction has up to 8 lanes, a lane 16 bends, a landmark 8 nicknames, and a member 100 addresses.
