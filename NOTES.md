# Notes

## Open questions
- **Is "nearest" by distance, even if that means a walk?** Taken as yes. Directions take the shortest
  way from any main road to the middle of the place, though a longer one might let a motorcycle get
  closer. So a footpath that saves 2 m at the start can turn a 2 km ride into a walk. The alternative
  is to take the way with the least walking.
- **What happens to a saved address when its own lane is redrawn?** The service doesn't guess. That
  place has no directions, and the address says `is_out_of_date`, until the customer saves it again.
- **Should a saved address change when the landmark that found it is doubted or moved?** Taken as no. It keeps
  its places and status, and warns the courier in `doubted_landmarks`. Once a mapper moves or removes
  a landmark that one of her answers could have meant, it says `has_moved_landmarks` until she saves
  again. An address that was saved before that field was added never does.
- **Do her answers outlast a change to her own way home?** They're read against today's map, which
  can't say whether a lane is new or only newly mapped. So if a turning opens or closes on her way,
  or a landmark that she named really moves, she has to take back the answers that it made untrue.
  Nothing tells her to: if a new side lane splits hers, the address goes out of date, and saving again
  makes it `certain` of the part before the new turning, wherever she lives. The alternative is to
  ask her again whenever her way has been redrawn.
- **How many places can "lists them all" mean?** Up to 50. With more, saving is refused, so a list
  is never cut short. Someone who knows one landmark and is unsure of the turnings may then be unable
  to save at all: in a grid of 7 by 7 junctions she ends with 85 places. The alternative is to list
  them all without directions.
- **May a courier learn which landmarks she was asked about?** `doubted_landmarks` names each doubted
  one that she named or said "no" to, even off his route. The alternative is a warning with no names.
- **Who are mappers and couriers?** Members whom the admin appoints, for one area at a time.
- **May the only admin delete their account?** They can, and anyone may then join under that name, as
  a plain member. A new admin needs a restart with another `ADMIN_NAME`. The alternative is to refuse.

## What must always hold
1. If I answer truthfully and the map is right, my door is never ruled out.
2. Left and right are taken from the way that I said I was travelling, and a courier's from the way
   that the directions send them.
3. My directions start on the nearest main road, and follow connected lanes to my door without
   turning back.
4. A courier is never sent down a footpath on a motorcycle, and is told where to stop.
5. If several places fit, my address says that it's uncertain, and lists every one.
6. A correction never raises trust in a landmark, and one courier can't discredit it alone.
7. Only I see my answers or change my address. Only the area's couriers see my directions, and their
   warnings about the landmarks that found my door.

## Other rules
- A place is a stretch of one lane, between one landmark or junction and the next. Not knowing which
  side of it the door is on doesn't make an address uncertain.
- A turning is a junction of three or more lanes that she comes to, whether or not she turns there.
- She may come home by any way from a main road, and not only the shortest, but not out of a dead end.
- A fork of about 11 to 45 degrees fits both "straight" and a turn.
- A name means every landmark that has all of its words in one name or nickname, whatever the case,
  accents and punctuation. So "mpesa" means M-Pesa too, and "Njeri" means Njeri's. An unknown name is
  refused, with suggestions.
- A "no" to "Do you pass…?" is about the landmarks that have just that name and those nicknames. A
  "yes" may mean any landmark of that name, since she may not know their nicknames.
- An answer that would leave no place is refused, and not kept. So is one to any question but the
  current one, or to one whose landmark has since been given another name or nicknames.
- She's asked about no more landmarks once she has named 12 or given 200 answers. At most 20 turnings
  may follow one.
- She may save at any point. Later answers and new landmarks change no saved place until she saves again.
- Directions start at a landmark only if its name means no other on the same main road. Otherwise they
  start at a junction, and give its id if it has no name or shares one with another on that road.
- A saved route is kept while it can be followed, even if a nearer main road is mapped later. If a lane
  on the way closes, narrows or widens so that it can't be, couriers get a newly planned one.
- Trust starts at 100, and halves for each courier who corrects the landmark. Questions and directions
  prefer the more trusted.
- Below 50 a landmark is doubted. Directions and questions leave it out, and an answer whose name may
  mean it is listed in `set_aside` and rules nothing out.
- An answer is also set aside once a landmark that its name could have meant is removed or renamed. A
  "no" stops counting if its landmark's name or nicknames change.
- The first release didn't keep which landmarks an answer was about. So its "no" counts only if just
  one landmark has that name, and otherwise she's asked again. Its names mean whatever they match today.
- Corrections outlast their courier's account and edits to the landmark. They go when a mapper clears
  them or removes the landmark.
- Every lane connects to a main road, and main roads have names. No two lanes leave a junction in
  exactly the same direction. A landmark is strictly between its lane's ends.
- An area has up to 2,000 each of junctions, lanes and landmarks, within 100 km each way of its origin.
  A junction has up to 8 lanes, a lane 16 bends, a landmark 8 nicknames, and a member 100 addresses.
