# Reviews

## 2027-01-08, at 200f128

### What was tried
All of it went through the built server. Apart from what's listed below, it behaved as documented.
- 400 random towns with a truthful customer, and 1,788 edits that moved junctions, against a separate model
  of which places and finds keep their directions. Also exactly 10 m, drift, swaps and removals.
- Strangers, repeats, simultaneous answers and acceptances, a kill and restart, a data folder behind a
  link, a log that's cut short (it refuses to start), and data from two earlier builds.
- Odd names and numbers, the largest map, and the gaps that README.md and NOTES.md name.

Positions are (east, north), each lane is drawn from the first junction named, and a find is written
(lane, from, metres, side). **The map** is the ticket's. Ngong Road runs w (0, 0), market (100, 0),
e (200, 0). Lane `a` runs from market to top (100, 200), lane `b` from top to well (40, 200), and footpath
`c` from top to school (160, 200). Makina Mosque is on `a` at 50 m, on the left. **The split** adds
mid (100, 100), makes `a` end there, and adds lanes `a2` from mid to top and `s` from mid to (160, 100).

### Bugs, worst first
1. **Widening her footpath moves her address to someone else's door, with no warning.**
   - Input: add footpath `d` from top to (100, 260). Ann lives on `c`. She answers mosque, left, 1, unsure,
     yes (a footpath), unsure, left, and saves: `uncertain`, `c` and `d`. Her path is widened, and a mapper
     makes `c` a `lane`. She saves again.
   - Right: `c` is still listed, or she's asked again. She was truthful, both maps were right, and she comes
     home the same way (NOTES.md, rule 1). README.md doesn't tell her to take back this answer.
   - Got: `certain`, `d` 0–60, with no question, nothing set aside and no warning. A find at her real door,
     (c, top, 30, left), has `fits_answers` false.
2. **Two different doors get the same words where a main road forks.**
   - Input: a new map, on which Ngong Road divides at a junction named Adams (0, 0). One branch runs to
     n (200, 30) and on to (400, 30), and the other to s (200, -30) and on to (400, -30). Lane `p` runs from n
     to (200, 70), and lane `q` from s to (200, 10). One address confirms (p, n, 20, left), and another
     (q, s, 20, left).
   - Right: the first step says which branch to take, as later steps do at a fork. Confirmed directions
     lead to the spot (rule 9), and README.md says that a courier who goes by the words finds the door.
   - Got: both read "Start on Ngong Road at Adams, heading east. Go 202 m. Turn left into an unnamed lane.
     Go 15 m. The door is on your left within the next 10 m."
3. **On a lane with many bends, confirmed directions from the other end miss the door.**
   - Input: move school to (220, 200), and add lane `d` from e to school. Make `c` a lane with 11 bends, at
     (110, 204), (120, 200), (130, 204) and so on to (210, 204). As drawn, it's 129.2 m long. Bob reports
     (c, top, 100, left), and Ann accepts.
   - Right: the route enters by school, so the door is 29 m along, within about 24–34 m (rule 9: "whichever
     way either courier travels").
   - Got: "Go 15 m. The door is on your right within the next 10 m", which ends 4 m short of it. And
     (c, top, 122, left) gets 422 `bad_spot`, though it's 7 m inside the lane. A smooth half circle of
     radius 100 m with 16 bends does the same: 21–31 m, for a door at 34 m.
4. **An earlier release's find is lost to a nudge that README.md says it survives.**
   - Input: with the build of cea2c7d, Bob reports (c, school, 2, left), and Ann accepts. Upgrade, and move
     school to (152, 200).
   - Right: it keeps its directions. README.md and NOTES.md say that such a place is made longer, to reach
     the spot from either end, and the spot that Bob measured is still 2 m inside the lane. The same find,
     reported to today's build, gives `c` 45–52.
   - Got: `is_out_of_date` true, and no directions.
5. **A saved route is dropped though it can still be followed.** This is minor, since the new route is good.
   - Input: Bob reports (c, top, 55, left), and Ann accepts. Add lane `d` from e to school, and the route
     stays by `a`. Then swap the `from` and `to` of the road between w and market.
   - Right: the same route, since nothing on it has closed, narrowed or widened (NOTES.md).
   - Got: a new route by `d`, though she didn't save again.

### For the owner to decide
The documents allow each of these, but each was seen and could hurt a user.
- **A nudge can drop her door from her next save.** This is the open question in NOTES.md. Make `c` a lane,
  with well at (100, 260) and school at (140, 242). Ann lives on `c`, answers mosque, left, 1, straight,
  unsure, left, and saves `b` and `c`. School moves 2 m, to (142, 241). A find at her door no longer
  `fits_answers`, and saving again gives `certain`, `b`, with no question or warning.
- **Once a misplaced landmark is mended, a side lane can take her door unnoticed.** The mosque is wrongly
  drawn on another lane that also has a right turn. Ann answers mosque, left, 1, right, left. A mapper moves
  it to `a`, and she saves: `certain`, `c`. After the split, `has_changed_turnings` is false, she's asked
  nothing, and saving gives `certain`, `s`. Only the ways on the map that she answered on can go stale.
- **Counts from an earlier release never go stale.** With those answers on the build of 92e5222, the split
  and a new save also give `certain`, `s`, with no warning.
- **A landmark that really moves takes her address with it.** She saves `a` 50–200, and the mosque moves to
  `b`. Saving again gives `certain` on `b`, and clears the warning.
- **A door near a dead end is lost to a small nudge.** After (c, top, 58, left), moving school to (154, 200)
  leaves a place of 1 m, and moving it to (153, 200) leaves no directions.
- **An earlier release's places are judged by guesswork.** One on `c` goes out of date when school moves 4 m,
  if another junction was 4 m from school. One that was out of date because school had been replaced by a
  new junction at (165, 205) gets directions again on the upgrade.
- **One person can discredit a landmark.** Bob corrects it, deletes his account, joins again, is appointed
  again and corrects it again. It's then doubted, despite rule 6.
- **An address with 51 places can't be saved,** though SPEC.md says that it lists them all. And
  `doubted_landmarks` tells couriers of landmarks that she named. The owner has accepted both before.

One failure isn't counted as a bug, since no real map is like it. On a chain of 1,999 lanes, where every
junction, lane and landmark has a name of 80 characters, nearly all of four bytes, saving 49 places at the
far end gets 500 for lack of memory, and saves nothing. With three-byte characters it takes 1.8 s.

## 2027-01-08, a second review, at 4b29f5e

### What was tried
This looked where the review above didn't, again through the built server, and uses its notation and its
map. The code hasn't changed since, so its bugs stand too. Apart from what's listed below, all of this held.
- Landmarks that are renamed, removed and given reused ids, a map that's emptied and put back, edits with
  repeated or misspelt keys, the landmarks in a step's words, and names in several scripts.
- 180 truthful interviews in random towns of 100 to 600 landmarks, half with an `unsure` count. None lost
  her door.
- 95 addresses each from the first release (bb0caca) and from 826e49e, saved at random points in the
  interview and then upgraded. Then came 7,564 random steps, such as answers, taking back, corrections and
  edits, with a save after each. Two lost her door, both by the first gap below.
- Idempotency keys, across members and a restart. Simultaneous map edits, corrections that race a landmark's
  removal, and a race past 100 addresses. Odd members' names, replacing the admin, and listing and deleting
  an account with 100 very large addresses.

### Bugs, worst first
1. **A new landmark that reuses an id moves her address to someone else's door, with no warning.**
   - Input: add `mpesa`, named M-Pesa, on `b` at 20 m, on the left. Ann answers mpesa, left, 0, left, and
     saves `b` 20–60. The shop closes and a mapper removes it, so her answer is set aside. Later another
     opens, and is added as `mpesa`, named Otieno's M-Pesa, on `c` at 30 m, on the left. She saves again.
   - Right: her answer stays set aside, as it does if the new id is `mpesa2`. The landmark that she meant
     was removed (NOTES.md), she was truthful, and every map was right (rule 1).
   - Got: `certain`, `c` 30–60, with no question, nothing set aside and no warning.
2. **Mending two landmarks' mixed-up names leaves a wrong address `certain`, with no warning.**
   - Input: `l1` is on `c` and `l2` on `b`, each at 20 m, on the left. A mapper has wrongly named `l1` Salon
     and `l2` Butchery. Ann lives on `b`, past the real salon. She answers salon, left, 0, left, and saves
     `c` 20–60. Two couriers correct `l1`. The mapper swaps the two names, and clears the corrections.
   - Right: couriers are still warned. README.md says that if a misplaced landmark lost her door, the
     address says `has_moved_landmarks` once that's mended.
   - Got: Bob gets `certain`, `c` 20–60, and no warning at all, though the only landmark that it was found
     by is now in her `set_aside`. Before the clearing, `doubted_landmarks` has Butchery, which she never named.
3. **The last step can say that the door is before a landmark, when it's past one of that name.**
   - Input: add two landmarks named Kiosk on `b`, at 27 m and 55 m, both on the left. Bob reports
     (b, top, 30, left), and Ann accepts.
   - Right: words that don't stop him at the first kiosk, 3 m short of her door. README.md says that a
     courier who goes by the words finds the door.
   - Got: "Go 25 m. The door is on your left within the next 10 m, before Kiosk on your left."
   - A saved place can lose far more. With M-Pesa on `a` at 180 m, she answers mosque, left, 0, no, left,
     and saves `a` 50–180. Another M-Pesa is added at 70 m, and both are on the left. Bob still reads "within
     the next 130 m, before M-Pesa on your left", and comes to one after 20 m. A doubted namesake does the same.
4. **One `unsure` count can bring over 150 questions about landmarks all over the area.**
   - Input: a new map, with a grid of 20 by 20 junctions 100 m apart, whose bottom row is the main road. Its
     760 lanes run east and north, and are entered row by row. Each has a shop with a name of its own at
     50 m, on the left. Ann comes from (900, 0), turns north at (1000, 0), and lives at (1000, 175). She
     names the shop at (1000, 50), answers left and `unsure`, and goes on truthfully.
   - Right: a few more questions, since naming the shop at (1000, 150) finds her place in four answers. No
     document sets a number below 200, but every question takes `unsure`, and no customer would finish this.
   - Got: 158 questions of "Do you pass…?", of which 131 ruled nothing out. She was never asked what else
     she passes.
5. **Directions can start at a landmark that's reported gone, though a trusted one is as good.** This is minor.
   - Input: on Ngong Road, Shell is 10 m west of market, and Total 11 m east. Bob reports Shell `gone`. Then
     Ann answers mosque, left, 0, left, and saves.
   - Right: they start at Total, as they do if both are west of market. Directions prefer the more trusted
     (NOTES.md).
   - Got: "Start on Ngong Road with Shell on your left, and go 10 m east", and no other clue to the turning.
6. **A few true names are refused as `unknown_landmark`.** This is minor, since she can name another.
   - Input: "Thế" for a landmark named just Thế, or "mosque" after a right-to-left mark (U+200F) for Mosque.
     Also a Persian name typed without the map's U+200C, and "Church ⛪" followed by U+FE0F for Church.
   - Right: each means that landmark, which has all of its words (NOTES.md). "Mosque 🕌" is understood.
   - Got: 422, and for the first two, no suggestion.

### For the owner to decide
- **A first-release answer passes to a look-alike once her landmark is removed.** NOTES.md allows this: "Its
  names mean whatever they match today." Put a Kiosk on each of `b` and `c`, at 20 m, on the left. With
  bb0caca, Ann lives on `b`, answers kiosk, left, 0, unsure, unsure, left, and saves both. Upgrade, and
  remove her kiosk. Nothing warns or is set aside, and saving again gives `certain`, `c` 20–60.
- **She's asked what else she passes even when it doesn't help.** A customer who named a landmark whenever
  she was asked gave over 50 answers in 13 of 30 interviews, in a town of 100 landmarks with many two-lane
  junctions. In the three long ones that were read, two places were left within nine answers, and still two
  at the end. `unsure` would have ended it, but nothing tells her so.
- **`has_moved_landmarks` can be a false alarm.** Swap the `from` and `to` of `a`, and restate the mosque as
  150 m, on the right. It stands where it did, but an address that was found by it now warns couriers.
