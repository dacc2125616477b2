# Reviews

## 2027-01-06, at 4d46466

I found one minor bug, and none in the rotation, moves, fees, privacy or storage.

### Bug: some look-alike spellings of an instrument are accepted (minor)
- **Input.** `POST /players` with `{"name": "Ann", "role": "member", "section": "flutes", "rank": 1,
  "instruments": ["oboe d´amore"], "weekly_cap": 8}`, where `´` is U+00B4, the accent key that's
  often typed for an apostrophe. Then give a service a seat in the flutes for `oboe d'amore`.
- **Right answer.** 400 for the player. NOTES.md says that a look-alike is refused, and names a
  separate accent, a curly apostrophe, a long dash and a ligature.
- **What it did.** It gave 201. The seat was then reported empty, though Ann was free. The same goes
  for `oboe d‛amore` (U+201B), `e−flat clarinet` (U+2212) and `pĳporgel` (the ligature U+0133).

### For the owner to decide
I saw each of these. They break no written rule, but could hurt a user.
1. **Clearing the way for a move can use up a whole section.** Ann, Bea and Cy are booked on Tuesday
   evening, and Ann has Monday's one seat. Moving Monday to that evening gives `busy`. Declining her
   Monday call, as NOTES.md says to, calls Bea for the old time, so it's `busy` again, and then the
   same for Cy. All three have used a turn, and the rotation won't call them to that service again,
   even once it's moved to a day when they're all free. They have to be reinstated, as accepted.
   This bears on the open question in NOTES.md.
2. **A mistyped rate can't be corrected once the service begins.** A seat entered at 3550 stays at
   3550.00 on the payroll after the rate is put right to 35.50. A decline makes it nothing.
3. **A doubler who never answered isn't on the payroll,** though they held the seat when the service
   began, and the payroll gives no warning. One who accepted and then lost the instrument is paid.
4. **A time written in UTC can take someone past their cap.** With a cap of 1, Ann is called to both
   `2035-03-10T19:00:00-08:00` and `2035-03-12T03:00:00Z`, which are that hall's Saturday and Sunday.
5. **The order of entering seats can cost a substitute.** Ann, the only piccolo player, is called to
   a plain seat. A piccolo seat that's entered next stays empty, though Bea could take the plain one.
6. **A member who's made a substitute keeps their unanswered calls, but can't see them.** Their list
   is empty, while the roster shows the seat as held.
7. **Any member can see a colleague's doubling fee** on a roster, though rates and statements are
   closed to them.
8. **A service that's moved earlier while someone pages through the schedule** can be on none of
   their pages.

### What I tried, on the built server
- About 25,000 random writes, with kills, against a model that I wrote: rotation, answers,
  substitutes, reinstating, programmes, moves across weeks and offsets, services that begin, and
  changes of role, cap, instruments and rate. Every refusal, choice of players, list and fee agreed.
- Odd times (a leap second, nanoseconds, the year 9999, an offset of 23:59), rates, names, queries
  and PATCH bodies, and the order of an edit's refusals.
- A stranger, a replaced token, and a substitute with guessed ids and other people's cursors.
- Repeats under one idempotency key, at once and after a restart. Moves and bookings at once.
- 25 kills during moves, which lost nothing that was acknowledged. It won't start on a journal that's
  cut short, or on a folder that's in use. It works through a link, and on data from 905808d.
- 2,000 players, and programmes of 12 services with 300 seats. The slowest rotation that I could
  devise took 0.8 s. A payroll of 144,000 fees had the right total, and took 0.15 s.

### What's called proved
In a scratch copy, `stet prove` still passed with each of the slips below. The program has none of
them, and README.md now says where those proofs stop.
- A programme's title shows a substitute the title of a service that they haven't accepted.
- Changing a player's details declines one of their calls.
- Seats can be added to a service that has begun.
- The payroll lists players who are owed nothing.
