# Reviews

## 2027-01-07, of e234de6
**I found no bug.**

### What I tried
- A separate model, written from NOTES.md, on 6,996 random shops around clock changes in 22 time zones,
  with and without stock and a not-before date. It compared every date, cutoff, shipment and step. All
  but 15 agreed. Those involve Havana early in 2027, where the program's zone data (2026f) keeps summer
  time and the model's older data (2025b) doesn't.
- A cutoff in every time zone, on six dates. Only Cuba, Morocco and parts of Canada differed from the
  older data. I took the newer data to be right, and couldn't check it.
- README.md's examples, held orders at and after their cutoffs, and holding together with stock.
- About 150 odd dates, times, zones, names, files and command lines. Files were cut short, linked, piped,
  given repeated names, or made from the program's own output. Nothing panicked.
- The library from another project, with dates at both ends of the calendar.
- Large orders. 100,000 units took 0.1 s, and 50,000 that wait for daily restocks 4 s. 2,000 held items in
  50 warehouses took 2 s. 200 items that each need eight weeks, in 50 warehouses by five methods, took 10 s.

### For the owner to decide
Each of these is documented or could be meant, but could hurt a user. Unless it says otherwise, it's a mug
from the sample shop to london, at 2027-01-06T14:00:00Z.

1. **A held parcel can be promised for a holiday that isn't listed yet.** With `--not-before 2027-12-25`,
   express promises Christmas Day, since the sample's holidays end in April. The customer now chooses how
   far ahead the shop promises, and nothing limits that or warns of it.
2. **An overdue restock counts as arrived.** If leeds has no mugs on hand, and five that were due on
   2026-11-01, express promises one for tomorrow. A late supplier makes the promise false.
3. **Stock that's left out is never short, and it can be left out by accident.**
   - Given `--stock` twice, the command silently uses only the last file. With one that says leeds has no
     mugs, and then one that says venlo has none, both methods promise a mug from leeds. No page says so.
   - A `Stock` isn't tied to its shop. After leeds is renamed Leeds and only the shop is loaded again, the
     sold-out mug is promised.
4. **In a program, a mistyped date means no hold.** With `not_before: time.Date.parse("2027-02-30")`,
   express comes on 7 January, with no error. The command refuses that date.
5. **One plan past 9998 refuses every offer.** If leeds has no mugs until 9998-12-31, as a placeholder for
   "unknown", the quote exits with 1, though venlo could deliver by standard on 12 January.
6. **A parcel can come after the date that it's held for.** With `--not-before 2027-01-16`, a Saturday,
   standard comes on Monday the 18th. This is the open question in NOTES.md.
7. **The steps can show a pickup on a holiday,** though NOTES.md says that there's never one. The dates
   are right, since the pickup is listed for a working day.
   - With standard's pickup at 24:00, a teapot ordered at 2027-03-25T14:00:00Z is `picked up Fri 26 Mar
     00:00`, which is a holiday.
   - Put leeds in Africa/Cairo, with that pickup at 00:30 and a holiday on 2027-04-29. The clocks skip
     Friday's 00:30, so a teapot ordered at 2027-04-28T10:00:00Z is `picked up Thu 29 Apr 23:30`.
8. **A split can have more parcels than it needs.** If three warehouses list abc, def and abde, those six
   items come in three parcels, where two would arrive on the same day.
9. **An error in a stock file may not say where it is.** A missing count gives `"*.*.on_hand": is needed`,
   with no warehouse, item or line.

The owner has already accepted these, and they're as README.md says:
- Quoting reserves nothing.
- With no transit days, a 23:59 pickup is promised for that day.
- A shop within the limits can be slow. If leeds packs for two minutes a week, a teapot that needs 525,600
  takes 114 s to quote. With ordinary hours, 100 items near the limit in 50 warehouses take 20 s.
