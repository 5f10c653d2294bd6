# Reviews

## 2027-01-07, of e234de6
**I found no bug.**

### What I tried
- A separate model, written from NOTES.md, on 6,996 random shops around clock changes in 22 time zones,
  with and without stock and a not-before date. It compared every date, cutoff, shipment and step. All
  but 15 agreed. Those involve Havana early in 2027, where the program's zone data (2026f) keeps summer
  time and the model's older data (2025b) doesn't.
- A cutoff in every time zone, on six dates. Only Cuba, Morocco and parts of Canada differed from the
  older data. I took the newer data to be right, and couldn't check it.
- README.md's examples, held orders at and after their cutoffs, and holding together with stock.
- About 150 odd dates, times, zones, names, files and command lines. Files were cut short, linked, piped,
  given repeated names, or made from the program's own output. Nothing panicked.
- The library from another project, with dates at both ends of the calendar.
- Large orders. 100,000 units took 0.1 s, and 50,000 that wait for daily restocks 4 s. 2,000 held items in
  50 warehouses took 2 s. 200 items that each need eight weeks, in 50 warehouses by five methods, took 10 s.

### For the owner to decide
Each of these is documented or could be meant, but could hurt a user. Unless it says otherwise, it's a mug
from the sample shop to london, at 2027-01-06T14:00:00Z.

1. **A held parcel can be promised for a holiday that isn't listed yet.** With `--not-before 2027-12-25`,
   express promises Christmas Day, since the sample's holidays end in April. The customer now chooses how
   far ahead the shop promises, and nothing limits that or warns of it.
2. **An overdue restock counts as arrived.** If leeds has no mugs on hand, and five that were due on
   2026-11-01, express promises one for tomorrow. A late supplier makes the promise false.
3. **Stock that's left out is never short, and it can be left out by accident.**
   - Given `--stock` twice, the command silently uses only the last file. With one that says leeds has no
     mugs, and then one that says venlo has none, both methods promise a mug from leeds. No page says so.
   - A `Stock` isn't tied to its shop. After leeds is renamed Leeds and only the shop is loaded again, the
     sold-out mug is promised.
4. **In a program, a mistyped date means no hold.** With `not_before: time.Date.parse("2027-02-30")`,
   express comes on 7 January, with no error. The command refuses that date.
5. **One plan past 9998 refuses every offer.** If leeds has no mugs until 9998-12-31, as a placeholder for
   "unknown", the quote exits with 1, though venlo could deliver by standard on 12 January.
6. **A parcel can come after the date that it's held for.** With `--not-before 2027-01-16`, a Saturday,
   standard comes on Monday the 18th. This is the open question in NOTES.md.
7. **The steps can show a pickup on a holiday,** though NOTES.md says that there's never one. The dates
   are right, since the pickup is listed for a working day.
   - With standard's pickup at 24:00, a teapot ordered at 2027-03-25T14:00:00Z is `picked up Fri 26 Mar
     00:00`, which is a holiday.
   - Put leeds in Africa/Cairo, with that pickup at 00:30 and a holiday on 2027-04-29. The clocks skip
     Friday's 00:30, so a teapot ordered at 2027-04-28T10:00:00Z is `picked up Thu 29 Apr 23:30`.
8. **A split can have more parcels than it needs.** If three warehouses list abc, def and abde, those six
   items come in three parcels, where two would arrive on the same day.
9. **An error in a stock file may not say where it is.** A missing count gives `"*.*.on_hand": is needed`,
   with no warehouse, item or line.

The owner has already accepted these, and they're as README.md says:
- Quoting reserves nothing.
- With no transit days, a 23:59 pickup is promised for that day.
- A shop within the limits can be slow. If leeds packs for two minutes a week, a teapot that needs 525,600
  takes 114 s to quote. With ordinary hours, 100 items near the limit in 50 warehouses take 20 s.

## 2027-01-07, a second review, of 57f715f
**I found no bug.** I looked where the first review hadn't.

### What I tried
- 6,000 random shops in 17 time zones, around clock changes, leap days and year ends from 2027 to 9997:
  - Builds from before holding and before stock gave the same answers to orders that use neither. On eight
    large shops, today's build was about as quick or quicker.
  - Every line of `--steps` agreed with a report that I made from `--json`. Counting the packing minutes
    again gave each preparation time. Counting transit days again differed only as in point 15.
  - Reordering the warehouses and the basket changed no plan's date or cutoff, and listing a shift, pickup
    or holiday twice changed nothing. More holidays, more transit days or less stock never gave an earlier
    date.
- Callers written for the older library, an order that one had saved as JSON and as bytes, and 2,000
  quotes from 16 tasks that shared a shop.
- About 80 more command lines and files, with options in other orders and forms, values of the wrong type,
  and names repeated through JSON escapes. I also put every control and format character in a name.
- The release build, which passed its proofs and tests, and gave the same report for an order with stock.
- Large shops. A million items in each of five warehouses took 1 s, and 10,000 warehouses with one unit
  each 6 s. 42,000 destinations took 0.6 s and 290 MB, and 400,000 took 5 s and 2.7 GB. The slowest took
  34 s: 50,000 units of 500 items, due one at a time over a year at 20 warehouses, by three methods.

### For the owner to decide
These follow the first review's nine, which still stand. As there, it's a mug from the sample shop to
london, at 2027-01-06T14:00:00Z, unless it says otherwise.

10. **Holding can move an order from stock that's on hand to stock that's only due.** Venlo has 100 mugs,
    and leeds has none, with one due at 2027-01-12T14:30:00Z. With no date, standard sends one from venlo.
    With `--not-before 2027-01-14`, it waits for the one at leeds, which is listed first, and packs it on
    the minute of the pickup. If the supplier is a minute late, shipping by that quote misses the date.
11. **Holding can add a parcel.** Leeds lists a, b and c, and york d, e and f, both with two transit days.
    Hull lists a, b, d and e, with three. The six items come in two parcels, but with `--not-before
    2027-01-14` in three. This is point 8's grouping, but README.md only says that held units may share.
12. **A zone with no summer time is accepted, and no page warns of it.** With leeds in `GMT`, a teapot
    ordered at 2027-07-07T14:00:00Z has until 15:15 BST, after the 15:00 van has gone. In `Europe/London`,
    the cutoff is 14:15. The same trap is in `EST` and `MST`.
13. **An item with no preparation time is packed in a closed warehouse.** Give the mug 0 minutes, and
    express a pickup at 20:00. Ordered at 19:59, it's `packed Wed 6 Jan 19:59`, though leeds closed at
    17:00, and it's promised for the next day. NOTES.md allows this, but its rule 5 says otherwise.
14. **A caller that takes an `Order` apart no longer compiles,** though the ticket says that existing callers
    work unchanged. `Order { items, destination, placed } = take order` worked at 47bc809, and now needs a
    `..`. Any new field would do that, and the ticket asks for the date to go with the order.
15. **The steps can seem to count transit wrongly,** for the pickups of point 7. With express's weekday
    pickup at 24:00, they say `picked up Thu 7 Jan 00:00`, and then `for 1 working day, until Thu 7 Jan`.
    The same van listed at 00:00 gives Friday. Days count from the day that a pickup is listed for, and
    no page says so.
16. **`--json` prints some control characters raw,** though rule 10 says that no name can control my
    terminal. A warehouse named `"le\u009b2Jeds"` comes out with U+009B, which some terminals take as
    `ESC [`. So do U+007F to U+009F, and direction marks. The report escapes them, and JSON's own escapes
    would still keep the exact name.
17. **Given `--not-before` twice, the command uses only the last,** as with `--stock` in point 3. With
    2027-01-20 and then 2027-01-14, it promises the 14th. With `junk` first, it still exits with 0.
