# Reviews

## 2027-01-09, at 5fa29f0
One small bug, and some known gaps for the owner to decide. No price was wrong, and no flag leaked.

### What was tried
- On the built server, 40 random stories of posts, timed coupons, sales and strikes, with kills between
  some. Lowest offers, lows and paged histories agreed with a separate model at 65,000 moments. Paging
  gave each sale and strike once, and the flags beside verdicts were those of `GET /flags`.
- Odd times, numbers, PATCH bodies, cursors, Korean names and perks, and README's example. Flags as a
  stranger, a seller and with bad tokens. Repeats, 16 callers at once, and two servers on one folder.
- A journal cut short, which opens with its whole lines and logs that. Full memory at 64 MB, 256 MB and
  1 GB, with restarts. 236,000 posts to one product, with 16 readers of its history at once.
- The cases below that take days, by running the unchanged server on a simulated clock.

### Bug: a rise of under 5% is flagged when the pack size changes
- **Input:** post a pack of 500 at 4,990, and then a pack of 1 at 10, with stock and no fee. Announce a
  sale, and read it or `GET /flags` as a moderator. A moment between the steps is enough.
- **Right answer:** no `raise`. NOTES.md says that one is 5% or more of the label's price per unit, and
  9.98 to 10 won is 0.2%. The same rise in one pack size, 4,990 to 5,000, isn't flagged.
- **It gave:** a `raise` with `usual_price` 9 and `raised_price` 10, so the seller is accused of 11%.
- Likewise, 6 at 5,999 and then 1 at 1,049 is 4.9%, and is flagged as 999 to 1,049. The error is under
  a won, so it matters only for a rise of nearly 5%, or a pack of about 20 won or less.

### Gaps for the owner to decide
Each follows from README.md or NOTES.md, and each was seen. The worst are first. Unless it says otherwise,
the seller has long charged 10,000 for a pack of 1, with plenty of stock and no fee.

1. **Low stock lets the old price pass as 50% off.** Keep a stock of 1 for 45 days, charge 20,000 with full
   stock for just over 15, and then sell 2 for 20,000 under a 50% banner. It's `real` with no flag, though
   a unit cost 10,000 for 45 of the 60 days. With `quantity=1` it's `fake`. Selling out at 20,000 for 47
   days, and then having stock for just over 7, also makes 10,000 a `real` 50% off, with no flag.
2. **One second in stock earns `real` for good.** Under a 7-day 90% banner, have one pack at 1,000 for a
   second, and otherwise none. The finished sale is `real`, has no flag, and is the historic low. A strike
   would mend that, but nothing tells a moderator to look.
3. **A finished sale can be `real` though it was mostly `fake`,** if it changed packs.
   - Under a 30% banner, keep one pack at 10,000 for 4 days, then packs of 2 at 20,000 for 2.5, and at
     14,000 for 3.5. It reads `fake` for 6.5 days of 10, and once it's over `real`, for `quantity` 2.
   - It can happen for one quantity too. Before a 30% banner, sell 6 at 30,000 for 25 days. Under it, sell
     6 at 12,000 for 4 days, 1 at 3,500 for a day, and 1 at 5,000 for 4. For `quantity=1` it's `real` on
     that one day, `fake` on the other 8, and `real` once it's over.
4. **A seller can make a flag go away.** Put a 30% banner over a pack of 3, and then sell 1 at 7,000 with a
   fee of 3,000 that's free from 20,000. On day 4 it has a `shipping_shift`. Sell 3 at 21,000 for the other
   6 days, and it's `real` and gone from `GET /flags`. Only `quantity=1` still finds it.
5. **Some raises never reach a moderator.** Each of these is `fake` at 10,500 under a 30% banner, with no flag:
   - A new offer is sold out at 20,000 for 60 days, then costs 10,000 for 10 days and 15,000 for 3. The
     sold-out label counts as the usual one.
   - The label is 15,000 with a standing coupon for 5,000, which is withdrawn 5 days before the sale.
   - The price goes to 15,000 an hour more than 14 days before the sale.
6. **Approved sellers can take a product's history down, or fill the server.** 305 sellers made 183,000 posts
   with 20 timed coupons each, as many as one offer can have in ten months. `GET /products/:id/history` then
   got 507 unless it had a `from`.
   Some 136,000 large posts, or three days of one seller's quota, filled 1 GB.
7. **A full server can refuse to sell an offer out.** `PATCH {"stock": 0}` got 507 for an offer with 8 or more
   ordinary coupons, and the reply doesn't say that dropping them would work. With a memory limit of 64 MB,
   logins also got 503, so only those already signed in could sell out or strike. At 256 MB they worked.
8. **A clock that was fast leaves a false history.** Charge 9,000, post once while the clock is a year fast,
   and once it's put right, post 20,000. The offer is 20,000, but 20 days on its history still says 9,000,
   and a sale that then runs at 20,000 ends with a bill of 9,000 that nobody could pay.
9. **A moderator can withdraw a strike on their own shop,** if it's the second account that README.md
   advises. `GET /strikes` doesn't say who made or withdrew one.
