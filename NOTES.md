# Notes

## Rules that must always hold
1. The delivered price is what I'd pay, to the won: goods and shipping, less the best coupons that I
   could use. It's never below zero, and never counts on a coupon that I couldn't use, or on two that
   don't combine.
2. The lowest offer is really the lowest, and an offer that was out of stock never sets a low.
3. A seller's usual price depends on how long each price lasted, however often it was posted.
4. A discount is never called real unless I'd save that much, to the nearest percent, on the median
   prices of both the 30 and the 60 days before the sale.
5. Nobody can rewrite or backdate a history or a banner, or post in another seller's name. Only an
   approved seller can add to a history or put up a banner.
6. Only moderators see who has been flagged. Wherever they read a sale's flags, those are the same for
   the same `quantity`, and no strike changes them.
7. Nobody is flagged for a raise of under 5% a unit.
8. Struck time never gives me a lowest offer, a low, a usual price or a verdict's bill, unless I ask for
   the history as posted. It changes nothing for another seller's own prices or verdicts.
9. A strike erases nothing. Once it's withdrawn, every price, history and verdict is what it would have
   been without it.
10. Only moderators make, end or withdraw strikes, and never one against their own account. No strike is
    removed, or changed in any other way.
11. A moderator who has been removed can do nothing that only moderators may, with any token, however old.

## Other rules

### Accounts
- Approval is permanent, and a moderator needs it to sell too. Whoever had an offer before there were
  approvals counts as approved. Anyone else gets 403 `not_approved`, before any 404.
- An approval matches a name as a login does, in any case. A name that looks like an email address isn't
  confirmed to be its holder's.
- Accounts and products can't be renamed or deleted, and a seller's account name is public.
- `REMOVE_MODERATOR` applies after `MODERATOR_NAME`. So a new moderator is added even if the other name then
  stops the start, and an account that both name ends up as an ordinary one.

### Posting
- A change is dated at least a millisecond after the offer's last one. Posting the same terms again saves
  nothing. A PATCH replaces the whole list of coupons.
- In any 24 hours, an offer may have 600 changes and 20 sales, and a seller 60,000 changes. Once an offer
  has had 500, or its seller 50,000, it can't have one that only moves its stock between two amounts above
  zero. Past those limits they get 429, or 507 if the server is full. A change that sells an offer out counts
  toward the quotas, but is never refused by one. Quotas ignore strikes.
- Amounts go up to 1,000,000,000 won, quantities and pack sizes to 10,000, and an offer's coupons and a
  shopper's perks to 20. A code or a perk has up to 64 bytes, and perks have to be spelled exactly alike.
  A `limit` goes up to 50 for a product's sales, 5,000 for a history, and otherwise 200.

### Prices and histories
- A shopper buys from one seller, and no more packs than the quantity needs, even if more would earn a coupon
  or free shipping. The quantity is 1 by default, except in verdicts and flags.
- An item coupon comes off the order's goods once, and a cart coupon off what's left. Percentages are
  rounded down to the won, and what a coupon can't use is lost. `min_spend` and `free_from` look at the goods
  before any coupon.
- A coupon is valid from `starts_at` until just before `ends_at`, so never if those are out of order.
- Among equal lows, the earliest is shown. A history's low is for the span that's asked for, which by default
  is all of it, and its usual price is for that span's last 30 days.

### Verdicts
- If an earlier price bought more units than the sale does, a verdict counts only their share of it.
- For a finished sale's median price, a bill with fewer units than the order usually brought in the 30 days
  before the sale is scaled up to as many.
- A sale's median pack is the median of its pack sizes by time in stock. The banner's pack, which is the one
  that it went up over, stands in if there was never any stock.

### Flags
- A raise is measured on the label's price for a pack's units, whatever the coupons, the stock or the `quantity`
  that's asked about. It's the highest price, from the first rise in the 14 days before a sale until the sale
  ends, that's 5% or more over the usual one. That's the lower of the usual prices of the 30 days before the
  first rise and before the sale, counting time out of stock. The 5% goes by exact prices, and the amounts
  that are shown are rounded down. A raise with shipping is found in the same way, with the order's shipping
  before coupons added. It also has to cost 5% more than usual for each unit that the order brings.
- A shipping shift's goods and shipping are both after coupons that need no perk, and are held against the usual
  ones of the 30 days before the sale. The cut is on all of the units that the order brings, and shipping also has
  to cost more than usual for each of them. Of several shifts, the first with the dearest shipping is shown.
  `usual_goods` is the usual cost of 20,000 units, rounded down, and then scaled to the bill's and rounded up.
- Flags are looked for in the banner's pack, and then in the median pack so far. A raise on the label in either
  comes before one with shipping, and neither hides a shift. If the amounts of the banner's pack's raise are
  under 5% apart, and the median pack has one of the same kind, that one is shown.
- A shift is for the request's `quantity` if it has one, and never for a `perk` or for the quantity that a
  verdict chose. So a sale can be `real` and have a flag.
- With `flagged=true`, a page has the flagged ones among the next `limit` sales of the product. Anyone but
  a moderator gets 401, or 403 if they're signed in, unless the product is unknown.

### Strikes
- A moderator who strikes their own account gets 403 even with no offer, and a strike's bad times get 400
  before any 404. A new sale gets 403 `struck` only if nothing else refuses it.
- A strike that's ended still covers its first millisecond, and all of its time before it was made.
- `GET /strikes` is empty for an unknown `seller` or `product`. With both, a strike has to match both.

### Time
- A strike's or a coupon's time gets 400 unless its year in UTC is from 0000 to 9999. One that an older build
  saved is still shown, as in `+010000-01-01T08:59:59.000Z`. Its strike can be ended or withdrawn, and a PATCH
  without `coupons` keeps its coupon.
- Times are the clock's. If it's set back, then until it catches up, a history and a shift stop at that earlier
  time, and a sale that had ended since then runs again. Offers and running sales go by the latest terms, and
  a strike that was in force when it was made stays in force, unless it's withdrawn. If the clock was fast, an
  offer that changed then has its later changes dated after that one, and they all count toward one day's
  quota until that day is over.
