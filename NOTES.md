# Notes

## Rules that must always hold
1. The delivered price is what I'd pay, to the won: goods and shipping, less the best coupons that I
   could use. It's never below zero.
2. A price never counts on a coupon that I couldn't use, or on two that don't combine.
3. The lowest offer is really the lowest, and an offer that was out of stock never sets a low.
4. A seller's usual price depends on how long each price lasted, however often it was posted.
5. A discount is never called real unless I'd save that much, to the nearest percent, on the median
   prices of both the 30 and the 60 days before the sale.
6. Nobody can rewrite or backdate a history or a banner, or post in another seller's name.
7. Only moderators see who has been flagged.
8. Only an approved seller can add to a history or put up a banner.
9. Looking for a raise with shipping never takes away another flag, or changes its amounts.
10. Struck time never gives me a lowest offer, a low, a usual price or a verdict's bill, unless I ask for
    the history as posted. It changes nothing for another seller's own prices or verdicts.
11. A strike erases nothing. Once it's withdrawn, every price, history and verdict is what it would have
    been without it.
12. A strike never adds, removes or changes a flag on a sale.
13. Only moderators make, end or withdraw strikes, and never one against their own account. No strike is
    removed, or changed in any other way.
14. Wherever I read a sale's flags, they're the same for the same `quantity`.
15. A moderator who has been removed can do nothing that only moderators may, with any token, however old.
16. Nobody is flagged for a raise of under 5% a unit.

## Other rules
- Approval is permanent, and a moderator needs it to sell too. Whoever had an offer before there were
  approvals counts as approved. Anyone else gets 403 `not_approved`, before any 404.
- An approval matches a name as a login does, in any case. A name that looks like an email address isn't
  confirmed to be its holder's.
- `REMOVE_MODERATOR` applies after `MODERATOR_NAME`. So a new moderator is added even if the other name then
  stops the start, and a new account that both name is made as an ordinary one.
- Nobody can correct or remove a price once it's posted, so a mistyped or dishonest one can be the
  historic low however briefly it stood, until a moderator strikes its time.
- Struck time counts as out of stock wherever a rule here speaks of stock, except for flags, quotas and a
  history as posted. So it doesn't count toward the pack that a finished sale is judged for.
- A moderator who strikes their own account gets 403 even with no offer, and a strike's bad times get 400
  before any 404. A new sale gets 403 `struck` only if nothing else refuses it.
- A strike that's ended still covers its first millisecond, and all of its time before it was made.
- `GET /strikes` is empty for an unknown `seller` or `product`. With both, a strike has to match both.
- A seller has one offer of a product, with one pack size at a time. To withdraw it, they set its stock
  to 0. Accounts and products can't be renamed or deleted, and a seller's account name is public.
- A change applies from when it arrives, and at least a millisecond after the offer's last one. Posting
  the same terms again saves nothing. A PATCH replaces the whole list of coupons.
- Times are the clock's. If it's set back, then until it catches up, a history and the flags for a shift
  stop at that earlier time, and a sale that had ended since then runs again. Offers and running sales go
  by the latest terms. If the clock was fast, an offer that changed then has its later changes dated
  after that one, and they all count toward one day's quota until that day is over.
- If the clock is set back to before a strike was made, and the strike was in force then, the offer stays
  struck until the clock catches up, even if the strike is ended. Withdrawing it lifts it at once.
- A shopper buys whole packs from one seller, and no more of them than the quantity needs, even if more
  would earn a coupon or free shipping.
- An item coupon comes off the order's goods once, and a cart coupon off what's left. Percentages are
  rounded down to the won, and what a coupon can't use is lost.
- `min_spend` and `free_from` look at the goods before any coupon.
- A coupon is valid from `starts_at` until just before `ends_at`, so never if those are out of order.
- A time outside the years 0000 to 9999 that's already saved is still shown, as in `+010000-01-01T08:59:59.000Z`.
  Its strike can be ended or withdrawn. A PATCH without `coupons` keeps its coupon, but sending that again gets 400.
- Among equal offers, the seller who joined first leads. Among equal lows, the earliest is shown.
- A history's low is for the span that's asked for, which by default is all of it. Its usual price is
  for that span's last 30 days. If time is split evenly between two prices, the lower is the usual one.
- The quantity is 1 by default. For a verdict it's one pack, of the size on offer while the sale runs,
  and then of its median size while in stock. Flags are looked for in the pack that the banner went up
  over, and then in one of the median size so far. The banner's stands in if there was never any stock.
  Any other size can escape.
- A banner is held against the whole bill. So 20% off the goods is overstated if the shipping fee stays.
- A sale needs no least time in stock. One that sold out after a moment can be real once it's over.
- A running sale is judged by its price now, and a finished one by its own median price while in stock.
  For that median, a bill with fewer units than the order usually brought in the 30 days before the
  sale is scaled up to as many.
- If an earlier price bought more units than the sale does, a verdict counts only their share of it.
- Both flags belong to a sale. Moving a price into shipping isn't flagged without one, and a move that's
  over 15 days old is the usual by then.
- A raise is 5% or more, from 14 days before a sale until it ends. It's measured on the label's price per
  unit, whatever the coupons and the stock, so a withdrawn coupon isn't one. It's held against the usual
  label price before the first rise or before the sale, whichever is lower.
- That 5% goes by exact prices, and only the amounts that are shown are rounded down, so they may be under 5%
  apart. If they are in the banner's pack, and the median pack has such a raise too, that one is shown.
- If neither pack has such a raise, they're tried again in the same order, on the label price plus the
  shipping that an order for that pack's units would be charged, before coupons and whatever the stock
  or the `quantity` that's asked about. So a cut that loses free shipping can be a raise.
  Of the prices from the first rise on, it's the highest that also costs 5% more than usual for each unit
  that the order brings. That usual is taken over the same 30 days, and is also the lower of the two.
- A shipping shift is any time in a sale when dearer shipping took back at least half of the cut in the
  goods, both after coupons that need no perk. The cut is on all of the units that the order brings.
  Shipping also has to cost more than usual for each of those units.
- A page of flags may be short or empty and still have a `next`, if it had many rows to read.
- For anyone but a moderator, even the sale's own seller, a verdict has no `raise` or `shipping_shift`.
  They're left out, since null would say that the sale has none. `flagged=true` gets 401, or 403 if
  they're signed in, unless the product is unknown.
- The flags beside a verdict go by the request's `quantity`, and not by the one that the verdict was judged
  for, or by a `perk`. So a sale can be `real` and have a flag.
- With `flagged=true`, a page has the flagged ones among the next `limit` sales of the product.
- An offer runs one sale at a time, of up to 90 days.
- In any 24 hours, an offer may have 600 changes and 20 sales, and a seller 60,000 changes. Once an offer
  has had 500, or its seller 50,000, it can't have one that only moves its stock between two amounts above
  zero. Past those limits they get 429, or 507 if the server is full.
- A change that sells an offer out counts toward the quotas but is never refused by one, and may use the
  reserve that a full server keeps. That's for small changes, so one with many coupons has to drop them.
- Amounts go up to 1,000,000,000 won, quantities and pack sizes to 10,000, and an offer's coupons and a
  shopper's perks to 20. A code or a perk has up to 64 bytes, and perks have to be spelled exactly alike.
