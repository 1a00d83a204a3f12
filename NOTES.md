# Notes

## Open questions
SPEC.md is a brief, so these were decided here. The owner may want other answers.
- **What is "usual"?** The median delivered price of the 30 days before a sale, by time in stock. So
  a price that a seller holds for more than half of that time becomes the usual one.
- **What is "just before a sale"?** The 14 days before it, and a raise is 5% or more.
- **Is "20% off" true if it's 20% off the goods and the shipping fee stays?** No. A banner is held
  against the whole bill, so that one is overstated, and the verdict gives the true percentage.
- **Who may sell?** Anyone who signs up. Nobody can correct or remove a price once it's posted, so a
  mistyped or dishonest one stays in the history, and can be the historic low.

## Rules that must always hold
1. The delivered price is what I'd pay, to the won: goods and shipping, less the best coupons that I
   could use. It's never below zero.
2. A price never counts on a coupon that I couldn't use, or on two that don't combine.
3. The lowest offer is really the lowest, and an offer that was out of stock never sets a low.
4. A seller's usual price depends on how long each price lasted, however often it was posted.
5. A discount is never called real unless I'd save that much on what I could have paid before.
6. Nobody can rewrite or backdate a history or a banner, or post in another seller's name.
7. Only moderators see who has been flagged.
