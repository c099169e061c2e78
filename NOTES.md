# Notes

## Open questions about the spec

- **Is margin a share of the price, or a markup on cost?** It's taken as a share of the price, so
  20% on a cost of 8 is 10, and not 9.60. That's the higher price, so it's safe on either reading.
- **How do "margin" and "the minimum margin" differ?** They're taken as two settings. The price aims
  at the margin, and rounding may take it down as far as the minimum.
- **What if the factory charges more for a larger quantity?** Prices may neither rise nor fall below
  cost, so the smaller quantities are raised to that price, with a warning.
- **Whose cartons are they?** The buyer's file may give a carton for a product. Otherwise it's the
  one in the factory's list.
- **Which currency is freight in?** The buyer's.

## Rules that must always hold

1. We never quote below cost plus freight and the minimum margin, by however little, for any order
   of whole cartons.
2. Ordering more never raises the unit price, and no two tiers have the same price.
3. Every tier starts on a whole number of cartons, at or above the factory's minimum order.
4. Every price has one of the buyer's customary endings.
5. The buyer never sees our costs, margins or notes.
6. No product is left out, or priced from a row that couldn't be read, without our being told.
