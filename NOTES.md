# Notes

## Open questions about the spec
- **Is a contradictory choice still offered if its row is drawn?** Here it is, exactly as it was
  stated, and the offer is marked as contradicted. Withholding it would let one answer cancel
  another, and the household can still turn the offer down.
- **What does "sealed" cover?** Here, answers that agree with each other can't be changed, even to
  mend a slip of the pen, and nobody can read them before closing. But the whole crew sees a visit's
  flagged rows, and can often work out its other choices from them. The other way is to show those
  rows only to the worker who records the visit, and tell the rest just that it needs a revisit.
- **Who picks the seed?** Here the server does, as the study is created. An operator who picked it
  could try seeds until the draw suited them.
- **What counts as following through on a weekly offer?** Here, making the first payment. Later
  payments aren't tracked.
- **Whose premium is it?** Here, that of everyone who bought on the third ladder, measured from its
  price up front. A household that would pay nothing up front but takes 110 a week for 10 weeks
  counts as paying 100 extra over a price of 1,000, though it never accepted that price. The other
  way is to count only those who would also have paid it.
- **Should a removed field worker's name stay on their visits?** Here a visit has only their id, and
  the crew's list, which gives its name, drops them when they're removed.
- **What if an operator loses their password?** Here it can't be changed or reset, and nobody else
  can close their studies or read their reports.

## Rules that must always hold
1. A household is offered only something that it chose, at exactly the price on the drawn row.
2. A household's answers never influence which row is drawn, and nobody learns the row or the seed
   before closing.
3. Contradictory answers are flagged, and are never turned into a price that the household didn't
   state.
4. What a household said is saved as it was sent, with who recorded it and when, and is never
   rewritten. Only contradictory answers are revisited, and the earlier ones are kept.
5. There's one draw, and it covers every household. Prices never change, and after closing nor do
   the answers or the offers.
6. Only a study's operator and field workers can see or change it, and its answers stay sealed until
   it closes.
7. Only someone who has the host's key can create a study. The key is never shown, logged or saved.
8. A visit that's sent twice is saved once, however late the second comes.

## Other rules
- An empty `OPERATOR_KEY` counts as none. The key is checked before a new study's body is read, and
  a retry needs it too.
- A revisit asks the whole plan again, and only the latest visit counts.
- A visit gets `wrong_number` only if it has no other fault, so a repeat of one that was sealed gets
  `sealed`. A `number` that isn't a 64-bit integer gets 400.
- Until closing, the crew can see the choices on flagged rows, and no others.
- Answers about different plans never contradict each other. Nor does a taste for paying up front or
  weekly, however much it costs.
- The draw picks a plan and then a row, each evenly. A household that declined that row, or never
  answered that plan, gets no offer and no second draw.
- A later follow-up replaces an earlier one, which isn't kept.
- The list of revisits has all that's flagged, even after the last allowed visit, or after closing.
- A household is known only by its code, so one that's enrolled under two codes gets two draws.
- A `from` that isn't one of that list's `next` values gives its first page.
- An invitation works once, for a week. Removing a field worker withdraws all of the study's
  invitations, and leaves what they recorded. The operator can't leave the crew.
- Studies, households and accounts can't be edited or deleted.
- A price is 0 to 1,000,000,000, with up to two decimal places. A ladder's prices have to rise.
- A code is 1 to 40 lower-case letters, digits or hyphens. A name has up to 120 characters, a
  description up to 500, and a currency is three capitals.
- An operator has up to 100 studies. A study has up to 10 plans, 5,000 households and a crew of 200,
  counting invitations. A ladder has up to 20 prices, a plan runs up to 520 weeks, and a household
  gets up to 20 visits for each plan.
