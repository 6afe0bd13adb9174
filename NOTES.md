# Notes

## Open questions about the spec
- Should a tariff's take-up leave out an offer that came from a contradicted yes? For now it counts,
  as in the report's tally, since following through is what the household did and not what it said.
  That yes is never counted as a customer, but its payment can raise take-up enough to make a price
  safe.

## Rules that must always hold
1. A household is offered only something that it chose, at exactly the price on the drawn row.
2. A household's answers never influence which row is drawn, and nobody learns the row or the seed
   before closing.
3. Contradictory answers are flagged, and are never turned into a price that the household didn't
   state.
4. What a household said is saved as it was sent, with who recorded it and when, and is never
   rewritten. Only contradictory answers are revisited, and the earlier ones are kept.
5. There's one draw, and it covers every household. Prices never change, and after closing nor do
   the answers or the offers.
6. Only a study's operator and field workers can see or change it, and its answers stay sealed until
   it closes.
7. Only someone who has the host's key can create a study. The key is never shown, logged or saved.
8. A visit that's sent twice is saved once, however late the second comes.
9. A household that turned down the price up front never moves the median premium.
10. However the unsure households and the pending offers turn out, a tariff's profit on the
    operator's figures stays within its range.
11. A suggested tariff is a price that households were asked, and never rests on a contradicted yes.
12. A household's group never changes.

## Other rules
- An empty `OPERATOR_KEY` counts as none. The key is checked before a new study's body is read, and
  a retry needs it too.
- A revisit asks the whole plan again, and only the latest visit counts.
- A visit gets `wrong_number` only if it has no other fault, so a repeat of one that was sealed gets
  `sealed`. A `number` that isn't a 64-bit integer gets 400.
- Answers that agree are sealed: they can't be changed, even to mend a slip of the pen. Until
  closing, the whole crew can see the choices on flagged rows, and no others.
- Answers about different plans never contradict each other. Nor does a taste for paying up front or
  weekly, however much it costs.
- The server picks the seed, as the study is created.
- The draw picks a plan and then a row, each evenly. A household that declined that row, or never
  answered that plan, gets no offer and no second draw.
- A contradicted choice on the drawn row is offered as it was stated, and is marked.
- Following through on a weekly offer is making its first payment. The last follow-up to arrive
  counts, and an earlier one isn't kept.
- A household has turned down the price up front if it declined any row that offers the plan up
  front at the third ladder's price or less. Choosing weekly on such a row isn't turning it down.
- The list of revisits has all that's flagged, even after the last allowed visit, or after closing.
- A household is known only by its code, so one that's enrolled under two codes gets two draws.
- A `group` in a query that's empty, or isn't written like a code, has no household, so it gets 404.
  One that's sent twice, or isn't valid text, gets 400 before the route's other refusals.
- A tariff's refusals come in this order: those of the report, 404 for the plan or the group, and
  then 400 for a bad figure. An empty figure is a bad one.
- Both ends of a tariff's profit use the rounded `margin`.
- A `from` that isn't one of that list's `next` values gives its first page.
- An invitation works once, for a week. Removing a field worker withdraws all of the study's
  invitations, and leaves what they recorded, with their name. The operator can't leave the crew.
- Studies, households and accounts can't be edited or deleted.
- A price is 0 to 1,000,000,000, with up to two decimal places. A ladder's prices have to rise.
- A code or a group is 1 to 40 lower-case letters, digits or hyphens. A name has up to 120
  characters, a description up to 500, and a currency is three capitals.
- An operator has up to 100 studies. A study has up to 10 plans, 5,000 households and a crew of 200,
  counting invitations. A ladder has up to 20 prices, a plan runs up to 520 weeks, and a household
  gets up to 20 visits for each plan.
