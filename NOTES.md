# Notes

## Open questions about the spec
There are none.

## Rules that must always hold
1. A household is offered only something that it chose, at exactly the price on the drawn row.
2. A household's answers never influence which row is drawn, and nobody learns the row or the seed
   before closing.
3. Contradictory answers are flagged, and are never turned into a price that the household didn't
   state.
4. What a household said is saved as it was sent, with who recorded it and when, and is never
   rewritten. Only contradictory answers are revisited, and the earlier ones are kept.
5. There's one draw, and it covers every household. Prices never change, and after closing nor do
   the answers or the offers.
6. Only a study's operator and field workers can see or change it, and its answers stay sealed until
   it closes.
7. Only someone who has the host's key can create a study. The key is never shown, logged or saved.
8. A visit that's sent twice is saved once, however late the second comes.
9. A household that turned down the price up front never moves the median premium.
10. However the unsure households and the pending offers turn out, a tariff's profit on the
    operator's figures stays within its range.
11. A suggested tariff is a price that households were asked, and never counts a contradicted yes as
    a customer. Take-up does count its offer, since paying is something that the household did.
12. A household's group never changes. A code that's removed and enrolled again is a new household.
13. A household that has been removed is counted nowhere.
14. Removing one household changes nothing about any other, in this study or another.
15. A removal that's refused changes nothing.
16. A visit that gives a name is never saved for a household with another name.
17. An enrollment gets `already_enrolled` only if its code's household has the same name and group.
18. No report or tariff is given for a query with a name that it ignored.
19. Unless the operator gives a take-up, a price is suggested only if someone followed through on
    that plan, paying that way, at that price or higher.
20. A household that has been visited is never removed, and none is removed after closing, even one
    that never answered.

## Other rules
- An empty `OPERATOR_KEY` counts as none, but one that's all spaces stops the server from starting.
  The key is checked before a new study's body is read, and a retry needs it too.
- A revisit asks the whole plan again, and only the latest visit counts.
- A visit gets `wrong_household` after `closed` and the 404 for its code, and before any refusal
  about its plan, its choices or earlier visits. A `name` that couldn't be enrolled gets 400, and a
  null one counts as none.
- A household's name is compared byte for byte, so capitals, spaces and how an accent is encoded all
  matter.
- A visit gets `wrong_number` only if it has no other fault, so a repeat of one that was sealed gets
  `sealed`. A `number` that isn't a 64-bit integer gets 400.
- Answers that agree are sealed: they can't be changed, even to mend a slip of the pen. Until
  closing, the whole crew can see the choices on flagged rows, and no others.
- Answers about different plans never contradict each other. Nor does a taste for paying up front or
  weekly, however much it costs.
- The server picks the seed, as the study is created.
- The draw picks a plan and then a row, each evenly. A household that declined that row, or never
  answered that plan, gets no offer and no second draw.
- A contradicted choice on the drawn row is offered as it was stated, and is marked.
- Following through on a weekly offer is making its first payment. The last follow-up to arrive
  counts, and an earlier one isn't kept.
- A household has turned down the price up front if it declined any row that offers the plan up
  front at the third ladder's price or less. Choosing weekly on such a row isn't turning it down.
- The list of revisits has all that's flagged, even after the last allowed visit, or after closing.
- A household is known only by its code, so one that's enrolled under two codes gets two draws.
- A `group` in a query that's empty, or isn't written like a code, has no household, so it gets 404.
  One that's sent twice, or isn't valid text, gets 400 before the route's other refusals.
- A tariff's refusals come in this order: those of the report, 404 for the plan or the group, and
  then 400 for a bad figure. An empty figure is a bad one.
- A report or a tariff gets `unknown_name` only if it has no other fault. Names are compared, and
  shown in `field`, with their escapes decoded. An empty one, as in `?=5`, is refused with no
  `field`.
- Both ends of a tariff's profit use the rounded `margin`.
- A `from` that isn't one of that list's `next` values gives its first page.
- An invitation works once, for a week. Removing a field worker withdraws all of the study's
  invitations, and leaves what they recorded, with their name. The operator can't leave the crew.
- Studies, households and accounts can't be edited, and only households can be removed.
- A removal's refusals come in this order: 401, 404 for a stranger, 403, 404 for the code, 409
  `closed`, and then 409 `has_visits`. A visit that was refused doesn't count as one.
- A removed code is treated like one that was never enrolled. So a route's 403, `still_open` or
  `closed` still comes before its 404.
- For a day, a retry of a removed household's enrollment gets its first reply, and enrolls nobody.
  A removal that's sent again without its idempotency key removes whoever has the code by then.
- A price is 0 to 1,000,000,000, with up to two decimal places. A ladder's prices have to rise.
- A code or a group is 1 to 40 lower-case letters, digits or hyphens. A name has up to 120
  characters, a description up to 500, and a currency is three capitals.
- An operator has up to 100 studies. A study has up to 10 plans, 5,000 households and a crew of 200,
  counting invitations. A ladder has up to 20 prices, a plan runs up to 520 weeks, and a household
  gets up to 20 visits for each plan.
