# Notes

## Open questions about the spec
There are none.

## Rules that must always hold
1. A household is offered only something that it chose, at exactly the price on the drawn row.
2. A household's answers never influence which row is drawn, and nobody learns the row or the seed
   before closing.
3. Contradictory answers are flagged, and are never turned into a price that the household didn't
   state.
4. A visit is saved as it was sent, with who recorded it and when. It's saved once, however late a
   repeat comes, and if it gives a name, never for a household with another. It's never rewritten:
   only contradictory answers are revisited, and the earlier ones are kept.
5. There's one draw, and it covers every household. Prices never change, and after closing nor do
   the answers or the offers.
6. Only a study's operator and field workers can see or change it, and its answers stay sealed until
   it closes.
7. Only someone who has the host's key can create a study. The key is never shown, logged or saved.
8. A household's name and group never change, and an enrollment gets `already_enrolled` only if its
   code's household has the same name and group.
9. A household is removed only before its first visit and before closing. It's then counted nowhere,
   and its code is like one that was never enrolled, so enrolling it again makes a new household.
   A removal changes nothing about any other household in any study, and a refused one changes
   nothing at all.
10. A household that turned down the price up front never moves the median premium.
11. However the unsure households and the pending offers turn out, a tariff's profit on the
    operator's figures stays within its range.
12. A suggested tariff is a price that households were asked, and never counts a contradicted yes as
    a customer. Take-up does count its offer, since paying is something that the household did.
    Unless the operator gives a take-up, someone followed through on that plan, paying that way, at
    that price or higher.
13. No report or tariff is given for a query with a name that it ignored.

## Other rules
- An empty `OPERATOR_KEY` counts as none. The key is checked before a new study's body is read, and
  a retry needs it too.
- An invitation works once, for a week. Removing a field worker withdraws all of the study's
  invitations, and leaves what they recorded, with their name. The operator can't leave the crew.
- Studies and accounts can't be edited or removed.
- A household is known only by its code, so one that's enrolled under two codes gets two draws.
- A household's name is compared byte for byte, so capitals, spaces and how an accent is encoded all
  matter.
- A visit gets 400 if its `name` couldn't be enrolled, or its `number` isn't a 64-bit integer. A
  null `name` counts as none.
- The list of revisits has all that's flagged, even after the last allowed visit, or after closing.
- Following through on a weekly offer is making its first payment. The last follow-up to arrive
  counts, and an earlier one isn't kept.
- In a query, a `group` that's empty, or isn't written like a code, has no household, so it gets
  404. An empty figure is a bad one.
- The names in a query are compared, and shown in `field`, with their escapes decoded. An empty one,
  as in `?=5`, gets `unknown_name` with no `field`.
- A `from` that isn't one of that list's `next` values gives its first page.

### The order of refusals
- A route's 403, `still_open` or `closed` comes before its 404 for a household's code. The exception
  is a removal, whose order is 401, 404 for a stranger, 403, 404 for the code, 409 `closed`, and
  then 409 `has_visits`.
- A visit gets `wrong_household` after the 404 for its code, and before any refusal about its plan,
  its choices or earlier visits. It gets `wrong_number` last, so a repeat of one that was sealed
  gets `sealed`.
- A `group` that's sent twice, or isn't valid text, gets 400 before the route's other refusals. A
  tariff then has those of the report, 404 for the plan or the group, and 400 for a bad figure. On
  both routes, `unknown_name` comes last.

### Sizes
- A price is 0 to 1,000,000,000, with up to two decimal places.
- A code or a group is 1 to 40 lower-case letters, digits or hyphens. A name has up to 120
  characters, a description up to 500, and a currency is three capitals.
- An operator has up to 100 studies. A study has up to 10 plans, 5,000 households and a crew of 200,
  counting invitations. A ladder has up to 20 prices, a plan runs for 1 to 520 weeks, and a
  household gets up to 20 visits for each plan.
