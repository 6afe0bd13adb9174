# What Is Power Worth

An HTTP service that learns what villagers would pay for solar power plans. Field workers record
each household's choices along ladders of prices, and revisit those that contradict each other. At
closing, a seeded draw makes one choice per household real, so it pays to answer every row honestly.
The operator gets demand curves, the premium on paying later, the share who followed through, and a
range for what each tariff would earn.

## Running it

    stet build
    export OPERATOR_KEY=$(python3 -c "import secrets; print(secrets.token_hex(16))")
    tmp/main

It listens on 127.0.0.1:8080 and keeps its data in data/. `HOST`, `PORT` and `DATA` change those,
and `HOSTS` lists the names that it answers to. Put it behind a proxy for TLS, and set
`STET_BEHIND_PROXY=https`, or all of its callers count as one for the limits on signing up.

- **Give `OPERATOR_KEY` only to those who may run studies.** Creating a study needs it, and nothing
  else does. With no key set, nobody can create one, and the existing ones carry on. A key of under
  16 characters stops the server from starting, and so does one that begins or ends with a space,
  tab, carriage return or newline. Make it random, since guesses aren't limited.
- **Keep the key on one line.** One with a line ending inside it starts the server, but can't be
  sent.
- **A stranger can still sign up,** since field workers need to. Each address can make 600 accounts
  an hour, with up to 20 sessions each. They take memory, disk and names, and are never deleted.
  Logins take processor time, and even refused requests add to the log.
- **Anyone on a crew can fill their study,** even one that was created without a key. The largest
  takes about 50 MB, or 750 MB with every revisit used. If the memory fills, nobody can record a
  visit or close a study until the server is given more.
- **Retry keys take memory too.** Each keeps its reply in memory for a day, so a study can take far
  more than those sizes. 12,000 heavily flagged visits took 99 MB with keys, and 10 MB without.
- **Nobody can see who recorded a visit until closing,** and a doubted worker's visits can't be set
  aside.
- **A study with no households closes for good** without `leave_unfinished`.
- **Warn operators that a lost password can't be reset.** Nobody else can close their studies or
  read their reports.
- **Back up before upgrading to groups.** Old data opens with no groups, but once one is saved, a
  build from before groups refuses the data.
- **Back up right after closing.** An older backup opens the study again, with a seed that's known.

## A whole study

```sh
api=http://127.0.0.1:8080
field() { python3 -c "import json, sys; print(json.load(sys.stdin)['$1'])"; }
ann=$(curl -s $api/join --json '{"name": "ann", "password": "a long password"}' | field token)
call() { curl -s -H "Authorization: Bearer $ann" "$@"; echo; }

study=$api/studies/$(call $api/studies -H "operator-key: $OPERATOR_KEY" --json '{
  "name": "Kijiji", "currency": "KES", "plans": [{
  "code": "lights", "description": "Two lights and a charger for a year", "weeks": 10,
  "up_front": [500, 1000], "weekly": [60, 120],
  "either": {"up_front": 1000, "weekly": [110, 130]}}]}' | field id)
call $study    # The six numbered rows to ask about, and the seed's hash.
call $study/households --json '{"code": "h1", "name": "Amina", "group": "river"}'

# She's enrolled twice by mistake, so the operator removes the second.
call $study/households --json '{"code": "h11", "name": "Amina", "group": "river"}'
call -X DELETE $study/households/h11

# No at 60 a week, but yes at 120 and 110: rows 3 to 5 are flagged. A revisit settles it.
call $study/households/h1/visits --json '{"name": "Amina", "plan": "lights",
  "choices": ["up_front", "up_front", "decline", "weekly", "weekly", "up_front"]}'
call $study/revisits
call $study/households/h1/visits --json '{"name": "Amina", "plan": "lights", "number": 2,
  "choices": ["up_front", "up_front", "weekly", "weekly", "weekly", "up_front"]}'

seed=$(call -X POST $study/close | field seed)
call $study/households/h1/draw
call -X PUT $study/households/h1/follow-up --json '{"followed_through": true}'
call $study/report

# Work out a tariff. At 120 a week, a customer brings in 120 × 10 × 90% = 1,080, so the margin is
# 680, and with one customer the profit is 480. At 60 it's -60, so both weekly suggestions are 120.
call "$study/tariffs/lights?group=river&cost=400&fixed_cost=200&repaid=90&take_up=100"

# Check the draw. This study has 1 plan, and that has 6 rows.
printf %s "$seed" | sha256sum    # The seed_sha256 that the study showed from the start.
hash=$(printf %s "$seed:h1" | sha256sum)
echo plan $((0x${hash:0:8} % 1 + 1)), row $((0x${hash:8:8} % 6 + 1))
```

A plan has three ladders, whose rows are numbered in this order: pay **up front** or decline, pay
**weekly** for `weeks` weeks or decline, and **either**, which sets one price up front against
rising weekly prices, and may be declined too. A visit gives one choice for each row. Two answers
contradict each other if the household passed over a purchase on one row, and chose it on another
whose terms for it were no better. They can be on different ladders.

A visit's `number` says which visit it is for that household and plan, and is 1 if it's left out.
Unless it's one more than the `visits` saved so far, it gets 409 `wrong_number` and isn't saved. So
send a visit again with the number that it first had, and it can't replace a newer one.

Enrolling a code that's in use changes nothing. With exactly the same name and group it gets 409
`already_enrolled`, which is a harmless repeat. **Anything else gets 409 `code_taken`, so don't send
that family's visits under the code.** Having no group differs from having one.

**Send the household's `name` with each visit,** since a code may have passed to another family by
the time that it arrives. Unless it's exactly the enrolled name, the visit gets 409
`wrong_household` and isn't saved. Nothing protects a visit that has no name, or tells apart two
families with one name.

**Remove a mistaken household before anyone records a visit to it, and before closing.** The study
is then as if it had never been enrolled, and its code and its place are free. Later, removing it
gets 409 `has_visits` or `closed`, since what a household said is kept, and the draw never changes.

## Routes
Whoever creates a study is its operator. Its crew is the operator and the field workers. `…` is
`/studies/ID`, and `H` is a household's code.

| Route | Who | What |
|-|-|-|
| `POST /join`, `/login` | anyone | Takes `name` and `password`, and gives a bearer `token` |
| `POST /logout` | signed in | Ends the session |
| `POST /studies` | signed in, with the host's key in `operator-key` | Creates a study. Without that key it gets 403 `not_approved` |
| `GET /studies` | signed in | Lists your studies |
| `GET …` | crew | The plans' rows, `seed_sha256`, and after closing the `seed` |
| `POST …/invitations`, `DELETE …/invitations` | operator | Makes an `invitation`, or withdraws them all |
| `POST …/crew` | signed in | Joins as a field worker, with an `invitation` |
| `GET …/crew` | crew | Lists the crew |
| `DELETE …/crew/MEMBER_ID` | operator | Removes a field worker |
| `POST …/households`, `GET …/households` | crew | Enrolls a household, or lists them. Its optional `group`, such as a hamlet, never changes |
| `GET …/households/H` | crew | Whether each plan is `unanswered`, `flagged` or `sealed` |
| `DELETE …/households/H` | operator, before closing | Removes a household that has had no visit, and gives 204 |
| `POST …/households/H/visits` | crew | Records a visit or a revisit |
| `GET …/revisits` | crew | Lists what's flagged |
| `POST …/close` | operator | Draws. If visits or revisits are left, it needs `?leave_unfinished=true` |
| `GET …/draws`, `GET …/households/H/draw` | crew, after closing | The drawn row, and the offer if there is one |
| `PUT …/households/H/follow-up` | crew, after closing | Records `followed_through` |
| `GET …/households/H/visits` | operator, after closing | Every visit's choices, with `recorded_by` and `recorded_by_name` |
| `GET …/report` | operator, after closing | The results. With `?group=`, just that group's, or 404 if it has no household |
| `GET …/tariffs/PLAN` | operator, after closing | What each price would earn. It takes `?group=` too |
| `GET /healthz` | anyone | Whether the server is up |

Long lists take `limit` and `from`, which is the `next` of the page before. An error has an `error`
code and a `message`. A field with no value, such as a share of nobody, is left out.

On the report and the tariffs, a name in the query that the route doesn't take gets 400
`unknown_name`, with the first such name in `field`. Capitals matter. Other routes ignore one.

For a day, a write to a study can be retried with the same `idempotency-key` header, and isn't done
twice. The retry gets the first reply, or 409 `already_done` if that had an invitation or the caller
has since been removed from any crew. After a day it counts as a new request, though a visit's
`number` still keeps it from being saved twice. Make keys random, since whoever has the account and
a visit's key can test guesses at its choices by retrying it.

## The report
- **`demand`** has the buyers at each price of the first two ladders. Its shares are of the
  `counted` households. Those that are still `flagged` on a plan are left out of its demand and
  premium, and only their number is given.
- **`paying_later`** reads the third ladder. Its `buyers` declined no row, on any ladder, that
  offers the plan up front at the third ladder's price or less. `weekly_only` counts the others that
  chose weekly somewhere on the third ladder. Each step has the `extra` that the weekly payments add
  up to, who chose what, and `buyers_chose_weekly`. `median` is the highest step that at least half
  of the `buyers` chose to pay weekly, and is left out if there's no such step, or no buyer. If
  `median_is_top_step`, they might have paid more still.
- **`follow_through`** is the share of offers that were taken up, in all and by way of paying.
  Offers that are still `pending` count in its denominator.

## Tariffs
`GET …/tariffs/PLAN` shows what the plan would earn from the study's `households`, or from one
`group`'s, if it were sold only `up_front` or only `weekly`. The query can give your own figures:

| Figure | What | If left out |
|-|-|-|
| `cost` | Of serving one household for the whole plan, written like a price | 0 |
| `fixed_cost` | What you pay however many buy, written like a price | 0 |
| `repaid` | The whole percentage of weekly payments that you expect to collect | 100 |
| `take_up` | The whole percentage of those who say yes that you expect to follow through | A range, from the offers |

`follow_through` tallies this plan's offers that are paid that way, from any ladder. The high
take-up is the share that were followed through or are still pending, or with no offers, all. Paying
a low price is no evidence for a high one, so each price has its own low take-up. That's the share
that were followed through, either of all those offers or of those at that price or higher,
whichever is smaller. A pending offer counts as not followed through, and with no such offer the
share is 0.

`prices` has each price on that way's own ladder:
- **`yes`** and **`no`** count the latest answers on that row, even from a household that's flagged
  on another. The rest are **`unsure`**: the row is flagged, or they never answered the plan.
- **`customers`** runs from `yes` times the low take-up, rounded down, to `yes` plus `unsure` times
  the high take-up, rounded up.
- **`margin`** is what one customer brings in, less `cost`. Weekly, they bring in the price times the
  weeks times `repaid`, rounded down to two places.
- **`profit`** is the least and the most that customers times `margin`, less `fixed_cost`, can be.
  It's exact, and can have 18 digits, so read it as a decimal and not as a float.

A price is safe if it has a customer and makes no loss, even at the low end. `cheapest` is the lowest
safe price, and `most_profit` is the one with the highest `profit.low`, or on a tie the lower. Both
are left out if no price is safe.

**The range doesn't cover sampling error, or slips that contradict nothing.** It only covers how the
unsure households and the pending offers could turn out. A high price, or a small group, may rest on
very few offers, and a take-up that rests on one looks as firm as one that rests on three hundred. A
mistaken yes that agrees with the household's other answers counts as a yes.

## What's proved, and what isn't
The proofs trust sign-in, the store, SHA-256 and the system's random bytes. They cover requests that
don't panic, and a reply up to where it's turned into JSON. A server that's full or busy can refuse
any request. What's marked † assumes that the data was only ever written under these rules.

Proved of the saved data, for every route, and checked again on every write:
- A saved offer is what the household last chose on the drawn row, at that row's price, and is
  marked if that choice was flagged. A household that chose to buy there gets the offer.
- Closing draws for every household. The row comes from the seed, the household's code and the plans
  alone.
- A study's prices and seed never change, and nor does a household's group while it's enrolled. A
  study closes once, and its households, answers and draws are then fixed.
- Every saved visit has been checked for contradictions, and flags just the rows that the check
  found. What's proved of that check is under the calculations, below.
- Every saved visit says who recorded it and when. Only flagged answers can be revisited, and the
  earlier visits are kept.
- Only the crew enrolls, records and follows up. Only the operator closes, invites or removes a
  household, and one that has been visited is never removed.

Proved of what routes save and show:
- Creating a study needs the host's key, and nobody can create one if no key is set.
- A study is saved as it was sent, and shows each of its rows with the saved prices.
- A household is saved with the code, name and group that were sent, and an enrollment gets
  `already_enrolled` only if its code's household has that name and group.
- A visit is accepted just when it comes from the crew, for an enrolled household of an open study,
  gives that household's name or none, fits its plan, has the next number, and is a first visit or a
  revisit that's allowed.
- Its choices are saved as they were sent, under the household and the plan that it names. The reply
  has just the flagged rows.
- Once a visit has been accepted, the same one is never accepted again, whoever sends it and when.
- A removal is accepted just when it comes from the operator of an open study, for an enrolled
  household that has had no visit. It changes nothing else in any study, and a refused one changes
  nothing at all.
- A removal leaves no household, answers or draw† under that code, so no report or tariff counts it.
- A draw's reply has the saved plan, row, offer, mark of a contradiction and follow-up. Its offer is
  what the household chose on the row that the reply names, at that row's price.†
- A follow-up is saved as it was sent.
- The report and the tariffs count each household of the study or the group once, by its latest
  visit for each plan, its draw and its follow-up. A plan's tariffs count only that plan's offers.

Proved about who sees what:
- Only a study's crew can read its plans, names, answers and draws. Only its operator can read
  answers that agree, and only after closing. The crew then sees the one on each drawn row.
- `POST …/crew` lets in only someone who has a live invitation to that study, and uses it up.
  Removing a field worker takes them off the crew, and withdraws all of the study's invitations.
- A study's seed is 32 random bytes, and only closing that study unlocks it.
- Until closing, a `GET` under a study tells nothing of its seed but `seed_sha256`. Of a household's
  answers, it tells only the number of visits and the latest one's flagged rows. The same goes for
  its refusals. For `GET …/revisits`, the part about the seed is only tested.
- Until closing, no route can read any more of the saved answers than that, even to refuse a visit.

Those proofs say nothing of how long a reply takes. Nor do they keep a flagged visit secret: from
which rows are flagged and which aren't, the crew can often work out the rest of its choices.

Proved of the calculations:
- A yes at one price with a no at the same or a lower one is always flagged, if both are for the
  same plan and way of paying. A weekly price is never compared with a price up front.
- On the third ladder, paying up front on one row and weekly on a dearer one is always flagged.
- A household is never flagged if it always takes the best deal, by its own fixed idea of what the
  plan is worth. That assumes that it breaks a tie by buying, and by paying up front.
- Answers on other rows don't change an offer.
- Each point of a demand curve counts just the unflagged households that chose to buy on that row,
  and no curve rises with price.
- Each step of paying later has its true premium and counts, and `buyers`, `weekly_only` and the
  median are as described above.
- A household that declined the price up front, or a lower one, never moves the median.
- The follow-through counts just the offers. Each share and percentage is rounded to the nearest.
- A tariff's counts, customers, margin and profit, and both suggestions, are as described above.
- However the unsure households and the pending offers turn out, the profit on your figures stays
  within its range. That assumes that take-up is your `take_up`, or else the share of all the offers
  paid that way that are followed through. If fewer follow through at a price than its low take-up,
  it can earn less.
- Unless you give a `take_up`, a price is suggested only if a household of the study or the group
  followed through on that plan, paying that way, at that price or higher.
- A suggested tariff is a price that households were asked. Someone said yes to it without
  contradicting that, and those who did would cover the costs if they all bought. Take-up does count
  an offer that came from a contradicted yes.

Only tested:
- That each route passes the real caller and its own inputs to the proved functions, and sends what
  they return.
- Reading `OPERATOR_KEY` and the `operator-key` header, and that the key is never shown, logged or
  saved.
- That a visit is flagged just when no ranking of the purchases could explain it, that it flags no
  more rows than disagree, and which rows each one `contradicts`.
- That the draw is even and follows the recipe above, and that `seed_sha256` is the seed's hash,
  and so doesn't give it away.
- That a stranger can't list a study's household codes or crew, or count them.
- That no seed or drawn row is given away by `GET /studies`, the list of revisits or the reply to a
  write, and that no seed is logged.
- That the reply to a write gives away no sealed answer, except to a retry that guesses it.
- That closing waits for the field work, and what the lists of revisits and of visits hold, including
  the workers' names.
- The order of a visit's refusals.
- That valid requests other than visits and removals are accepted, and that the largest profit
  doesn't overflow.
- That a removed household is in no list, gets 404, doesn't hold up closing and frees its code and
  its place, and the order of a removal's refusals.
- That a household's code, name and group are shown as they were saved, and that a repeat of its
  enrollment gets `already_enrolled`, and a clash `code_taken`.
- Reading the figures in a tariff's query, that a report or a tariff refuses any name that it
  doesn't take, and the order of their refusals.
- Making and withdrawing invitations, the limits, pages, crashes, retries and races, and a study
  with the most households, plans and rows on the built server.

Anyone who can read the data folder can read the seed and the answers, so someone other than the
operator should host it if households have to trust the seal. Nothing can tell whether a field
worker recorded what a household really said.
