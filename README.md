# What Is Power Worth

An HTTP service that learns what villagers would pay for solar power plans. Field workers record
each household's choices along ladders of prices, and revisit those that contradict each other. At
closing, a seeded draw makes one choice per household real, so it pays to answer every row honestly.
The operator gets demand curves, the premium on paying later, and the share who followed through.

## Running it

    stet build
    tmp/main

It listens on 127.0.0.1:8080 and keeps its data in data/. `HOST`, `PORT` and `DATA` change those,
and `HOSTS` lists the names that it answers to. Put it behind a proxy for TLS.

## A whole study

```sh
api=http://127.0.0.1:8080
field() { python3 -c "import json, sys; print(json.load(sys.stdin)['$1'])"; }
ann=$(curl -s $api/join --json '{"name": "ann", "password": "a long password"}' | field token)
call() { curl -s -H "Authorization: Bearer $ann" "$@"; echo; }

study=$api/studies/$(call $api/studies --json '{"name": "Kijiji", "currency": "KES", "plans": [{
  "code": "lights", "description": "Two lights and a charger for a year", "weeks": 10,
  "up_front": [500, 1000], "weekly": [60, 120],
  "either": {"up_front": 1000, "weekly": [110, 130]}}]}' | field id)
call $study    # The six numbered rows to ask about, and the seed's hash.
call $study/households --json '{"code": "h1", "name": "Amina"}'

# No at 60 a week, but yes at 120 and 110: rows 3 to 5 are flagged. A revisit settles it.
call $study/households/h1/visits --json '{"plan": "lights",
  "choices": ["up_front", "up_front", "decline", "weekly", "weekly", "up_front"]}'
call $study/revisits
call $study/households/h1/visits --json '{"plan": "lights",
  "choices": ["up_front", "up_front", "weekly", "weekly", "weekly", "up_front"]}'

seed=$(call -X POST $study/close | field seed)
call $study/households/h1/draw
call -X PUT $study/households/h1/follow-up --json '{"followed_through": true}'
call $study/report

# Check the draw. This study has 1 plan, and that has 6 rows.
printf %s "$seed" | sha256sum    # The seed_sha256 that the study showed from the start.
hash=$(printf %s "$seed:h1" | sha256sum)
echo plan $((0x${hash:0:8} % 1 + 1)), row $((0x${hash:8:8} % 6 + 1))
```

A plan has three ladders, whose rows are numbered in this order: pay **up front** or decline, pay
**weekly** for `weeks` weeks or decline, and **either**, which sets one price up front against
rising weekly prices, and may be declined too. A visit gives one choice for each row. Two answers
contradict each other if the household passed over a purchase on one row, and chose it on another
whose terms for it were no better. They can be on different ladders.

## Routes
Whoever creates a study is its operator. Its crew is the operator and the field workers. `…` is
`/studies/ID`, and `H` is a household's code.

| Route | Who | What |
|-|-|-|
| `POST /join`, `/login` | anyone | Takes `name` and `password`, and gives a bearer `token` |
| `POST /logout` | signed in | Ends the session |
| `POST /studies`, `GET /studies` | signed in | Creates a study, or lists yours |
| `GET …` | crew | The plans' rows, `seed_sha256`, and after closing the `seed` |
| `POST …/invitations`, `DELETE …/invitations` | operator | Makes an `invitation`, or withdraws them all |
| `POST …/crew` | signed in | Joins as a field worker, with an `invitation` |
| `GET …/crew` | crew | Lists the crew |
| `DELETE …/crew/MEMBER_ID` | operator | Removes a field worker |
| `POST …/households`, `GET …/households` | crew | Enrolls a household, or lists them |
| `GET …/households/H` | crew | Whether each plan is `unanswered`, `flagged` or `sealed` |
| `POST …/households/H/visits` | crew | Records a visit or a revisit |
| `GET …/revisits` | crew | Lists what's flagged |
| `POST …/close` | operator | Draws. If visits or revisits are left, it needs `?leave_unfinished=true` |
| `GET …/draws`, `GET …/households/H/draw` | crew, after closing | The drawn row, and the offer if there is one |
| `PUT …/households/H/follow-up` | crew, after closing | Records `followed_through` |
| `GET …/households/H/visits` | operator, after closing | Every visit's choices |
| `GET …/report` | operator, after closing | The results |
| `GET /healthz` | anyone | Whether the server is up |

Long lists take `limit` and `from`, which is the `next` of the page before. A write to a study can
be retried with the same `idempotency-key` header. An error has an `error` code and a `message`. A
field with no value, such as a share of nobody, is left out.

## The report
- **`demand`** has the buyers at each price of the first two ladders. Its shares are of the
  `counted` households. Those that are still `flagged` on a plan are left out of its demand and
  premium, and only their number is given.
- **`paying_later`** reads the third ladder. Each step has the `extra` that the weekly payments add
  up to, and who chose what. `median` is the highest step that at least half of that ladder's
  `buyers` chose to pay weekly. If `median_is_top_step`, they might have paid more still.
- **`follow_through`** is the share of offers that were taken up, in all and by way of paying.
  Offers that are still `pending` count in its denominator.

## What's proved, and what isn't
Proved, for every route, and checked again on every write. The proofs trust sign-in and the store.
- A saved offer is what the household last chose on the drawn row, at that row's price, and is
  marked if that choice was contradicted. A household that chose to buy there gets the offer.
- The drawn row comes from the seed, the household's code and the plans alone.
- A study's prices and seed never change. It closes once, and its households, answers and draws are
  then fixed.
- Every saved visit flags just its contradictory rows. Only flagged answers can be revisited, and
  the earlier visits are kept.
- Only the crew enrolls, records and follows up. Only the operator closes or invites.

Proved of the calculations:
- A yes at one price with a no at the same or a lower one is always flagged. A household that weighs
  each price against a fixed worth never is, if on a tie it buys, and pays up front.
- Answers on other rows don't change an offer, and the reply that's built from it has its price.
- Each point of a demand curve counts just the unflagged visits that chose that price, and no curve
  rises with price. The median premium is one that some unflagged household chose to pay.

Checked on every write, but not proved: closing draws for every household.

Only tested:
- That a visit is saved as it was sent, and that its flags are shown.
- That answers are flagged just when no ranking of the purchases could explain them.
- That the draw is even, and follows the recipe above.
- Who may read what, and that the seed and the answers stay hidden until closing.
- Gathering the visits for the report, and its other figures.
- Invitations, crashes, retries and races, and the largest study on the built server.

Anyone who can read the data folder can read the seed and the answers, so someone other than the
operator should host it if households have to trust the seal. Nothing can tell whether a field
worker recorded what a household really said.
