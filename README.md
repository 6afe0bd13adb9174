# What Is Power Worth

This is an HTTP service for a village solar grid that has to set its tariffs. It learns what
households would pay for a power plan by asking each of them a series of choices, one of which is
later drawn to become a real offer. Any answer might be the one that counts, so it pays to give them
all honestly. The grid gets demand curves, the premium that people put on paying later, the share
who followed through, and a range for what each tariff would earn.

## How a study works
An **operator** creates a study of one or more **plans**, and can invite **field workers** to help.
Together they are the study's **crew**. Each plan has three **ladders** of rising prices. Each price
makes one question, called a **row**, and the rows are numbered through the ladders in turn. The
plan in the example below is paid for either at once or over ten weeks, and has six rows:

| Row | Ladder | The household chooses whether to |
|-|-|-|
| 1 | `up_front` | pay 500 up front, or decline |
| 2 | `up_front` | pay 1,000 up front, or decline |
| 3 | `weekly` | pay 60 a week, or decline |
| 4 | `weekly` | pay 120 a week, or decline |
| 5 | `either` | pay 1,000 up front, pay 110 a week, or decline |
| 6 | `either` | pay 1,000 up front, pay 130 a week, or decline |

1. The crew enrolls each household under a code, and records a **visit**, which has one choice for
   each row of a plan.
2. Answers that agree are **sealed**. They can't be changed, even to mend a slip of the pen, and
   they aren't shown until the study closes.
3. Answers that contradict each other are **flagged**, such as a no at 60 a week and a yes at 120.
   The crew can see those rows, and makes a **revisit**, which asks the whole plan again. Only the
   latest visit counts.
4. The operator closes the study. A secret **seed**, which the server picked as the study was
   created, then draws a plan and one of its rows for each household, each evenly. A household that
   chose to buy on that row gets that **offer**. One that declined the row, or never answered the
   plan, gets no offer and no second draw.
5. The crew records who followed through, and the operator reads the report and the tariffs.

## Running a study
Build the server, and start it with a key of your own. That's the **host's key**, which anyone who
creates a study has to send.

```sh
stet build
export OPERATOR_KEY=$(python3 -c "import secrets; print(secrets.token_hex(16))")
tmp/main 2> server.log &
```

It listens on 127.0.0.1:8080, and keeps its data in data/. Once it prints `ready`, run this in the
same shell. It takes one household through a whole study, with Ann as the operator.

```sh
api=http://127.0.0.1:8080
field() { python3 -c "import json, sys; print(json.load(sys.stdin)['$1'])"; }

# Ann signs up, and creates a study of the plan above.
ann=$(curl -s $api/join --json '{"name": "ann", "password": "a long password"}' | field token)
call() { curl -s -H "Authorization: Bearer $ann" "$@"; echo; }
study=$api/studies/$(call $api/studies -H "operator-key: $OPERATOR_KEY" --json '{
  "name": "Kijiji", "currency": "KES", "plans": [{
  "code": "lights", "description": "Two lights and a charger for a year", "weeks": 10,
  "up_front": [500, 1000], "weekly": [60, 120],
  "either": {"up_front": 1000, "weekly": [110, 130]}}]}' | field id)
call $study    # This shows the six rows to ask about, and the seed's hash.

# Amina says no at 60 a week, but yes at 120 and at 110, so rows 3 to 5 are flagged.
call $study/households --json '{"code": "h1", "name": "Amina"}'
call $study/households/h1/visits --json '{"name": "Amina", "plan": "lights",
  "choices": ["up_front", "up_front", "decline", "weekly", "weekly", "up_front"]}'
call $study/revisits

# On the second visit her answers agree, so they're sealed.
call $study/households/h1/visits --json '{"name": "Amina", "plan": "lights", "number": 2,
  "choices": ["up_front", "up_front", "weekly", "weekly", "weekly", "up_front"]}'

# Closing reveals the seed and draws her row. She takes up the offer, and Ann reads the report.
seed=$(call -X POST $study/close | field seed)
call $study/households/h1/draw
call -X PUT $study/households/h1/follow-up --json '{"followed_through": true}'
call $study/report

# Ann works out a tariff. At 120 a week, a customer brings in 120 × 10 × 90% = 1,080, so the
# margin is 680, and the profit on one customer is 480. At 60 it's -60, so 120 is suggested.
call "$study/tariffs/lights?cost=400&fixed_cost=200&repaid=90&take_up=100"

# Anyone who has the seed can check the draw. This study has 1 plan, and that has 6 rows.
printf %s "$seed" | sha256sum    # This is the seed_sha256 that the study showed from the start.
hash=$(printf %s "$seed:h1" | sha256sum)
echo plan $((0x${hash:0:8} % 1 + 1)), row $((0x${hash:8:8} % 6 + 1))
```

Stop the server with `kill %1`. Before you run a real study, read [Limits](#limits) and
[Hosting it](#hosting-it).

## What's proved, and what's only tested
`stet prove` checks what's proved, for every input, and `stet test --scripts` runs the tests.
SPEC.md makes three promises, so those come first.

### A household is offered only something it chose, at exactly the price on the drawn row
This is proved of every offer that's saved, whichever route saves it, and is checked again on every
write. It's also proved of the reply that shows a draw.† A household that chose to buy on its row
does get the offer, and its answers on other rows don't change that offer. A study shows each row
with the prices that it was sent, which never change, and a visit's choices are saved as they were
sent.

### Its answers never influence which row is drawn
It's proved that the row comes from the seed, the household's code and the plans alone. The seed is
32 random bytes, never changes, and is unlocked only by closing that study. Until then, a `GET`
under the study, other than the list of revisits, tells nothing of it but `seed_sha256`, even in a
refusal. A study closes once, with a draw for every household, and its households, answers and draws
are then fixed.

It's only tested that the draw is even and follows the recipe in the example, and that `seed_sha256`
is the seed's hash, and so doesn't give it away. It's also only tested that no seed is logged, and
that no seed or drawn row is given away by `GET /studies`, the list of revisits or a write's reply.

### Contradictory answers are flagged, and never become a price the household didn't state
It's proved that every saved visit has been checked, and flags just the rows that the check found.
The check always flags a yes at one price with a no at the same or a lower one, for the same plan
and way of paying. On the third ladder, it always flags paying up front on one row and weekly on a
dearer one. It never flags a household that always takes the best deal by its own fixed idea of the
plan's worth, and breaks a tie by buying and by paying up front.

It's also proved that a flagged choice on the drawn row is offered as it was stated, and is marked.
A demand curve counts just the unflagged households, and never rises with price. A suggested tariff
is a price that households were asked, someone said yes to it without contradicting that, and those
who did would cover the costs if they all bought. Take-up does count an offer that came from a
contradicted yes.

It's only tested that a visit is flagged just when no ranking of the purchases could explain it,
that it flags no more rows than disagree, and which rows each one `contradicts`.

### The rest
**The host's key**
- Proved: Creating a study needs it, and nobody can create one if no key is set.
- Only tested: The key and its header are read correctly, and it's never shown, logged or saved.

**The crew**
- Proved: Only the crew reads a study's plans, names, answers and draws, or enrolls, records and
  follows up. Only the operator closes, invites or removes a household. Joining uses up a live
  invitation, and removing a worker withdraws them all.
- Only tested: Invitations can be made and withdrawn. A stranger can't list or count the household
  codes or the crew.

**Sealed answers**
- Proved: Until closing, no route can read more of a household's answers than the number of visits
  and the latest one's flagged rows. After it, only the operator reads answers that agree, and the
  crew sees the one on each drawn row.
- Only tested: The reply to a write gives away no sealed answer, except to a retry that guesses it.

**Enrolling**
- Proved: A household is saved as it was sent, and its group never changes. `already_enrolled` comes
  only for the same name and group.
- Only tested: It's shown as it was saved, a repeat gets `already_enrolled`, and a clash gets
  `code_taken`.

**Visits**
- Proved: A visit is accepted just when it comes from the crew, for an enrolled household of an open
  study, gives that household's name or none, fits its plan, has the next number, and is a first
  visit or an allowed revisit. It's never accepted twice, and its reply has just the flagged rows.
  It's saved with who recorded it and when, and earlier visits are kept.
- Only tested: Its refusals come in order, and the lists of revisits and of visits hold what they
  should. Closing waits for the field work.

**Removals**
- Proved: A removal is accepted just when it comes from the operator of an open study, for an
  enrolled household that has had no visit. It leaves no household, answers or draw† under that
  code, and changes nothing else. A refused one changes nothing.
- Only tested: The household is then in no list, gets 404, doesn't hold up closing, and frees its
  code and its place. The refusals come in order.

**The report**
- Proved: It counts each household of the study or the group once, by its latest visits, its draw
  and its follow-up, which is saved as it was sent. Demand, paying later and follow-through are as
  described below. A household that declined the price up front, or a lower one, never moves the
  median.
- Only tested: An unknown name in the query is refused, and the refusals come in order.

**Tariffs**
- Proved: They count households in the same way, and only their own plan's offers. The figures and
  both suggestions are as described below. Without a `take_up`, a price is suggested only if one of
  those households followed through on that plan, paying that way, at that price or higher. However
  the unsure households and the pending offers turn out, the profit on your figures stays within its
  range.‡
- Only tested: The figures in the query are read correctly, an unknown name is refused, and the
  refusals come in order. The largest profit doesn't overflow.

For every route, it's only tested that it passes the real caller and its own inputs to the proved
functions, and sends what they return. The limits, pages, crashes, retries and races are only tested
too. So is accepting valid requests other than visits and removals, and taking a study with the most
households, plans and rows through the built server.

### Where the proofs stop
The proofs trust sign-in, the store, SHA-256 and the system's random bytes. They cover requests that
don't panic, and a reply up to where it's turned into JSON. They say nothing of how long a reply
takes, and a server that's full or busy can refuse any request.

† This assumes that the data was only ever written under these rules.

‡ This assumes that take-up is your `take_up`, or else the share of all the offers paid that way
that are followed through. If fewer follow through at a price than its low take-up, it can earn
less.

## In the field
**Two answers contradict each other** if the household passed over a purchase on one row, and chose
it on another whose terms for it were no better. They can be on different ladders, but not on
different plans. A weekly price is never compared with a price up front, so a taste for either way
of paying is no contradiction, however much it costs.

**A household is enrolled with a code and a name,** and can have a `group`, such as its hamlet.
Enrolling a code that's in use changes nothing. With exactly the same name and group it gets 409
`already_enrolled`, which is a harmless repeat. Anything else gets 409 `code_taken`, so don't send
that family's visits under the code. Having no group differs from having one.

**Send the household's `name` with each visit,** since a code may have passed to another family by
the time that it arrives. Unless it's exactly the enrolled name, the visit gets 409
`wrong_household` and isn't saved. Nothing protects a visit that has no name, or tells apart two
families with one name.

**A visit's `number`** says which visit it is for that household and plan, and is 1 if it's left
out. Unless it's one more than the `visits` saved so far, it gets 409 `wrong_number` and isn't
saved. So send a visit again with the number that it first had, and it can't replace a newer one.

**The operator can remove a household that was enrolled by mistake,** before anyone records a visit
to it and before closing. The study is then as if it had never been enrolled, and its code and its
place are free. Later, removing it gets 409 `has_visits` or `closed`, since what a household said is
kept, and the draw never changes. A visit that was refused doesn't count as one.

## Routes
In this table, `…` is `/studies/ID`, and `H` is a household's code.

| Route | Who | What |
|-|-|-|
| `POST /join`, `/login` | anyone | Takes `name` and `password`, and gives a bearer `token` |
| `POST /logout` | signed in | Ends the session |
| `POST /studies` | signed in, with the host's key in `operator-key` | Creates a study. Without that key it gets 403 `not_approved` |
| `GET /studies` | signed in | Lists your studies |
| `GET …` | crew | The plans' rows, `seed_sha256`, and after closing the `seed` |
| `POST …/invitations`, `DELETE …/invitations` | operator | Makes an `invitation`, or withdraws them all |
| `POST …/crew` | signed in | Joins as a field worker, with an `invitation` |
| `GET …/crew` | crew | Lists the crew |
| `DELETE …/crew/MEMBER_ID` | operator | Removes a field worker |
| `POST …/households`, `GET …/households` | crew | Enrolls a household, or lists them. Its optional `group`, such as a hamlet, never changes |
| `GET …/households/H` | crew | Whether each plan is `unanswered`, `flagged` or `sealed` |
| `DELETE …/households/H` | operator, before closing | Removes a household that has had no visit, and gives 204 |
| `POST …/households/H/visits` | crew | Records a visit or a revisit |
| `GET …/revisits` | crew | Lists what's flagged |
| `POST …/close` | operator | Draws. If visits or revisits are left, it needs `?leave_unfinished=true` |
| `GET …/draws`, `GET …/households/H/draw` | crew, after closing | The drawn row, and the offer if there is one |
| `PUT …/households/H/follow-up` | crew, after closing | Records `followed_through` |
| `GET …/households/H/visits` | operator, after closing | Every visit's choices, with `recorded_by` and `recorded_by_name` |
| `GET …/report` | operator, after closing | The results. With `?group=`, just that group's, or 404 if it has no household |
| `GET …/tariffs/PLAN` | operator, after closing | What each price would earn. It takes `?group=` too |
| `GET /healthz` | anyone | Whether the server is up |

Long lists come in pages. They take a `limit` of 1 to 200, which is 50 if it's left out, and `from`,
which is the `next` of the page before. An error has an `error` code and a `message`. A field with
no value, such as a share of nobody, is left out.

On the report and the tariffs, a name in the query that the route doesn't take gets 400
`unknown_name`, with the first such name in `field`. Capitals matter. Other routes ignore one.

For a day, a write to a study can be retried with the same `idempotency-key` header, and isn't done
twice. The retry gets the first reply, or 409 `already_done` if that had an invitation or the caller
has since been removed from any crew. After a day it counts as a new request, though a visit's
`number` still keeps it from being saved twice. Make keys random, since whoever has the account and
a visit's key can test guesses at its choices by retrying it.

So a retry of a removed household's enrollment gets its first reply, and enrolls nobody. But a
removal that's sent again without its key removes whoever has the code by then.

## The report
`GET …/report` gives the first two of these for each plan, and the last for all plans together.
- **`demand`** has the buyers at each price of the first two ladders. Its shares are of the
  `counted` households. Those that are still `flagged` on a plan are left out of its demand and
  premium, and only their number is given.
- **`paying_later`** reads the third ladder. Its `buyers` declined no row, on any ladder, that
  offers the plan up front at the third ladder's price or less. `weekly_only` counts the others that
  chose weekly somewhere on the third ladder. Each step has the `extra` that the weekly payments add
  up to, who chose what, and `buyers_chose_weekly`. `median` is the highest step that at least half
  of the `buyers` chose to pay weekly, and is left out if there's no such step, or no buyer. If
  `median_is_top_step`, they might have paid more still.
- **`follow_through`** is the share of offers that were taken up, in all and by way of paying.
  Offers that are still `pending` count in its denominator.

## Tariffs
`GET …/tariffs/PLAN` shows what the plan would earn from the study's `households`, or from one
`group`'s, if it were sold only `up_front` or only `weekly`. The query can give your own figures:

| Figure | What | If left out |
|-|-|-|
| `cost` | Of serving one household for the whole plan, written like a price | 0 |
| `fixed_cost` | What you pay however many buy, written like a price | 0 |
| `repaid` | The whole percentage of weekly payments that you expect to collect | 100 |
| `take_up` | The whole percentage of those who say yes that you expect to follow through | A range, from the offers |

`follow_through` tallies this plan's offers that are paid that way, from any ladder. The high
take-up is the share that were followed through or are still pending, or with no offers, all. Paying
a low price is no evidence for a high one, so each price has its own low take-up. That's the share
that were followed through, either of all those offers or of those at that price or higher,
whichever is smaller. A pending offer counts as not followed through, and with no such offer the
share is 0.

`prices` has each price on that way's own ladder:
- **`yes`** and **`no`** count the latest answers on that row, even from a household that's flagged
  on another. The rest are **`unsure`**: the row is flagged, or they never answered the plan.
- **`customers`** runs from `yes` times the low take-up, rounded down, to `yes` plus `unsure` times
  the high take-up, rounded up.
- **`margin`** is what one customer brings in, less `cost`. Weekly, they bring in the price times
  the weeks times `repaid`, rounded down to two places.
- **`profit`** is the least and the most that customers times `margin`, less `fixed_cost`, can be.
  It's exact, and can have 18 digits, so read it as a decimal and not as a float.

A price is safe if it has a customer and makes no loss, even at the low end. `cheapest` is the
lowest safe price, and `most_profit` is the one with the highest `profit.low`, or on a tie the
lower. Both are left out if no price is safe.

**The range doesn't cover sampling error, or slips that contradict nothing.** It only covers how the
unsure households and the pending offers could turn out. A high price, or a small group, may rest on
very few offers, and a take-up that rests on one looks as firm as one that rests on three hundred. A
mistaken yes that agrees with the household's other answers counts as a yes.

## Limits
- Nothing can tell whether a field worker recorded what a household really said. Nobody can see who
  recorded a visit until closing, and a doubted worker's visits can't be set aside.
- A flagged visit isn't secret. From which rows are flagged and which aren't, the crew can often
  work out the rest of its choices.
- A study with no households closes for good without `leave_unfinished`.
- A lost password can't be reset, so warn the operators. Nobody else can close their studies or read
  their reports.

NOTES.md has the limits on sizes and prices, and the finer rules.

## Hosting it
**Settings.** `HOST`, `PORT` and `DATA` change where the server listens and keeps its data, and
`HOSTS` lists the names that it answers to. Put it behind a proxy for TLS, and set
`STET_BEHIND_PROXY=https`, or all of its callers count as one for the limits on signing up.

**The host's key.** Give `OPERATOR_KEY` only to those who may run studies, and make it random, since
guesses aren't limited. Creating a study needs it, and nothing else does. With no key set, nobody
can create one, and the existing ones carry on. A key of under 16 characters stops the server from
starting, and so does one that begins or ends with a space, tab, carriage return or newline. A key
with a line ending inside it starts the server, but can't be sent, so keep it on one line.

**Who hosts it.** Anyone who can read the data folder can read the seed and the answers. If
households have to trust the seal, someone other than the operator should host it.

**Strangers.** Anyone can sign up, since field workers need to. Each address can make 600 accounts
an hour, with up to 20 sessions each. They take memory, disk and names, and are never deleted.
Logins take processor time, and even refused requests add to the log.

**Memory.** Anyone on a crew can fill their study, even one that was created without a key. The
largest takes about 50 MB, or 750 MB with every revisit used. Each retry key also keeps its reply in
memory for a day, so a study can take far more than those sizes: 12,000 heavily flagged visits took
99 MB with keys, and 10 MB without. If the memory fills, nobody can record a visit or close a study
until the server is given more.

**Backups.** Back up right after closing, since an older backup opens the study again, with a seed
that's known. Back up too before you upgrade from a build that has no groups. Its data still opens,
but once a group is saved, that build refuses the data.
