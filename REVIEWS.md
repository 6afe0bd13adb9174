# Reviews

## 2027-01-09, at d78bdcd
**No bug found.** All of this was tried on the built server:
- 300 random studies, with ties, prices of 0 and 1,000,000,000, look-alike codes, removals and
  groups. Their flags, pages, draws, demand, medians and tariffs agreed with a separate model.
- The largest study with every revisit used, which is a million visits. Restarting took 6 s, and
  closing, the report and the tariffs each took under 0.2 s.
- Strangers, field workers and removed workers, retries, another list's or study's `from`, and odd
  names, numbers, paths and queries.
- Removals that race visits and closing, and five kills while busy. None of 3,748 visits and
  removals that had been accepted was lost.
- Data that's cut short, damaged, replaced in use, reached by a link, opened twice or written by a
  build from before removals. A full memory, and README.md's example.

### For the owner to decide
None of these breaks a written rule, but each could hurt someone. The worst come first. They use
README.md's plan unless they say otherwise. U is `up_front`, W is `weekly` and D is `decline`.

1. **A price that nobody really paid can be suggested as safe,** since take-up pools the offers at
   all prices. With a first ladder of 0 and 1,000, all 100 households said yes to both. All 24 offers
   at 0 were taken up, and none of the 52 at 1,000. With `cost=400&fixed_cost=5000`, both suggestions
   were 1,000, with 31 to 32 customers and a profit of 13,600 to 14,200. Should take-up go by price?
2. **A misspelled figure is ignored without a word.** With two households that answer U U W W W W,
   `take_up=100&fixed_cost=5000` suggests nothing up front, but `fixed-cost=5000` suggests 1,000.
   Likewise `?groups=lake` gives the whole study. The reply doesn't say which figures or group it
   used. Should an unknown name get 400, as it does in a body?
3. **A late visit can land on the wrong family.** Bob enrolls Amna as h7, and hasn't sent her visit
   yet. The operator removes h7, and enrolls Juma as h7. Bob's visit then gets 201 and is sealed as
   Juma's, and Juma's own gets 409 `sealed`. So Juma's offer would come from Amna's choices. An
   enrollment that's sent again without its key also brings a removed household back. Should a visit
   have to say which enrollment it's for?
4. **Some mistakes can't be removed,** as NOTES.md's open questions say. A family that was visited
   under two codes got two offers, and counted as two customers. A household that was never visited
   and was noticed after closing stayed `unsure`.
5. **Going back to older data lets someone choose their row.** On a copy from before closing, the
   known seed let me pick a code that draws the cheapest row, and it got that offer. The study also
   reopened after a kill, when the journal's last 2,000 bytes were cut off. Only the log told of it.
6. **The crew can often read a whole flagged visit.** Of the 128 ways to answer that get flagged, 58
   can be told exactly from their flagged rows. Someone with a worker's account and a visit's
   idempotency key can also test guesses at sealed answers: a right one gets 201, and a wrong one 409.
7. **One field worker can fill the memory sooner than README.md's sizes suggest,** since each retry
   key keeps its reply for a day. With keys, 66,000 writes, nearly all fully flagged visits to the
   largest plans, got a 256 MB server to answer 507 within 16 s.
8. **An old follow-up that's sent again undoes a newer one.** No, then yes, then the first no again
   without its key, leaves no, and nothing records the yes.

The owner has already accepted the flagged rows in 6, and the rule in 8.

## 2027-01-09, at b59e01e
**No bug found.** This looked where the review above didn't, on the built server unless it says so:
- All 6,480 ways to answer 15 plans with tied and zero prices. Each was flagged just when no ranking
  could explain it. 5,000 draws over three plans of unequal size were even.
- Paging through revisits while settling them, with kills between pages, and 12,000 forged `from`s.
- A disk that fills during closing. It got 507, gave away no seed, and closed once there was room.
- Data from a build before visit numbers, going back to one before groups, and copies of live data.
- 40 studies of 5,000 households closing at once, 200 reports and tariffs at once, and races for
  the last study, invitation and place.
- A stranger who logged in and out 636,000 times with retry keys. A 256 MB server kept taking writes.
- Spellings of `leave_unfinished`, other methods, repeated JSON fields, encodings, odd keys, accented
  names and passwords, logging out, and the settings for a proxy.
- In a simulated scene, 14 months passing, with power cuts and a clock that's set back.

### For the owner to decide
These are new, and the eight above still stand. None breaks a written rule. The worst come first,
and they're written as above.

9. **A doubted worker's visits can't be found in time, or set aside.** Bob recorded U U W W W W for
   ten households, and the operator removed him. Asking who had recorded a visit got 409
   `still_open`, asking a household again got `sealed`, and removing it got `has_visits`. At closing
   all ten were counted, and got offers from Bob's answers. Should the operator see who recorded a
   visit before closing, or be able to leave a worker's visits out of the report?
10. **A clash gets the same refusal as a harmless repeat.** Ann enrolls h2. Bob, who was out of
    signal, then sends Juma as h2, and gets the `already_enrolled` that a repeat would get. If his
    phone carries on, Juma's visit gets 201 and is sealed for Ann's family. Likewise a second worker's
    different answers get the same `sealed` as a repeat, and nothing tells the operator of them.
    Should an enrollment with another name or group get a refusal of its own?
11. **A small group's range can be exact and far out,** since its take-up rests on its own few
    offers. 200 households in 40 groups of five all answered U U W W W W, and half of the offers up
    front were taken up. At 1,000, the study had 101 to 102 customers. But eight groups had 0 to 0,
    and seven had 5 to 5, each from one or two offers. README.md warns of sampling error, but the
    reply doesn't. Should a suggestion need a least number of offers?
12. **A yes up front is trusted even if the household refused to pay far less weekly.** On a plan of
    one week, ten households answered U U D D U U: no to one payment of 60, but yes to 1,000. All were
    sealed, and with `take_up=100`, `most_profit` was 1,000 with 10 to 10 customers. NOTES.md calls
    that a taste, but it's also how a skipped weekly ladder would look. Should it get a revisit?
13. **Two slips in setting up get no warning.** With a space or a newline at the end of
    `OPERATOR_KEY`, the server starts, but every new study gets 403. And a study with no households
    closes for good without `leave_unfinished`, as when the operator picks next season's by mistake.

## The owner's answers
Points 1, 2 and 3, the enrollment in 10 and the key in 13 have been mended, as README.md describes.
The rest stay as built.
