# Reviews

## 2027-01-09, at d78bdcd
**No bug found.** All of this was tried on the built server:
- 300 random studies, with ties, prices of 0 and 1,000,000,000, look-alike codes, removals and
  groups. Their flags, pages, draws, demand, medians and tariffs agreed with a separate model.
- The largest study with every revisit used, which is a million visits. Restarting took 6 s, and
  closing, the report and the tariffs each took under 0.2 s.
- Strangers, field workers and removed workers, retries, another list's or study's `from`, and odd
  names, numbers, paths and queries.
- Removals that race visits and closing, and five kills while busy. None of 3,748 visits and
  removals that had been accepted was lost.
- Data that's cut short, damaged, replaced in use, reached by a link, opened twice or written by a
  build from before removals. A full memory, and README.md's example.

### For the owner to decide
None of these breaks a written rule, but each could hurt someone. The worst come first. They use
README.md's plan unless they say otherwise. U is `up_front`, W is `weekly` and D is `decline`.

1. **A price that nobody really paid can be suggested as safe,** since take-up pools the offers at
   all prices. With a first ladder of 0 and 1,000, all 100 households said yes to both. All 24 offers
   at 0 were taken up, and none of the 52 at 1,000. With `cost=400&fixed_cost=5000`, both suggestions
   were 1,000, with 31 to 32 customers and a profit of 13,600 to 14,200. Should take-up go by price?
2. **A misspelled figure is ignored without a word.** With two households that answer U U W W W W,
   `take_up=100&fixed_cost=5000` suggests nothing up front, but `fixed-cost=5000` suggests 1,000.
   Likewise `?groups=lake` gives the whole study. The reply doesn't say which figures or group it
   used. Should an unknown name get 400, as it does in a body?
3. **A late visit can land on the wrong family.** Bob enrolls Amna as h7, and hasn't sent her visit
   yet. The operator removes h7, and enrolls Juma as h7. Bob's visit then gets 201 and is sealed as
   Juma's, and Juma's own gets 409 `sealed`. So Juma's offer would come from Amna's choices. An
   enrollment that's sent again without its key also brings a removed household back. Should a visit
   have to say which enrollment it's for?
4. **Some mistakes can't be removed,** as NOTES.md's open questions say. A family that was visited
   under two codes got two offers, and counted as two customers. A household that was never visited
   and was noticed after closing stayed `unsure`.
5. **Going back to older data lets someone choose their row.** On a copy from before closing, the
   known seed let me pick a code that draws the cheapest row, and it got that offer. The study also
   reopened after a kill, when the journal's last 2,000 bytes were cut off. Only the log told of it.
6. **The crew can often read a whole flagged visit.** Of the 128 ways to answer that get flagged, 58
   can be told exactly from their flagged rows. Someone with a worker's account and a visit's
   idempotency key can also test guesses at sealed answers: a right one gets 201, and a wrong one 409.
7. **One field worker can fill the memory sooner than README.md's sizes suggest,** since each retry
   key keeps its reply for a day. With keys, 66,000 writes, nearly all fully flagged visits to the
   largest plans, got a 256 MB server to answer 507 within 16 s.
8. **An old follow-up that's sent again undoes a newer one.** No, then yes, then the first no again
   without its key, leaves no, and nothing records the yes.

The owner has already accepted the flagged rows in 6, and the rule in 8.
