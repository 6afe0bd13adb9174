# Notes

## Open questions about the spec
- **Is a contradictory choice still offered if its row is drawn?** Here it is, exactly as it was
  stated, and the offer is marked as contradicted. Withholding it would let one answer cancel
  another, and the household can still turn the offer down.
- **What does "sealed" cover?** Here, answers that agree with each other can't be changed, even to
  mend a slip of the pen, and nobody can read them before closing.
- **Who picks the seed?** Here the server does, as the study is created. An operator who picked it
  could try seeds until the draw suited them.
- **What counts as following through on a weekly offer?** Here, making the first payment. Later
  payments aren't tracked.

## Rules that must always hold
1. A household is offered only something that it chose, at exactly the price on the drawn row.
2. A household's answers never influence which row is drawn, and nobody learns the row before
   closing.
3. Contradictory answers are flagged, and are never turned into a price that the household didn't
   state.
4. What a household said is never rewritten. Only contradictory answers are revisited, and the
   earlier ones are kept.
5. There's one draw. Prices never change, and after closing nor do the answers or the offers.
6. Only a study's operator and field workers can see or change it, and its answers stay sealed until
   it closes.
