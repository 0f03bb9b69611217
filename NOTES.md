# Notes

## Open questions about the spec

- **What happens at the maximum sample?** The spec gives a verdict only at a boundary. So a review
  that uses up its sample between the lines is *inconclusive*: it's neither accepted nor rejected.
  Some published plans force a verdict there, which changes the risks. If the bank wants that, it
  has to say which rule.
- **May the acceptable rate be 0%?** Wald's lines don't exist at 0% or 100%, so both are refused,
  for rates and for risks.

## Rules that must always hold

1. My verdict comes at the first boundary that my results reach, and later results never change it.
2. The limits that I'm given are Wald's, even when a count lands exactly on a line.
3. The printed limits agree with the drawn boundaries at every step.
4. If I'm told that so many more clean files will get the batch accepted, they will, and no fewer
   would. If I'm told that acceptance is out of reach, it is.
5. Finding an error never helps a batch, and a batch with no errors is never rejected.
6. The chances and the workload that I'm shown are those of the very plan that I follow, with its
   whole-number limits and its maximum sample.
