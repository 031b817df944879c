# The search for the fewest clashes

This folder runs only for a sentence that parses with its features ignored, but has no consistent
reading. It finds a tree, and values for the tree's variables, that break as few agreements as any
could. The rest of the package calls just `search.closest`, and [clashes.stet](../clashes.stet) then
names the words.

## How it works

It uses the same parser as everything else, in [chart.stet](../chart.stet), but lets any phrase be
used at a price. An item's cost is the number of agreements that are sure to break inside it. The
parser always continues from the cheapest item, so the first whole sentence is a best one.

Trying each value for each variable would make far too many items. So an item leaves its values open,
and knows how much more each choice would cost. That's the choice's *penalty*. In "this dogs barks",
two words vote for `sg` and one for `pl`. One agreement is sure to break, so the cost is 1. The penalty
of `sg` is then 0, and that of `pl` is 1.

Read the files in this order. The first four are ways to hold penalties, each built on those before it.

| File | What it has |
|-|-|
| [tally.stet](tally.stet) | A `Tally` has the votes for one variable. |
| [votes.stet](votes.stet) | `Votes` has a tally for each variable of a rule, or each feature of a phrase. |
| [tie.stet](tie.stet) | A `Tie` is for features that have to end up the same, as in `plus: Op[left=?u, right=?u]`. It has a *case* for each value that they could share. Each case is a cost and some `Votes`, and the cheapest counts. |
| [ballot.stet](ballot.stet) | A `Ballot` is `Votes` and any ties, whose penalties add up. It's what the parser keeps for an item. |
| [candidates.stet](candidates.stet) | The values that could reach each feature in this sentence. A new tie has a case for each. |
| [rivals.stet](rivals.stet) | `Rivals` are the items that were kept for the same words and the same step. A new item is dropped if, whatever values are chosen, one of them is as cheap. |
| [least_costs.stet](least_costs.stet) | A table that lets many rivals replace an item together, where none could alone. |
| [search.stet](search.stet) | It runs the parser, takes out the tree, and chooses the values from the root down. |

A *tie* is always features that share a variable. Values with equally many votes are a *draw*.

## The life of a ballot

1. `begin` gives a rule a blank ballot.
2. `advance` counts the votes of the rule's next part, and forgets each variable that the rule won't
   use again.
3. `finish` makes what the phrase offers to the rule above it, in three steps. `gathered_for` puts all
   that's known of each of the head's variables in one place, and makes a tie of one that the head has
   twice. `offer` turns the rule's variables into the head's features. `split` may then make a phrase
   with no ties for each way to pick their cases.
4. Once there's a tree, `search.elect` counts each of its rules' ballots again, and `winners` gives the
   values.

## When it starts again

A tie usually saves work, since one item stands for all of its cases. But ambiguous words can give
ties in more ways than those have cases. `Rivals.judge` then answers `:split_ties`, and `search.parse`
starts again with a larger `most_split`, so that `finish` splits more of them. Nothing is given up, and
the tree breaks just as few agreements either way.

## How we know that it's right

The claims here are about penalties, and their lemmas are in proofs/. [README.md](../../README.md#what-is-proved-and-what-is-only-tested)
says what they cover. `Ballot.finish` has none, so after a change to it, look first at
tests/comparisons/wide_mistakes.tests and test/speed.sh.
