# The proofs
The claims that a caller relies on are beside the code in src/. These files hold the lemmas that
prove them. search/ has the search's, launch/ has the launch's, and both use the ones in this
folder. Most files are a `part of` the module whose claims they prove.

## The launch's terms
Launches are ranked by their lists of gaps, longest first. The proof turns each list into a number,
so that a fleet can be added up one gap at a time. The program never works these numbers out.

| Term | Of | Meaning | Defined in launch/ |
|-|-|-|-|
| weight | a gap | So large that the gap outweighs any list of shorter ones | loads.stet |
| load | a list of gaps | The sum of their weights. The better fleet has the lighter load | loads.stet |
| change | a launch | The fleet's load after it, less the load before | candidates.stet |
| gain | a gap | How much its load falls if it gets one more satellite | splits.stet |
| price | a satellite | A load that's charged for each, the same in every gap | `Price`, in src/splits.stet |
| cost | a satellite | The weight of the gap behind it, plus the price | stretch_costs.stet |
| extra | an old gap | The cost of the satellites in it after a launch, less the cost before | extras.stet |

A gap's *stops* are its two ends and its free slots, and its *picks* are the slots that are taken.
The terms are tied together by `whole_extra`, which says that for any launch and any price

    the sum of the old gaps' extras = change + price × the number of new satellites

## The launch's argument
1. Any launch only puts satellites at free slots (slots.stet), which are those that the program
   finds (openings.stet). Each satellite is in just one old gap, so costs add up a gap at a time
   (fleet_costs.stet, extras.stet).
2. `splits.best_picks` hands out satellites where they gain the most. Take the last gain as the
   price. At that price, no other picks give any gap a smaller extra, however many they are
   (splits.stet).
3. A gap that was skipped is outdone by one that got no satellite (cuts.stet). So no launch can make
   its extra negative (needless.stet).
4. A rival of the same size pays the same total price, so by the equation above its change is no
   smaller (into_plane.stet). The plan itself is safe, and has the change that it says (picks.stet).
5. Ranking the planes' plans by their changes ranks their fleets (candidates.stet).
