# Notes

## Open questions
- **Who is a player?** The spec has no accounts, so a name belongs to whoever is connected under it. Anyone can add a trip under a free name, or open a second connection and look at a map as its leader. The boards run on trust.
- **May a leader refuse a pause?** The spec says that a tap "requests" one. Here it's always granted, and only the follower ends it. A leader who tires of waiting can leave.
- **How many is "a handful", and what is an ant's memory?** Here it's five rules, and one of three moods.

## What must always hold
1. The lone ant uses only my written rules and what it can sense.
2. Every map has a route that fits within the rule allowance.
3. My ant is declared lost only when its place, heading and memory all repeat. One that would have found the food is never called lost, and every walk ends.
4. As the follower, I'm shown only what's near me.
5. Once I tap, we stay where we are until I say go.
6. A trip is ranked by the steps that the lone ant really took, and a place on a board is lost only to a better trip, never to a worse one or a restart.
