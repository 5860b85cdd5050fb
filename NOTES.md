# Notes

## Open questions
- **Who sets the minimum spacing and the safety margin?** The spec has the chief scientist enter only the bottom depth and the bottle count. For now a cruise is created with both, each new cast takes them from its cruise, and the chief may give a cast its own.
- **Should a cast be closed once its sheet has gone on deck?** The spec doesn't say so. For now every change replans the cast, so a sheet that was downloaded earlier can be out of date.
- **Can several labs share one bottle?** The spec has no volumes of water. For now a firing covers every request that it's within tolerance of.

## Rules that must always hold
1. The rosette is never sent below the bottom less the safety margin, or above the surface.
2. Firings are at whole decimeters, and at least the minimum spacing apart.
3. A cast never has more firings than bottles.
4. My request is marked covered exactly when some firing lies within its tolerance.
5. No other plan for the same cast covers more requests.
6. Only a cruise's people see its casts. Only a chief changes its casts or its people, and only I or a chief can withdraw my request.
7. Slow mail doesn't lock me out: a code still works when it arrives hours late, and it works only once.
