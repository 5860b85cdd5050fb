# Notes

## Open questions
None.

## Rules that must always hold
1. The rosette is never sent below the bottom less the safety margin, or above the surface, even by a locked cast.
2. Firings are at whole decimeters, and at least the minimum spacing apart.
3. A cast never has more firings than bottles.
4. My request is marked covered exactly when some firing lies within its tolerance.
5. No other plan for the same cast covers more requests, even if it's locked.
6. Only a cruise's people see its casts. Only a chief changes its casts or its people, and only I or a chief can withdraw my request.
7. Slow mail doesn't lock me out: a code still works when it arrives hours late, and it works only once.
8. The list of people says `active` exactly for those who have a password.
9. Even a chief can't end an invitation that may have left in the last 3 days.
10. My invitation works until I use it, it expires, or a chief of one of my cruises replaces it. Nothing that anyone else does ends it, except restoring a backup and marking it as a copy.
11. If my request is marked supplied, the sheet gives me exactly my volume, from one depth within my tolerance. No bottle gives more than it holds.
12. A cast never closes more bottles than it has, and no other sharing of them among its firings supplies more requests from their sources.
13. No volume or bottle size ever moves a firing, or changes which requests are covered.
14. For as long as a cast stays locked, every sheet that's handed out is the same, byte for byte.
15. Only a chief locks or unlocks a cast.
16. Once a correction is refused as too shallow, nobody gets that sheet until a chief gives a bottom that it's safe for.
17. An invitation that no longer works is never listed as `invited`.

## Other rules
- A cruise is created with a spacing and a margin, and may have a `bottle_ml`. Each new cast takes them from its cruise, and a chief may give it its own. For a new cruise or cast, a `bottle_ml` of `null` is the same as leaving it out. A cruise's can't be revised.
- A cast is planned and budgeted again at each change, unless it's locked and stays so. So a draft, or a sheet from an earlier lock, can be out of date.
- A cast starts unlocked. While it's locked, nobody adds or withdraws a request, deletes it, or changes its name or any setting but its bottom. Such a call gets 409 `cast_locked` and changes nothing, unless it would be refused anyway, and then it gets that refusal. Sending a setting's present value is no change.
- Correcting a locked cast's bottom leaves its firings and bottles where they were, even if a new plan would place them differently or use fewer. It's refused only if they would then break rule 1, with 409 `sheet_unsafe`, or else rule 5, with 409 `cast_locked`.
- Only a `sheet_unsafe` refusal sets `unsafe_bottom_dm`, and only an accepted revision clears it. So a shallow bottom that's sent with another change to a locked cast gets `cast_locked`, and doesn't withhold the sheet.
- A correction that got `sheet_unsafe` counts as done. Sent again with its `idempotency-key`, it gets that refusal and changes nothing, even if a chief has taken it back since.
- In a revision, unlocking comes first and locking comes last, so either way the cast is planned for its revised settings. Sending `true` for a cast that's already locked is the same as leaving it out.
- Labs may share a bottle: a firing covers every request that it's within tolerance of.
- There are no quotas. A scientist may repeat a request or take all of a cast's places, and a chief may invite any number of addresses.
- Casts and requests are numbered across all cruises, so a gap in the ids shows how many the others have added, though nothing of what's in them.
- Of the plans that cover the most requests, one with the fewest firings is chosen.
- No lab or earlier request has priority in choosing the firings. Where plans tie, the one whose deepest firing can be shallowest wins. If that ties too, the firing above it decides, and so on.
- Each firing is as near to the middle of its requests' shared tolerance as the margin and the firing below allow. Its requests are all those that it's within tolerance of, and half a decimeter is rounded toward the surface. It may be deeper than the middle, if the spacing pushes it down.
- A request that no firing can reach is accepted, and marked not covered. A margin larger than the bottom depth leaves a cast with no firings.
- A covered request draws only from its *source*: the firing nearest to the depth that it named, or the deeper of two that are equally near.
- The bottles of one firing pool their water. Its requests are taken smallest volume first, and oldest first where volumes are equal. Each is *supplied* if its whole volume is still there, and otherwise gets nothing.
- Each firing closes at least one bottle, even if nobody draws from it. Spare bottles are shared so that the most requests are supplied, and then so that the fewest are closed. If that ties, the deepest firing gets the most, then the next deepest, and so on.
- On the sheet, supplied requests draw in the order that they were taken, and empty one bottle before starting the next. A request for 0 ml is on its source's first row.
- A cast with no `bottle_ml` has no budget. Each firing closes one bottle, and every `is_supplied` is `null`, though requests still show their source.
- A `bottle_ml` is 1 to 100,000. A `volume_ml` is 0 to 1,000,000, and 0 if it's left out.
- A depth, a tolerance or a margin is 0 to 120,000 dm, and the spacing is 1 to 120,000. A cast has 1 to 64 bottles and at most 500 requests. A name is 1 to 100 characters.
- A chief can't remove or demote themselves, so a cruise always has one. Someone who is removed leaves their requests in the plan. So does someone who is made deck crew, and only a chief can then withdraw them.
- A chief needs nobody's consent to add them to a cruise. That makes them a chief of one of that person's cruises, who sees their status and may replace their invitation.
- An account lasts from one cruise to the next, and adding someone who already has a password sends no mail.
- An invitation works for 30 days from when it's mailed. Adding the person again, in any role or to any cruise, leaves it working and sends no mail. That only sends a new one if the last has expired, or couldn't be mailed.
- An invitation that the relay may have taken, but never confirmed, is given 3 days to arrive. Only then does it count as one that couldn't be mailed. One that the relay has confirmed keeps its 30 days, even if it's mailed again after a crash and that try fails.
- A marked restore also ends an invitation that the relay may have taken but never confirmed, so that isn't given its 3 days to arrive. If its mail is no longer being tried, it's `not_mailed` at once.
- Asking for a reset code sends nothing to someone who has no password yet, however old their invitation is.
- A reset code works for 3 days from when it's mailed, and asking for another doesn't end it. No other is sent while an unused one is less than an hour old. Using one ends the others and logs the account out everywhere, and a new one can then be sent at once.
- An empty `PUBLIC_URL` counts as not given, as an empty value of any setting does.
- Mail that can't be sent is tried again for 3 days.
- One network address may ask for 60 codes an hour, however many people share it.
- A session lasts 30 days, and an account has at most 20, so another login ends the one that was used longest ago.
- A password has at least 8 characters, and can't be a well-known one.
