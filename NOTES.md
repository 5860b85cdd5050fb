# Notes

## Open questions
None.

## Rules that must always hold
1. The rosette is never sent below the bottom less the safety margin, or above the surface, even by a locked cast. Once a correction is refused as too shallow, nobody gets that sheet until a chief gives a bottom that it's safe for.
2. Firings are at whole decimeters, and at least the minimum spacing apart.
3. A cast never has more firings than bottles, or closes more bottles than it has.
4. My request is marked covered exactly when some firing lies within its tolerance.
5. No other plan for the same cast covers more requests, even if it's locked.
6. No volume or bottle size ever moves a firing, or changes which requests are covered.
7. If my request is marked supplied, the sheet gives me exactly my volume, from one depth within my tolerance. No bottle gives more than it holds.
8. No other sharing of a cast's bottles among its firings supplies more requests from their sources.
9. For as long as a cast stays locked, every sheet that's handed out is the same, byte for byte.
10. Only a cruise's people see its casts. Only a chief changes its people, or changes, locks or unlocks its casts. Only I or a chief can withdraw my request.
11. Slow mail doesn't lock me out: a code still works when it arrives hours late, and it works only once.
12. My invitation works until I use it, it expires, a marked restore ends it, or a chief of one of my cruises replaces it. Even that chief can't end one that may have left in the last 3 days.
13. The list of people says `active` exactly for those who have a password, and never says `invited` of an invitation that no longer works.

## Other rules

### Limits
- A depth, a tolerance or a margin is 0 to 120,000 dm, and the spacing is 1 to 120,000. A cast has 1 to 64 bottles. A name or a lab is 1 to 100 characters.
- A `volume_ml` is 0 to 1,000,000, and 0 if it's left out. A `bottle_ml` is 1 to 100,000, and for a new cruise or cast, `null` is the same as leaving it out. A cruise's settings can't be revised.
- There are no quotas. A scientist may take all of a cast's places, or repeat a request and so take a firing from another lab. A chief may invite any number of addresses.
- Casts and requests are numbered across all cruises, so a gap in the ids shows how many the others have added, though nothing of what's in them.
- A different write with an `idempotency-key` that's been used gets 409 `key_reused`.

### The plan
- Labs may share a bottle: a firing covers every request that it's within tolerance of.
- No lab or earlier request has priority. If plans tie on how shallow their deepest firing can be, the firing above it decides, and so on.
- Each firing is as near to the middle of its requests' shared tolerance as the margin and the firing below allow, and half a decimeter is rounded toward the surface. It may be deeper than the middle, if the spacing pushes it down.
- A request that no firing can reach is accepted, and marked not covered. A margin larger than the bottom depth leaves a cast with no firings.

### The budget and the sheet
- A covered request draws only from its *source*: the firing nearest to the depth that it named, or the deeper of two that are equally near.
- The bottles of one firing pool their water. Its requests are taken smallest volume first, and oldest first where volumes are equal. Each is *supplied* if its whole volume is still there, and otherwise gets nothing.
- Each firing closes at least one bottle, even if nobody draws from it. So a cast can bring up water for nobody: with two 10-liter bottles, two requests for 15 liters at distant depths are both covered, and neither is supplied.
- Of the sharings that supply the most requests, the one that closes the fewest bottles wins. If that ties, the deepest firing gets the most, then the next deepest, and so on.
- With a budget, a row of the sheet lists just the requests that draw from it. They draw in the order that they were taken, and empty one bottle before starting the next. A request for 0 ml is on its source's first row.
- A lab's name can pass for a draw. 700 ml for the lab `DNA: 500; RNA` is written as `DNA: 500; RNA: 700`.
- A cast with no `bottle_ml` has no budget. Each firing closes one bottle, the sheet has no `draws` or `left_ml`, and every `is_supplied` is `null`, though requests still show their source.

### The lock
- A cast starts unlocked. In a revision, unlocking comes first and locking comes last, so either way the cast is planned for its revised settings. Sending a setting's present value, even `is_locked`, is no change.
- A call that would be refused anyway gets that refusal, and not `cast_locked`.
- A `sheet_unsafe` refusal of a correction changes only `unsafe_bottom_dm`, which is the latest such depth and otherwise `null`. While it's set, a revision that leaves out `bottom_dm` counts as sending it, and only an accepted revision clears it.
- A shallow bottom that's sent with another change to a locked cast gets `cast_locked`, and doesn't withhold the sheet.
- A correction that got `sheet_unsafe` counts as done. Sent again with its `idempotency-key`, it gets that refusal and changes nothing, even if a chief has taken it back since.

### People and invitations
- A chief can't remove or demote themselves, so a cruise always has one. They can remove the organizer who created it, and only one of its chiefs can add them back.
- Someone who is removed leaves their requests in the plan. So does someone who is made deck crew, and only a chief can then withdraw them.
- A chief needs nobody's consent to add them to a cruise. So any chief can come to see a person's status, and to replace their invitation.
- An account lasts from one cruise to the next. Adding its owner again, in any role or to any cruise, sends mail only if they're `expired` or `not_mailed`.
- An invitation's 30 days begin when it's mailed. One that the relay has confirmed keeps them, even if it's mailed again after a crash and that try fails.
- An invitation is *on its way* while it's being tried, and for 3 days after any try that the relay may have taken, confirmed or not. Until then it can't be replaced, and doesn't count as `not_mailed`. A marked restore drops those 3 days, and mail that's still queued is sent as usual.
- A replacement ends the old code even if the relay then refuses the new mail.

### Passwords and mail
- A reset code works for 3 days from when it's mailed, and asking for another doesn't end it. No other is sent while an unused one is less than an hour old. Using one ends the others and logs the account out everywhere, and a new one can then be sent at once.
- One network address may ask for 60 codes an hour, even if a whole ship shares it. Everyone there then gets 429.
- A mail doesn't name the cruise. Its line `Log in as: ` has the address as the list of people shows it, and the spelling in its headers may not log in.
- Mail that can't be sent is tried again for 3 days.
- A session lasts 30 days, and an account has at most 20, so another login ends the one that was used longest ago.
- A password has at least 8 characters, and can't be a well-known one. One that's refused doesn't use up the code.

### Settings and older databases
- An empty setting counts as not given. A missing or bad `SMTP` or `MAIL_FROM`, or a bad `PUBLIC_URL`, stops the server before it changes the database.
- A server from before there were unsafe bottoms won't start on today's database. What was saved before there were budgets has no `bottle_ml`, and volumes of 0. A cast from before there were locks is unlocked.
- An invitation from before there were statuses counts as confirmed if the old server kept it for its code's full 30 days. The first build kept even those that the relay refused, so they're listed as `invited` until they expire or are replaced.
