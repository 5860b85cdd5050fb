# Reviews

## 2027-01-07, of 3f9e006
**No bug found.** I ran the built server on Postgres, with a mail relay that could stall, refuse or drop the line. Where hours or days had to pass, I moved the saved times back.

### What I tried
- **Plans, budgets and sheets.** 5,358 states of 395 random casts, of up to 19 requests and 9 bottles, matched a planner and a budget written apart from this code, ties included. So did the replies to 1,580 corrections of a locked bottom, and none changed the sheet.
- **Odd input.** Bad numbers, ids and JSON, formulas and line breaks in names, addresses in other cases and scripts, and pages of 230 cruises, casts and people with tied names.
- **Strangers, repeats and races.** Another cruise's chief on each of a cast's routes, one `idempotency-key` ten times at once, and 40 locks that each raced six requests. About 3,500 writes were retried through repeated kills of the server, and none was lost or done twice.
- **Mail.** Bad addresses among good ones, a kill while the relay held a mail, a code used while its mail was being retried, and old codes after 25 more tries. 120 people set passwords and logged in from one address.
- **Size.** A change to a cast of about 500 requests and 64 bottles took under 0.5 s, and 30 at once all succeeded within 11 s. With 100,000 requests in other casts, a change to a cast of 100 took under 0.05 s.

### For the owner to decide
Most of these are deliberate, but each could hurt someone. The worst is first.
1. **A locked sheet that's known to be unsafe is still handed out.** With the bottom at 12000 and a margin of 100, add Salts 11950±100, lock, and correct the bottom to 11800. The chief gets 409. Everyone else still sees a bottom of 12000 and downloads a sheet that fires at 11900, 10 m below the true seabed, with no warning. This is the first open question in NOTES.md.
2. **A safe correction can be refused.** With that bottom and margin, add 5000±0 and 11950±0, and lock. A bottom of 12049 is accepted, and 12050 gets 409. Recording it takes an unlock, which plans the cast again. This is the second open question.
3. **A cast can bring up water for nobody.** With 2 bottles of 10,000 ml, and requests for 15,000 ml at 1000±0 and at 9000±0, both are covered and neither is supplied. Both bottles at one depth would supply one. That follows from rules 5 and 13.
4. **One person can crowd out the rest.** On a cast with 1 bottle, a scientist who repeats their request takes the firing from another lab. And after 60 calls to `/password/forgot` from a network address, which a whole ship may share, everyone there gets 429.
5. **Any cruise's chief can end a newcomer's invitation,** once it's 3 days old, by adding them to their own cruise and replacing it. A replacement ends the old code even if the relay refuses the new mail.
6. **A lab's name can pass for a draw.** A request for 700 ml by the lab `DNA: 500; RNA` is on the sheet as `DNA: 500; RNA: 700`, which reads as two draws.
7. **A statement typed by hand can change a locked cast,** as README.md says. Renaming one worked. Ten statements that broke its plan or its budget were refused.

### Where the documents leave something out
- README.md says that a write with the same `idempotency-key` is done once. The key only lasts a day: sent again 25 hours later, a request was added twice.
- README.md doesn't say that the relay has to offer TLS. With one that doesn't, no invitation leaves, and only the log says why.
- NOTES.md says that at most one reset code is sent an hour. Once that code has been used, another is sent at once.

## 2027-01-07, second review, of b7e4530
**One bug found, which shows only after a backup is restored.** I looked where the first review didn't, with the built server on Postgres and four older builds.

### The bug
**After a restore, invitations no longer work, but they're listed as `invited` and adding the person again sends nothing.**
- **Input.** Add ann@example.org to a cruise, and let the relay confirm her invitation. Stop the server, `pg_dump` its database and `pg_restore` that into an empty one. The server's log then says to run `update "public".st_origin set is_copy = true` and start again, as `stet doc SQL-OPERATIONS.backups` does. Do so.
- **The right answer.** Her code still works, by rule 10. Or, if a restore has to end it, the chief can see that and send her another. NOTES.md says that adding someone again sends no mail because it leaves their invitation working.
- **What it did.** Her code got 403 `bad_code`, and the list still said `invited`. Adding her again got 201 and `/password/forgot` got 202, but neither sent a mail. Replacing her invitation got 409 `on_its_way`, so nobody could let her in until it was 3 days old. An invitation that I had dated 4 days back was dead and `invited` too, and could be replaced, but no reply shows a chief that it needs to be. Only the log says that codes were cleared.

Without that `update`, the codes still worked. Either way, a locked cast kept its sheet, and mail that was still queued was sent.

### What I tried
- **Upgrades.** Databases written by 392651b, 479f244, f90b892 and 923dfb2, each with 40 random casts, and one taken through all four builds. Sheets, sessions, codes and `idempotency-key`s survived, locking moved no firing, and the old build then wouldn't start.
- **Refusals.** 1,056 bad or forbidden calls by six callers got the same replies with the casts locked as from the build before locks.
- **Two servers, and a failing database.** I cut their connections about 550 times, often at a commit, and had three outages. Of about 1,800 writes, none was lost or done twice. About 8,900 sheets that were read meanwhile each added up, 58 locks each kept their sheet, and 74 newcomers each got one working code. I also froze a server in mid-change, started one with the database down, and changed the database's time zone, date style and default isolation.
- **Repeats.** One key with another body, cast, cruise, person or session, and after a refusal, a withdrawal or the sender's removal.
- **Mail and accounts.** Ten kinds of refusal by the relay, a relay login, a relay without SMTPUTF8, 23 unusual addresses, a 21st session, and a restart after the organizer reset their password.
- **Size.** The slowest plan that I could build took 0.8 s. An 11 MB sheet, with 500 labs of 100 characters, took 0.07 s. README.md's example works as written.

### For the owner to decide
The first review's list still stands. These are new, and the worst is first.
1. **A sheet doesn't say whether its cast is locked.** The download is the same before and after locking, so the crew can't tell a draft, or a sheet from an earlier lock, from the one to fire.
2. **Unlocking can lose the depths that were fired.** Add Salts 11950±100 to a cast with its bottom at 12000, lock it at 11900, and correct the bottom to 12200. Mending a typo in its name takes an unlock. That moves the firing to 11950, where it stays when it's locked again, and no route shows the old sheet.
3. **An older server that's left running changes a locked cast,** as README.md warns. Nothing stops it or the upgrade. It added a request and moved a firing from 5000 to 5035, and the cast still showed `is_locked`.
4. **A visiting chief can remove the organizer** who created the cruise. The organizer then gets 404, and only one of its chiefs can add them back.
5. **An invitation that was never mailed can be listed as `invited`,** if the relay refused it under the first build (392651b). After the upgrade, adding the person again sends nothing, and replacing it gets 409 `on_its_way` until it's 3 days old.
6. **An invitation doesn't name the server, the cruise or the address to log in with.** Someone who was added as x@münchen.de is mailed at x@xn--mnchen-3ya.de, and logging in with that gets 401.
