# Reviews

## 2027-01-07, of 3f9e006
**No bug found.** I ran the built server on Postgres, with a mail relay that could stall, refuse or drop the line. Where hours or days had to pass, I moved the saved times back.

### What I tried
- **Plans, budgets and sheets.** 5,358 states of 395 random casts, of up to 19 requests and 9 bottles, matched a planner and a budget written apart from this code, ties included. So did the replies to 1,580 corrections of a locked bottom, and none changed the sheet.
- **Odd input.** Bad numbers, ids and JSON, formulas and line breaks in names, addresses in other cases and scripts, and pages of 230 cruises, casts and people with tied names.
- **Strangers, repeats and races.** Another cruise's chief on each of a cast's routes, one `idempotency-key` ten times at once, and 40 locks that each raced six requests. About 3,500 writes were retried through repeated kills of the server, and none was lost or done twice.
- **Mail.** Bad addresses among good ones, a kill while the relay held a mail, a code used while its mail was being retried, and old codes after 25 more tries. 120 people set passwords and logged in from one address.
- **Size.** A change to a cast of about 500 requests and 64 bottles took under 0.5 s, and 30 at once all succeeded within 11 s. With 100,000 requests in other casts, a change to a cast of 100 took under 0.05 s.

### For the owner to decide
Most of these are deliberate, but each could hurt someone. The worst is first.
1. **A locked sheet that's known to be unsafe is still handed out.** With the bottom at 12000 and a margin of 100, add Salts 11950±100, lock, and correct the bottom to 11800. The chief gets 409. Everyone else still sees a bottom of 12000 and downloads a sheet that fires at 11900, 10 m below the true seabed, with no warning. This is the first open question in NOTES.md.
2. **A safe correction can be refused.** With that bottom and margin, add 5000±0 and 11950±0, and lock. A bottom of 12049 is accepted, and 12050 gets 409. Recording it takes an unlock, which plans the cast again. This is the second open question.
3. **A cast can bring up water for nobody.** With 2 bottles of 10,000 ml, and requests for 15,000 ml at 1000±0 and at 9000±0, both are covered and neither is supplied. Both bottles at one depth would supply one. That follows from rules 5 and 13.
4. **One person can crowd out the rest.** On a cast with 1 bottle, a scientist who repeats their request takes the firing from another lab. And after 60 calls to `/password/forgot` from a network address, which a whole ship may share, everyone there gets 429.
5. **Any cruise's chief can end a newcomer's invitation,** once it's 3 days old, by adding them to their own cruise and replacing it. A replacement ends the old code even if the relay refuses the new mail.
6. **A lab's name can pass for a draw.** A request for 700 ml by the lab `DNA: 500; RNA` is on the sheet as `DNA: 500; RNA: 700`, which reads as two draws.
7. **A statement typed by hand can change a locked cast,** as README.md says. Renaming one worked. Ten statements that broke its plan or its budget were refused.

### Where the documents leave something out
- README.md says that a write with the same `idempotency-key` is done once. The key only lasts a day: sent again 25 hours later, a request was added twice.
- README.md doesn't say that the relay has to offer TLS. With one that doesn't, no invitation leaves, and only the log says why.
- NOTES.md says that at most one reset code is sent an hour. Once that code has been used, another is sent at once.
