# CTD Bottle Trip Planner

An HTTP service that chooses the depths at which a cast fires its bottles, so as to cover as many of the scientists' requests as any plan could. If it knows the bottles' size, it also budgets the water, and closes spare bottles where that runs short. It plans again at every change, marks each request as covered and supplied or not, and gives the deck crew a firing sheet. A chief locks a cast to keep that sheet as it is. Its data is in Postgres 14 or later.

## Running it

`stet build` writes the server to tmp/main. It creates its own tables, and takes these settings from the environment.

| Setting | Meaning |
|-|-|
| `DATABASE_URL` | The Postgres database |
| `CHIEF_EMAIL`, `CHIEF_PASSWORD` | An *organizer's* account, which may create cruises. To add another, start with an address that has no account yet |
| `SMTP`, `SMTP_LOGIN` | The mail relay's `HOST:PORT`, and `user:password@HOST` if it needs a login. `SMTP=log` prints mail instead |
| `MAIL_FROM` | The address that mail comes from |
| `PUBLIC_URL` | Optional. Where visitors reach the server, which each mail then shows, as given, on a line `Server: `. The server won't start unless it begins with `http://` or `https://`, and has no white space |
| `HOST`, `PORT`, `HOSTS` | Where it listens, by default 127.0.0.1:8080, and the names that it answers to |

To try it on a development database:

    CHIEF_EMAIL=chief@example.org CHIEF_PASSWORD='a long password' SMTP=log MAIL_FROM=planner@example.org \
      kit/bin/with-database tmp/main

Then, in another shell:

    field() { python3 -c "import json, sys; print(json.load(sys.stdin)['$1'])"; }
    token=$(curl -s 127.0.0.1:8080/login --json '{"email": "chief@example.org", "password": "a long password"}' | field token)
    api() { curl -s -H "Authorization: Bearer $token" "127.0.0.1:8080$@"; }

    cruise=/cruises/$(api /cruises --json '{"name": "AT50", "spacing_dm": 20, "margin_dm": 100, "bottle_ml": 10000}' | field id)
    api $cruise/people --json '{"email": "ann@example.org", "role": "scientist"}'
    cast=$cruise/casts/$(api $cruise/casts --json '{"name": "Station 1", "bottom_dm": 12000, "bottles": 24}' | field id)
    api $cast/requests --json '{"lab": "Oxygen", "depth_dm": 5000, "tolerance_dm": 50, "volume_ml": 12000}'
    api $cast/requests --json '{"lab": "Nutrients", "depth_dm": 250, "tolerance_dm": 10, "volume_ml": 250}'
    api $cast -X PATCH --json '{"is_locked": true}'
    api $cast/sheet.csv

## Restoring a backup

Take backups with `pg_dump -Fc -f planner.dump planner`. To restore one, stop the server, and run these with your own role and database names:

    createdb -O planner_role restored
    pg_restore -d restored planner.dump
    psql -d restored -c "update public.st_origin set is_copy = true"

Then start the server with `DATABASE_URL` set to that database.

The last line marks it as a copy, which you should do after any kind of restore. A backup has sessions that have since been logged out, and codes that have since been used. So the first start on a marked copy ends every session, reset code and invitation. Everyone who was `invited` is then `expired`, and mail that was still queued is sent as usual. A restore that isn't marked ends nothing, so leave that line out only for a move that lost nothing.

Afterward, everyone has to log in again, and each cruise's chief has to:
- List its people, and add each one who is `expired` or `not_mailed` again, in the same role, or replace their invitation. Either mails a new one at once, however recent the last was.
- Repeat what was done since the backup. That includes removing people, locking casts and correcting their bottoms, since **a sheet that was found unsafe after the backup can be downloaded again.**

## Routes

Bodies are JSON. Every depth and distance is in whole decimeters, so 5000 is 500 m, and every volume is in whole milliliters. A person's role on a cruise is `chief`, `scientist` or `crew`, and whoever creates a cruise is its first chief.

| Route | Who | Body, or what it gives |
|-|-|-|
| `POST /login` | Anyone | `email`, `password`. It gives a bearer `token` |
| `POST /logout` | Signed in | |
| `POST /password/forgot` | Anyone | `email`. It mails a code, if that address has a password |
| `POST /password` | Anyone | `code`, `password`. The code is from that mail, or from an invitation. Each has a line `Log in as: `, with the address as the list of people shows it |
| `POST /cruises` | Organizer | `name`, `spacing_dm`, `margin_dm`, and optionally `bottle_ml`, the water that one bottle gives |
| `GET /cruises` | Signed in | The caller's cruises |
| `GET /healthz` | Anyone | Whether the server is taking requests. It doesn't check the database |

These are under `/cruises/:cruise`, and give 404 to anyone who isn't on that cruise.

| Route | Who | Body, or what it gives |
|-|-|-|
| `GET` the cruise itself, `/people`, `/casts`, `/casts/:cast` | Any role | A person has a `status`. A cast has its `firings_dm`, shallowest first, `bottles_at`, the number of bottles closed at each, `is_locked` and `unsafe_bottom_dm` |
| `POST /people` | Chief | `email`, `role`. It invites a newcomer, or changes a role. An invitation that still works is left alone |
| `DELETE /people/:id` | Chief | |
| `POST /people/:id/invitation` | Chief | No body. It ends their code, mails them a new one, and gives 202. It gives 409 `has_password` if they have one, or 409 `on_its_way` while they're `sending` and for 3 days from when their last invitation may have left, unless a restore has ended it |
| `POST /casts` | Chief | `name`, `bottom_dm`, `bottles`, and optionally `spacing_dm`, `margin_dm` and `bottle_ml` |
| `PATCH /casts/:cast` | Chief | Any of those, and `is_locked`. A `bottle_ml` of `null` removes its budget |
| `DELETE /casts/:cast` | Chief | Its requests go too |
| `POST /casts/:cast/requests` | Chief, scientist | `lab`, `depth_dm`, `tolerance_dm`, and optionally `volume_ml` |
| `GET /casts/:cast/requests` | Any role | Every request, with `is_covered`, the `source_dm` that it draws from, and `is_supplied`, which is `null` if the cast has no `bottle_ml` |
| `DELETE /casts/:cast/requests/:id` | Chief, its author | |
| `GET /casts/:cast/sheet.csv` | Any role | A row for each bottle, deepest first, with the labs and requests that it serves. With a budget, those are just the ones who draw from it, `draws` has each one's milliliters, and `left_ml` is what remains. It gives 409 `sheet_unsafe` while the cast has an `unsafe_bottom_dm` |

Lock a cast before you print its sheet. An unlocked cast's sheet has a last column, `status`, which reads `DRAFT` on every row, and cast 7's downloads as `cast-7-draft.csv`. Once it's locked, that's `cast-7.csv`, with no such column. **A printout from an earlier lock still looks final,** so collect those whenever you unlock a cast.

While a cast is locked, adding or withdrawing a request, deleting the cast, and changing its name or any setting but `bottom_dm` each get 409 `cast_locked`. Correcting `bottom_dm` leaves the firings and bottles where they were. That gets 409 `cast_locked` too if a new plan would cover more requests. Then send the bottom with `"is_locked": false`, lock the cast again and print a new sheet.

A correction that would leave a firing below the bottom less the margin gets 409 `sheet_unsafe`. The cast keeps its bottom, lock and firings, and shows the latest such depth as `unsafe_bottom_dm`, which is otherwise `null`. While that's set, nobody can download the sheet, and a revision that leaves out `bottom_dm` counts as sending that depth. Any revision that's accepted clears it. So unlock the cast to plan it for that depth, or send its present bottom to take back a typo. **Tell the crew too, since they may have printed the sheet already.**

Lists of cruises, people and casts come 100 at a time: pass a page's `next` as `?after=`. A write under /cruises that's sent again with the same `idempotency-key` header is done once.

A person's `status` is the same on each of their cruises.

| Status | Meaning |
|-|-|
| `active` | They have a password |
| `sending` | The relay hasn't confirmed their newest invitation, and it doesn't yet count as `not_mailed` |
| `invited` | The relay confirmed it, and it hasn't expired |
| `expired` | The relay confirmed it, and its 30 days are over, or a [restore](#restoring-a-backup) has ended it |
| `not_mailed` | The relay refused it for good, or its 3 days of tries ran out, and no try whose code still works may have left in the last 3 days |

An invitation from before there were statuses counts as confirmed if the old server was keeping it for its code's full 30 days, and otherwise as unconfirmed. One that a restore ended under an older server is `expired`. What was saved before there were budgets has no `bottle_ml`, and volumes of 0. A cast from before there were locks is unlocked. Stop an older server before you start this one. It wouldn't keep the statuses, the budgets or the locks true, or withhold an unsafe sheet, so it won't start on the upgraded database.

## What's proved

These rules are proved for any cast and any requests, up to the limits in [Where the proofs stop](#where-the-proofs-stop).

**The plan.** Every route that changes a cast or its requests keeps these rules and the budget's. A new route that could break one doesn't pass `stet prove`.
- No firing is above the surface, or below the bottom less the margin.
- Firings are at least the minimum spacing apart, and there are no more of them than bottles.
- A request is marked covered exactly when some firing lies within its tolerance.
- No other plan within those limits covers more requests.
- No volume or bottle size moves a firing, or changes what's covered. So other firings might supply more requests with water.

**The budget.**
- Each covered request has a *source*, the firing that it draws from, and no other request has one. It's the nearest firing, or the deeper of two that are equally near, and is within the request's tolerance.
- Each firing closes at least one bottle, and the cast closes no more than it has.
- The requests that are supplied from a firing never add up to more than its bottles give.
- A firing serves its smallest requests first, and the oldest first among equals. A request is marked supplied exactly when its whole volume is still there at its turn.
- No other sharing of the bottles among those firings supplies more requests. A tie goes to the sharing that closes the fewest, and then to the one that gives the deeper firings more.
- With no `bottle_ml`, each firing closes one bottle, and every `is_supplied` is `null`.

**Who may change what,** by any route.
- Only a chief creates, revises, locks, unlocks or deletes a cast, and the deck crew change nothing in one.
- Nobody edits a request, or adds one in another's name. Only its author or a chief removes it.
- A cast never grows past 500 requests.

**A locked cast.**
- No route deletes it. While it stays locked, only its bottom and its `unsafe_bottom_dm` can change, and the sheet doesn't depend on the bottom.
- The change that locks it meets the rules for the plan and the budget, and each later change keeps them. The lock refuses a correction of the bottom only if it would break one.
- The lock records each correction that's too shallow for the firings as `unsafe_bottom_dm`, and leaves the rest of the cast as it was. While that's set, no sheet is made, a revision starts from that depth, and only a chief's call can clear it.

**What a change leaves alone.** A change is made first, and then the cast is planned. Each of those steps is proved by itself.
- Adding a request adds it just as it was sent, and withdrawing one removes just that one. Neither touches the other requests or the cast's settings.
- Revising a cast leaves its requests as they were.
- Planning drops no request. It changes only the firings, their bottles, and the requests' marks and sources.

**Which of the best plans is chosen.** For a locked cast, this goes by the bottom that it had when it was locked.
- No plan that covers as many requests has fewer firings.
- Of the plans that still tie, the one whose deepest firing can be shallowest wins.
- Its firings are then lowered, each toward the middle of the depths that suit all its requests, and none leaves a request's tolerance. One stops short of that middle only where the margin or the firing below holds it up.

**The sheet.** Its rows are numbered from 1, and each is one bottle.
- An unlocked cast's is named as a draft, and each of its rows ends in `DRAFT`. A locked cast's isn't, and its rows have no such cell.
- With no budget, there's one row for each firing, deepest first. It has that depth, and exactly the requests whose tolerance includes it.
- With a budget, there are as many rows as the cast closes bottles, and each supplied request's draws add up to exactly its volume.
- Only supplied requests draw from a row, and only at their source's depth. The draws and what's left add up to `bottle_ml`, and none of those is negative.

**Invitations.**
- Only two routes issue one: adding a person, and replacing theirs.
- Asking for a reset code sends one only to an account that had a password when it was looked up.

### Where the proofs stop
Each of these is only tested.
- **The database.** The proofs end where a cast is handed over to be saved, and take it that the same cast is read back. They leave out saving, the queries, making changes take turns, and numbering requests in the order that they came, which gives their age.
- **Other writes.** The compiler checks that only seven other functions of ours write to the database, which src/main.stet lists, but not that they leave casts alone.
- **Who is calling.** The proofs take the caller and their role as given.
- **A cast's settings.** They take those, and `is_locked`, as saved. They don't show that these are what the chief entered, or the cruise's own.
- **That a valid change goes through.** They don't show that the server accepts it, or that what's saved is just that change and its plan.
- **That the budget counts each request once.** Who is marked supplied, and which sharing is best, both rely on that. The rule that no firing is overdrawn doesn't.
- **Which rows a sheet with a budget has at which depth.** A row that nobody draws from isn't proved to be at one of the cast's firings. Nor is the number of rows at each firing proved, or the order of the rows and the draws, or where a request for 0 ml is listed.
- **That a refused correction is kept.** The proofs don't show that its 409 is sent, or that `unsafe_bottom_dm` is committed in spite of it.
- **The sheet's text.** That's the cast's name, the labs on each row, how meters, requests and draws are written, and the CSV itself. So it includes that a locked cast's download stays the same byte for byte.
- **The rest of the rules for invitations:** that only a chief may call those two routes, when they leave an invitation working, and that nothing else ends one.
- **Time.** The proofs are about calls that finish, however long they take.

## What's checked at run time
- At each commit, the database refuses firings that are out of range, not whole, too close together or more than the bottles, and any `is_covered` that's untrue. It also refuses a firing with no bottle, more closed bottles than the cast has, an `unsafe_bottom_dm` on an unlocked cast, and a supplied request whose source is out of its tolerance, isn't a firing or is overdrawn. That covers migrations and statements typed by hand too. It doesn't check that a plan or a budget is the best, or that a locked cast is left alone.
- After saving a cast, the library reads it back, and fails the change unless it's what was planned.
- The range of each number is checked as it comes in.

## What's only tested
- That the server accepts each valid change, and that the cast, its requests and its sheet then match a plain model that tries every plan and every sharing of the bottles. That's on generated steps by every role, in casts up to 1.6 m deep. Casts of 500 requests are checked on the built server.
- Ties that the deepest firing doesn't settle, and that a firing is below its middle only where the spacing pushes it down. The same model checks both.
- That a cast from before there were budgets gets its sources and one bottle at each firing, and keeps its sheet, as a draft until it's locked.
- Which refusal a call on a locked cast gets, and that a revision unlocks first and locks last. The model checks those too. A change that comes just as a cast is locked is either in the locked plan or refused, and a cast from before there were locks is unlocked and keeps its sheet, as a draft.
- That no sheet is handed out which fires below the last bottom that a chief gave, less the margin, on generated corrections, locks and unlocks.
- That a chief who gets `sheet_unsafe` has stopped the sheet, even if the server or its network fails, or another chief unlocks the cast just then. That a cast which was locked before there were unsafe bottoms has none, and keeps its sheet.
- That changes which come at once all reach the plan and the budget, and that a retry adds one request even if the server or its network fails.
- That cruises are kept apart, that no reply to another cruise depends on what's in a cast, and that only a chief changes a cruise's people.
- Logging in, invitations and reset codes. That includes late mail, a link or a server that fails as a mail leaves, adding someone again while their invitation works, and using one code several times at once.
- That an invitation works until it's used, expires, is replaced by one of that person's chiefs or is ended by a marked restore, on generated restores and calls by strangers, scientists and chiefs. That none is replaced within 3 days of when it may have left, and that two chiefs who ask at once cause one mail.
- That the address in a mail logs its reader in, that the mail names the `PUBLIC_URL`, and that a bad one stops the server.
- Each person's status, including that it's `active` exactly if they have a password, and the statuses of invitations from before there were any.
- That after a restore nobody with a dead code is `invited`, and that a chief can get them a new one, whatever had become of their mail. Those tests mark a database in place, and don't run `pg_restore`.
- That a full cast is planned and budgeted within a request's time.
