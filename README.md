# CTD Bottle Trip Planner

On a research cruise, each lowering of the water-sampling rosette is called a *cast*. The rosette carries a fixed number of bottles, which are closed, or *fired*, at chosen depths. Scientists often ask for more depths than there are bottles.

This HTTP service chooses the depths that cover the most requests, while keeping the firings apart and clear of the seabed. If it knows the bottles' size, it also budgets the water, and closes spare bottles where that runs short. It plans again at every change, until a chief scientist locks the cast and gives the deck crew its firing sheet.

[NOTES.md](NOTES.md) has the finer rules, such as how ties are settled.

## Try it

You need Stet, Postgres 14 or later, curl and Python 3. These commands build the server and start it on a development database, with its mail printed instead of sent.

    stet build
    CHIEF_EMAIL=chief@example.org CHIEF_PASSWORD='a long password' SMTP=log MAIL_FROM=planner@example.org \
      kit/bin/with-database tmp/main

In another shell, log in.

    field() { python3 -c "import json, sys; print(json.load(sys.stdin)['$1'])"; }
    token=$(curl -s 127.0.0.1:8080/login --json '{"email": "chief@example.org", "password": "a long password"}' | field token)
    api() { curl -s -w '\n' -H "Authorization: Bearer $token" "127.0.0.1:8080$@"; }

Create a cruise, invite a scientist, and add a cast with two requests. Depths and distances are in whole decimeters, so 5000 is 500 m, and volumes are in milliliters.

    cruise=/cruises/$(api /cruises --json '{"name": "AT50", "spacing_dm": 20, "margin_dm": 100, "bottle_ml": 10000}' | field id)
    api $cruise/people --json '{"email": "ann@example.org", "role": "scientist"}'
    cast=$cruise/casts/$(api $cruise/casts --json '{"name": "Station 1", "bottom_dm": 12000, "bottles": 24}' | field id)
    api $cast/requests --json '{"lab": "Oxygen", "depth_dm": 5000, "tolerance_dm": 50, "volume_ml": 12000}'
    api $cast/requests --json '{"lab": "Nutrients", "depth_dm": 250, "tolerance_dm": 10, "volume_ml": 250}'

Lock the cast, and download its sheet.

    api $cast -X PATCH --json '{"is_locked": true}'
    api $cast/sheet.csv

The sheet has a row for each bottle, deepest first. It says who draws how many milliliters, and how many are left. Oxygen needs more than one bottle holds, so two are closed at 500 m.

    cast,bottle,depth_m,depth_dm,labs,requests,draws,left_ml
    Station 1,1,500.0,5000,Oxygen,1,Oxygen: 10000,0
    Station 1,2,500.0,5000,Oxygen,1,Oxygen: 2000,8000
    Station 1,3,25.0,250,Nutrients,2,Nutrients: 250,9750

## Locks, printouts and unsafe sheets

Lock a cast before you print its sheet. Until then, each row ends in `DRAFT`, under the heading `status`, and cast 7's sheet downloads as `cast-7-draft.csv` instead of `cast-7.csv`.

**A printout from an earlier lock still looks final,** so collect those whenever you unlock a cast. Unlocking plans the cast again, and the server keeps no copy of the old sheet. Save it first if it has been fired.

A locked cast refuses every change with 409 `cast_locked`, except a correction of its `bottom_dm`. A correction never moves the firings, and has one of three outcomes.
- It's accepted if the firings are still safe, and no new plan would cover more requests.
- It gets 409 `cast_locked` if a new plan would cover more. Send it again with `"is_locked": false`, lock the cast and print a new sheet.
- It gets 409 `sheet_unsafe` if a firing would be below the new bottom less the margin. The cast then shows that depth as `unsafe_bottom_dm`, and downloading its sheet gets the same refusal. Unlock the cast to plan it for that depth, or send its present bottom to take back a typo. **Tell the crew too, since they may have printed the sheet already.**

## Routes

Bodies are JSON. A person's role on a cruise is `chief`, `scientist` or `crew`, and whoever creates a cruise is its first chief.

| Route | Who | What it does |
|-|-|-|
| `POST /login` | Anyone | It takes `email` and `password`, and gives a bearer `token`. |
| `POST /logout` | Signed in | It ends the session. |
| `POST /password/forgot` | Anyone | It mails a reset code to `email`, if that address has a password. |
| `POST /password` | Anyone | It sets a `password`, given the `code` from a reset mail or an invitation. |
| `POST /cruises` | Organizer | It takes `name`, `spacing_dm`, `margin_dm` and optionally `bottle_ml`, the water that one bottle gives. |
| `GET /cruises` | Signed in | It lists the caller's cruises. |
| `GET /healthz` | Anyone | It says whether the server is up, and doesn't check the database. |

The rest are under `/cruises/:cruise`, and give 404 to anyone who isn't on that cruise.

| Route | Who | What it does |
|-|-|-|
| `GET` the cruise itself | Any role | It gives the cruise's settings. |
| `GET /people` | Any role | It lists each person's `role` and `status`. |
| `POST /people` | Chief | It adds `email` in a `role`, or changes their role. A newcomer is mailed an invitation. |
| `DELETE /people/:id` | Chief | It takes them off the cruise. |
| `POST /people/:id/invitation` | Chief | It ends their invitation and mails a new one. It gives 202, or 409 `has_password` or `on_its_way`. |
| `GET /casts`, `/casts/:cast` | Any role | A cast shows its settings, its `firings_dm`, shallowest first, and `bottles_at`, the number of bottles closed at each. |
| `POST /casts` | Chief | It takes `name`, `bottom_dm` and `bottles`. `spacing_dm`, `margin_dm` and `bottle_ml` are the cruise's unless they're given. |
| `PATCH /casts/:cast` | Chief | It changes any of those, or `is_locked`. A `bottle_ml` of `null` removes the budget. |
| `DELETE /casts/:cast` | Chief | It deletes the cast and its requests. |
| `GET /casts/:cast/requests` | Any role | It lists every request, with `is_covered`, the `source_dm` that it draws from, and whether it `is_supplied` with its volume. |
| `POST /casts/:cast/requests` | Chief, scientist | It takes `lab`, `depth_dm`, `tolerance_dm` and optionally `volume_ml`. |
| `DELETE /casts/:cast/requests/:id` | Chief, its author | It withdraws the request. |
| `GET /casts/:cast/sheet.csv` | Any role | It gives the firing sheet. |

Lists of cruises, people and casts come 100 at a time, so pass a page's `next` as `?after=`.

A write under `/cruises` that's sent again with the same `idempotency-key` header is done once. **A key is only remembered for 24 hours,** and after that the write is done again.

A person's `status` is the same on each of their cruises.

| Status | Meaning |
|-|-|
| `active` | They have a password. |
| `sending` | The mail relay hasn't confirmed their invitation, but it may still arrive. |
| `invited` | The relay has confirmed it, and it still works. |
| `expired` | The relay confirmed it, but its 30 days are over or a restore has ended it. |
| `not_mailed` | The relay refused it, or its 3 days of tries ran out, and no try can still be on its way. |

## Running it at sea

The server creates and upgrades its own tables, and takes these settings from the environment.

| Setting | Meaning |
|-|-|
| `DATABASE_URL` | This names the Postgres database. |
| `CHIEF_EMAIL`, `CHIEF_PASSWORD` | These make an *organizer*, who may create cruises. To add another, start with an address that has no account yet. |
| `SMTP` | This is the mail relay's `HOST:PORT`, or `log` to print mail. It's required. |
| `SMTP_LOGIN` | This is `user:password@HOST`, if the relay needs a login. |
| `MAIL_FROM` | Mail comes from this address. It's required. |
| `PUBLIC_URL` | If it's set, each mail gives it as the server's address. It has to begin with `http://` or `https://`, and have no white space. |
| `HOST`, `PORT`, `HOSTS` | These say where it listens, by default 127.0.0.1:8080, and which names it answers to. |

**The relay has to offer STARTTLS,** unless it's on port 465, where TLS is used from the start. Otherwise no mail leaves, and only the log says why.

Stop an older server before you start a newer one, since one that's left running can change a locked cast.

### Restoring a backup

Take backups with `pg_dump -Fc -f planner.dump planner`. To restore one, stop the server, run these with your own role and database names, and start it on the new database.

    createdb -O planner_role restored
    pg_restore -d restored planner.dump
    psql -d restored -c "update public.st_origin set is_copy = true"

The last line marks the database as a copy, so that the next start ends every session, reset code and invitation. Without it, sessions that were logged out and codes that were used would work again. Leave it out only for a move that lost nothing.

Afterward, everyone has to log in again, and each cruise's chief has two jobs.
- Add each person who is `expired` or `not_mailed` again, in the same role, or replace their invitation. Either mails a new one at once.
- Repeat what was done since the backup. That includes removing people, locking casts and correcting their bottoms, since **a sheet that was found unsafe after the backup can be downloaded again.**

## What's proved

`stet prove` shows these for any cast and any requests, and for every route that changes them.

- **The plan is safe.** No firing is above the surface, or below the bottom less the margin. Firings keep the minimum spacing, and there are no more of them than bottles.
- **The plan is the best.** A request is marked covered exactly when a firing is within its tolerance, and no other plan covers more. No volume or bottle size moves a firing.
- **Ties are settled as a cast is planned.** The fewest firings win, and then the plan whose deepest firing can be shallowest. A firing is above the middle of its requests' shared tolerance only if the margin or the firing below holds it up.
- **The water adds up.** A covered request draws from its nearest firing, which serves the smallest first and never promises more than its bottles give. A cast closes no more bottles than it has, and no other sharing of them among its firings supplies more requests or wins a tie.
- **Each role keeps to its work.** Only a chief creates, revises, locks, unlocks or deletes a cast, and the crew change nothing in one. Nobody edits a request or adds one in another's name, and only its author or a chief withdraws it. A cast never grows past 500 requests.
- **No request is lost.** Adding or withdrawing one leaves the others as they were sent, and revising or planning a cast leaves them all.
- **A lock holds.** A locked cast isn't deleted, and nothing that's on its sheet changes. The lock refuses a correction only if the firings would be unsafe, or others would cover more. One that's too shallow is recorded, and no sheet is made until a chief clears it.
- **The sheet follows the plan.** It's marked as a draft exactly when the cast is unlocked. With no budget, it has a row for each firing, deepest first, with exactly the requests in tolerance. With one, each supplied request draws exactly its volume, at its source's depth, and no bottle gives more than it holds.
- **Only two routes invite,** which are adding a person and replacing their invitation. A reset code is only requested for an account that was found to have a password.

## What's only tested

`stet test --scripts` runs the tests. Most are in src/scenes/, which has a file for each subject.

- **Saving.** The proofs end where a cast is handed to the database. Tests cover the queries, changes that come at once, retries through crashes, upgrades, and that an unsafe bottom is saved and gets its 409. The compiler checks that only seven other functions write to the database, but not that they leave casts alone.
- **What goes in.** The proofs take the caller, their role, a cast's settings and its requests' ages as given. Tests cover those, and that cruises are kept apart.
- **Valid changes.** The proofs don't show that one is accepted, or that just it and its plan are saved. On generated steps, the replies, plans, budgets and sheets of very shallow casts match a plain model that tries every plan. That also covers the remaining ties, and that the budget counts each request once, which its proofs rely on.
- **The sheet's text.** Tests cover the names, the order of the columns, how cells are written, and that a locked sheet keeps the same bytes. With a budget, they also cover the order of the rows and draws, and how many rows each depth has.
- **Accounts and mail.** That includes passwords, sessions, who may change a cruise's people, and the rest of an invitation's life. The tests of restores mark a database in place, and don't run `pg_restore`.
- **Speed.** The proofs are about calls that finish, however long they take. The built server plans casts of 500 requests within a request's time limit.

At each commit, the database also refuses firings that break a cast's limits, an untrue `is_covered`, and promises of bottles or water that the cast doesn't have. It doesn't check that a plan is the best, or stop a statement typed by hand from changing a locked cast.
