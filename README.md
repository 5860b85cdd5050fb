# CTD Bottle Trip Planner

An HTTP service that chooses the depths at which a cast fires its bottles, so as to cover as many of the scientists' requests as any plan could. If it knows the bottles' size, it also budgets the water, and closes spare bottles where that runs short. It plans again at every change, marks each request as covered and supplied or not, and gives the deck crew a firing sheet. A chief locks a cast to keep that sheet as it is. Its data is in Postgres 14 or later.

## Running it

`stet build` writes the server to tmp/main. It creates its own tables, and takes these settings from the environment.

| Setting | Meaning |
|-|-|
| `DATABASE_URL` | The Postgres database |
| `CHIEF_EMAIL`, `CHIEF_PASSWORD` | An *organizer's* account, which may create cruises. To add another, start with an address that has no account yet |
| `SMTP`, `SMTP_LOGIN` | The mail relay's `HOST:PORT`, and `user:password@HOST` if it needs a login. `SMTP=log` prints mail instead |
| `MAIL_FROM` | The address that mail comes from |
| `HOST`, `PORT`, `HOSTS` | Where it listens, by default 127.0.0.1:8080, and the names that it answers to |

To try it on a development database:

    CHIEF_EMAIL=chief@example.org CHIEF_PASSWORD='a long password' SMTP=log MAIL_FROM=planner@example.org \
      kit/bin/with-database tmp/main

Then, in another shell:

    field() { python3 -c "import json, sys; print(json.load(sys.stdin)['$1'])"; }
    token=$(curl -s 127.0.0.1:8080/login --json '{"email": "chief@example.org", "password": "a long password"}' | field token)
    api() { curl -s -H "Authorization: Bearer $token" "127.0.0.1:8080$@"; }

    cruise=/cruises/$(api /cruises --json '{"name": "AT50", "spacing_dm": 20, "margin_dm": 100, "bottle_ml": 10000}' | field id)
    api $cruise/people --json '{"email": "ann@example.org", "role": "scientist"}'
    cast=$cruise/casts/$(api $cruise/casts --json '{"name": "Station 1", "bottom_dm": 12000, "bottles": 24}' | field id)
    api $cast/requests --json '{"lab": "Oxygen", "depth_dm": 5000, "tolerance_dm": 50, "volume_ml": 12000}'
    api $cast/requests --json '{"lab": "Nutrients", "depth_dm": 250, "tolerance_dm": 10, "volume_ml": 250}'
    api $cast -X PATCH --json '{"is_locked": true}'
    api $cast/sheet.csv

## Routes

Bodies are JSON. Every depth and distance is in whole decimeters, so 5000 is 500 m, and every volume is in whole milliliters. A person's role on a cruise is `chief`, `scientist` or `crew`, and whoever creates a cruise is its first chief.

| Route | Who | Body, or what it gives |
|-|-|-|
| `POST /login` | Anyone | `email`, `password`. It gives a bearer `token` |
| `POST /logout` | Signed in | |
| `POST /password/forgot` | Anyone | `email`. It mails a code, if that address has a password |
| `POST /password` | Anyone | `code`, `password`. The code is from that mail, or from an invitation |
| `POST /cruises` | Organizer | `name`, `spacing_dm`, `margin_dm`, and optionally `bottle_ml`, the water that one bottle gives |
| `GET /cruises` | Signed in | The caller's cruises |
| `GET /healthz` | Anyone | Whether the server is taking requests. It doesn't check the database |

These are under `/cruises/:cruise`, and give 404 to anyone who isn't on that cruise.

| Route | Who | Body, or what it gives |
|-|-|-|
| `GET` the cruise itself, `/people`, `/casts`, `/casts/:cast` | Any role | A person has a `status`. A cast has its `firings_dm`, shallowest first, `bottles_at`, the number of bottles closed at each, and `is_locked` |
| `POST /people` | Chief | `email`, `role`. It invites a newcomer, or changes a role. An invitation that still works is left alone |
| `DELETE /people/:id` | Chief | |
| `POST /people/:id/invitation` | Chief | No body. It ends their code, mails them a new one, and gives 202. It gives 409 `has_password` if they have one, or 409 `on_its_way` while they're `sending` and for 3 days from when their last invitation may have left |
| `POST /casts` | Chief | `name`, `bottom_dm`, `bottles`, and optionally `spacing_dm`, `margin_dm` and `bottle_ml` |
| `PATCH /casts/:cast` | Chief | Any of those, and `is_locked`. A `bottle_ml` of `null` removes its budget |
| `DELETE /casts/:cast` | Chief | Its requests go too |
| `POST /casts/:cast/requests` | Chief, scientist | `lab`, `depth_dm`, `tolerance_dm`, and optionally `volume_ml` |
| `GET /casts/:cast/requests` | Any role | Every request, with `is_covered`, the `source_dm` that it draws from, and `is_supplied`, which is `null` if the cast has no `bottle_ml` |
| `DELETE /casts/:cast/requests/:id` | Chief, its author | |
| `GET /casts/:cast/sheet.csv` | Any role | A row for each bottle, deepest first, with the labs and requests that it serves. With a budget, those are just the ones who draw from it, `draws` has each one's milliliters, and `left_ml` is what remains |

Lock a cast before you print its sheet. Until it's unlocked, adding or withdrawing a request, deleting the cast, and changing its name or any setting but `bottom_dm` each get 409 `cast_locked`. Correcting `bottom_dm` leaves the firings and bottles where they were. That gets 409 `cast_locked` too, with a message that says why, if a firing would be below the new bottom less the margin, or if a new plan would cover more requests. Then send the bottom with `"is_locked": false`, lock the cast again and print a new sheet.

Lists of cruises, people and casts come 100 at a time: pass a page's `next` as `?after=`. A write under /cruises that's sent again with the same `idempotency-key` header is done once.

A person's `status` is the same on each of their cruises.

| Status | Meaning |
|-|-|
| `active` | They have a password |
| `sending` | The relay hasn't confirmed their newest invitation, and it doesn't yet count as `not_mailed` |
| `invited` | The relay confirmed it, and it hasn't expired |
| `expired` | The relay confirmed it, and its 30 days are over |
| `not_mailed` | The relay refused it for good, or its 3 days of tries ran out, and no try may have left in the last 3 days |

An invitation from before there were statuses counts as confirmed if the old server was keeping it for its code's full 30 days, and otherwise as unconfirmed. What was saved before there were budgets has no `bottle_ml`, and volumes of 0. A cast from before there were locks is unlocked. Stop an older server before you start this one. It wouldn't keep the statuses, the budgets or the locks true, so it won't start on the upgraded database.

## What's proved

Every route that changes a cast or its requests hands the database a plan that keeps these rules, for any cast and any requests. A new route that could break one doesn't pass `stet prove`. A cast that stays locked isn't planned again, so what's proved of its plan and budget is that the change that locks it meets the rules, and that each later change keeps them.
- No firing is above the surface, or below the bottom less the margin.
- Firings are at least the minimum spacing apart, and there are no more of them than bottles.
- A request is marked covered exactly when some firing lies within its tolerance.
- No other plan within those limits covers more requests.
- Only a chief creates, revises, locks, unlocks or deletes a cast, and the deck crew change nothing in one.
- Nobody edits a request, or adds one in another's name. Only its author or a chief removes it.
- A cast never grows past 500 requests.

It hands over a budget too, which keeps these rules.
- Just the covered requests have a source. It's the nearest firing, or the deeper of two, and is within the request's tolerance.
- Each firing closes at least one bottle, and the cast closes no more than it has.
- With a `bottle_ml`, a request is marked supplied exactly when its source's bottles hold its volume and those of the requests before it there, which are the smaller ones, and the older ones of its size. With none, each firing closes one bottle, and no request has that mark.
- The requests that are supplied from a firing never add up to more than its bottles give.
- No other sharing of the bottles among those firings supplies more requests. None that supplies as many closes fewer, and none that ties on both has more at the deepest firing where they differ.
- Unless the cast stays locked, the firings are what the planner chose from the cast's limits and the requests' depths and tolerances. So no volume or bottle size moves one, or changes what's covered.

What each change leaves alone:
- A request is added just as it was sent, and the other requests and the cast's settings are left as they were. That step refuses it only if the cast is missing or full.
- A withdrawal removes just the request that was named. That step refuses it only if there's no such request, or the caller is neither its author nor a chief.
- Revising a cast leaves its requests as they were.
- Planning then drops no request, and changes nothing but the firings, their bottles, and the requests' marks and sources.

While a cast is locked:
- No route deletes it. None that leaves it locked changes anything but its bottom: not its name, its other settings, its firings, its bottles or any request.
- The sheet that's written for a cast and its requests is the same whatever its bottom is.
- No correction of the bottom leaves a firing below that bottom less the margin. The step that checks a correction refuses it only if the cast would then break one of the rules above.

Which plan the planner chooses, for the bottom that the cast had when it was planned:
- No plan that covers as many requests has fewer firings.
- Before its firings are lowered toward their middles, no plan that ties with it ends at a shallower depth. Lowering a firing takes it out of no request's tolerance.
- A firing is left above the middle of its requests' shared tolerance only where the margin or the firing below holds it up.

With no budget, the sheet has one row for each firing of the cast that was read, in reverse of the saved order, which is proved to be shallowest first. Each row has its bottle's number, its depth, and exactly the requests whose tolerance includes that depth.

With a budget, the sheet's rows are numbered from 1, and each is one bottle at one depth.
- A row's draws and what's left add up to `bottle_ml`, and none of those is negative. Only requests that are marked supplied, and have that depth as their source, draw from it.
- If the cast that was read keeps the rules above, there are as many rows as it closes bottles, and each supplied request's draws add up to exactly its volume.

Only two routes issue an invitation: adding a person, and replacing theirs. A reset code is only asked for an account that had a password when it was looked up.

### Where the proofs stop
- They end where a cast is handed to the database library, and begin again where one is read back. The database's locks, saving and the queries are only tested. So is that a locked cast's download is the same byte for byte.
- The compiler checks that only seven other functions of ours write to the database, which src/main.stet lists. That those keep to cruises, people and invitations is only tested.
- They take the caller and their role as given. Working those out is only tested.
- They say which routes may issue an invitation. That only a chief may call those, when they leave an invitation working, and that nothing else ends one are only tested.
- They take a cast's bottom, margin, spacing, bottles, `bottle_ml` and `is_locked` as saved. That those are what the chief entered, or the cruise's own, is only tested.
- They take a request's age from its id, and one that's being added as the newest. That the database numbers them in that order is only tested.
- The sheet's proof ends at its cells. The names, writing out a depth in meters or a row's requests and draws, and the CSV itself are only tested. With a budget, so are the order of the rows and of the draws, how many rows each firing has, and where a request for 0 ml is listed.
- They're about calls that finish, and say nothing of time.

## What's checked at run time
- At each commit, the database refuses firings that are out of range, not whole, too close together or more than the bottles, and any `is_covered` that's untrue. It also refuses a firing with no bottle, more closed bottles than the cast has, and a supplied request whose source is out of its tolerance, isn't a firing or is overdrawn. That covers migrations and statements typed by hand too. It doesn't check that a plan or a budget is the best, or that a locked cast is left alone.
- After saving a cast, the library reads it back, and fails the change unless it's what was planned.
- The range of each number is checked as it comes in.

## What's only tested
- That the server accepts each valid change, and that the cast, its requests and its sheet then match a plain model that tries every plan and every sharing of the bottles. That's on generated steps by every role, in casts up to 1.6 m deep. Casts of 500 requests are checked on the built server.
- Ties that the deepest firing doesn't settle, and that a firing is below its middle only where the spacing pushes it down. The same model checks both.
- That a cast from before there were budgets gets its sources and one bottle at each firing, and keeps its sheet.
- Which refusal a call on a locked cast gets, and that a revision unlocks first and locks last. The model checks those too. A change that comes just as a cast is locked is either in the locked plan or refused, and a cast from before there were locks is unlocked and keeps its sheet.
- That changes which come at once all reach the plan and the budget, and that a retry adds one request even if the server or its network fails.
- That cruises are kept apart, that no reply to another cruise depends on what's in a cast, and that only a chief changes a cruise's people.
- Logging in, invitations and reset codes. That includes late mail, a link or a server that fails as a mail leaves, adding someone again while their invitation works, and using one code several times at once.
- That an invitation works until it's used, expires or is replaced by one of that person's chiefs, on generated calls by strangers, scientists and chiefs. That none is replaced within 3 days of when it may have left, and that two chiefs who ask at once cause one mail.
- Each person's status, including that it's `active` exactly if they have a password, and the statuses of invitations from before there were any.
- That a full cast is planned and budgeted within a request's time.
