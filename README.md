# CTD Bottle Trip Planner

An HTTP service that chooses the depths at which a cast fires its bottles, so as to cover as many of the scientists' requests as any plan could. It plans again at every change, marks each request as covered or not, and gives the deck crew a firing sheet. Its data is in Postgres 14 or later.

## Running it

`stet build` writes the server to tmp/main. It creates its own tables, and takes these settings from the environment.

| Setting | Meaning |
|-|-|
| `DATABASE_URL` | The Postgres database |
| `CHIEF_EMAIL`, `CHIEF_PASSWORD` | An *organizer's* account, which may create cruises. To add another, start with a new address |
| `SMTP`, `SMTP_LOGIN` | The mail relay's `HOST:PORT`, and `user:password@HOST` if it needs a login. `SMTP=log` prints mail instead |
| `MAIL_FROM` | The address that mail comes from |
| `HOST`, `PORT`, `HOSTS` | Where it listens, by default 127.0.0.1:8080, and the names that it answers to |

To try it on a development database:

    CHIEF_EMAIL=chief@example.org CHIEF_PASSWORD='a long password' SMTP=log MAIL_FROM=planner@example.org \
      kit/bin/with-database tmp/main

Then, in another shell:

    field() { python3 -c "import json, sys; print(json.load(sys.stdin)['$1'])"; }
    token=$(curl -s 127.0.0.1:8080/login --json '{"email": "chief@example.org", "password": "a long password"}' | field token)
    api() { curl -s -H "Authorization: Bearer $token" "127.0.0.1:8080$@"; }

    cruise=/cruises/$(api /cruises --json '{"name": "AT50", "spacing_dm": 20, "margin_dm": 100}' | field id)
    api $cruise/people --json '{"email": "ann@example.org", "role": "scientist"}'
    cast=$cruise/casts/$(api $cruise/casts --json '{"name": "Station 1", "bottom_dm": 12000, "bottles": 24}' | field id)
    api $cast/requests --json '{"lab": "Oxygen", "depth_dm": 5000, "tolerance_dm": 50}'
    api $cast/requests --json '{"lab": "Nutrients", "depth_dm": 250, "tolerance_dm": 10}'
    api $cast/sheet.csv

## Routes

Bodies are JSON. Every depth and distance is in whole decimeters, so 5000 is 500 m. A person's role on a cruise is `chief`, `scientist` or `crew`, and whoever creates a cruise is its first chief.

| Route | Who | Body, or what it gives |
|-|-|-|
| `POST /login` | Anyone | `email`, `password`. It gives a bearer `token` |
| `POST /logout` | Signed in | |
| `POST /password/forgot` | Anyone | `email`. It mails a code |
| `POST /password` | Anyone | `code`, `password`. The code is from that mail, or from an invitation |
| `POST /cruises` | Organizer | `name`, `spacing_dm`, `margin_dm` |
| `GET /cruises` | Signed in | The caller's cruises |
| `GET /healthz` | Anyone | Whether the server is ready |

These are under `/cruises/:cruise`, and give 404 to anyone who isn't on that cruise.

| Route | Who | Body, or what it gives |
|-|-|-|
| `GET` the cruise itself, `/people`, `/casts`, `/casts/:cast` | Any role | A cast has its `firings_dm`, shallowest first |
| `POST /people` | Chief | `email`, `role`. It invites a newcomer, or changes a role |
| `DELETE /people/:id` | Chief | |
| `POST /casts` | Chief | `name`, `bottom_dm`, `bottles`, and optionally `spacing_dm` and `margin_dm` |
| `PATCH /casts/:cast` | Chief | Any of those |
| `DELETE /casts/:cast` | Chief | Its requests go too |
| `POST /casts/:cast/requests` | Chief, scientist | `lab`, `depth_dm`, `tolerance_dm` |
| `GET /casts/:cast/requests` | Any role | Every request, with `is_covered` |
| `DELETE /casts/:cast/requests/:id` | Chief, its author | |
| `GET /casts/:cast/sheet.csv` | Any role | A row for each bottle, deepest first, with the labs and requests that it serves |

Lists of cruises, people and casts come 100 at a time: pass a page's `next` as `?after=`. A write under /cruises that's sent again with the same `idempotency-key` header is done once.

## What's proved

For any cast and any requests, the plan that's worked out after a change keeps these rules:
- No firing is above the surface, or below the bottom less the margin.
- Firings are at least the minimum spacing apart, and there are no more of them than bottles.
- A request is marked covered exactly when some firing lies within its tolerance.
- No other plan within those limits covers more requests.
- Planning drops no request, and changes neither a request's depth or tolerance nor the cast's settings.

A withdrawal removes just that request, and only if it's the caller's or the caller is a chief. Working out who the caller is, and their role, is only tested.

## What's only tested

- That each route saves that plan, and shows it and the sheet as saved, even when changes come at once, or the server or its network fails.
- That cruises are kept apart, and that each role can do only its own work.
- Logging in, invitations and reset codes, including late mail.
- That a plan uses the fewest bottles, and is placed near the depths that were asked for.
- That a full cast is planned within a request's time.

The range of each number is checked as it comes in.
