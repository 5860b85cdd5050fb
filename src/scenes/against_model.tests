// The server against the plain model of src/model.tests, on generated steps. These casts are at
// most 1.6 m deep, so that the model can try every plan.
import csv
import json
import keys { KeyChecks }
import server/scenarios { TestClient }
import /src/main { with_server }
import /src/model
import /src/planner { Limits, Window }
import ./helpers {
  SheetRow, add_cruise, ask, database_keys, drawn_lines, id_of, join, log_in, outcome, sheet_lines,
  skip,
}

with scenarios
with Keys, KeyChecks = database_keys()

type Who = chief | ann | bo | deck
type Shallow = Int where 0 <= it <= 16
type Slack = Int where 0 <= it <= 5
type Few = Int where 1 <= it <= 4
type Revision = bottom(Shallow) | margin(Slack) | spacing(Few) | bottles(Few) | bottle_ml(Few?)

type Action =
  | request(depth: Shallow, tolerance: Slack, volume: Slack)
  | withdraw(nth: Slack)
  | revise(Revision)
  | set_lock(is_locked: Bool, revision: Revision?)
  | start_over
  | crash

data Step { who: Who, is_second_cast: Bool, action: Action }
type Steps = List<Step> where it.size <= 16

data Shown is json.Json {
  id: Int,
  author_id: Text,
  lab: Text,
  depth_dm: Int,
  tolerance_dm: Int,
  volume_ml: Int,
  is_covered: Bool,
  source_dm: Int?,
  is_supplied: Bool?,
}

data Asked { id: Int, who: Who, author_id: Text, window: Window, volume: Int }

// What a cast had as it was locked. The sheet is the server's own, to compare byte for byte.
data Printed { firings: List<Int>, sheet: Text }

data ModelCast {
  path: Text,
  limits: Limits,
  bottle_ml: Int? = none,
  asked: List<Asked> = [],
  printed: Printed? = none,
  unsafe_bottom: Shallow? = none,
}

// The outcome of a call that a lock would stop, and that otherwise gets `status` if it's allowed.
fn ModelCast.expected(self, is_allowed: Bool, status: Str) -> Text {
  if not is_allowed { "403" } else if @printed is none { status } else { "409 cast_locked" }
}

fn add_shallow_cast(chief: TestClient, cruise: Str) -> ModelCast {
  body = `{"name":"Pond","bottom_dm":14,"margin_dm":1,"spacing_dm":3,"bottles":2}`
  ModelCast {
    path: "{cruise}/casts/{chief.post("{cruise}/casts", body).int_at("id")}",
    limits: Limits { bottom: 14, margin: 1, spacing: 3, bottles: 2 },
  }
}

// Each person's lab is named after them.
fn ModelCast.request(
  edit self,
  person: TestClient,
  who: Who,
  author_id: Str,
  window: Window,
  volume: Int,
) {
  reply = ask(person, @path, window.depth, window.tolerance, who.name, ml: volume)
  expect outcome(reply) == @expected(who is not :deck, "201")
  if reply.status() != 201 { return }

  @asked.push(Asked { id: reply.int_at("id"), who, author_id, window, volume })
  expect json.decode<Shown>(reply.body) == @shown().last()
}

fn ModelCast.withdraw(edit self, person: TestClient, who: Who, nth: Int) {
  if @asked.is_empty() { return }
  at = nth % @asked.size
  is_allowed = who is :chief or who == @asked[at].who
  reply = person.delete("{@path}/requests/{@asked[at].id}")
  expect outcome(reply) == @expected(is_allowed, "204")
  if reply.status() == 204 { @asked.remove(at) }
}

// Makes the revision, and returns it as a member of a JSON object.
fn ModelCast.apply(edit self, revision: Revision) -> Text {
  (field, value, limits) = match revision {
    :bottom(bottom) => ("bottom_dm", "{bottom}", Limits { ..@limits, bottom })
    :margin(margin) => ("margin_dm", "{margin}", Limits { ..@limits, margin })
    :spacing(spacing) => ("spacing_dm", "{spacing}", Limits { ..@limits, spacing })
    :bottles(bottles) => ("bottles", "{bottles}", Limits { ..@limits, bottles })
    :bottle_ml(size) => ("bottle_ml", json.encode(size), @limits)
  }

  @limits = limits
  if revision is :bottle_ml(size) { @bottle_ml = size.map(ml => Int(ml)) }
  "\"{field}\":{value}"
}

fn ModelCast.revise(
  edit self,
  person: TestClient,
  who: Who,
  revision: Revision?,
  is_locked: Bool? = none,
) {
  var revised = ModelCast { ..self, unsafe_bottom: none }, members = List<Text>()
  if @unsafe_bottom is some(bottom) { revised.limits.bottom = bottom }
  if is_locked == false { revised.printed = none }
  if revision is some(change) { members.push(revised.apply(change)) }
  if is_locked is some(value) { members.push("\"is_locked\":{value}") }

  expected = if who is :chief { @expected_for(revised) } else { "403" }
  expect outcome(person.patch(@path, "\{{members.join(",")}\}")) == expected
  if expected == "409 sheet_unsafe" { @unsafe_bottom = revised.limits.bottom }
  if expected != "200" { return }

  self = revised
  if is_locked == true and @printed is none {
    @printed = Printed { firings: @firings(), sheet: person.get("{@path}/sheet.csv").body }
  }
}

// The outcome of a chief's revision that would make `revised` of this cast.
fn ModelCast.expected_for(self, revised: ModelCast) -> Text {
  if revised.printed is none { return "200" }
  if Limits { ..revised.limits, bottom: @limits.bottom } != @limits
      or revised.bottle_ml != @bottle_ml {
    return "409 cast_locked"
  }

  if not model.is_safe(revised.limits, @firings()) { return "409 sheet_unsafe" }
  if model.covers_most(revised.limits, @windows(), @firings()) { "200" } else { "409 cast_locked" }
}

fn ModelCast.windows(self) -> List<Window> { @asked.map(asked => asked.window) }

fn ModelCast.firings(self) -> List<Int> { @printed?.firings else model.plan(@limits, @windows()) }

fn ModelCast.orders(self) -> List<model.Order> {
  firings = @firings()
  @asked.map(asked => model.Order {
    source: model.source(asked.window, firings),
    volume: asked.volume,
  })
}

fn ModelCast.bottles_at(self) -> List<Int> {
  bottle_ml = @bottle_ml else return @firings().map(_ => 1)
  model.share(@orders(), @firings(), @limits.bottles, bottle_ml)
}

fn ModelCast.shown(self) -> List<Shown> {
  firings = @firings()
  supplied = @bottle_ml.map(
    ml => model.all_taken(@orders(), firings, @bottles_at(), ml).map(at => @asked[at].id)
  )

  @asked.map(asked => Shown {
    id: asked.id,
    author_id: asked.author_id,
    lab: asked.who.name,
    depth_dm: asked.window.depth,
    tolerance_dm: asked.window.tolerance,
    volume_ml: asked.volume,
    is_covered: firings.any(firing => model.is_within(asked.window, firing)),
    source_dm: model.source(asked.window, firings),
    is_supplied: supplied.map(ids => ids.has(asked.id)),
  })
}

fn model_line(bottle: Int, depth: Int, served: [Asked]) -> Text {
  labs = Set.of(served.map(asked => "{asked.who.name}")).keys().sorted().join("; ")
  ids = served.map(asked => "{asked.id}").join("; ")
  "Pond | {bottle} | {depth / 10}.{depth % 10} | {depth} | {labs} | {ids}"
}

fn ModelCast.sheet(self) -> List<Text> {
  var lines = List<Text>()
  for depth in reverse @firings() {
    served = @asked.filter(asked => model.is_within(asked.window, depth))
    lines.push(model_line(lines.size + 1, depth, served))
  }

  lines
}

fn ModelCast.budget_sheet(self, bottle_ml: Int) -> List<Text> {
  (orders, bottles_at) = (@orders(), @bottles_at())
  var lines = List<Text>()
  for place, depth in reverse @firings() {
    for nth in 0..bottles_at[place] {
      draws = model.draws(orders, depth, bottles_at[place], bottle_ml, nth)
      start = model_line(lines.size + 1, depth, draws.map(((at, _)) => @asked[at]))
      amounts = draws.map(((at, ml)) => "{@asked[at].who.name}: {ml}").join("; ")
      lines.push("{start} | {amounts} | {bottle_ml - draws.sum(((_, ml)) => ml)}")
    }
  }

  lines
}

fn ModelCast.compare(self, reader: TestClient) {
  cast = reader.get(@path)
  expect ["bottom_dm", "margin_dm", "spacing_dm", "bottles"].map(field => cast.int_at(field))
    == [@limits.bottom, @limits.margin, @limits.spacing, @limits.bottles]
  expect json.decode<List<Int>>(cast.json_at("firings_dm")) == @firings()
  expect json.decode<List<Shown>>(reader.get("{@path}/requests").json_at("items")) == @shown()
  expect json.decode<Int?>(cast.json_at("bottle_ml")) == @bottle_ml
  expect json.decode<List<Int>>(cast.json_at("bottles_at")) == @bottles_at()
  expect cast.json_at("is_locked") == "{@printed is not none}"
  expect cast.json_at("unsafe_bottom_dm") == json.encode(@unsafe_bottom)

  sheet = reader.get("{@path}/sheet.csv")
  expect outcome(sheet) == if @unsafe_bottom is none { "200" } else { "409 sheet_unsafe" }
  if sheet.status() != 200 { return }

  if @printed is some(printed) { expect sheet.body == printed.sheet }
  for at, line in sheet.body.lines() {
    expect line.contains(if at == 0 { "status" } else { "DRAFT" }) == (@printed is none)
  }

  if @bottle_ml is some(ml) {
    expect drawn_lines(sheet) == @budget_sheet(ml)
  } else {
    expect sheet_lines(sheet) == @sheet()
  }
}

test "after every step, each cast, its requests and its sheet are as the model has them" (
  first_requests: [(Shallow, Slack, Slack); 4],
  bottle_ml: Few,
  steps: Steps,
) {
  set_time_limit(120s)
  with_server(() => {
    chief = log_in("chief")
    cruise = add_cruise(chief)
    people = [
      chief,
      join(chief, cruise, "ann"),
      join(chief, cruise, "bo"),
      join(chief, cruise, "deck", "crew"),
    ]
    ids = Who.all.map(who => id_of(who.name))
    var pair = [add_shallow_cast(chief, cruise), add_shallow_cast(chief, cruise)]

    // With more requests than bottles, most steps move the plan.
    for (depth, tolerance, volume) in first_requests {
      for edit cast in pair {
        cast.request(people[1], :ann, ids[1], Window { depth, tolerance }, volume)
      }
    }

    // The second begins with a budget, and usually with bottles to spare.
    for revision in [Revision.bottle_ml(bottle_ml), :bottles(4)] {
      pair[1].revise(chief, :chief, revision)
    }

    for step in steps {
      (who, person) = (step.who, people[Int(step.who)])
      edit cast = pair[if step.is_second_cast { 1 } else { 0 }]
      match step.action {
        :request(depth, tolerance, volume) =>
          cast.request(person, who, ids[Int(who)], Window { depth, tolerance }, volume)
        :withdraw(nth) => cast.withdraw(person, who, nth)
        :revise(revision) => cast.revise(person, who, revision)
        :set_lock(is_locked, revision) => cast.revise(person, who, revision, is_locked)
        :start_over => {
          reply = person.delete(cast.path)
          expect outcome(reply) == cast.expected(who is :chief, "204")
          if reply.status() == 204 {
            expect chief.get("{cast.path}/sheet.csv").status() == 404
            cast = add_shallow_cast(chief, cruise)
          }
        }
        :crash => skip(1s)
      }

      for cast_now in pair { cast_now.compare(person) }
    }
  })
}

// Few of those steps are a chief's on a locked cast, so these all are, until one unlocks it.
test "a locked cast takes just the revisions that the model does, and keeps its sheet" (
  requests: [(Shallow, Slack, Slack); 4],
  locking: Revision,
  revisions: [(Shallow, Revision, Bool?); 4],
) {
  set_time_limit(120s)
  with_server(() => {
    chief = log_in("chief")
    var cast = add_shallow_cast(chief, add_cruise(chief))
    for (depth, tolerance, volume) in requests {
      cast.request(chief, :chief, id_of("chief"), Window { depth, tolerance }, volume)
    }

    cast.revise(chief, :chief, Revision.bottom(10))
    cast.revise(chief, :chief, locking, true)
    for (bottom, revision, is_locked) in revisions {
      cast.revise(chief, :chief, Revision.bottom(bottom))
      cast.compare(chief)
      cast.revise(chief, :chief, revision, is_locked)
      cast.compare(chief)
    }
  })
}

// This knows nothing of the lock's rules, or of what the server answers. It only keeps the bottom
// that the chief gave last.
test "no sheet is handed out that fires below the last bottom that a chief gave" (
  revisions: [(Shallow?, Bool?); 30],
) {
  set_time_limit(120s)
  with_server(() => {
    chief = log_in("chief")
    cast = add_shallow_cast(chief, add_cruise(chief)).path
    for depth in [1, 5, 9, 13] { _ = ask(chief, cast, depth) }
    _ = chief.patch(cast, `{"bottles":4,"is_locked":true}`)

    var sounding = 14
    for (bottom, is_locked) in revisions {
      var body = json.object()
      if bottom is some(given) { (body, sounding) = (body.put("bottom_dm", given), given) }
      if is_locked is some(value) { body = body.put("is_locked", value) }
      _ = chief.patch(cast, body.finish())

      sheet = chief.get("{cast}/sheet.csv")
      if sheet.status() != 200 { continue }
      for row in csv.decode<SheetRow>(sheet.body, ',') { expect row.depth_dm + 1 <= sounding }
    }
  })
}
