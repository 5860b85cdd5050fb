// The routes for a cast's depth requests.
import error
import json { Json }
import maps
import sql { Row }
import server/db { Tx }
import server/http { Created }
import server/row_ids { Id }
import server/verbs { Verbs }
import ./access { Aboard, Requests }
import ./budget { Volume }
import ./casts
import ./planner { Decimeters }
import ./sampling { Name, Request }

pub fn add_routes(edit router: http.Router<Text>) {
  router.change("POST /cruises/:cruise/casts/:cast/requests", add_request)
  router.query("GET /cruises/:cruise/casts/:cast/requests", list_requests)
  router.change("DELETE /cruises/:cruise/casts/:cast/requests/:id", withdraw)
}

pub data RequestView {
  id: Id<Requests>,
  author_id: Text,
  lab: Text,
  depth_dm: Decimeters,
  tolerance_dm: Decimeters,
  volume_ml: Volume,
  is_covered: Bool,
  source_dm: Int?,
  is_supplied: Bool?,
}

pub RequestView is Json { writes_null = true }
pub RequestView is Row

data NewRequest is Json {
  lab: Name,
  depth_dm: Decimeters,
  tolerance_dm: Decimeters,
  volume_ml: Volume = 0,
}

// A request that no firing can reach is kept, uncovered, since the chief may yet revise the bottom.
fn add_request(caller: Aboard, edit tx: Tx, cast: Int, new: NewRequest) -> Created<RequestView> {
  // What's added is what the caller sent, in their own name, to the cast that they named.
  claim before sampling.Sampling.add_request(_, added) {
    added.author_id == caller.id
      and added.lab == new.lab
      and added.depth_dm == new.depth_dm
      and added.tolerance_dm == new.tolerance_dm
      and added.volume_ml == new.volume_ml
  }

  claim if succeeds { sampling.Sampling.add_request returned _ }
  claim before casts.update(_, _, id, _) { id == cast }

  updated = casts.update(edit tx, caller, cast, (group, who) => {
    // The route makes that one change, and no other.
    claim if succeeds {
      any sampling.Sampling.add_request(_, added) returned _ {
        group.requests.values() == (old group).requests.values() + [added]
      }
    }

    claim group.cast == (old group).cast
    claim every id, before in (old group).requests { group.requests.get(id) == before }

    group.add_request(Request {
      author_id: who.id,
      lab: new.lab,
      depth_dm: new.depth_dm,
      tolerance_dm: new.tolerance_dm,
      volume_ml: new.volume_ml,
    })
  })

  added_id = maps.last_key(updated.saved.requests)
  Created(error.found(tx.find<RequestView>(caller.requests(), added_id)))
}

// Returns all of a cast's requests, oldest first.
pub fn of_cast(edit tx: Tx, caller: Aboard, cast: Int) -> List<RequestView> {
  tx.all<RequestView>("select * from {caller.requests()} where cast_id = {cast} order by id")
}

data RequestList is Json { items: List<RequestView> }

// This isn't paged, so that all the marks are from the same plan.
fn list_requests(caller: Aboard, edit tx: Tx, cast: Int) -> RequestList {
  _ = casts.show_cast(caller, edit tx, cast)  // 404 if there's no such cast
  RequestList { items: of_cast(edit tx, caller, cast) }
}

fn withdraw(caller: Aboard, edit tx: Tx, cast: Int, id: Int) {
  claim before sampling.Sampling.withdraw(_, withdrawn, _, _) { withdrawn == id }
  claim if succeeds { sampling.Sampling.withdraw returned _ }
  claim before casts.update(_, _, changed, _) { changed == cast }

  _ = casts.update(edit tx, caller, cast, (group, who) => {
    claim if succeeds { not group.requests.has(id) }
    claim group.cast == (old group).cast
    claim every other: Int {
      other == id or group.requests.get(other) == (old group).requests.get(other)
    }

    group.withdraw(id, who.id, who.role is :chief)
  })
}
