// A chief locks a cast to keep its sheet as it is. It isn't planned again while it stays locked,
// and the only change that it takes is a correction of its bottom.
import error
import ./planner { Window }
import ./sampling { Cast, Request, Sampling, Settings }

// Whether a change that made `after` from `before` is up to `enforce`. Deleting a locked cast
// doesn't unlock it.
pub fn applies(before: Sampling, after: Sampling) -> Bool {
  before.cast?.settings.is_locked == true and after.cast?.settings.is_locked != false
}

// Decides on the change that made `group` from the locked cast `before`. Most refusals are
// failures, so nothing is saved. The one for a bottom that's too shallow is returned, because that
// bottom has to be saved to withhold the sheet.
pub fn enforce(before: Sampling, edit group: Sampling) -> error.Error? {
  claim if succeeds { only_corrects(before, old group) }
  claim if succeeds and (old group).cast is some(asked) and before.cast is some(was) {
    identical(group.requests, (old group).requests)
      and if sampling.is_safe(asked) {
        result is none and group.cast == asked
      } else {
        result is not none
          and group.cast == Cast { ..was, unsafe_bottom_dm: asked.settings.bottom_dm }
      }
  }

  // A correction that's too shallow is always recorded, and any other is refused only if it would
  // break a rule. No name that was saved has a NUL.
  claim if only_corrects(before, old group)
      and not has_nul(old group)
      and (old group).cast is some(asked) {
    if sampling.is_safe(asked) {
      if before.keeps_rules() { succeeds == (old group).keeps_rules() }
    } else {
      succeeds
    }
  }

  check_can_be_saved(group)
  (was, corrected) = as_correction(before, group) else fail cast_locked()
  match judge(corrected, group.requests.values()) {
    :accepted => none
    :could_cover_more =>
      fail cast_locked("With that bottom, a new plan would cover more requests. Unlock the cast.")
    :too_shallow => {
      group.cast = Cast { ..was, unsafe_bottom_dm: corrected.settings.bottom_dm }
      sheet_unsafe()
    }
  }
}

// ## Corrections

// Nothing differs but the bottom, which takes the place of any unsafe one.
spec fn only_corrects(before: Sampling, after: Sampling) -> Bool {
  after.cast is some(cast)
    and before.cast is some(was)
    and cast == Cast {
      ..was,
      settings: Settings { ..was.settings, bottom_dm: cast.settings.bottom_dm },
      unsafe_bottom_dm: none,
    }
    and after.requests.entry_list() == before.requests.entry_list()
}

// Returns the cast as it was and as it's corrected, or none if the change does anything else.
fn as_correction(before: Sampling, after: Sampling) -> (Cast, Cast)? {
  (was, asked) = (try before.cast, try after.cast)
  settings = Settings { ..was.settings, bottom_dm: asked.settings.bottom_dm }
  if asked != (Cast { ..was, settings, unsafe_bottom_dm: none }) { return none }
  if after.requests.entry_list() != before.requests.entry_list() { return none }
  (was, asked)
}

type Outcome = accepted | could_cover_more | too_shallow

// Tries the locked firings against the corrected bottom.
fn judge(corrected: Cast, requests: [Request]) -> Outcome {
  claim (result is :too_shallow) == not sampling.is_safe(corrected)
  claim if is_valid_plan(corrected, requests) {
    (result is :accepted) == sampling.is_best_plan(corrected, requests)
  }

  (limits, firings) = (corrected.settings.limits(), corrected.firings_dm.value)
  if firings.any(firing => firing > limits.bottom - limits.margin) { return :too_shallow }

  windows = requests.map(request => request.window())
  best = planner.plan(limits, windows)
  prove planner.coverage(windows, best)
    == requests.count(request => planner.is_covered(request.window(), best))
  prove if is_valid_plan(corrected, requests) {
    planner.coverage(windows, firings) == requests.count(request => request.is_covered)
  }

  if covered_by(best, windows) > covered_by(firings, windows) { return :could_cover_more }

  proof if is_valid_plan(corrected, requests) {
    sampling.marks_are_best(limits, requests, windows, firings)
  }

  :accepted
}

// The firings keep the cast's limits and each mark is true, though others might earn more marks.
spec fn is_valid_plan(cast: Cast, requests: [Request]) -> Bool {
  planner.is_allowed(cast.settings.limits(), cast.firings_dm.value) and every request in requests {
    request.is_covered == planner.is_covered(request.window(), cast.firings_dm.value)
  }
}

fn covered_by(firings: [Int], windows: [Window]) -> Int {
  claim if (every firing in firings { firing >= 0 }) {
    result == planner.coverage(windows, firings)
  }

  windows.count(window => firings.any(firing => window.has(firing)))
}

// ## After one that was too shallow

// Nobody gets the sheet while its cast has an unsafe bottom.
pub fn check_sheet_is_safe(unsafe_bottom_dm: Int?) {
  if unsafe_bottom_dm is not none { fail sheet_unsafe() }
}

// Each revision begins with this, so one that leaves out the bottom counts as sending the unsafe
// one, and any that's accepted releases the sheet.
pub fn move_unsafe_bottom_to_settings(edit cast: Cast) {
  cast.settings.bottom_dm = cast.unsafe_bottom_dm else return
  cast.unsafe_bottom_dm = none
}

// ## Refusals

fn cast_locked(take reason: error.Sentence = "The cast is locked.") -> error.Error {
  error.conflict(reason, code: "cast_locked")
}

fn sheet_unsafe() -> error.Error {
  error.conflict(
    "The locked sheet is unsafe: it fires below the corrected bottom less the margin. A chief has to unlock the cast, or give a bottom that it's safe for.",
    code: "sheet_unsafe",
  )
}

// A call that would be refused anyway gets the same refusal from a locked cast. This is the
// database's, which would otherwise come too late.
fn check_can_be_saved(group: Sampling) {
  if has_nul(group) { fail error.bad_request("a value is invalid") }
}

fn has_nul(group: Sampling) -> Bool {
  (group.cast is some(cast) and cast.settings.name.has(0))
    or group.requests.any((_, request) => request.lab.has(0))
}
