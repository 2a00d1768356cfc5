// Which repeats in a log are work may only show much later. So each repeat that could be work
// splits the log into two versions, and each version is followed as an attempt of its own.
import ./attempt { Attempt, Omissions }
import ./procedure { Procedure }
import ./term { Step, Term }

// Versions multiply if several repeats are under way at once, so only this many are kept.
const kept_versions = 30
const kept_fullest = 5

// The log so far, without the actions at `taps`. A version `assumes_omissions` if it counts a
// repeat that wasn't among the next moves, or that fits worse than a double tap. So it only lasts
// while forgotten steps alone explain it.
pub data Version { attempt: Attempt, taps: List<Size> = [], assumes_omissions: Bool = false }

// Unless it looks for double taps, its only version is the log as it was entered. One that assumes
// omissions may lack `most_lacking` ordinary steps. Advice never comes from one of those, so it can
// do without them.
pub type Versions {
  pub readonly best_first: List<Version>,
  looks_for_taps: Bool,
  most_lacking: Int?,
}

pub fn Versions.new(
  work: Term,
  looks_for_taps: Bool = true,
  most_lacking: Int? = none,
) -> Versions {
  Versions { best_first: [Version { attempt: Attempt.new(work) }], looks_for_taps, most_lacking }
}

// Whether forgotten steps alone explain the attempt, with few enough ordinary ones.
fn omissions_explain(attempt: Attempt, most_lacking: Int?) -> Bool {
  most_lacking is some(most)
    and attempt.omissions() is some(omissions)
    and omissions.ordinary <= most
}

pub fn Versions.best(self) -> read Version { @best_first[0] }

// Whether the latest action, which is at `at`, was left out.
pub fn Version.has_tap_at(self, at: Size) -> Bool { @taps.last() == at }

pub spec fn is_repeat(written: Procedure, names: [Text], at: Size) -> Bool {
  0 < at < names.size
    and names[at] == names[at - 1]
    and written.action_named(names[at]) is some(:step(_))
}

pub spec fn are_repeats(written: Procedure, names: [Text], taps: [Size]) -> Bool {
  every at in taps { is_repeat(written, names, at) }
}

// The step that the action at `at` entered again straight after itself, if it did.
pub fn repeated_at(written: Procedure, names: [Text], at: Size) -> Step? {
  if at == 0 or names[at] != names[at - 1] { return none }

  if written.action_named(names[at]) is some(:step(step)) { step } else { none }
}

// Follows the latest of `names`.
pub fn Versions.add(edit self, written: Procedure, names: [Text]) {
  claim every version in @best_first {
    every tap in version.taps {
      is_repeat(written, names, tap) or any earlier in old @best_first { earlier.taps.has(tap) }
    }
  }

  at = names.size - 1
  repeated = if @looks_for_taps { repeated_at(written, names, at) } else { none }
  var next = List<Version>()
  for earlier in take replace(edit @best_first, []) {
    var version = earlier
    if repeated is some(step) {
      if version.doing_again(written, step, at, @most_lacking) is some(worked) { next.push(worked) }
      version.taps.push(at)
    } else {
      version.attempt.do_named(written, names[at])
    }

    if not version.assumes_omissions or omissions_explain(version.attempt, @most_lacking) {
      next.push(version)
    }
  }

  @best_first = narrow(next)
}

// The version in which the repeat at `at` is work, if it could be. A run's double taps come last.
fn Version.doing_again(
  self,
  written: Procedure,
  step: Step,
  at: Size,
  most_lacking: Int?,
) -> Version? {
  claim if result is some(worked) { worked.taps == @taps }

  if @has_tap_at(at - 1) { return none }

  is_next = @attempt.open_work().any(work => work.next_steps().has(step))
  if not is_next and not omissions_explain(@attempt, most_lacking) { return none }

  var attempt = @attempt
  attempt.do_named(written, written.name_of(step))
  assumes_omissions = @assumes_omissions or not is_next
  if assumes_omissions and not omissions_explain(attempt, most_lacking) { return none }

  Version { attempt, taps: @taps, assumes_omissions }
}

// A version is dropped if a better one has the same work left, and no more mistakes. But one that
// shows a missed critical step has more, so the fullest at each point is kept too.
fn narrow(take versions: List<Version>) -> List<Version> {
  claim every version in result {
    any other in old versions { other.taps == version.taps }
  }

  if versions.size == 1 { return versions }

  versions.sort_by(
    version => (version.assumes_omissions, version.attempt.slips(), version.taps.size)
  )
  points =
    versions.map(version => version.attempt.open_work().sorted_by(work => work.fingerprint()))
  fullest = fullest_at(points, versions)

  var kept = List<Version>(), shown = List<Version>(), fewest = Map<(Bool, List<Term>), Int>()
  for at, version in take versions {
    point = (version.assumes_omissions, points[at])
    mistakes = version.attempt.mistakes()
    if kept.size < kept_versions and not (fewest.get(point) is some(rival) and rival <= mistakes) {
      fewest[point] = mistakes
      kept.push(version)
    } else if fullest.has(at) {
      shown.push(Version { ..version, assumes_omissions: true })
    }
  }

  kept + shown
}

// How fully the version at `at` accounts for the log. The fullest lacks the fewest ordinary steps,
// and then counts the most repeats.
data Fullness { lacking: Int, taps: Size, at: Size, is_shortest: Bool }

Fullness is Ordered

// For the best few points, the position of the fullest version there. One that looks likelier to
// end with strays displaces no other.
fn fullest_at(points: [List<Term>], versions: [Version]) -> List<Size> {
  var ranks = List<Fullness>(), seen = Set<(Bool, List<Term>)>()
  for at, version in versions {
    Omissions { ordinary, is_shortest } = version.attempt.omissions() else continue
    ranks.push(Fullness { lacking: ordinary, taps: version.taps.size, at, is_shortest })
  }

  ranks.sort()
  ranks.retain(rank => seen.add((rank.is_shortest, points[rank.at])))
  ranks.first_items(kept_fullest).map(rank => rank.at)
}
