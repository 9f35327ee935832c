// The whole of the rule about a desk that's behind.
//
// A notice cites the answers that it relied on. A desk backs a citation if it has that answer, in
// that version or a later one. It's behind if a recipe's latest notice has a citation that it
// doesn't back, as when state/desk.json is lost or an older one is put back. `unbacked` decides
// that, for the worker and for the editors' commands.
import error
import io
import json { Json }
import ./outbox
import ./questions { Answers, are_numbered_apart }
import ./recipes { Citation, Notice }
import ./workspace { Workspace }

// `given` is always all of a desk's answers, since a notice may cite one that has been replaced.
spec fn backs(given: Answers, citation: Citation) -> Bool {
  any _, answer in given {
    answer.number == citation.question and answer.version >= citation.version
  }
}

pub spec fn is_behind(given: Answers, notice: Notice) -> Bool {
  notice.recipe is some(released)
    and any citation in released.answers { not backs(given, citation) }
}

// `latest` has the latest notice of each recipe.
pub fn cited_by(latest: Map<Text, Notice>) -> Set<Citation> {
  claim every citation: Citation {
    result.has(citation) == any _, notice in latest {
      notice.recipe is some(released) and released.answers.has(citation)
    }
  }

  var cited = Set<Citation>()
  for _, notice in latest {
    if notice.recipe is some(released) { cited.extend(released.answers) }
  }

  cited
}

pub fn unbacked(cited: Set<Citation>, given: Answers) -> Set<Citation> {
  claim if are_numbered_apart(given) {
    every citation: Citation {
      result.has(citation) == (cited.has(citation) and not backs(given, citation))
    }
  }

  versions = Map.of(given.values(), answer => (answer.number, answer.version))
  cited.filter(citation => {
    not (versions.get(citation.question) is some(version) and version >= citation.version)
  })
}

// The citations alone are enough to tell whether a desk is behind any notice.
pub proof fn citations_suffice(latest: Map<Text, Notice>, given: Answers) {
  require are_numbered_apart(given)
  claim unbacked(cited_by(latest), given).is_empty()
    == every _, notice in latest { not is_behind(given, notice) }
}

// Returns the ids of the recipes whose latest notices have an unbacked citation.
pub fn unbacked_recipes(latest: Map<Text, Notice>, given: Answers) -> List<Text> {
  claim if are_numbered_apart(given) {
    every id: Text {
      result.has(id) == (latest.get(id) is some(notice) and is_behind(given, notice))
    }
  }

  lacking = unbacked(cited_by(latest), given)
  if lacking.is_empty() { return [] }

  var ids = List<Text>()
  for id, notice in latest {
    released = notice.recipe else continue
    if released.answers.any(citation => lacking.has(citation)) { ids.push(id) }
  }

  ids
}

// From a desk that's behind, the worker would undo answers that have gone out. It has the notices
// at hand, so it names the first of the `unbacked_recipes`.
pub fn stop_worker_if_behind(unbacked_ids: [Text]) {
  id = unbacked_ids.first() else return
  fail error.other(
    "state/desk.json is older than recipe {id}'s notice; restore a newer one, or use --trust-desk"
  )
}

// On a desk that's behind, an editor would be given numbers and versions that notices already cite.
pub fn stop_editor_if_behind(workspace: Workspace, given: Answers) {
  if unbacked(outbox.citations(workspace), given).is_empty() { return }
  fail error.other(
    "state/desk.json is older than the notices; restore a newer one, or run work --trust-desk"
  )
}

// A summary of what the latest notices cite, which saves an editor's command from reading them all.
// Only the worker writes it.
//
// `cited` is as of that outgoing batch, and `upcoming` as of the next. The summary is saved before
// the next batch is, so it's right whichever side of that a crash falls.
data Summary { batch: Int, cited: Set<Citation>, upcoming: Set<Citation>? }
Summary is Json { is_saved = true }

fn path(workspace: Workspace) -> Path { workspace.file(:state, "cited.json") }

pub fn save(
  workspace: Workspace,
  batch: Int,
  cited: Set<Citation>,
  upcoming: Set<Citation>? = none,
) {
  io.save(path(workspace), json.encode(Summary { batch, cited, upcoming }))
}

// Returns none if it's missing, damaged or out of date, and the notices have to be read instead.
pub fn load(workspace: Workspace, last_batch: Int) -> Set<Citation>? {
  saved = io.read(path(workspace)) catch io.Error { reason: :missing, .. } { return none }
  summary = json.decode_saved<Summary>(saved) catch _ { return none }
  if summary.batch == last_batch - 1 { return summary.upcoming }
  if summary.batch < last_batch { return none }

  // The next batch may be saved at any moment, or never, so the desk has to suit both.
  summary.cited.union(summary.upcoming else Set())
}
