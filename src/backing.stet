// The whole of the rule about a desk that's behind.
//
// A notice cites the answers that it relied on. A desk backs a citation if it has that answer, in
// that version or a later one. It's behind if a recipe's latest notice has a citation that it
// doesn't back, as when state/desk.json is lost or an older one is put back. `unbacked` decides
// that, for the worker and for the editors' commands. The worker has the notices in memory, and
// keeps a summary of their citations for the commands.
import error
import io
import json { Json }
import ./outbox
import ./questions { Answers, are_numbered_apart }
import ./recipes { Citation, Notice }
import ./sizes
import ./workspace { Workspace }

// `given` is always all of a desk's answers, since a notice may cite one that has been replaced.
spec fn backs(given: Answers, citation: Citation) -> Bool {
  any _, answer in given {
    answer.number == citation.question and answer.version >= citation.version
  }
}

pub spec fn is_behind(given: Answers, notice: Notice) -> Bool {
  notice.recipe is some(released)
    and any citation in released.answers { not backs(given, citation) }
}

// `latest` has the latest notice of each recipe.
pub fn cited_by(latest: Map<Text, Notice>) -> Set<Citation> {
  claim every citation: Citation {
    result.has(citation) == any _, notice in latest {
      notice.recipe is some(released) and released.answers.has(citation)
    }
  }

  var cited = Set<Citation>()
  for _, notice in latest {
    if notice.recipe is some(released) { cited.extend(released.answers) }
  }

  cited
}

pub fn unbacked(cited: Set<Citation>, given: Answers) -> Set<Citation> {
  claim if are_numbered_apart(given) {
    every citation: Citation {
      result.has(citation) == (cited.has(citation) and not backs(given, citation))
    }
  }

  versions = Map.of(given.values(), answer => (answer.number, answer.version))
  cited.filter(citation => {
    not (versions.get(citation.question) is some(version) and version >= citation.version)
  })
}

// The citations alone are enough to tell whether a desk is behind any notice.
pub proof fn citations_suffice(latest: Map<Text, Notice>, given: Answers) {
  require are_numbered_apart(given)
  claim unbacked(cited_by(latest), given).is_empty()
    == every _, notice in latest { not is_behind(given, notice) }
}

// Returns the ids of the recipes whose latest notices have an unbacked citation.
pub fn unbacked_recipes(latest: Map<Text, Notice>, given: Answers) -> List<Text> {
  claim if are_numbered_apart(given) {
    every id: Text {
      result.has(id) == (latest.get(id) is some(notice) and is_behind(given, notice))
    }
  }

  lacking = unbacked(cited_by(latest), given)
  if lacking.is_empty() { return [] }

  var ids = List<Text>()
  for id, notice in latest {
    released = notice.recipe else continue
    if released.answers.any(citation => lacking.has(citation)) { ids.push(id) }
  }

  ids
}

// From a desk that's behind, the worker would undo answers that have gone out. It has the notices
// at hand, so it names the first of the `unbacked_recipes`.
pub fn stop_worker_if_behind(unbacked_ids: [Text]) {
  id = unbacked_ids.first() else return
  fail error.other(
    "state/desk.json is older than recipe {id}'s notice; restore a newer one, or use --trust-desk"
  )
}

// On a desk that's behind, an editor would be given numbers and versions that notices already cite.
pub fn stop_editor_if_behind(workspace: Workspace, given: Answers) {
  if unbacked(saved_citations(workspace), given).is_empty() { return }
  fail error.other(
    "state/desk.json is older than the notices; restore a newer one, or run work --trust-desk"
  )
}

// Returns what the latest notices cite, and what those that the worker is preparing may.
fn saved_citations(workspace: Workspace) -> Set<Citation> {
  last_batch = outbox.last_on_record(workspace)

  // Nobody should act on a batch that a power failure could undo.
  io.sync(workspace.folder(:sending))
  if load_summary(workspace, last_batch) is some(cited) { return cited }
  sizes.refuse_if_cut(workspace, :issued)
  cited_by(outbox.issued_notices(workspace))
}

// This saves an editor's command from reading all the notices. `cited` is as of that outgoing
// batch, and `upcoming` as of the next.
data Summary { batch: Int, cited: Set<Citation>, upcoming: Set<Citation>? }
Summary is Json { is_saved = true }

fn summary_path(workspace: Workspace) -> Path { workspace.file(:state, "cited.json") }

fn Summary.save(self, workspace: Workspace) { io.save(summary_path(workspace), json.encode(self)) }

// Returns none if it's missing, damaged or out of date, and the notices have to be read instead.
fn load_summary(workspace: Workspace, last_batch: Int) -> Set<Citation>? {
  saved = io.read(summary_path(workspace)) catch io.Error { reason: :missing, .. } { return none }
  summary = json.decode_saved<Summary>(saved) catch _ { return none }
  if summary.batch == last_batch - 1 { return summary.upcoming }
  if summary.batch < last_batch { return none }

  // The next batch may be saved at any moment, or never, so the desk has to suit both.
  summary.cited.union(summary.upcoming else Set())
}

// The worker saves the summary afresh at each start. From then on, only its Keeper writes it.
pub fn save_summary(workspace: Workspace, issued: Map<Text, Notice>) {
  batch = workspace.last_batch(:issued)
  Summary { batch, cited: cited_by(issued), upcoming: none }.save(workspace)
}

// Keeps the summary up to date. Each of the worker's rounds calls `reserve` when it has read the
// desk, and then `settle` or `prepare` when it has the notices. `batch` is the last that was sent.
pub unique type Keeper {
  cited: Set<Citation>,
  given: Answers = Map(),  // the answers that the worker last read
  is_desk_trusted: Bool,
}

pub fn Keeper.open(workspace: Workspace, is_desk_trusted: Bool) -> Keeper {
  Keeper { cited: saved_citations(workspace), is_desk_trusted }
}

// If the answers have changed, counts them all as cited until their notices are ready. Otherwise an
// older desk could be put back meanwhile, and an editor could reuse a version that's about to go
// out.
pub fn Keeper.reserve(edit self, workspace: Workspace, batch: Int, given: Answers) {
  if given == @given { return }
  versions = given.map((_, answer) => Citation { question: answer.number, version: answer.version })
  @save_if_changed(workspace, batch, @cited.union(Set.of(versions)))
  @given = given
}

// Ends a round that has no notices. `cited` is what the latest ones cite.
pub fn Keeper.settle(edit self, workspace: Workspace, batch: Int, cited: Set<Citation>) {
  @save_if_changed(workspace, batch, @binding(cited))
}

// Ends a round that has notices, which `cited` includes. This has to come before their batch is
// saved, so that the summary is right whichever side of that a crash falls.
pub fn Keeper.prepare(edit self, workspace: Workspace, batch: Int, cited: Set<Citation>) {
  upcoming = @binding(cited)
  Summary { batch, cited: replace(edit @cited, upcoming), upcoming }.save(workspace)
}

// An old notice whose recipe isn't on record can't be brought into line with a trusted desk, and
// mustn't shut the editors out for good.
fn Keeper.binding(self, cited: Set<Citation>) -> Set<Citation> {
  if @is_desk_trusted { cited.difference(unbacked(cited, @given)) } else { cited }
}

fn Keeper.save_if_changed(edit self, workspace: Workspace, batch: Int, take cited: Set<Citation>) {
  if cited != @cited { Summary { batch, cited, upcoming: none }.save(workspace) }
  @cited = cited
}
