// The sources that a draft leads to, at any depth, as they were when they were last read.
import ./files
import ./library { Library, Link, Scope, ScopeId, SourceFault, own }
import ./rulebook { Rulebook }
import ./source_file { Identity, SourceFile, SourceFiles }
import ./sources { PathsByLabel }

pub data Shelf {
  // What the draft listed, and where that led.
  paths: PathsByLabel = Map(),
  links: Map<Text, Link> = Map(),
  // One for each source that's whole. In a library they follow the draft's, in this order.
  scopes: List<Scope> = [],
  // Each file that was read, whole or damaged, so that it isn't parsed again until it changes.
  files: SourceFiles = Map(),
}

// If the draft now lists other sources, none of these is used, so that a label never leads to a
// file that it no longer names.
pub fn Shelf.library(self, book: Frozen<Rulebook>, paths: PathsByLabel) -> Library {
  claim identical(result.scopes[own].book, book)
  claim if paths != @paths {
    result.scopes.size == 1 and result.scopes[own].links.is_empty()
  }

  if paths != @paths {
    return Library { scopes: [Scope { title: "", book, links: Map() }] }
  }

  var scopes: List<Scope> = [Scope { title: "", book, links: copy @links }]
  scopes.extend(@scopes)
  Library { scopes }
}

// Reads every source that a citation could reach.
pub fn read(draft_path: Path, paths: PathsByLabel, earlier: Shelf) -> Shelf {
  if paths.is_empty() { return Shelf {} }
  draft_location = files.locate(draft_path.display())
  var search = Search { draft_location, earlier: earlier.files, labels: Set.of(paths.keys()) }
  links = search.follow_all(draft_location, paths, via: none)

  // Going level by level gives each source the label that's nearest to the draft.
  while search.pending.pop_front() is some(next) {
    found = search.follow_all(next.location, next.file.listing.paths, next.via)
    search.scopes[next.index].links = found
  }

  Shelf { paths, links, scopes: search.scopes, files: search.files }
}

// Returns the location of each of these paths of the draft's, and of every file that they list, at
// any depth. Unlike `read`, this goes on past damage or a label with two paths, since those will be
// mended.
pub fn listed_files(draft_path: Path, paths: [Text], earlier: Shelf) -> List<Text> {
  draft_location = files.locate(draft_path.display())
  var seen = Set<Identity>(), pending = paths.map(path => files.beside(draft_location, path))
  while pending.pop() is some(path) {
    identity = Identity.of(path)
    location = identity.location
    if seen.add(identity) and identity.is_draft and not files.is_same(location, draft_location) {
      found = source_file.read(identity, earlier.files) catch _ { continue }
      pending.append(found.all_paths().map(each => files.beside(location, each)))
    }
  }

  seen.map(identity => identity.location)
}

data Search {
  draft_location: Str,
  earlier: read SourceFiles,
  // Those that already name a document.
  labels: Set<Text>,
  // Where each has led. A path is remembered too, since it takes a while to find its identity.
  by_path: Map<Text, Link> = Map(),
  by_identity: Map<Identity, Link> = Map(),
  pending: Deque<Pending> = Deque(),
  scopes: List<Scope> = [],
  files: SourceFiles = Map(),
}

// A source whose own labels are yet to be followed. `index` is its place in `scopes`, and `via` is
// the draft's label that first led to it.
data Pending { index: Size, location: Text, file: Frozen<SourceFile>, via: Text }

// Returns where each label leads, for the document at `location`. `via` is none for the draft.
fn Search.follow_all(edit self, location: Str, paths: PathsByLabel, via: Str?) -> Map<Text, Link> {
  var links = Map<Text, Link>()
  for label, listed in paths {
    links[label] = if listed is some(relative) {
      path = files.beside(location, relative)
      link = @by_path.get(path) else @follow(Identity.of(path), label, via)
      @by_path[path] = link
      link
    } else {
      :unavailable(:two_paths)
    }
  }

  links
}

fn Search.follow(edit self, take identity: Identity, label: Str, via: Str?) -> Link {
  if files.is_same(identity.location, @draft_location) { return :found(own) }
  if @by_identity.get(identity) is some(link) { return link }
  link = Link.found(@add(identity, label, via)) catch fault { :unavailable(fault) }
  @by_identity[identity] = link
  link
}

// Reads a file that the search hasn't met, and gives it a scope if it's whole.
fn Search.add(edit self, identity: Identity, label: Str, via: Str?) -> ScopeId fails SourceFault {
  file = source_file.read(identity, @earlier).parsed()
  @files[identity] = file
  book = match file.rules {
    :whole(rules) => rules
    :damaged(fault) => fail fault
  }

  index = @scopes.size
  title = @take_title(label, via)
  @scopes.push(Scope { title, book, links: Map() })
  @pending.push_back(Pending { index, location: identity.location, file, via: via else label })
  own + 1 + index
}

// If a source's label already names another document, the title says how the draft leads there.
fn Search.take_title(edit self, label: Str, via: Str?) -> Text {
  is_new = @labels.add(label)
  if via is some(first) and not is_new { "[{label}] via [{first}]" } else { "[{label}]" }
}
