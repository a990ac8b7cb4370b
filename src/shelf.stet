// The sources that a draft leads to, at any depth, as they were when they were last read.
import ./files
import ./library { Library, Link, Scope, ScopeId, own }
import ./rulebook { Rulebook }
import ./source_file { Found, Identity, SourceFile }
import ./sources { PathsByLabel }

// `paths` is what the draft listed, and `links` is where that led. `sources` has each file that was
// read, whole or damaged. The scopes of the whole ones follow the draft's, in order.
pub data Shelf {
  paths: PathsByLabel = Map(),
  links: Map<Text, Link> = Map(),
  sources: Map<Identity, Source> = Map(),
}

pub data Source {
  file: Frozen<SourceFile>,
  // What a label for it leads to. Maps are equal in any order, so it's this that tells shelves
  // apart if their sources have only traded places.
  link: Link,
  // These are its scope's, so a damaged source has neither.
  title: Text = "",
  links: Map<Text, Link> = Map(),
}

// This is made when it's needed, since a shelf that held each rulebook twice is slower to compare.
fn Source.scope(self) -> Scope? {
  :whole(book) = @file.rules else return none
  Scope { title: @title, book, links: @links }
}

// Reads a file again, and doesn't parse it if it has the text that's on this shelf.
fn Shelf.reread(self, identity: Identity) -> Found {
  source_file.read(identity, @sources.get(identity)?.file)
}

// If the draft now lists other sources, none of these is used, so that a label never leads to a
// file that it no longer names.
pub fn Shelf.library(self, book: Frozen<Rulebook>, paths: PathsByLabel) -> Library {
  claim identical(result.scopes[own].book, book)
  claim if paths != @paths {
    result.scopes.size == 1 and result.scopes[own].links.is_empty()
  }

  if paths != @paths {
    return Library { scopes: [Scope { title: "", book, links: Map() }] }
  }

  var scopes: List<Scope> = [Scope { title: "", book, links: copy @links }]
  scopes.append(@sources.filter_map((_, source) => source.scope()))
  Library { scopes }
}

// Reads every source that a citation could reach.
pub fn read(draft_path: Path, paths: PathsByLabel, earlier: Shelf) -> Shelf {
  if paths.is_empty() { return Shelf {} }
  draft_location = files.locate(draft_path.display())
  var search = Search { draft_location, earlier, labels: Set.of(paths.keys()) }
  links = search.follow_all(draft_location, paths, via: none)

  // Going level by level gives each source the label that's nearest to the draft.
  while search.pending.pop_front() is some((identity, via)) {
    file = copy search.sources[identity].file
    found = search.follow_all(identity.location, file.listing.paths, via)
    search.sources[identity].links = found
  }

  Shelf { paths, links, sources: search.sources }
}

// Returns the location of each of these paths of the draft's, and of every file that they list, at
// any depth. Unlike `read`, this goes on past damage or a label with two paths, since those will be
// mended.
pub fn listed_files(draft_path: Path, paths: [Text], earlier: Shelf) -> List<Text> {
  draft_location = files.locate(draft_path.display())
  var seen = Set<Identity>(), pending = paths.map(path => files.beside(draft_location, path))
  while pending.pop() is some(path) {
    identity = Identity.of(path)
    location = identity.location
    if seen.add(identity) and identity.is_draft and not files.is_same(location, draft_location) {
      found = earlier.reread(identity) catch _ { continue }
      pending.append(found.all_paths().map(each => files.beside(location, each)))
    }
  }

  seen.map(identity => identity.location)
}

data Search {
  draft_location: Str,
  earlier: read Shelf,
  // Those that already name a document.
  labels: Set<Text>,
  sources: Map<Identity, Source> = Map(),
  last_id: ScopeId = own,
  // Where each path led, since it takes a while to find a path's identity.
  followed: Map<Text, Link> = Map(),
  // The sources whose own labels are yet to be followed, each with the draft's that first led
  // there.
  pending: Deque<(Identity, Text)> = Deque(),
}

// Returns where each label leads, for the document at `location`. `via` is none for the draft.
fn Search.follow_all(edit self, location: Str, paths: PathsByLabel, via: Str?) -> Map<Text, Link> {
  var links = Map<Text, Link>()
  for label, listed in paths {
    links[label] = if listed is some(relative) {
      path = files.beside(location, relative)
      link = @followed.get(path) else @follow(Identity.of(path), label, via)
      @followed[path] = link
      link
    } else {
      :unavailable(:two_paths)
    }
  }

  links
}

fn Search.follow(edit self, identity: Identity, label: Str, via: Str?) -> Link {
  if files.is_same(identity.location, @draft_location) { return :found(own) }
  if @sources.get(identity) is some(source) { return source.link }
  found = @earlier.reread(identity) catch fault { return :unavailable(fault) }
  @shelve(identity, found.parsed(), label, via)
}

fn Search.shelve(
  edit self,
  identity: Identity,
  take file: Frozen<SourceFile>,
  label: Str,
  via: Str?,
) -> Link {
  source = match file.rules {
    :damaged(fault) => Source { file, link: :unavailable(fault) }
    :whole(_) => {
      @last_id += 1
      @pending.push_back((identity, via else label))
      Source { file, link: :found(@last_id), title: @take_title(label, via) }
    }
  }

  link = source.link
  @sources[identity] = source
  link
}

// If a source's label already names another document, the title says how the draft leads there.
fn Search.take_title(edit self, label: Str, via: Str?) -> Text {
  is_new = @labels.add(label)
  if via is some(first) and not is_new { "[{label}] via [{first}]" } else { "[{label}]" }
}
