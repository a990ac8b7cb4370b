// The sources that a draft leads to, at any depth, as they were when they were last read.
import ./definition
import ./draft { Block }
import ./files
import ./library { Library, Link, Scope, ScopeId, Trouble, own }
import ./rulebook { Rulebook }
import ./sources { PathsByLabel }

// `paths` is what the draft listed, and `links` is where that led. The scopes of `sources` follow
// the draft's, in order.
pub data Shelf {
  paths: PathsByLabel = Map(),
  links: Map<Text, Link> = Map(),
  sources: Map<Identity, Source> = Map(),
  flawed: Map<Identity, Flawed> = Map(),
}

// A file is one source however its path is spelled, and so a circle comes to an end.
pub data Identity { location: Text, is_draft: Bool }

fn Identity.of(path: Str) -> Identity {
  Identity { location: files.locate(path), is_draft: path.ends_with(".md") }
}

// `via` is the draft's label that first led here. Maps are equal in any order, so it's `id` that
// tells shelves apart if their sources have only traded places.
pub data Source { id: ScopeId, text: Frozen<Text>, paths: PathsByLabel, via: Text, scope: Scope }

// A file whose rules can't be trusted to be whole. It's only kept so that it isn't parsed again.
pub data Flawed { text: Frozen<Text>, trouble: Trouble }

// If the draft now lists other sources, none of these is used, so that a label never leads to a
// file that it no longer names.
pub fn Shelf.library(self, book: Frozen<Rulebook>, paths: PathsByLabel) -> Library {
  claim identical(result.scopes[own].book, book)
  claim if paths != @paths {
    result.scopes.size == 1 and result.scopes[own].links.is_empty()
  }

  if paths != @paths {
    return Library { scopes: [Scope { title: "", book, links: Map() }] }
  }

  var scopes: List<Scope> = [Scope { title: "", book, links: copy @links }]
  scopes.append(@sources.map((_, source) => source.scope))
  Library { scopes }
}

// Reads every source again, since a file's size and time can hide a change. Those that are as they
// were in `earlier` aren't parsed again.
pub fn read(draft_path: Path, paths: PathsByLabel, earlier: Shelf) -> Shelf {
  if paths.is_empty() { return Shelf {} }
  var search = Search { draft: files.locate(draft_path.display()), labels: Set.of(paths.keys()) }
  links = search.follow_all(search.draft, paths, none, earlier)

  // Going level by level gives each source the label that's nearest to the draft.
  while search.pending.pop_front() is some(identity) {
    source = search.sources[identity]
    found = search.follow_all(identity.location, source.paths, source.via, earlier)
    search.sources[identity].scope.links = found
  }

  Shelf { paths, links, sources: search.sources, flawed: search.flawed }
}

// Returns the location of every file that the draft or its sources list, at any depth. Unlike
// `read`, this goes on past a flaw or a label with two paths, since those will be mended.
pub fn listed_files(draft_path: Path, paths: [Text]) -> List<Text> {
  draft_location = files.locate(draft_path.display())
  var found = Set<Identity>(), pending = paths.map(path => files.beside(draft_location, path))
  while pending.pop() is some(path) {
    identity = Identity.of(path)
    location = identity.location
    if found.add(identity) and identity.is_draft and not files.is_same(location, draft_location) {
      text = files.read_source(location) catch _ { continue }
      listing = sources.read(draft.read(text).blocks)
      pending.append(listing.all_paths.map(each => files.beside(location, each)))
    }
  }

  found.map(identity => identity.location)
}

// `labels` has those that already name a document, and `followed` has where each path led.
data Search {
  draft: Text,
  labels: Set<Text>,
  sources: Map<Identity, Source> = Map(),
  flawed: Map<Identity, Flawed> = Map(),
  followed: Map<Text, Link> = Map(),
  pending: Deque<Identity> = Deque(),
}

// Returns where each label leads, for the document at `location`. `via` is none for the draft.
fn Search.follow_all(
  edit self,
  location: Str,
  paths: PathsByLabel,
  via: Str?,
  earlier: Shelf,
) -> Map<Text, Link> {
  var links = Map<Text, Link>()
  for label, listed in paths {
    links[label] = if listed is some(relative) {
      path = files.beside(location, relative)
      link = @followed.get(path) else @follow(path, label, via, earlier)
      @followed[path] = link
      link
    } else {
      :unavailable(:two_paths)
    }
  }

  links
}

fn Search.follow(edit self, path: Str, label: Str, via: Str?, earlier: Shelf) -> Link {
  identity = Identity.of(path)
  if files.is_same(identity.location, @draft) { return :found(own) }
  if @sources.get(identity) is some(source) { return :found(source.id) }
  if @flawed.get(identity) is some(flawed) { return :unavailable(flawed.trouble) }
  text = files.read_source(identity.location) catch trouble { return :unavailable(trouble) }
  if earlier.flawed.get(identity) is some(known) and known.text.value == text {
    @flawed[identity] = known
    return :unavailable(known.trouble)
  }

  (book, paths) = if earlier.sources.get(identity) is some(known) and known.text.value == text {
    (known.scope.book, known.paths)
  } else {
    blocks = if identity.is_draft { draft.read(text).blocks } else { [draft.bare_rules(text)] }
    if first_flaw(blocks) is some(trouble) {
      @flawed[identity] = Flawed { text: Frozen.of(text), trouble }
      return :unavailable(trouble)
    }

    (Frozen.of(rulebook.read(blocks)), sources.read(blocks).paths)
  }

  is_new_label = @labels.add(label)
  title = if via is some(first) and not is_new_label {
    "[{label}] via [{first}]"
  } else {
    "[{label}]"
  }

  id = @sources.size + 1
  @sources[identity] = Source {
    id,
    text: Frozen.of(text),
    paths,
    via: via else label,
    scope: Scope { title, book, links: Map() },
  }

  @pending.push_back(identity)
  :found(id)
}

fn first_flaw(blocks: [Block]) -> Trouble? {
  for block in blocks {
    if not block.is_closed { return :unclosed_block(block.first_line) }
    if block.kind() == "abnf" and definition.first_stray_line(block) is some(line) {
      return :stray_line(line)
    }
  }

  none
}
