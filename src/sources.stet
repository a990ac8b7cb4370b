// Reads a document's `sources` blocks, which give a label and a path for each document that it
// cites.
import ./draft { Block, Place, Problem }

pub const kind = "sources"

// A label that's given two different paths has none.
pub type PathsByLabel = Map<Text, Text?>

// `places` has each label's first line. It's apart so that editing the prose leaves `paths` equal
// to what it was. `all_paths` has even those of a label with several.
pub data Listing {
  paths: PathsByLabel = Map(),
  all_paths: List<Text> = [],
  places: Map<Text, Place> = Map(),
  errors: List<Problem> = [],
}

pub fn read(blocks: [Block]) -> Listing {
  var listing = Listing {}, first_paths = Map<Text, Text>()
  for block in blocks {
    if block.kind() != kind { continue }
    for line in block.lines {
      if line.text.is_blank() { continue }
      place = line.start.moved_by(draft.indentation(line.text))
      (label, path) = read_line(line.text.trim()) else {
        listing.errors.push(Problem {
          place,
          message: "A source needs a label in brackets and then a path, as in [URI] refs/uri.abnf.",
        })

        continue
      }

      listing.all_paths.push(path)
      if not first_paths.has(label) {
        first_paths[label] = path
        listing.paths[label] = some(copy path)
        listing.places[label] = place
      } else if first_paths[label] != path {
        listing.paths[label] = none
        listing.errors.push(Problem {
          place,
          message: "[{label}] has a different path on line {listing.places[label].line + 1}.",
        })
      }
    }
  }

  listing
}

fn read_line(line: Str) -> (Str, Str)? {
  (label, rest) = (try line.strip_prefix("[")).cut(']')
  path = (try rest).trim_start()
  if label.is_empty() or path.is_empty() { none } else { (label, path) }
}
