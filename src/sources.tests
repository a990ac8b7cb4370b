import ./drafts { fenced }

fn listed(text: Str) -> Listing { read(draft.read(text).blocks) }

fn paths(listing: Listing) -> List<Text> {
  listing.paths.map((label, path) => "{label}: {path else "?"}")
}

test "every block gives labels and paths, and labels match exactly" {
  listing = listed(
    fenced("sources", "[URI] refs/uri.abnf\n\n  [uri]\t../my refs/[1].md  ")
      + fenced("json", "[1] [2]")
      + fenced("Sources", "[RFC 5322] /mail")
  )

  expect paths(listing) == ["URI: refs/uri.abnf", "uri: ../my refs/[1].md", "RFC 5322: /mail"]
  expect listing.errors == [] and listing.places["uri"] == Place { line: 3, offset: 2 }
}

test "any other line is an error" {
  line = each("[EXTRA]", "[EXTRA]  ", "a.abnf", "[] a.abnf", "[A a.abnf", "A] a.abnf", "; [A] a")
  listing = listed(fenced("sources", "{line}\n[B] b"))
  expect listing.errors.map(error => (error.place.line, error.severity)) == [(1, :error)]
  expect paths(listing) == ["B: b"]
}

test "a label may be listed again, but not with another path" {
  again = listed(fenced("sources", "[A] a").repeat(2))
  expect paths(again) == ["A: a"] and again.errors == [] and again.places["A"].line == 1

  changed = listed(fenced("sources", "[A] a") + fenced("sources", "[A] b\n[A] a"))
  expect paths(changed) == ["A: ?"]
  expect changed.errors.map(error => (error.place.line, error.message))
    == [(4, "[A] has a different path on line 2.")]
}
