import ./spelling { Writer }

// Returns each block's kind, its first and last lines, and its text.
fn outline(text: Str) -> List<(Text, Size, Size, Text)> {
  read(text).blocks.map(block => {
    (
      block.kind(),
      block.first_line,
      block.last_line(),
      block.lines.map(line => line.text).join("|"),
    )
  })
}

test "blocks are found among the prose" {
  expect outline("One\n```ABNF\na\n\nb\n```\nTwo\n~~~ valid a\n~~~")
    == [("abnf", 1, 5, "a||b"), ("valid", 7, 8, "")]
  expect outline("```abnf\r\na\r\n```\r\n") == [("abnf", 0, 2, "a")]
  expect outline("```not a fence``` but code") == []
}

test "a fence's indentation is removed from its lines" {
  expect outline("  ```abnf\n    a\n b\n  ```") == [("abnf", 0, 3, "  a|b")]
}

test "a longer or different fence quotes a block" {
  fence = each("````", "~~~")
  expect outline("{fence}\n```abnf\na\n```\n{fence}") == [("", 0, 4, "```abnf|a|```")]
}

test "an unclosed block leaves the rest of the draft alone" {
  text = "```valid a\nx\n\nProse\n```abnf\na\n```\n```abnf\nb"
  expect outline(text) == [("valid", 0, 1, "x"), ("abnf", 4, 6, "a"), ("abnf", 7, 8, "b")]
  expect read(text).blocks.map(block => block.problem() is none) == [false, true, false]
}

// Ways to indent by 0, 2, 4 and 8 columns, and the starts of list items that are as wide.
const margins: List<(List<Text>, List<Text>)> = [
  ([""], []),
  (["  "], ["- ", "* ", "+ "]),
  (["    ", "\t", "  \t"], ["1.  ", "10) ", "-\t", "  - ", "- * "]),
  (["\t\t", "        "], ["\t1.\t", "1. - 2. "]),
]

// Lines that Markdown takes as the contents of a block whose fence is `marks`.
fn lookalikes(marks: Str) -> List<Text> {
  other = if marks.starts_with("~") { "```" } else { "~~~" }
  [
    "x",
    "",
    " x ",
    "\tx",
    "{other}",
    "{other}abnf",
    "{marks[1..]}",
    "    {marks}",
    "    {marks}abnf",
    "\t\t{marks}",
    "- {marks}",
    "> {marks}",
    "<!--",
    "-->",
  ]
}

// A block to write. Its numbers pick from the lists above.
data Plan { margin: u8, marks: u8, is_example: Bool, lines: List<u8> }

// A draft that's being written, and the outline that it should have.
data Author { writer: Writer, text: Text = "", outline: List<(Text, Size, Size, Text)> = [] }

fn Author.add_block(edit self, plan: Plan) {
  (indents, items) = margins[plan.margin % margins.size]
  spellings = indents.map(indent => indent[..])
  opening = @writer.one_of(spellings + items.map(item => item[..]))
  marks = ["```", "~~~", "````"][plan.marks % 3]
  choices = lookalikes(marks)
  lines = plan.lines.first_items(6).map(pick => choices[pick % choices.size])
  (kind, words) = if plan.is_example { ("valid", " a") } else { ("abnf", "") }

  first = @text.count("\n")
  @outline.push((copy kind, first, first + lines.size + 1, lines.join("|")))
  @text.add("{opening}{marks}{kind}{words}\n")
  for line in lines + [copy marks] { @text.add("{@writer.one_of(spellings)}{line}\n") }
}

// What's in a comment adds nothing to the outline.
fn Author.add_comment(edit self, plan: Plan) {
  var hidden = Author { writer: @writer }
  hidden.add_block(plan)
  @text.add(@writer.one_of(["<!--\n", "  <!-- Dropped\n\n", "<!-- ", "- <!--\n"]))
  @text.add(hidden.text.replace("-->", "").trim_end())
  @text.add(@writer.one_of(["\n-->\n", " -->\n", "\n\nEnd --> of it\n"]))
}

const prose = [
  "",
  "\n",
  "Prose\n",
  "```inline``` code\n",
  "<!-- A note -->\n",
  "Write `<!--`.\n",
  "-```\n",
  "1 ~~~\n",
  "- Item\n",
]

test "the blocks are just those that were written, each with all of its lines" (
  plans: List<(Plan, Bool)>,
  picks: List<u8>,
) {
  var author = Author { writer: Writer { picks } }
  for (plan, is_hidden) in plans.first_items(5) {
    author.text.add(author.writer.one_of(prose))
    if is_hidden { author.add_comment(plan) } else { author.add_block(plan) }
  }

  expect outline(author.text) == author.outline
  expect read(author.text).blocks.all(block => block.is_closed)
}
