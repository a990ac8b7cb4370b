// Reads an example from its block: the label, the rule that it names and the message that it holds.
import ./abnf
import ./draft { Block, Place, Problem }
import ./library { Key }

pub type Label = valid | invalid

// The words that may follow the rule's name, and how a caption describes each.
table Option | note: Str {
  crlf       | "in which each line ends with CR LF"
  escaped    | "with backslash escapes"
  bytes      | "as bytes of UTF-8"
}

// Whether a message matches a rule. It's all that a check needs, apart from the grammar.
pub data Question { rule: Text, key: Key, message: List<u32> }

pub data Example { label: Label, block: Block }

pub fn Example.of(block: Block) -> Example? {
  Example { label: try Label.from_name(block.kind()), block }
}

pub fn Example.rule(self) -> Str {
  if @block.fence.words.get(1) is some(name) { name } else { "" }
}

pub fn Example.is_bytes(self) -> Bool {
  @option_words().any(word => word.equals_no_case_ascii(Option.bytes.name))
}

pub fn Example.notes(self) -> List<Text> fails Problem {
  @options().map(option => copy option.note)
}

fn Example.option_words(self) -> [Text] { @block.fence.words[min(2, @block.fence.words.size)..] }

pub fn Example.question(self) -> Question fails Problem {
  claim if succeeds { result.rule == @rule() and result.key == Key.own(@rule()) }

  if @block.problem() is some(problem) { fail problem }
  if @rule().is_empty() or abnf.leading_name(@rule()) != @rule() {
    fail Problem { place: @block.start(), message: "A rule's name has to follow `{@label}`." }
  }

  var message = List<u32>()
  @each_symbol((symbol, _) => message.push(symbol))
  Question { rule: @rule(), key: Key.own(@rule()), message }
}

// Returns where the message's symbol at `index` is written, or else the end of the message.
pub fn Example.place_of(self, index: Size) -> Place {
  var count = 0, found: Place? = none
  @each_symbol((_, place) => {
    if count == index { found = place }
    count += 1
  }) catch _ {
    panic("only an example that has a question is checked")
  }

  if found is some(place) { return place }
  last = @block.lines.last() else return Place { line: @block.last_line(), offset: 0 }
  last.start.moved_by(last.text.size)
}

fn Example.options(self) -> List<Option> fails Problem {
  @option_words().map(word => Option.from_name(word.lower_ascii()) else fail Problem {
    place: @block.start(),
    message: "`{word}` isn't one of the options: {Option.all.map(option => option.name).join(", ")}.",
  })
}

fn Example.each_symbol(self, visit: fn(u32, Place)) fails Problem {
  options = @options()
  for index, line in @block.lines {
    var at = 0
    while line.text.bytes.decode_char(at) is some((char, size)) {
      place = line.start.moved_by(at)
      if char == '\\' and options.has(:escaped) {
        (symbol, written_size) = escape(line.text[at..])
          else fail Problem { place, message: `A backslash has to start \r, \n, \t, \\ or \xHH.` }

        visit(symbol, place)
        at += written_size
      } else {
        if options.has(:bytes) {
          for byte in line.text.bytes[at..at + size] { visit(byte, place) }
        } else {
          visit(u32(Int(char)), place)
        }

        at += size
      }
    }

    end = line.start.moved_by(line.text.size)
    if options.has(:crlf) { visit(0x0d, end) }
    if options.has(:crlf) or index + 1 < @block.lines.size { visit(0x0a, end) }
  }
}

// Returns the symbol for the escape that the text starts with, and the size of that escape.
fn escape(text: [u8]) -> (u32, Size)? {
  match text {
    [_, 'r', ..] => (0x0d, 2)
    [_, 'n', ..] => (0x0a, 2)
    [_, 't', ..] => (0x09, 2)
    [_, '\\', ..] => (0x5c, 2)
    [_, 'x', high, low, ..] => (u32((try high.to_digit(16)) * 16 + (try low.to_digit(16))), 4)
    else => none
  }
}
