// Draws the page that lists the keys and says how to write a draft.
import extra/term_ui as ui

const page = """
  Ctrl-S  save                   F2  start a block of rules
  Ctrl-E  export                 F3  start a valid example
  Ctrl-Q  quit                   F4  start an invalid example
  Ctrl-N  next problem           F5  read the whole of the panel
  Ctrl-P  previous problem       Ctrl-K  cut the line
  Ctrl-F  find                   Ctrl-U  paste the cut lines
  Ctrl-Z  undo                   Ctrl-Y  redo

  A draft is Markdown, with rules, examples and sources in fenced blocks:
    ```abnf         ```valid year   ```invalid year   ```sources
    year = 4DIGIT   2027            27                [URI] uri.abnf
    ```             ```             ```               ```

  In a rule, <host, see [URI]> cites the rule host from the source [URI].
  A source is a .md draft or bare ABNF, found from this draft's folder.

  After an example's rule, you can add any of these words:
    crlf     Every line ends with CR LF. Otherwise LF joins the lines.
    escaped  \\r, \\n, \\t, \\\\ and \\xHH stand for characters.
    bytes    The rule matches bytes of UTF-8, and not characters.
  """

// Returns true when the user closes it.
pub fn show() -> Bool {
  var is_closed = false
  ui.dialog("help", "Help", width: :fixed(76), () => {
    for line in page.lines() { ui.label(line) }
    ui.label("")
    is_closed = ui.is_pressed(:escape, help: "go back")
      or ui.is_pressed(:function(1))
      or ui.is_pressed(:char('c'), mods: :ctrl)
    ui.key_help()
  })

  is_closed
}
