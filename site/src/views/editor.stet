// The dialog in which corner points are pasted, opened from a file or edited.
import router
import uploads
import extra/code_view { CodeField, Mark }
import widgets/dialog
import widgets/toasts
import ../plot/wording
import ../rules/notation { Parsed, parse }
import ../rules/notation/mistakes { Mistake }
import ../state/bench

// This is many times the size of the longest sequence's text.
const largest_file = 4_000_000

type Outcome = good(Parsed) | bad(Mistake)

var is_open = false
var draft = ""
var unedited = ""

live has_edits = @draft != @unedited
live outcome: Outcome = Outcome.good(parse(@draft)) catch mistake { Outcome.bad(mistake) }

// A draft that was left by Escape is still there. Only Cancel throws one away.
pub fn open() {
  if not @has_edits {
    @draft = bench.sequence_text()
    @unedited = @draft
  }

  @is_open = true
}

fn close_and_forget() { (@is_open, @draft, @unedited) = (false, "", "") }

task guard_draft {
  run while @has_edits

  await router.ask_before_leaving("Leave, and lose the corners that you haven't plotted?")
}

action open_file(file: File) {
  restart if running

  if Files.size(file) <= largest_file and await Files.read_text(file) is some(text) {
    question = "Replace your text with {Files.name(file)}?"
    if not @has_edits
        or await dialog.confirm(question, accept: "Replace it", decline: "Keep my text") {
      @draft = text
    }
  } else {
    toasts.show("{Files.name(file)} isn't a text file of up to 4 MB.", kind: :warning)
  }
}

fn marks() -> List<Mark> {
  :bad(mistake) = @outcome else return []
  [Mark { line: mistake.line, start: 0, end: @draft.lines().get(mistake.line - 1)?.size else 0 }]
}

pub view Editor() {
  if not @is_open { return }
  <dialog.AlertDialog class="editor" aria-label="Your own sequence" on.close={@is_open = false}>
    <h2>"Your own sequence"</h2>
    <div class="sheet">
      // The field's own way out is Escape and then Tab, but here Escape closes the dialog.
      <CodeField
        aria-label="Corner points"
        autofocus
        value={edit @draft}
        marks={marks()}
        on.keydown.tab.prevent={Window.focus("open-file")}
      />
      <Guide/>
    </div>
    <Status/>
    <footer>
      <uploads.FileButton
        id="open-file"
        accept=".txt,.csv,.tsv"
        multiple={false}
        on.files={for file in value { open_file(file) }}
      >
        "Open a file"
      </uploads.FileButton>
      <button on.click={Files.download(Files.from_bytes("sequence.txt", "text/plain", @draft))}>
        "Download"
      </button>
      <button class="end" on.click={close_and_forget()}>"Cancel"</button>
      <button
        class="primary"
        disabled={@outcome is :bad(_)}
        on.click={
          bench.open_own(@draft)
          close_and_forget()
        }
      >
        "Plot it"
      </button>
    </footer>
  </dialog.AlertDialog>
}

view Guide() {
  <div class="guide">
    <p>
      "Paste over this, or edit it. Each line is a corner: a time in µs, and then read, phase and slice in mT/m. Straight lines join them, from 0 and back to 0."
    </p>
    <pre>
      "name One pulse\nrepeat 100\nperiod 5 ms\ntable pe -20 to 30 in 6\n 200  20  pe  -0.5*pe\n1200  20  pe  -0.5*pe\n1400   0   0   0"
    </pre>
    <p>
      "The first three lines are optional, as are tables. A table steps once a repetition, and may list its values: “table dx 30 0 -21.2”. Spaces, tabs or commas part the columns. For milliseconds, add the header “time_ms read phase slice”."
    </p>
  </div>
}

view Status() {
  <p role="status" class.danger={@outcome is :bad(_)}>
    match @outcome {
      :bad(mistake) => "Line {mistake.line}: {mistake.message}"
      :good(parsed) => {
        "{wording.summary(parsed.sequence)}."
        if parsed.rounded > 0 {
          " {parsed.rounded.with_noun("strength")} will be rounded to 0.001 mT/m."
        }
        if bench.own is some(own) and own != parsed.sequence {
          " This will replace your saved “{own.name}”."
        }
      }
    }
  </p>
}
