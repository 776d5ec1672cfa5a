// Asks for a sheet, and then shows its problems or its preview.
import browser
import icons { Icon }
import uploads
import widgets/dialog
import ../rules/revision { Revision }
import ../rules/sheet { read_sheet }
import ../workspace
import ./import_preview { ImportPreview }

data Offer { revision: Revision, ignored: List<Text> }

pub view ImportDialog(on.close) {
  var pasted = ""
  var problems = List<Text>()
  var offer: Offer? = none

  fn consider(text: Str) {
    sheet = read_sheet(text) catch faulty {
      @problems = faulty.problems.map(problem => "Row {problem.row}: {problem.sentence}")
      return
    }

    @problems = []
    @offer = Offer { revision: Revision(workspace.document, sheet), ignored: sheet.ignored }
  }

  action read_file(file: File) {
    restart if running

    if await Files.read_text(file) is some(text) {
      consider(text)
    } else {
      @problems = [
        "That file can’t be read as UTF-8 text. Save it as “CSV UTF-8”, or paste its cells.",
      ]
    }
  }

  if @offer is some(offer) {
    <ImportPreview
      revision={offer.revision}
      ignored={offer.ignored}
      on.back={@offer = none}
      on.close={on.close()}
    />
  } else {
    <dialog.AlertDialog class="import" aria-label="Import draft" on.close={on.close()}>
      <h2>"Import draft"</h2>
      if not @problems.is_empty() { <Problems problems={@problems}/> }
      <div class="scroll">
        <p>
          "Row 1 needs the headings Group and Feature, and may have Clause, Essential group, Needs, "
          "Note and Was. You’ll see what would change before anything does."
        </p>
        <uploads.FileButton
          accept=".csv,.tsv,.txt"
          multiple={false}
          on.files={for file in value { read_file(file) }}
        >
          <Icon name={icons.folder_open}/>"Choose a CSV file"
        </uploads.FileButton>
        <label for="cells">"Or paste cells"</label>
        <textarea
          id="cells"
          autofocus
          spellcheck="false"
          wrap="off"
          value={edit @pasted}
        ></textarea>
        <small class="muted">
          "Separate cells by commas or tabs, and needs by semicolons. Under Needs, write a "
          "semicolon within a name twice. To rename a feature, put its old name under Was."
        </small>
      </div>
      <footer>
        <button on.click={on.close()}>"Cancel"</button>
        <button class="primary" disabled={@pasted.is_blank()} on.click={consider(@pasted)}>
          "Preview"
        </button>
      </footer>
    </dialog.AlertDialog>
  }
}

view Problems(problems: [Text]) {
  <div class="problems alert danger" role="alert" tabindex="0">
    <strong>
      "Nothing was imported. The sheet has {problems.size.with_noun("problem", "problems")}."
    </strong>
    <ul>
      for at, problem in problems key at { <li>{problem}</li> }
    </ul>
  </div>
}
