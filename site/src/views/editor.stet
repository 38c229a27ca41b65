// The left of the page, where the lines are typed.
import browser
import icons { Icon }
import uploads
import extra/code_view { CodeField, Mark }
import widgets/tabs
import ../cursor
import ../edits
import ../files
import ../three_texts { Document, documents }
import ../workspace
import ./margin { Margin }
import ./remarks { Remarks }

pub view Editor() {
  <uploads.DropZone class="editor" on.files={open_first(value)}>
    <header>
      <tabs.Tabs
        id="documents"
        aria-label="Texts"
        items={documents}
        selected={workspace.document}
        on.select={workspace.open(value)}
      >
        view label(document) { {document.title()} }
      </tabs.Tabs>
      <FileButtons/>
    </header>
    <tabs.Panel key={workspace.document.title()} id="documents" class="sheet">
      <Field document={workspace.document} text={workspace.text}/>
    </tabs.Panel>
    <Remarks/>
  </uploads.DropZone>
}

view FileButtons() {
  <uploads.FileButton
    class="ghost icon small"
    aria-label="Open a file here"
    data-tip="Open a file here"
    accept=".txt,text/plain"
    multiple={false}
    on.files={open_first(value)}
  >
    <Icon name={icons.folder_open}/>
  </uploads.FileButton>
  <button
    class="ghost icon small"
    aria-label="Download this text"
    data-tip="Download this text"
    on.click={files.download_text(workspace.document)}
  >
    <Icon name={icons.download}/>
  </button>
}

fn open_first(chosen: [File]) {
  if chosen.first() is some(file) { files.open(file) }
}

// CodeField edits a var of its own, so that's kept in step with the saved text in both directions.
view Field(document: Document, text: Str) {
  var draft: Text = text
  live marks = workspace.faults.map(fault => Mark {
    line: fault.line,
    start: fault.mistake.start,
    end: fault.mistake.end,
  })

  task follow_saved_text {
    restart on text

    if @draft == text { return }
    @draft = text
    forget_typing()
  }

  task save_draft {
    restart on @draft

    if @draft != text { edits.type_into(document, @draft) }
  }

  <div class="ruled">
    <Margin/>
    <CodeField
      id={cursor.field_id}
      aria-label="Lines"
      language="ini"
      line_numbers={false}
      marks={@marks}
      placeholder={placeholder_for(document)}
      value={edit @draft}
      on.keyup={follow_caret(event.handle)}
      on.pointerup={follow_caret(event.handle)}
    />
  </div>
}

// The browser's undo steps only fit the text that they were typed in, and it drops them when their
// field leaves the page. A new `key` would do that too, but Stet would then say that typing was
// lost.
fn forget_typing() {
  field = document.get_element_by_id(cursor.field_id) else return
  had_focus = document.active_element?.id == cursor.field_id
  _ = field.parent_node?.insert_before(field, field.next_sibling)
  if had_focus { field.focus(prevent_scroll: true) }
}

fn placeholder_for(document: Document) -> Str {
  match document {
    :ranges(_) => "[Riverside]\nMill Road, odd 1 to 47A, except 13"
    :addresses => "Mill Road, 1 to 48, 10A\n2A Pippin Close"
  }
}

fn follow_caret(handle: EventHandle) {
  field = browser.event_of(handle)?.target?.as<HTMLTextAreaElement>() else return
  cursor.note_caret(String.slice(field.value, 0, field.selection_start))
}
