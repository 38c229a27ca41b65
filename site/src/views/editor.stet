// The left of the page, where the lines are typed.
import extra/code_view { CodeField, Mark }
import widgets/tabs
import ../workspace { Document }

const documents = [Document.ranges(:postal), :ranges(:service), :addresses]

pub view Editor() {
  <section class="editor" aria-label="Editor">
    <tabs.Tabs
      id="documents"
      aria-label="Texts"
      items={documents}
      selected={workspace.document}
      on.select={workspace.open(value)}
    >
      view label(document) { {document.title()} }
    </tabs.Tabs>
    <tabs.Panel id="documents" class="sheet">
      <Field key={workspace.document.title()} document={workspace.document} text={workspace.text}/>
    </tabs.Panel>
  </section>
}

// CodeField edits a var of its own, so that's kept in step with the saved text in both directions.
view Field(document: Document, text: Str) {
  var draft: Text = text
  live marks = workspace.faults.map(fault =>
    Mark { line: fault.line, start: fault.mistake.start, end: fault.mistake.end }
  )

  task follow_saved_text {
    restart on text

    @draft = text
  }

  task save_draft {
    restart on @draft

    if @draft != text { workspace.type_into(document, @draft) }
  }

  <CodeField id="lines" aria-label="Lines" language="ini" marks={@marks} value={edit @draft}/>
}
