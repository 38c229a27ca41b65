// What the editor has to say about the open text, which goes underneath it.
import icons { Icon }
import ../cursor
import ../rules/doubts { Doubt, doubts_about, doubts_about_addresses }
import ../three_texts { Document }
import ../workspace

// A pasted file of the wrong kind has a mistake on every line.
const most_shown = 50

data Remark { key line: Int, message: Text, is_fault: Bool }

live doubts: List<Doubt> = if workspace.document is :addresses {
  doubts_about_addresses(workspace.known_lines)
} else {
  doubts_about(workspace.sheet.rules, workspace.register)
}

live remarks = workspace.faults.map(it => Remark {
  line: it.line,
  message: it.mistake.message,
  is_fault: true,
}) + @doubts.map(it => Remark { line: it.line, message: it.message, is_fault: false })

pub view Remarks() {
  if @remarks.is_empty() {
    <p class="reminder muted">{reminder_for(workspace.document)}</p>
    return
  }

  <ul class="remarks" aria-label="Remarks">
    for remark in @remarks[..min(most_shown, @remarks.size)] {
      <li class.fault={remark.is_fault}>
        <button class="plain" on.click={cursor.go_to(workspace.document, remark.line)}>
          <Icon name={if remark.is_fault { icons.circle_x } else { icons.info }}/>
          <span><strong>"Line {remark.line}: "</strong>{remark.message}</span>
        </button>
      </li>
    }

    if @remarks.size > most_shown {
      <li class="more muted">"And {@remarks.size - most_shown} more."</li>
    }
  </ul>
}

fn reminder_for(document: Document) -> Str {
  match document {
    :ranges(_) =>
      "Under each [District], write a street, a comma, and its ranges. Exceptions go last."
    :addresses => "1 to 48 stands for its plain numbers, so list the letters too, as in 10A to 10D."
  }
}
