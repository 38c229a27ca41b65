// Shows what tidying would do, and does it on request.
import extra/diff_view
import widgets/dialog
import widgets/toasts
import ../edits
import ../rules/join { Obstacle, Reach }
import ../rules/merging { LeftApart }
import ../rules/refusal { Refusal }
import ../rules/tidy { Tidied, tidy }
import ../workspace

type Outcome = ready(Tidied) | refused(Refusal)

fn attempt(reach: Reach) -> Outcome {
  :ready(tidy(workspace.ranges_text, workspace.register, reach) catch refusal {
    return :refused(refusal)
  })
}

pub view TidyDialog(on.close) {
  var reaches_far = false
  live outcome = attempt(if @reaches_far { :distant } else { :touching })
  live joins = if @outcome is :ready(tidied) { tidied.joins } else { 0 }

  fn apply() {
    :ready(tidied) = copy @outcome else return
    if not edits.replace_text(:ranges(workspace.scheme), tidied.text) { return on.close() }
    toasts.show(
      "Made {tidied.joins.with_noun("join", "joins")}. No known address changed district.",
      kind: :success,
    )
    on.close()
  }

  <dialog.Dialog class="tidy" aria-labelledby="tidy-title" on.close={on.close()}>
    <h2 id="tidy-title">"Tidy the {workspace.scheme.name} ranges"</h2>
    match @outcome {
      :refused(refusal) => <p class="alert warning">{refusal.message}</p>
      :ready(tidied) => {
        <label>
          <input type="checkbox" checked={edit @reaches_far}/>
          "Also join across numbers that have no known house"
        </label>
        <Preview tidied={tidied}/>
      }
    }

    <footer>
      <button on.click={on.close()}>
        if @joins > 0 { "Cancel" } else { "Close" }
      </button>
      if @joins > 0 {
        <button class="primary" autofocus on.click={apply()}>
          "Make {@joins.with_noun("join", "joins")}"
        </button>
      }
    </footer>
  </dialog.Dialog>
}

view Preview(tidied: Tidied) {
  if tidied.joins == 0 {
    <p class="outcome">"There's nothing that can safely be joined."</p>
  } else {
    <p class="outcome">
      "Every known address stays in the same district, and every gap and overlap stays as it is."
    </p>
    <diff_view.Diff
      class="changes"
      path={workspace.scheme.title}
      before={workspace.ranges_text}
      after={tidied.text}
      layout={:inline}
    />
  }

  if not tidied.left_apart.is_empty() {
    <h3>"Left apart"</h3>
    <ul class="left-apart">
      for i, pair in tidied.left_apart key i {
        <li>"{name_pair(pair)}: {explain(pair.obstacle)}"</li>
      }
    </ul>
  }
}

fn name_pair(pair: LeftApart) -> Text {
  if pair.first.line == pair.second.line {
    return "{pair.first.street_name}, line {pair.first.line}"
  }

  "{pair.first.street_name}, lines {pair.first.line} and {pair.second.line}"
}

fn explain(obstacle: Obstacle) -> Text {
  match obstacle {
    :takes_known(house) => "one range would take in {house.label()}, which is a known address."
    :takes_from_rival(house) =>
      "one range would take in {house.label()}, which another district claims."
    :loses(house) => "one line's exception would take {house.label()} from the other."
  }
}
