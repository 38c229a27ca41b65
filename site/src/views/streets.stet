// The middle of the page, which has a card for each known street.
import ../rules/survey { Survey }
import ../workspace
import ./problems { Problems }
import ./strip { Strip }

pub view Streets() {
  <section id="streets" class="streets" aria-label="Streets">
    if workspace.surveys.is_empty() {
      <div class="empty">
        <h2>"No streets yet"</h2>
        <p>
          "List the houses that exist, as in “Mill Road, 1 to 48, 10A”, and they're drawn here."
        </p>
        <button on.click={workspace.open(:addresses)}>"List known addresses"</button>
      </div>
    }

    for survey in workspace.surveys key survey.street.key row_height 300 {
      <StreetCard survey={survey}/>
    }
  </section>
}

view StreetCard(survey: Survey) {
  <article class="street" aria-label={survey.street.name}>
    <header>
      <h2>{survey.street.name}</h2>
      <span class="muted">{survey.plots.size.with_noun("address", "addresses")}</span>
    </header>
    <Strip survey={survey}/>
    <Problems survey={survey}/>
  </article>
}
