// The gaps and overlaps of one street, in words.
import ../rules/register { Street }
import ../rules/survey { Problem, Survey }
import ../rules/wording { in_words }
import ../workspace
import ./give_menu { GiveMenu }
import ./parts { LineLink }

pub view Problems(survey: Survey) {
  live problems = survey.problems()

  if not @problems.is_empty() {
    <ul class="problems" tabindex="-1">
      for problem in @problems key problem.run.houses[0] {
        <ProblemRow problem={problem} street={survey.street}/>
      }
    </ul>
  }
}

view ProblemRow(problem: Problem, street: Street) {
  // The districts whose lines are involved are the likeliest choices, so they come first.
  live involved =
    workspace.sheet.rules.filter(rule => problem.lines.has(rule.line)).map(rule => rule.district)
  live choices = workspace.districts.sorted_by(district => not @involved.has(district))
  live is_gap = problem.run.verdict is :gap

  <li class={if @is_gap { "gap" } else { "overlap" }}>
    <div class="account">
      <strong class="kind">
        if @is_gap { "Gap" } else { "Overlap" }
      </strong>
      <span class="words">{sentence(problem)}</span>
      <span class="lines">
        for line in problem.lines { <LineLink line={line}/> }
      </span>
    </div>
    <GiveMenu street={street} houses={problem.run.span()} districts={@choices}/>
  </li>
}

fn sentence(problem: Problem) -> Text {
  houses = problem.run.houses
  subject = if houses.size <= 3 {
    in_words(houses.map(house => house.label()))
  } else {
    "{houses.size.with_commas()} addresses, {problem.run.span().label()},"
  }

  verb = if houses.size == 1 { "is" } else { "are" }
  "{subject} {verb} {problem.run.verdict.standing()}."
}
