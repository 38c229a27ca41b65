// Judges every known address, and gathers the gaps and overlaps into problems to settle.
import ./house { House }
import ./landmarks { first_shared }
import ./reasons { reasons_for }
import ./register { Register, Street }
import ./span { Numbers, Span, side_of }
import ./verdict { Rule, Verdict, is_alone, is_disputed, is_right, is_unclaimed, judge }

pub data Plot { house: House, verdict: Verdict }

// `rules` are the ones that name this street.
pub type Survey {
  pub readonly street: Street,
  pub readonly rules: List<Rule>,
  pub readonly plots: List<Plot>,
}
  claim @plots.map(plot => plot.house) == @street.houses
  claim every plot in @plots { is_right(plot.verdict, @rules, @street.address(plot.house)) }

pub fn survey(street: Street, all_rules: [Rule]) -> Survey {
  claim result.street == street
  claim result.rules == all_rules.filter(rule => rule.street == street.key)
  claim result.plots.map(plot => plot.house) == street.houses
  claim every plot in result.plots {
    is_right(plot.verdict, all_rules, street.address(plot.house))
  }

  rules = all_rules.filter(rule => rule.street == street.key)
  plots = street.houses.map(house => Plot { house, verdict: judge(rules, street.address(house)) })
  Survey { street, rules, plots }
}

pub fn survey_all(register: Register, rules: [Rule]) -> List<Survey> {
  claim are_surveys_of(result, register, rules)

  register.streets.map(street => survey(street, rules))
}

pub spec fn are_surveys_of(surveys: [Survey], register: Register, rules: [Rule]) -> Bool {
  surveys.size == register.streets.size and every i, it in surveys {
    it.street == register.streets[i]
      and every plot in it.plots { is_right(plot.verdict, rules, it.street.address(plot.house)) }
  }
}

// Known houses that stand next to each other on one side of a street, and share a verdict.
pub data Run { houses: List<House>, verdict: Verdict } where not houses.is_empty()

pub fn Run.span(self) -> Span {
  claim result.is_writable()

  Span.along_side(@houses[0], @houses[@houses.size - 1])
}

// A gap or an overlap, with the lines that are involved in it.
pub data Problem { run: Run, lines: List<Int> }

pub fn Survey.problems(self) -> List<Problem> {
  // A problem never assigns a house, and what it says of each of its houses is right.
  claim every problem in result {
    problem.run.verdict is not :assigned(_) and every house in problem.run.houses {
      @street.houses.has(house) and is_right(problem.run.verdict, @rules, @street.address(house))
    }
  }

  // No overlap or gap goes unlisted.
  claim every house in @street.houses {
    if is_disputed(@rules, @street.address(house)) or is_unclaimed(@rules, @street.address(house)) {
      any problem in result { problem.run.houses.has(house) }
    }
  }

  unsettled_runs(@plots, @rules).map(run => Problem { run, lines: @lines_involved(run) })
}

fn unsettled_runs(plots: [Plot], rules: [Rule]) -> List<Run> {
  claim every run in result { run.verdict is not :assigned(_) and run.is_among(plots) }
  claim every plot in plots { plot.verdict is :assigned(_) or plot.is_among(result) }

  runs = runs_in(plots.filter(plot => plot.house.is_odd()), rules)
    + runs_in(plots.filter(plot => not plot.house.is_odd()), rules)
  prove every run in runs { run.is_among(plots) }
  runs.filter(run => run.verdict is not :assigned(_)).sorted_by(run => run.houses[0])
}

spec fn Run.is_among(self, plots: [Plot]) -> Bool {
  every house in @houses {
    any plot in plots { plot.house == house and plot.verdict == @verdict }
  }
}

spec fn Plot.is_among(self, runs: [Run]) -> Bool {
  any run in runs { run.verdict == @verdict and run.houses.has(@house) }
}

fn runs_in(side: [Plot], rules: [Rule]) -> List<Run> {
  claim every run in result { run.is_among(side) }
  claim every plot in side { plot.is_among(result) }

  var runs = List<Run>(), houses = List<House>()
  for i, plot in side {
    // Each earlier plot is in a finished run, or in the one that this plot continues.
    invariant every k in 0..i {
      side[k].is_among(runs) or (houses.has(side[k].house) and side[k].verdict == side[i].verdict)
    }

    houses.push(plot.house)
    if i + 1 == side.size or not are_one_run(plot, side[i + 1], rules) {
      runs.push(Run { houses: houses.take(), verdict: plot.verdict })
    }
  }

  runs
}

// A problem is settled as one range, so it mustn't reach over another district's unbuilt numbers.
fn are_one_run(plot: Plot, next: Plot, rules: [Rule]) -> Bool {
  if plot.verdict != next.verdict { return false }
  if plot.verdict is :assigned(_) { return true }
  between = Numbers {
    spans: [Span { side: side_of(plot.house), from: plot.house, to: next.house }],
  }

  named = plot.verdict.districts()
  rules.all(rule => named.has(rule.district) or first_shared(between, rule.numbers) is none)
}

fn Survey.lines_involved(self, run: Run) -> List<Int> {
  var lines = Set<Int>()
  for house in run.houses {
    for reason in reasons_for(@rules, @street.address(house)) {
      if run.verdict is :gap or reason.bearing is :claims(_) { _ = lines.add(reason.line) }
    }
  }

  lines.keys().sorted()
}

// How many known addresses have each verdict. A disputed address counts for no district.
pub data Tally { assigned: Map<Text, Int> = Map(), gaps: Int = 0, overlaps: Int = 0 }

spec fn Survey.count_alone(self, district: Text) -> Int {
  @plots.count(plot => is_alone(@rules, district, @street.address(plot.house)))
}

spec fn Survey.count_disputed(self) -> Int {
  @plots.count(plot => is_disputed(@rules, @street.address(plot.house)))
}

spec fn Survey.count_unclaimed(self) -> Int {
  @plots.count(plot => is_unclaimed(@rules, @street.address(plot.house)))
}

pub fn Tally.of(surveys: [Survey]) -> Tally {
  // A district's count is of the addresses that it alone claims, so it never includes an overlap.
  claim every district: Text {
    result.count_of(district) == surveys.sum(it => it.count_alone(district))
  }

  claim result.overlaps == surveys.sum(it => it.count_disputed())
  claim result.gaps == surveys.sum(it => it.count_unclaimed())

  // Every known address is counted once.
  claim result.assigned.values().sum() + result.gaps + result.overlaps
    == surveys.sum(it => it.plots.size)

  var tally = Tally {}
  for each_street in surveys { tally.add(each_street) }
  tally
}

fn Tally.add(edit self, surveyed: Survey) {
  claim every district: Text {
    @count_of(district) == (old self).count_of(district) + surveyed.count_alone(district)
  }

  claim @overlaps == old @overlaps + surveyed.count_disputed()
  claim @gaps == old @gaps + surveyed.count_unclaimed()
  claim @assigned.values().sum() + @gaps + @overlaps
    == old (@assigned.values().sum() + @gaps + @overlaps) + surveyed.plots.size

  for at, plot in surveyed.plots {
    invariant every district: Text {
      @count_of(district)
        == (old self).count_of(district) + surveyed.plots[..at].count(
          it => is_alone(surveyed.rules, district, surveyed.street.address(it.house))
        )
    }

    invariant @overlaps
      == old @overlaps + surveyed.plots[..at].count(
        it => is_disputed(surveyed.rules, surveyed.street.address(it.house))
      )
    invariant @gaps
      == old @gaps + surveyed.plots[..at].count(
        it => is_unclaimed(surveyed.rules, surveyed.street.address(it.house))
      )
    invariant @assigned.values().sum() + @gaps + @overlaps
      == old (@assigned.values().sum() + @gaps + @overlaps) + at

    match plot.verdict {
      :assigned(district) => @assigned.get_or_insert(district, 0) += 1
      :gap => @gaps += 1
      :overlap(_) => @overlaps += 1
    }
  }
}

pub fn Tally.count_of(self, district: Str) -> Int { @assigned.get(district) else 0 }

pub fn Tally.settled(self) -> Int { @assigned.values().sum() }

pub fn Tally.total(self) -> Int { @settled() + @gaps + @overlaps }
