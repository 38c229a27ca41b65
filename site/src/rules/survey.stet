// Judges every known address, and gathers the gaps and overlaps into problems to settle.
import ./house { House }
import ./reasons { reasons_for }
import ./register { Street }
import ./span { Span, side_of }
import ./verdict { Rule, Verdict, is_right, judge }

pub data Plot { house: House, verdict: Verdict }

// `rules` are the ones that name this street.
pub data Survey { street: Street, rules: List<Rule>, plots: List<Plot> }

pub fn survey(street: Street, all_rules: [Rule]) -> Survey {
  claim result.street == street
  claim result.plots.map(plot => plot.house) == street.houses
  claim every plot in result.plots {
    is_right(plot.verdict, all_rules, street.address(plot.house))
  }

  rules = all_rules.filter(rule => rule.street == street.key)
  plots = street.houses.map(house => Plot { house, verdict: judge(rules, street.address(house)) })
  Survey { street, rules, plots }
}

// Known houses that stand next to each other on one side of a street, and share a verdict.
pub data Run { houses: List<House>, verdict: Verdict } where not houses.is_empty()

pub fn Run.span(self) -> Span {
  (from, to) = (@houses[0], @houses[@houses.size - 1])
  if from == to { Span.single(from) } else { Span { side: side_of(from), from, to } }
}

// A gap or an overlap, with the lines that are involved in it.
pub data Problem { run: Run, lines: List<Int> }

pub fn Survey.problems(self) -> List<Problem> {
  runs = runs_in(@plots.filter(plot => plot.house.is_odd()))
    + runs_in(@plots.filter(plot => not plot.house.is_odd()))
  runs
    .filter(run => run.verdict is not :assigned(_))
    .sorted_by(run => run.houses[0])
    .map(run => Problem { run, lines: @lines_involved(run) })
}

fn runs_in(side: [Plot]) -> List<Run> {
  var runs = List<Run>(), houses = List<House>()
  for i, plot in side {
    houses.push(plot.house)
    if side.get(i + 1)?.verdict != plot.verdict {
      runs.push(Run { houses: houses.take(), verdict: plot.verdict })
    }
  }

  runs
}

fn Survey.lines_involved(self, run: Run) -> List<Int> {
  var lines = Set<Int>()
  for house in run.houses {
    for reason in reasons_for(@rules, @street.address(house)) {
      if run.verdict is :gap or reason.bearing is :claims(_) { _ = lines.add(reason.line) }
    }
  }

  lines.keys().sorted()
}

// How many known addresses have each verdict. A disputed address counts for no district.
pub data Tally { assigned: Map<Text, Int> = Map(), gaps: Int = 0, overlaps: Int = 0 }

pub fn Tally.of(surveys: [Survey]) -> Tally {
  var tally = Tally {}
  for each_street in surveys {
    for plot in each_street.plots {
      match plot.verdict {
        :assigned(district) => tally.assigned.get_or_insert(district, 0) += 1
        :gap => tally.gaps += 1
        :overlap(_) => tally.overlaps += 1
      }
    }
  }

  tally
}

pub fn Tally.settled(self) -> Int { @assigned.values().sum() }

pub fn Tally.total(self) -> Int { @settled() + @gaps + @overlaps }
