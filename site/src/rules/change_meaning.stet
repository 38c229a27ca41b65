// Says what the claims in changes.stet mean, in terms of each version's known addresses and lines.
import ./changes { are_among, has_changed, has_no_street_twice, verdict_of }
import ./reading { key_for }
import ./register { Register }
import ./survey { Survey, are_surveys_of }
import ./verdict { Address, Rule, Verdict, is_claimed_by, is_right }

// An address has changed if just one version knows it, or if a district claims it in just one.
pub proof fn changed_means(address: Address, before: SurveyedTexts, now: SurveyedTexts) {
  require before.is_surveyed() and now.is_surveyed()
  claim has_no_street_twice(before.surveys) and has_no_street_twice(now.surveys)
  claim has_changed(address, before.surveys, now.surveys)
    == if before.register.knows(address) and now.register.knows(address) {
      not (keeps_claimants(address, before.rules, now.rules)
        and keeps_claimants(address, now.rules, before.rules))
    } else {
      before.register.knows(address) or now.register.knows(address)
    }

  verdict_is_true(address, before)
  verdict_is_true(address, now)
  if verdict_of(address, before.surveys) is some(was)
      and verdict_of(address, now.surveys) is some(it) {
    // Neither version has a claimant that the other lacks.
    among_means(address, was, before.rules, it, now.rules)
    among_means(address, it, now.rules, was, before.rules)
  }
}

pub spec data SurveyedTexts { register: Register, rules: List<Rule>, surveys: List<Survey> }

pub spec fn SurveyedTexts.is_surveyed(self) -> Bool {
  register.are_distinct(@register.streets) and are_surveys_of(@surveys, @register, @rules)
}

pub proof fn verdict_is_true(address: Address, version: SurveyedTexts) {
  require version.is_surveyed()
  claim has_no_street_twice(version.surveys)
  claim (verdict_of(address, version.surveys) is not none) == version.register.knows(address)
  claim if verdict_of(address, version.surveys) is some(it) { is_right(it, version.rules, address) }
}

spec fn keeps_claimants(address: Address, from: [Rule], to: [Rule]) -> Bool {
  every rule in from {
    if rule.covers(address) {
      any other in to {
        other.covers(address) and key_for(rule.district) == key_for(other.district)
      }
    }
  }
}

proof fn among_means(address: Address, a: Verdict, a_rules: [Rule], b: Verdict, b_rules: [Rule]) {
  require is_right(a, a_rules, address) and is_right(b, b_rules, address)
  claim are_among(a.districts(), b.districts()) == keeps_claimants(address, a_rules, b_rules)

  names_claimants(address, a, a_rules)
  names_claimants(address, b, b_rules)
}

proof fn names_claimants(address: Address, verdict: Verdict, rules: [Rule]) {
  require is_right(verdict, rules, address)
  claim every rule in rules {
    if rule.covers(address) { verdict.districts().has(rule.district) }
  }

  claim every name in verdict.districts() { is_claimed_by(rules, name, address) }
}
