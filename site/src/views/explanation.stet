// Says which district has an address, and why.
import ../comparison
import ../lookup
import ../rules/house { House }
import ../rules/reasons { Bearing, reasons_for }
import ../rules/span { Span }
import ../rules/typed_address { Typed }
import ../rules/verdict { Verdict, judge }
import ../three_texts { Scheme }
import ../workspace
import ./colors { hue_of }
import ./give_menu { GiveMenu }
import ./parts { DistrictName, DocumentLink, LineLink }

pub view Explanation(typed: Typed) {
  live verdict = judge(workspace.sheet.rules, typed.address())
  live reasons = reasons_for(workspace.sheet.rules, typed.address())
  live is_known = workspace.register.knows(typed.address())

  <div class="explanation">
    <div
      id={lookup.answer_id}
      class="verdict"
      class.gap={@verdict is :gap}
      class.overlap={@verdict is :overlap(_)}
      class.unknown={not @is_known}
      style.--hue={@verdict.districts().first().map(district => hue_of(district))}
      role="status"
    >
      <h3>{typed.label()}</h3>
      <p>
        if @is_known { {sentence(@verdict)} } else { {sentence_if_unknown(@verdict)} }
      </p>
      if comparison.change_at(typed.address()) is some(change) {
        <p class="was">"In the agreed version, it {sentence_before(change.before)}"</p>
      }
    </div>
    for i, it in workspace.unreadable_lines key i {
      // No other line of the known addresses could make a known one unknown.
      if it.document is :addresses and @is_known { continue }
      <p class="caution">
        if it.document is :addresses { <DocumentLink to={it}/> } else { <LineLink line={it.line}/> }
        " can't be read, so this answer may be wrong."
      </p>
    }

    <ul class="reasons">
      for i, reason in @reasons key i {
        <li>
          <LineLink line={reason.line}/>
          <span>
            <DistrictName district={reason.district}/>" {describe(reason.bearing, typed.house)}"
          </span>
        </li>
      }

      if @reasons.is_empty() { <li><span>{no_reason(typed)}</span></li> }
    </ul>
    if @is_known and workspace.register.street(typed.address().street) is some(street) {
      <div>
        <GiveMenu
          street={street}
          houses={Span.single(typed.house)}
          districts={workspace.districts.filter(district => @verdict != :assigned(district))}
        />
      </div>
      <OtherScheme typed={typed}/>
    }
  </div>
}

fn sentence(verdict: Verdict) -> Text {
  outcome = if verdict is :overlap(_) { ", so it isn't assigned" } else { "" }
  "is {verdict.standing()}{outcome}."
}

fn sentence_if_unknown(verdict: Verdict) -> Text {
  if verdict is :gap { return "isn't a known address, and no district claims it." }
  "isn't a known address. It would be {verdict.standing()}."
}

fn sentence_before(verdict: Verdict?) -> Text {
  if verdict is some(known) { "was {known.standing()}." } else { "wasn't a known address." }
}

fn describe(bearing: Bearing, house: House) -> Text {
  match bearing {
    :claims(span) if span.is_single() => "names it."
    :claims(span) => "has it in “{span.label()}”."
    :excepts(span) => "leaves it out, with “except {span.label()}”."
    :ends_before(end) if end.number == house.number =>
      "stops at {end.label()}, and {house.label()} comes after that."
    :ends_before(end) => "stops at {end.label()}."
    :starts_after(start) => "starts at {start.label()}."
    :keeps_to_other_side(span) => "only has the {span.side.name} side here."
  }
}

fn no_reason(typed: Typed) -> Text {
  street = typed.address().street
  if workspace.sheet.rules.any(rule => rule.street == street) {
    return "No line has that side of the street."
  }

  unnamed = "No line names {typed.street_name}."
  if workspace.register.street(street) is not none { return unnamed }
  likely = workspace.register.likeliest_name(street) else return unnamed
  "{unnamed} Did you mean {likely}?"
}

// The address's district of the kind that the strips aren't showing.
view OtherScheme(typed: Typed) {
  live other: Scheme = if workspace.scheme == :postal { :service } else { :postal }
  live sheet = workspace.sheet_of(@other)

  <p class="other muted">
    <button class="link" on.click={workspace.open(:ranges(@other))}>
      "{@other.title} district"
    </button>
    ": "
    if not @sheet.faults.is_empty() {
      "uncertain, as a line can't be read"
    } else {
      {judge(@sheet.rules, typed.address()).label()}
    }
  </p>
}
