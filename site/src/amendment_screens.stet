// Every amendment, and one amendment with what people can do about it.
import messages { translate }
import ../../share/versions { Version }
import ../../src/amending
import ../../src/amendment_reports { Report, Subject, Summary }
import ./amend_dialog { AmendButton, Mistake }
import ./amendment_views { EffectView, ReplacedBy, WrittenAndRight }
import ./decision_views { Decision, Wording }
import ./entry_views { KindIcon }
import ./layout { Shell }
import ./outcome_views { Objections, OutcomeBadge, Verdict }
import ./words

table Say                          | text: Literal? {
  proposed(name: Text, when: Text) | `Proposed by {name}, {when}`
  reason(reason: Text)             | `Reason: {reason}`
}

Say is translated

view AmendmentsScreen() at "/amendments" in Shell {
  live summaries = await Server.amendment_reports.list()

  <title>{translate("Amendments")}</title>
  <header>
    <hgroup>
      <h1>{translate("Amendments")}</h1>
      <p>
        {translate(
          "An amendment mends a mistake that's too old to strike out. The storekeeper proposes it from a line in the book or from a reweighing, and a grower witnesses it."
        )}
      </p>
    </hgroup>
  </header>
  if @summaries.is_empty() {
    <p class="empty">{translate("Nothing has been amended.")}</p>
  }
  <ul class="list entries">
    for summary in @summaries { <SummaryRow summary={summary}/> }
  </ul>
}

view SummaryRow(summary: Summary) {
  <li class="linked">
    <KindIcon kind={:amendment}/>
    <div>
      <a href="/amendments/{summary.number}">{amendment_views.title(summary.number)}</a>
      <small>{words.day(summary.at)}</small>
      <small class="topic">{amendment_views.topic(summary.subject)}</small>
    </div>
    <span class="trailing"><OutcomeBadge outcome={summary.outcome}/></span>
  </li>
}

view AmendmentScreen(number: Int) at "/amendments/{number}" in Shell {
  live report = await Server.amendment_reports.one(number)
  live summary = @report.summary

  <title>{amendment_views.title(number)}</title>
  <header>
    <hgroup>
      <h1>{amendment_views.title(number)}</h1>
      <p>{say(:proposed(@report.proposed_by, words.moment(@summary.at)))}</p>
    </hgroup>
    <OutcomeBadge outcome={@summary.outcome}/>
  </header>
  <div class="card stack">
    <h2>{amendment_views.topic(@summary.subject)}</h2>
    <WrittenAndRight subject={@summary.subject}/>
    <p>{say(:reason(@summary.reason))}</p>
    <ReplacedBy summary={@summary}/>
  </div>
  <EffectView effect={@report.effect}/>
  <Objections objections={@report.objections}/>
  if @summary.outcome is :waiting { <AmendmentDecision report={@report}/> }
  <Verdict outcome={@summary.outcome}/>
  if @report.may_amend {
    <div class="row screen-only">
      <AmendButton label={translate("Amend it again")} mistake={as_amended(@summary.subject)}/>
    </div>
  }
}

fn as_amended(subject: Subject) -> Mistake {
  match subject {
    :scale(reweighing, _, right) => :scale(reweighing, right)
    :entry(entry) =>
      :entry(entry.origin, Version { grower_id: entry.right.grower_id, weight: entry.right.weight })
  }
}

view AmendmentDecision(report: Report) {
  live number = report.summary.number

  <Decision
    wording={wording()}
    may_witness={report.standing is :may_witness}
    may_object={report.may_object and not report.has_objected}
    may_withdraw={report.may_withdraw}
    on.witness={await Server.amending.witness(@number)}
    on.object={await Server.amending.object(@number, value)}
    on.withdraw={await Server.amending.withdraw(@number, value)}
  >
    match report.standing {
      :is_credited => <p>
        {translate(
          "This amendment credits you with more delivered or less sold, so you can't be its witness."
        )}
      </p>
      :weighed_it => <p>
        {translate(
          "You worked the scale at that reweighing, so you can't witness an amendment of its figure."
        )}
      </p>
      else => {}
    }
    if report.standing is :may_witness {
      <p>{translate("If you know that this is right, you can be its witness.")}</p>
    } else {
      <p>
        {translate(
          "A grower has to witness it, but not one who proposed it, who weighed the figure that it amends, or whom it credits with more delivered or less sold. Until then, what anyone stands to lose is held back from sale."
        )}
      </p>
    }
  </Decision>
}

fn wording() -> Wording {
  Wording {
    witness: translate("Witness this amendment"),
    question: translate("Is this amendment right?"),
    detail: translate("The weights will change as shown, with your name as its witness."),
    yes: translate("Yes, it's right"),
    object_title: translate("Object to this amendment"),
    withdraw_title: translate("Withdraw this amendment?"),
    withdraw_effect: translate("It will never count, and what's held back can then be sold."),
  }
}
