// What people are told and asked about a reweighing that's waiting for a witness.
import messages { translate }
import ../../src/reports { Report }
import ../../src/witnessing
import ./decision_views { Decision, Wording }
import ./reweighing_views { entered_in_all, is_large_loss }
import ./words

table Say                  | text: Literal? {
  did_you_see(found: Text) | `Did you see the pile weigh {found}?`
}

Say is translated

pub view ReweighingDecision(report: Report) {
  live summary = report.summary
  live may_witness = report.standing is :may_witness

  <Decision
    wording={wording(report)}
    may_witness={@may_witness}
    may_object={@may_witness and not report.has_objected}
    may_withdraw={report.may_withdraw}
    on.witness={await Server.witnessing.witness(@summary.number)}
    on.object={await Server.witnessing.object(@summary.number, value)}
    on.withdraw={await Server.witnessing.withdraw(@summary.number, value)}
  >
    if is_large_loss(@summary.in_book, @summary.found) {
      <p class="alert warning">
        {translate("That's a large loss. Check that no load was missed.")}
      </p>
    }
    if @may_witness {
      <p>
        {translate(
          "If you watched the weighing and these figures are right, you can be its witness."
        )}
      </p>
    } else {
      <p>
        {translate(
          "A grower other than the storekeeper has to witness it. Until then, each share is held back from sale."
        )}
      </p>
    }
  </Decision>
}

fn wording(report: Report) -> Wording {
  var detail =
    translate("The loss will be shared out, with your name as its witness. This can't be undone.")
  if not report.entered.is_empty() { detail = "{entered_in_all(report.entered)} {detail}" }
  Wording {
    witness: translate("I witnessed this"),
    question: say(:did_you_see(words.kg(report.summary.found))),
    detail,
    yes: translate("Yes, I saw it"),
    object_title: translate("Object to this reweighing"),
    withdraw_title: translate("Withdraw this reweighing?"),
    withdraw_effect: translate("It will never count, and the pile can be weighed again."),
    withdraw_warning: translate(
      "The shares that are held back can then be sold, and deliveries made since will share the next loss."
    ),
  }
}
