// What has become of a reweighing or an amendment.
import messages { translate }
import ../../src/decisions { Objection, Outcome }
import ./words

table Say                                         | text: Literal? {
  witnessed(name: Text, when: Text)               | `Witnessed by {name}, {when}`
  withdrawn(name: Text, when: Text, reason: Text) | `Withdrawn by {name}, {when}: {reason}`
  objects(name: Text, reason: Text)               | `{name} objected: {reason}`
}

Say is translated

pub view OutcomeBadge(outcome: Outcome) {
  match outcome {
    :waiting => <span class="badge warning">{translate("Waiting for a witness")}</span>
    :witnessed(..) => <span class="badge success">{translate("Witnessed")}</span>
    :withdrawn(..) => <span class="badge">{translate("Withdrawn")}</span>
  }
}

pub view Objections(objections: List<Objection>) {
  for objection in objections {
    <p class="alert danger">{say(:objects(objection.name, objection.reason))}</p>
  }
}

pub view Verdict(outcome: Outcome) {
  match outcome {
    :waiting => {}
    :witnessed(by, at) => <p class="alert success">{say(:witnessed(by, words.moment(at)))}</p>
    :withdrawn(by, at, reason) => <p class="alert">
      {say(:withdrawn(by, words.moment(at), reason))}
    </p>
  }
}
