// A line above the screens, while a reweighing or an amendment needs people's attention.
import icons { Icon }
import messages { translate }
import ../../src/reports { Activity }

pub view News(activity: Activity) {
  match activity {
    :quiet => {}
    :weighing => <NewsLink
      to="/reweighings/now"
      text={translate("The pile is being weighed now.")}
    />
    :waiting(number, may_witness) => <NewsLink
      to="/reweighings/{number}"
      text={
        if may_witness {
          translate("The pile was reweighed. Did you see it? It needs a witness.")
        } else {
          translate("A reweighing is waiting for a witness.")
        }
      }
    />
    :amending(number, may_witness) => <NewsLink
      to="/amendments/{number}"
      text={
        if may_witness {
          translate("The storekeeper wants to amend the book. Is it right? It needs a witness.")
        } else {
          translate("An amendment is waiting for a witness.")
        }
      }
    />
  }
}

view NewsLink(to: Href, text: Str) {
  <a class="news" href={to}>
    <Icon name={icons.scale}/>
    <span>{text}</span>
    <Icon name={icons.chevron_right}/>
  </a>
}
