// The parts of a reweighing that several screens show.
import messages { translate }
import ../../share/kilograms { Kg }
import ../../src/entries { Entry }
import ../../src/reports { NamedShare, NamedReworkedShare, Summary }
import ./words

table Say                                         | text: Literal? {
  reweighing(number: Int)                         | `Reweighing {number}`
  part_of_pile(had: Text, pile: Text, part: Text) | `{had} of {pile} is {part} of the pile, so it bears {part} of the loss.`
  about(percent: Text)                            | `about {percent}`
  entered(count: Int, change: Text)               | `{count, plural, one {# entry was} other {# entries were}} recorded during the weighing, with a net change of {change}.`
  reworked_by(number: Int)                        | `Reworked by amendment {number}`
  oversold_here(weight: Text)                     | `{weight} had been oversold, so this weight was put at zero.`
  borne_here(weight: Text)                        | `{weight} of this share is borne for others who had oversold.`
}

Say is translated

pub fn title(number: Int) -> Text { say(:reweighing(number)) }

pub fn entered_in_all(entered: [Entry]) -> Text {
  say(:entered(entered.size, words.change(entered.sum(entry => entry.change))))
}

pub view ReworkedBadge(summary: Summary) {
  if summary.reworked is some(reworked) {
    <span class="badge warning">
      {if reworked.amended_by is none { translate("Reworked") } else { translate("Amended") }}
    </span>
  }
}

pub view ReworkedBy(number: Int) {
  <a class="mark" href="/amendments/{number}">{say(:reworked_by(number))}</a>
}

// What the book said, what the scale said, and the difference. That's only a loss once it's final.
pub view Figures(in_book: Kg, found: Kg, is_final: Bool = true) {
  live gap = in_book - found

  <dl class="sum figures">
    <div><dt>{translate("In the book")}</dt><dd>{words.kg(in_book)}</dd></div>
    <div><dt>{translate("On the scale")}</dt><dd>{words.kg(found)}</dd></div>
    <div class="dried">
      if is_final {
        <dt>{translate("Lighter by")}</dt>
        <dd>"{words.kg(@gap)} " <small>{words.percent(@gap, in_book)}</small></dd>
      } else {
        <dt>
          {if @gap < 0 { translate("Over by") } else { translate("Short by") }}
        </dt>
        <dd>{words.kg(@gap.abs())}</dd>
      }
    </div>
  </dl>
}

// Drying rarely takes more than a fifth, so a larger loss is more often a load that was missed.
pub fn is_large_loss(in_book: Kg, found: Kg) -> Bool { (in_book - found) * 5 > in_book }

// How one grower's share was worked out.
pub view ShareSum(summary: Summary, share: NamedShare) {
  live percent = words.percent(share.had, summary.in_book)
  live part = if words.percent_is_rounded(share.had, summary.in_book) {
    say(:about(@percent))
  } else {
    @percent
  }

  <Sum had={share.had} loss={share.loss} left={share.left} class="share"/>
  <p class="muted">{say(:part_of_pile(words.kg(share.had), words.kg(summary.in_book), @part))}</p>
}

// The same in the amended book.
pub view ReworkedShareSum(share: NamedReworkedShare) {
  <Sum had={share.had} loss={share.loss} left={share.left} class="reworked-share"/>
  if share.had < 0 {
    <p class="muted">{say(:oversold_here(words.kg(-share.had)))}</p>
  }
  if share.borne > 0 {
    <p class="muted">{say(:borne_here(words.kg(share.borne)))}</p>
  }
}

view Sum(had: Kg, loss: Kg, left: Kg, ...dl) {
  <dl class="sum" ...>
    <div><dt>{translate("Had")}</dt><dd>{words.kg(had)}</dd></div>
    <div class="dried"><dt>{translate("Share of the loss")}</dt><dd>{words.change(-loss)}</dd></div>
    <div><dt>{translate("Left")}</dt><dd>{words.kg(left)}</dd></div>
  </dl>
}
