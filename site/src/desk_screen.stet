// Where the storekeeper writes in the book, and checks what she has just written.
import messages { translate }
import widgets/tabs
import ../../src/entries { Entry, Kind }
import ../../src/pile { Pile }
import ./desk_forms { DeliveryForm, SaleForm }
import ./entry_views { ChangeOf, Details, KindIcon }
import ./hero { Hero }
import ./layout { Shell }
import ./mend_button { MendButton }
import ./words

view DeskScreen() at "/desk" in Shell {
  live pile = await Server.pile.now()
  live latest = await Server.entries.latest()
  var kind = Kind.delivery

  <title>{translate("Record")}</title>
  <Hero label={translate("In the store")} weight={@pile.total} class="slim"/>
  <div class="columns desk">
    <div class="card stack">
      <tabs.Tabs
        id="kinds"
        aria-label={translate("Record")}
        items={[Kind.delivery, Kind.sale]}
        selected={@kind}
        on.select={@kind = value}
      >
        view label(tab) { {words.kind(tab)} }
      </tabs.Tabs>
      <tabs.Panel id="kinds">
        // A hidden form keeps what was typed in it.
        <div hidden={@kind is not :delivery}>
          <DeliveryForm holdings={@pile.holdings} is_weighing={@pile.is_weighing}/>
        </div>
        <div hidden={@kind is not :sale}>
          <SaleForm holdings={@pile.holdings} is_weighing={@pile.is_weighing}/>
        </div>
      </tabs.Panel>
    </div>
    <div class="stack">
      <h2>{translate("Just written")}</h2>
      if @latest.is_empty() {
        <p class="empty">{translate("The book is still blank.")}</p>
      }
      <ul class="list entries">
        for entry in @latest { <EntryRow entry={entry}/> }
      </ul>
    </div>
  </div>
}

view EntryRow(entry: Entry) {
  <li tabindex="-1">
    <KindIcon kind={entry.kind}/>
    <div>
      <a href="/growers/{entry.grower_id}">{entry.grower}</a>
      <small>"{words.kind(entry.kind)} · {words.moment(entry.at)}"</small>
      <small class="details"><Details entry={entry}/></small>
    </div>
    <ChangeOf entry={entry}/>
    <span class="strike"><MendButton entry={entry}/></span>
  </li>
}
