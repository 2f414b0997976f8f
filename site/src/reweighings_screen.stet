// Every reweighing, newest first.
import icons { Icon }
import messages { translate }
import router
import ../../src/account
import ../../src/reports { Summary }
import ../../src/scale
import ./entry_views { KindIcon }
import ./layout { Shell }
import ./outcome_views { OutcomeBadge }
import ./reweighing_views { ReworkedBadge }
import ./words

view ReweighingsScreen() at "/reweighings" in Shell {
  live summaries = await Server.reports.list()
  live me = await Server.account.me()
  live activity = await Server.reports.activity()

  <title>{translate("Reweighings")}</title>
  <header>
    <hgroup>
      <h1>{translate("Reweighings")}</h1>
      <p>{translate("A reweighing counts once a grower has witnessed it.")}</p>
    </hgroup>
    if @me.role is :storekeeper and @activity is :quiet {
      <button
        class="primary"
        on.click={
          await Server.scale.start()
          router.push("/reweighings/now")
        }
      >
        <Icon name={icons.scale}/>
        {translate("Reweigh the pile")}
      </button>
    }
  </header>
  if @summaries.is_empty() {
    <p class="empty">{translate("The pile hasn't been reweighed yet.")}</p>
  }
  <ul class="list entries">
    for summary in @summaries { <SummaryRow summary={summary}/> }
  </ul>
}

view SummaryRow(summary: Summary) {
  <li class="linked">
    <KindIcon kind={:loss}/>
    <div>
      <a href="/reweighings/{summary.number}">{reweighing_views.title(summary.number)}</a>
      <small>{words.day(summary.at)}</small>
      <small class="from-to">"{words.figure(summary.in_book)} → {words.kg(summary.found)}"</small>
    </div>
    <span class="trailing">
      <span class="change change-loss" class.struck={summary.outcome is :withdrawn(..)}>
        {words.change(-summary.loss)}
      </span>
      <OutcomeBadge outcome={summary.outcome}/>
      <ReworkedBadge summary={summary}/>
    </span>
  </li>
}
