// A weight day by day, as a column for each. What dried away on a day is drawn on top of it.
import locale
import messages { translate }
import ../../share/kilograms { Kg }
import ../../src/history { Day }
import ./words

pub view Chart(days: List<Day>) {
  live top = round_up(days.map(day => day.weight + day.lost).max() else 0)

  if days is [first, .., last] {
    <section class="stack">
      <h2>{translate("Day by day")}</h2>
      <figure class="chart">
        <div class="chart-scale">
          for halves in reverse 0..=2 { <span>{locale.number(@top * halves / 2)}</span> }
        </div>
        <div
          class="chart-days"
          role="img"
          aria-label={translate("The weight at the end of each day")}
        >
          for day in days key day.date {
            <div title={in_figures(day)}>
              <span class="kind-loss" style.height="{percent(day.lost, @top)}%"></span>
              <span class="kind-delivery" style.height="{percent(day.weight, @top)}%"></span>
            </div>
          }
        </div>
        <div class="chart-dates">
          <span>{locale.date(first.date, :month_and_day)}</span>
          <span>{locale.date(last.date, :month_and_day)}</span>
        </div>
        <figcaption>
          {translate(
            "Kilograms at the end of each day. Yellow is a loss that was witnessed that day."
          )}
        </figcaption>
      </figure>
      <details class="screen-only">
        <summary>{translate("Each day in figures")}</summary>
        <ul class="days">
          for day in days.reversed() key day.date { <li>{in_figures(day)}</li> }
        </ul>
      </details>
    </section>
  }
}

fn in_figures(day: Day) -> Text { "{locale.date(day.date)}: {words.kg(day.weight)}" }

// Returns a round and even number of kilograms, for the top of the scale.
fn round_up(weight: Kg) -> Int {
  whole = max(weight.to_int(:up), 2)
  var step = 2
  while step * 10 < whole { step *= 10 }
  whole.ceil_div(step) * step
}

expect round_up(0) == 2 and round_up(96) == 100 and round_up(1_234.5) == 1_400

fn percent(weight: Kg, top: Int) -> F64 { F64(weight.units) / F64(top) }
