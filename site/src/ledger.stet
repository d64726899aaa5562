// The ledger of grains, as a bar and in figures.
import ./landscape { Tally }

pub view Ledger(tally: Tally) {
  total = tally.standing + tally.loose + tally.departed

  <div class="bar" aria-hidden="true">
    <span class="standing" style.width="{percent(tally.standing, total)}%"></span>
    <span class="loose" style.width="{percent(tally.loose, total)}%"></span>
    <span class="departed" style.width="{percent(tally.departed, total)}%"></span>
  </div>
  <dl class="ledger">
    <div><dt class="standing">"Standing"</dt><dd>{tally.standing.with_commas()}</dd></div>
    <div><dt class="loose">"Loose"</dt><dd>{tally.loose.with_commas()}</dd></div>
    <div><dt class="departed">"Departed"</dt><dd>{tally.departed.with_commas()}</dd></div>
    <div><dt>"All grains"</dt><dd>{total.with_commas()}</dd></div>
  </dl>
}

fn percent(part: Int, total: Int) -> F64 { F64(part) * 100 / F64(max(total, 1)) }
