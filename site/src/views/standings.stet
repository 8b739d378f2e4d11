// How the design stands among the standards and the kept designs: a chart, a table, and three
// challenges.
import ./challenges { Challenges }
import ./ranking { Ranking }
import ./trade_off { TradeOff }

pub view Standings() {
  <section class="panel standings" aria-label="Comparison">
    <div>
      <h2>"The trade-off"</h2>
      <TradeOff/>
    </div>
    <div>
      <h2>"Against the standards"</h2>
      <Ranking/>
      <small class="muted">
        "Mean errors, so lower is better. Mercator's spacing is capped past 70°."
      </small>
    </div>
    <div>
      <h2>"Challenges"</h2>
      <Challenges/>
    </div>
  </section>
}
