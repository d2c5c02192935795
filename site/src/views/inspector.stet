// The chosen plot, and the clump that grows on it.
import icons { Icon }
import ../play
import ../rules/clump { Clump, Growth, most_shoots }
import ../rules/game { Job }
import ../rules/market { is_paved }
import ../words

pub view Inspector() {
  <section class="inspector" aria-label="The chosen plot">
    if play.game.meadow.clumps.get(play.chosen) is some(clump) {
      <ClumpCard clump={clump}/>
    } else {
      <GroundCard/>
    }
  </section>
}

view GroundCard() {
  landmark = play.game.landmarks().first_where(it => it.plots().has(play.chosen))
  title = landmark?.title else if is_paved(play.chosen) { "Market paving" } else { "Open ground" }

  <h2>{title} " " <small>{words.address(play.chosen)}</small></h2>
  <p class="depth">"The sand here is {words.grains(play.game.sand.depth(play.chosen))} deep."</p>
  <p class="outlook">{words.outlook(play.game, play.forecast, play.chosen)}</p>
  if landmark is some(it) and play.game.found_on(it) is some(date) {
    <p class="story">
      "{words.story(it)} " <small>"Uncovered in {date.title().lower_ascii()}."</small>
    </p>
  } else {
    <p class="muted">
      "Choose a clump on the dunes to see how it's growing, and to divide it, move it or take a cutting."
    </p>
  }
}

view ClumpCard(clump: Clump) {
  traits = clump.traits

  <h2>{traits.variety.title} " " <small>{words.origin(clump.origin)}</small></h2>
  <dl>
    <Gauge
      label="Climb"
      amount={traits.climb}
      most={9}
      tip="Each measure of climbing takes it up through {traits.stride()} grains."
    />
    <Gauge
      label="Spread"
      amount={traits.spread}
      most={9}
      tip="How fast it adds shoots. From 6 up, a full clump sends out a runner in spring."
    />
    <Gauge
      label="Thrift"
      amount={traits.thrift}
      most={9}
      tip="It needs {traits.appetite()} grains of fresh sand a season."
    />
    <Gauge
      label="Vigor"
      amount={clump.vigor}
      most={100}
      tip="Fresh sand builds it up. At 0, the clump dies."
    />
    <Gauge
      label="Shoots"
      amount={clump.shoots}
      most={most_shoots}
      tip="More shoots hold more sand."
    />
  </dl>
  if clump.last_growth is some(growth) { <GrowthBar growth={growth}/> }
  <p class="outlook">{words.outlook(play.game, play.forecast, play.chosen)}</p>
  <footer>
    <JobButton job={:divide(play.chosen)}><Icon name={icons.split}/>"Divide"</JobButton>
    <JobButton job={:move(play.chosen)}><Icon name={icons.shovel}/>"Move"</JobButton>
    <button on.click={play.take_cutting()}><Icon name={icons.scissors}/>"Take a cutting"</button>
  </footer>
}

view Gauge(label: Str, amount: Int, most: Int, tip: Str) {
  <div data-tip={tip} tabindex="0">
    <dt>{label}</dt>
    <dd style.background-size="{amount * 100 / most}% 4px, 100% 4px">"{amount}"</dd>
  </div>
}

view GrowthBar(growth: Growth) {
  <div class="growth">
    if growth.climbing + growth.spreading == 0 {
      <p>"The clump was too weak to grow last season."</p>
    } else {
      <p>
        "Under {words.grains(growth.burial)} last season, it put "
        <b class="climbing">"{growth.climbing} into climbing"</b>
        " and "
        <b class="spreading">"{growth.spreading} into spreading"</b>
        "."
      </p>
    }
    <div aria-hidden="true">
      for _ in 0..growth.climbing {
        <span class="climbing"><Icon name={icons.arrow_up}/></span>
      }
      for _ in 0..growth.spreading {
        <span class="spreading"><Icon name={icons.move_horizontal}/></span>
      }
    </div>
  </div>
}

view JobButton(job: Job, children: view()) {
  <button aria-pressed={play.job == job} on.click={play.take_up(job)}>children()</button>
}
