// The panel beside the kettle, which says what's happening in it and why.
import ./controls { Keys }
import ./curve { Curve }
import ./gauges { Balance, Reading, Stage }

var latest: Reading? = none
pub live is_full = @latest?.is_full == true

pub fn show(reading: Reading) {
  @latest = reading
  curve.plot(reading)
}

table title(stage: Stage) -> Str {
  :still   => "Still water"
  :shy     => "Shy bubbles"
  :simmer  => "A simmer"
  :rolling => "A rolling boil"
  :patchy  => "Patches of film"
  :blanket => "A blanket of steam"
  :tamed   => "A roaring boil"
}

table reason(stage: Stage) -> Str {
  :still   => "The floor isn't hot enough to start a bubble. Warm water just rises off it."
  :shy     => "Steam forms on the floor, collapses in the cool water, and gives back its heat."
  :simmer  => "The water is now so hot that bubbles live to reach the top."
  :rolling => "Even smooth metal is bubbling, and every bubble carries heat away from it."
  :patchy  => "Bubbles come faster than they can leave, so they join and shut the water out."
  :blanket => "Steam insulates. The metal gets far hotter, and yet the water boils less."
  :tamed   => "Ridges wick water down through the steam, so the floor stays wet and cool."
}

table advice(stage: Stage) -> Str {
  :still   => "Turn up the flame. A scratch bubbles at 103 °C, and smooth copper at 122."
  :shy     => "Drag along the copper floor to scratch it."
  :simmer  => "Turn the flame up to about half."
  :rolling => "Dunk a bagel, or see what a full flame does."
  :patchy  => "Put a ridge where the metal is turning red."
  :blanket => "Choose Ridge, and drag along the floor."
  :tamed   => "Polish a few ridges away, or pour in cold water."
}

pub view Panel() {
  <aside class="panel">
    <h1>"Watching the Pot Boil"</h1>
    if @latest is some(reading) {
      <div class="story" role="status">
        <h2>{title(reading.stage)}</h2>
        <p>{reason(reading.stage)}</p>
        <p class="advice">{advice(reading.stage)}</p>
      </div>
      <dl class="figures">
        <div><dt>"Water"</dt><dd>"{reading.water_degrees.to_fixed(0)} °C"</dd></div>
        <div><dt>"Floor"</dt><dd>"{reading.floor_degrees.to_fixed(0)} °C"</dd></div>
        <div><dt>"Heat passed"</dt><dd>"{(max(reading.watts, 0) / 1000).to_fixed(1)} kW"</dd></div>
      </dl>
      <Curve/>
      <Books balance={reading.balance}/>
    }
    <Keys/>
  </aside>
}

view Books(balance: Balance) {
  <section>
    <h3>"Where the water is"</h3>
    <div class="shares" aria-hidden="true">
      <span class="water" style.flex-grow="{balance.water}"></span>
      <span class="steam" style.flex-grow="{balance.steam}"></span>
      <span class="vapor" style.flex-grow="{balance.vapor}"></span>
    </div>
    <dl class="books">
      <div class="water"><dt>"Water"</dt><dd>{grams(balance.water)}</dd></div>
      <div class="steam"><dt>"Steam"</dt><dd>{grams(balance.steam)}</dd></div>
      <div class="vapor"><dt>"Escaped vapor"</dt><dd>{grams(balance.vapor)}</dd></div>
      <div class="total"><dt>"Poured"</dt><dd>{grams(balance.poured)}</dd></div>
    </dl>
  </section>
}

fn grams(tenths: Int) -> Text { "{(tenths / 10).with_commas()}.{tenths % 10} g" }
