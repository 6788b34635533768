// The panel beside the kettle, which says what's happening in it and why.
import ./balance { Balance }
import ./batch_panel { Boiling, Outcomes }
import ./controls { Keys, UnitSwitch }
import ./curve { Curve }
import ./film
import ./finish { Finish }
import ./gauges { BagelState, Chill, Reading }
import ./heat { nearly_boiling }
import ./signs { Marks, Signs }
import ./stages { Stage }
import ./units { Units }

// From this flame up, water that isn't boiling yet only needs time.
const ample_flame = 50

// More scratches add little to a floor that has this many.
const ample_scratches = 10

var latest: Reading? = none
pub live is_full = @latest?.is_full == true

pub fn show(reading: Reading) {
  @latest = reading
  curve.plot(reading)
}

table title(stage: Stage) -> Str {
  :still   => "Still water"
  :shy     => "Shy bubbles"
  :simmer  => "A simmer"
  :rolling => "A rolling boil"
  :patchy  => "Patches of film"
  :blanket => "A blanket of steam"
  :roaring => "A roaring boil"
}

fn reason(reading: Reading) -> Text {
  seen = reading.signs
  match reading.stage {
    :patchy if reading.flame >= film.crowding_flame =>
      "Bubbles come faster than they can leave, so they join and shut the water out."
    :patchy => "Patches of film outlast the flame that made them, and still shut the water out."
    :blanket => insulation
    _ if reading.chill is some(chill) => reason_for_chill(chill)
    _ if reading.is_dough_cold => "The cold dough is taking the water's heat."
    _ if seen.source == :film => insulation
    :still if seen.source != :nothing => "Steam is only just starting to form on the floor."
    :still if reading.flame > 0 =>
      "The floor isn't hot enough to start a bubble. Warm water just rises off it."
    :still => "With the flame out, the floor isn't hot enough to start a bubble."

    // A stage is named for the bubbles in the water, so it can outlast those on the floor.
    _ if seen.source == :nothing => "For now, the floor isn't hot enough to start another bubble."
    :shy => "Steam forms on the floor, collapses in the cool water, and gives back its heat."
    :simmer if reading.is_bursting or reading.water_degrees >= nearly_boiling =>
      "The water is now so hot that bubbles live to reach the top."
    :simmer => "Steam forms on the floor, but no bubble is reaching the top just now."
    :rolling => reason_for_rolling(seen)
    :roaring if seen.is_all_wicked and seen.hottest is (:cool | :hot) =>
      "Ridges wick water down through the steam, so the floor stays wet and cool."
    :roaring => "Each ridge wicks water down through the steam, which cools the metal near it."
  }
}

const insulation = "Steam insulates. The metal gets far hotter, and yet the water boils less."

table reason_for_chill(chill: Chill) -> Str {
  :pouring   => "The tap is running, and its cold water is cooling the kettle."
  :refilling => "The water was low, so the tap opened, and cold water is cooling the kettle."
  :lingering => "The tap has shut, but its cold water has cooled the kettle."
}

fn reason_for_rolling(seen: Signs) -> Text {
  :marks(marks) = seen.source
    else return "Even smooth metal is bubbling, and every bubble carries heat away from it."
  if seen.is_smooth_bubbling {
    "The {name(marks)} are doing most of the work, but some smooth metal is bubbling too."
  } else if seen.hottest == :cool {
    "The {name(marks)} are doing the work. They keep the floor too cool for smooth metal to start."
  } else {
    "The {name(marks)} are doing the work, and every bubble carries heat away from the floor."
  }
}

table name(marks: Marks) -> Str {
  :scratches => "scratches"
  :ridges    => "ridges"
  :both      => "scratches and ridges"
}

fn advice(reading: Reading, units: Units) -> Text {
  match reading.stage {
    // Scratching would wipe out any ridges.
    :shy if reading.ridges == 0 and reading.scratches < ample_scratches =>
      "Choose Scratch, and drag along the copper floor."
    :still | :shy | :simmer if reading.flame >= ample_flame =>
      "The flame is high enough, so give it time."
    :still => {
      scratch = units.temperature(F64(Finish.scratched.onset))
      smooth = units.degrees(F64(Finish.smooth.onset))
      "Turn up the flame. A scratch bubbles at {scratch}, and smooth copper at {smooth}."
    }
    :shy | :simmer => "Turn the flame up to about half."
    :rolling if reading.flame < 100 =>
      "{pastime(reading.bagel_state)}, or see what a full flame does."
    :rolling => "{pastime(reading.bagel_state)}, or keep an eye on the floor."
    :patchy if reading.signs.hottest == :red => "Put a ridge where the metal is turning red."
    :patchy => "Put a ridge where the film is."
    :blanket => "Choose Ridge, and drag along the floor."
    :roaring => {
      ridges = if reading.signs.is_all_wicked { "a few ridges" } else { "a ridge" }
      can_pour = not reading.is_full and reading.chill is (none | some(:lingering))
      with_bagels = if reading.bagel_state == :gone { "add dough" } else { "dunk a bagel" }
      "Polish {ridges} away, or {if can_pour { "pour in cold water" } else { with_bagels }}."
    }
  }
}

table pastime(state: BagelState) -> Str {
  :baked => "Add dough, dunk a bagel"
  :raw   => "Dunk a bagel"
  :gone  => "Add dough"
}

pub view Panel() {
  live units = controls.shown_units

  <aside class="panel">
    <header><h1>"Watching the Pot Boil"</h1><UnitSwitch/></header>
    if @latest is some(reading) {
      <div class="story" role="status">
        <h2>{title(reading.stage)}</h2>
        <p>{reason(reading)}</p>
        <p class="advice">{advice(reading, @units)}</p>
      </div>
      <dl class="figures">
        <div><dt>"Water"</dt><dd>{@units.temperature(F64(reading.water_degrees))}</dd></div>
        <div><dt>"Floor"</dt><dd>{@units.temperature(F64(reading.floor_degrees))}</dd></div>
        <div><dt>"Heat passed"</dt><dd>"{(reading.watts / 1000).to_fixed(1)} kW"</dd></div>
      </dl>
      if batch_panel.has_dough { <Boiling units={@units}/> }
      <Outcomes units={@units}/>
      <Curve units={@units}/>
      <Books balance={reading.balance(@units)} units={@units}/>
    }
    <Keys/>
  </aside>
}

view Books(balance: Balance, units: Units) {
  <section>
    <h3>"Where the water is"</h3>
    <div class="shares" aria-hidden="true">
      <span class="water" style.flex-grow="{balance.water}"></span>
      <span class="steam" style.flex-grow="{balance.steam}"></span>
      <span class="vapor" style.flex-grow="{balance.vapor}"></span>
    </div>
    <dl class="books">
      <div class="water"><dt>"Water"</dt><dd>{units.weight(balance.water)}</dd></div>
      <div class="steam"><dt>"Steam"</dt><dd>{units.weight(balance.steam)}</dd></div>
      <div class="vapor"><dt>"Escaped vapor"</dt><dd>{units.weight(balance.vapor)}</dd></div>
      <div class="total"><dt>"Poured"</dt><dd>{units.weight(balance.poured)}</dd></div>
    </dl>
  </section>
}
