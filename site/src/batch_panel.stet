// The parts of the panel that follow the batch in the kettle, and list those before it.
import ./bagels { Topping }
import ./batches { Outcome }
import ./cooking { cooking_degrees, seconds_until_done, seconds_until_overdone }
import ./heat { steps_in_a_second }
import ./kettle { Kettle }
import ./progress { Hint, Progress, SideReading }
import ./units { Units }

var boiling: List<Progress> = []
var outcomes: List<Outcome> = []
pub live has_dough = not @boiling.is_empty()

// This is called on every frame, so that the button and the sides answer at once.
pub fn show(kettle: Kettle) {
  now = progress.read(kettle)
  if now != @boiling { @boiling = now }
  if kettle.outcomes != @outcomes { @outcomes = kettle.outcomes }
}

fn words_for(hint: Hint, units: Units) -> Text {
  match hint {
    :wait => {
      seconds = "{seconds_until_done} to {seconds_until_overdone - 1} s"
      "Boil each side for {seconds}, at {units.temperature(cooking_degrees)} or more."
    }
    :flip(due) if due.size == Topping.all.size => "Time to flip all three. Tap each, or press F."
    :flip(due) => "Time to flip the {due.map(topping => topping.name).join(" and the ")}."
    :lift_out => "Time to lift them out."
  }
}

pub view Boiling(units: Units) {
  live hint = progress.hint(@boiling)

  <section class="batch">
    <table aria-label="The batch in the kettle">
      <thead>
        <tr>
          for heading in ["Bagel", "Dough", "Plain side", "Topped side"] {
            <th scope="col"><span>{heading}</span></th>
          }
        </tr>
      </thead>
      <tbody>
        for bagel in @boiling key bagel.topping {
          <tr>
            <td><span>{bagel.topping.label}</span></td>
            <td><span>"{units.dough_degrees(bagel.held)} {units.scale}"</span></td>
            <td><Seconds side={bagel.plain}/></td>
            <td><Seconds side={bagel.topped}/></td>
          </tr>
        }
      </tbody>
    </table>
    <p class="hint" class.due={@hint != :wait} role="status">{words_for(@hint, units)}</p>
  </section>
}

view Seconds(side: SideReading) {
  <span class="side-{side.doneness.name}">"{side.seconds} s"</span>
  if side.is_down { <small>" down"</small> }
}

pub view Outcomes(units: Units) {
  if not @outcomes.is_empty() {
    <section class="outcomes">
      <h3>"Your last batches"</h3>
      <ol>
        for index, outcome in @outcomes key index {
          <li>
            <dl>
              for piece, verdict in outcome.verdicts key piece {
                <div>
                  <dt>{Topping.all[piece].label}</dt>
                  <dd class="verdict-{verdict.name}">{verdict.label}</dd>
                </div>
              }
            </dl>
            <p>
              "{outcome.steps / steps_in_a_second} s in the kettle, "
              "{units.weight(units.notches(outcome.vapor))} of vapor lost"
            </p>
          </li>
        }
      </ol>
    </section>
  }
}
