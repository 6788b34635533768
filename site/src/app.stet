// The page: it steps the kettle 60 times a second, and draws it on each frame.
import browser
import gpu
import graphics
import shading { Vec2, vec2 }
import ./batch_panel
import ./bubbles { Bubble }
import ./controls { Toolbar }
import ./curve
import ./draw/scene
import ./gauges { Gauges }
import ./hand { Hand }
import ./heat { step_seconds }
import ./kettle { Kettle }
import ./ledger { Ledger }
import ./metal
import ./panel { Panel }
import ./tap { Tap }
import ./warming
import ./water

// Once the kettle is made, only the tap pours and only the flame supplies heat.
claim never uses Ledger.pour except [Kettle.new, Tap.step]
claim never uses Ledger.warm except [Kettle.new, metal.step]
claim never uses Tap.open except [Hand.make]

// Dough aside, steam and heat only leave by a burst, from the surface, or as the metal radiates.
claim never uses Ledger.burst except [Bubble.end]
claim never uses Ledger.evaporate except [water.evaporate]
claim never uses Ledger.cool except [metal.step]

// Dough only trades heat with the water, and only takes it away when it's lifted out.
claim never uses Ledger.warm_dough except [warming.trade]
claim never uses Ledger.lift_dough except [Kettle.add_or_lift_dough]

var screen: HTMLCanvasElement? = none
var has_gpu: Bool? = none

// A browser may take its GPU away, as after a long sleep, and then have none for a while.
task find_gpu {
  loop {
    @has_gpu = await gpu.start()
    if @has_gpu == true {
      await gpu.lost()
      @has_gpu = none
    }

    await sleep(2s)
  }
}

// The kettle is all on the CPU, so it boils on while the GPU is away.
task play {
  run while @screen is some(canvas)
  restart on controls.restarts

  curve.clear()
  var kettle = Kettle.already_bubbling(), hand = Hand()
  var dials = Gauges(kettle)
  var last_frame = await Window.next_frame(), unspent = step_seconds / 4.0
  loop {
    now = await Window.next_frame()

    // Steps are all the same length. A hidden tab gets no frames, so the gap is limited.
    unspent = min(unspent + (now - last_frame) / 1000.0, 6.25 * step_seconds)
    last_frame = now
    controls.apply(edit hand, edit kettle)
    while unspent >= step_seconds {
      kettle.step()
      if dials.read(kettle) is some(reading) { panel.show(reading) }
      unspent -= step_seconds
    }

    batch_panel.show(kettle)
    if @has_gpu == true {
      graphics.resize_to_display(canvas, most_pixels: 2_500_000)
      scene.draw(canvas, kettle, hand.aim)
    }
  }
}

// Where the pointer is, in the kettle's units.
fn place_of(event: PointerEvent) -> Vec2 {
  size = vec2(F32(max(event.width, 1.0)), F32(max(event.height, 1.0)))
  camera = scene.camera(size.x / size.y)
  camera.top_left + vec2(F32(event.x), F32(event.y)) / size * camera.size
}

// A finger counts as the main button. The others are left to the browser, as for its menu.
fn press(event: PointerEvent) {
  if event.button == 0 { controls.make(:press(event.id, place_of(event))) }
}

view Page() {
  <main class="kitchen dark" on.keydown={controls.press_key(event)}>
    <div class="stage">
      <canvas
        role="img"
        aria-label="A copper kettle on a gas flame, cut away to show the water inside."
        on.mount={@screen = element}
        on.pointerdown={press(event)}
        on.pointermove={controls.make(:move(event.id, place_of(event)))}
        on.pointerup={controls.make(:release(event.id))}
        on.pointercancel={controls.make(:cancel(event.id))}
      ></canvas>
      if @has_gpu == false { <p class="alert warning">"This page needs WebGPU."</p> }
    </div>
    <Toolbar is_full={panel.is_full} has_dough={batch_panel.has_dough}/>
    <Panel/>
  </main>
}
