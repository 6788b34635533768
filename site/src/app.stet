// The page: it steps the kettle 60 times a second, and draws it on each frame.
import browser
import gpu
import graphics
import ./draw/scene
import ./heat { step_seconds }
import ./kettle { Kettle }

var has_gpu: Bool? = none

// A browser may take its GPU away, as after a long sleep, and then have none for a while.
task find_gpu {
  loop {
    @has_gpu = await gpu.start()
    if @has_gpu == true {
      await gpu.lost()
      @has_gpu = none
    }

    await sleep(2s)
  }
}

fn play(canvas: HTMLCanvasElement) {
  var kettle = Kettle.already_bubbling()
  var last_frame = await Window.next_frame(), unspent = step_seconds / 4.0
  loop {
    now = await Window.next_frame()

    // Steps are all the same length. A hidden tab gets no frames, so the gap is limited.
    unspent = min(unspent + (now - last_frame) / 1000.0, 6.25 * step_seconds)
    last_frame = now
    while unspent >= step_seconds {
      kettle.step()
      unspent -= step_seconds
    }

    if @has_gpu == true {
      graphics.resize_to_display(canvas, most_pixels: 2_500_000)
      scene.draw(canvas, kettle)
    }
  }
}

view Page() {
  <main>
    <canvas
      role="img"
      aria-label="A copper kettle on a gas flame, cut away to show the water inside."
      on.mount={await play(element)}
    ></canvas>
    if @has_gpu == false { <p>"This page needs WebGPU."</p> }
  </main>
}
