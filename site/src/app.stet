// The page: it passes input to the world, steps it 60 times a second, and draws it on each frame.
import browser
import gpu
import graphics
import shading { clamp, vec2 }
import ./camera
import ./paint/scene
import ./units { tick }
import ./world { World }

var screen: HTMLCanvasElement? = none
var has_gpu: Bool? = none

// A browser may take its GPU away, as after a long sleep, and then have none for a while.
task find_gpu {
  loop {
    @has_gpu = await gpu.start()
    if @has_gpu == true {
      await gpu.lost()
      @has_gpu = none
    }

    await sleep(2s)
  }
}

task play {
  run while @has_gpu == true and @screen is some(canvas)

  graphics.resize_to_display(canvas)
  var world = World(1, clamp(F32(canvas.width) / F32(max(canvas.height, 1)), 0.5, 2.2))
  var last_frame = await Window.next_frame(), unspent = tick / 4
  loop {
    now = await Window.next_frame()

    // Steps are all the same length. A hidden tab gets no frames, so the gap is limited.
    unspent = min(unspent + F32(now - last_frame) / 1000, 4.25 * tick)
    last_frame = now
    while unspent >= tick {
      world.step()
      unspent -= tick
    }

    graphics.resize_to_display(canvas)
    view = camera.whole(world.town.canopy.extent, vec2(F32(canvas.width), F32(canvas.height)))
    scene.draw(canvas, world, view)
  }
}

view Page() {
  <main>
    <canvas
      role="img"
      aria-label="A backlit canopy of leaves."
      on.mount={@screen = element}
    ></canvas>
    if @has_gpu == false { <p>"This page needs WebGPU."</p> }
  </main>
}
