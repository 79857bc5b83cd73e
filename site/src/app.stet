// The page: it passes input to the world, steps it 60 times a second, and draws it on each frame.
import browser
import gpu
import graphics
import shading { Vec2, vec2 }
import widgets/dialog
import ./ants/body { Body }
import ./ants/foraging
import ./ants/nurse { Nurse }
import ./controls
import ./paint/scene
import ./panel { Panel }
import ./rules/ledger { Ledger }
import ./rules/life { Lives }
import ./stage/stage { Stage }
import ./tally { Tally }
import ./town/seasons
import ./town/sewing
import ./town/town { Town }
import ./town/works
import ./units { tick }
import ./world { World }

// The ledger believes what it's told, so nothing may go round the code that's checked for telling
// it the truth.
claim never uses Ledger.cross except [Body.travel_by]
claim never uses Ledger.land except [Body.come_down]
claim never uses Ledger.stitch except [sewing.sew]
claim never uses sewing.sew except [Nurse.step]
claim never uses Ledger.store_sip except [foraging.carry, Town.new]
claim never uses Ledger.feed except [Nurse.feed]
claim never uses Ledger.snap except [sewing.bind]
claim never uses Ledger.measure except [Town.move_leaves]
claim never uses Ledger.measure_chain except [works.find_chains]
claim never uses Ledger.age except [seasons.step]
claim never uses Ledger.strip except [seasons.step]
claim never uses Ledger.turn except [seasons.step, World.prune]
claim never uses Ledger.note_street except [seasons.note_street]
claim never uses Ledger.revive except [World.dab]
claim never uses Ledger.new except [Town.new]

// Nothing else in the ledger changes a leaf's life.
claim never uses Lives.new except [Town.new]
claim never uses Lives.step except [Ledger.age]
claim never uses Lives.turn except [Ledger.turn]
claim never uses Lives.revive except [Ledger.revive]
claim never uses Lives.strip except [Ledger.strip]

// Only the viewer's yes gives up a town.
claim before controls.give_up_town() { dialog.confirm returned true }

var screen: HTMLCanvasElement? = none
var has_gpu: Bool? = none
var has_had_gpu = false
var tally = Tally {}

// A browser may take its GPU away, as after a long sleep, and then have none for a while.
task find_gpu {
  loop {
    @has_gpu = await gpu.start()
    if @has_gpu == true {
      @has_had_gpu = true
      await gpu.lost()
      @has_gpu = none
    }

    await sleep(2s)
  }
}

// The world is all on the CPU, so it outlasts a GPU that's taken away.
task play {
  run while @screen is some(canvas)

  var stage = Stage(1, window_of(canvas))
  var last_frame = await Window.next_frame(), unspent = tick / 4
  loop {
    now = await Window.next_frame()
    stage.resize(window_of(canvas))
    for input in controls.take_inputs() { stage.apply(input) }
    if stage.take_refusal() is some(refusal) { controls.explain(refusal) }

    seconds = F32(now - last_frame) / 1000
    last_frame = now
    stage.glide(seconds)

    // Steps are all the same length. A hidden tab gets no frames, so the gap is limited.
    unspent = min(unspent + seconds, 4.25 * tick)
    while @has_gpu == true and unspent >= tick {
      for _ in 0..controls.speed { stage.step() }
      unspent -= tick
    }

    controls.watch(stage)
    if @has_gpu != true { continue }
    @tally = Tally.of(stage.world)
    graphics.resize_to_display(canvas)
    scene.draw(canvas, stage.world, stage.camera.view(), stage.hand.lit_twig())
  }
}

fn window_of(canvas: HTMLCanvasElement) -> Vec2 {
  vec2(F32(max(canvas.client_width, 1)), F32(max(canvas.client_height, 1)))
}

view Page() {
  <main class="dark" on.keydown={controls.press_key(event)}>
    <canvas
      role="img"
      aria-label="Weaver ants in a backlit canopy. Tap a leaf to dab honeydew on it, or drag one to bend its twig."
      on.mount={@screen = element}
      on.pointerdown={controls.press(event)}
      on.pointermove={controls.move(event)}
      on.pointerup={controls.lift(event)}
      on.pointercancel={controls.cancel(event)}
      on.wheel={controls.turn_wheel(event)}
    ></canvas>
    if @has_gpu == false {
      <p role="alert">
        if @has_had_gpu {
          "Waiting for the graphics to come back. Your town is kept unless you reload."
        } else {
          "This page needs WebGPU."
        }
      </p>
    } else {
      <Panel tally={@tally}/>
    }
    <dialog.ConfirmDialog/>
  </main>
}
