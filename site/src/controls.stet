// The page's state: what the viewer has done that the stage hasn't yet heard of.
import shading { Vec2, vec2 }
import extra/gestures
import ./stage { Input }

var pointers = gestures.Pointers.new()
var inputs: List<Input> = []

pub fn take_inputs() -> List<Input> { replace(edit @inputs, []) }

fn pixel_of(event: PointerEvent) -> Vec2 { vec2(F32(event.x), F32(event.y)) }

pub fn press(event: PointerEvent) {
  @pointers.press(event)
  @inputs.push(:press(pixel_of(event)))
}

pub fn move(event: PointerEvent) {
  if @pointers.move(event) is some(motion) { @inputs.push(:move(motion)) }
}

pub fn lift(event: PointerEvent) {
  if @pointers.lift(event) { @inputs.push(:tap(pixel_of(event))) }
  @inputs.push(:release)
}

pub fn cancel(event: PointerEvent) {
  @pointers.cancel(event)
  @inputs.push(:release)
}

pub fn turn_wheel(event: PointerEvent) {
  event.prevent_default()
  @inputs.push(:move(gestures.wheel(event, always_zooms: true)))
}
