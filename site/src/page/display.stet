// Finding a GPU, again whenever it's lost, and drawing the world on it.
import browser
import gpu
import graphics
import ../draw/scene { Scene }
import ../world { World }
import ./viewport

// `found` counts how many times a GPU has been found.
type Gpu = sought | missing | ready(found: Int)

// A scene is only good for the GPU that it was made on.
pub type Picture { scene: Scene, device: Gpu }

var device = Gpu.sought
pub live has_no_gpu = @device == :missing

// A browser may take its GPU away, as after a long sleep, and then have none for a while.
task find_gpu {
  var found = 0
  loop {
    if await gpu.start() {
      found += 1
      @device = :ready(found)
      await gpu.lost()
      @device = :sought
    } else {
      @device = :missing
    }

    await sleep(2s)
  }
}

// It draws nothing while there's no GPU.
pub fn draw(edit picture: Picture?, world: World, canvas: HTMLCanvasElement) {
  if @device is not :ready(_) { return }
  if picture?.device != @device { picture = Picture { scene: Scene(world), device: @device } }
  graphics.resize_to_display(canvas)
  if edit picture is some(shown) { shown.scene.draw(world, canvas, viewport.camera.frame()) }
}
