// Draws a frame, from far to near.
import browser
import graphics { Frame }
import ../life/pasture { Pasture }
import ./animals
import ./chalk { Line }
import ./condors
import ./daylight { Daylight }
import ./hillside
import ./land { Land }
import ./lens { Lens }
import ./sky
import ./tussocks
import ./water

pub fn draw(
  canvas: HTMLCanvasElement,
  pasture: Pasture,
  lens: Lens,
  lines: [Line],
  light: Daylight,
) {
  var frame = Frame(canvas)
  land = Land(edit frame, pasture, light)
  frame.render_to_screen(light.horizon, (edit pass) => {
    pass.camera = lens.camera
    sky.draw(edit pass, lens, light)
    hillside.draw(edit pass, land, lens, light)
    tussocks.draw(edit pass, land, lens, light)
    water.draw_pools(edit pass, pasture, lens, light)
    chalk.draw(edit pass, lines, lens)
    animals.draw(edit pass, pasture, land, lens, light)
    condors.draw(edit pass, lens, light)
  })
}
