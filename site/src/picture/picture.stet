// Draws the world, from back to front.
import browser
import graphics as g
import shading { Rgb, black, sqrt, vec2 }
import ../viewer/stage { Stage }
import ./birds
import ./bubbles
import ./burrows
import ./fish
import ./floes
import ./guides
import ./ink { Ink }
import ./minds
import ./scene { Scene, cell_random }
import ./water

pub fn draw(canvas: HTMLCanvasElement, stage: Stage) {
  (world, view) = (stage.world, stage.view())
  frame = g.Frame.new(canvas)
  scene = Scene(world.time(), view, view.size.y / F32(frame.height), world.width)
  var ink = Ink()
  minds.sketch(edit ink, stage, scene)
  guides.sketch(edit ink, stage)

  frame.render_to_screen(black, (edit pass) => {
    pass.camera = view
    pass.fill(pixel => dithered(water.backdrop(pixel.position_2d(), scene), pixel))
    burrows.draw(edit pass, world.colony.parents(), scene)
    floes.draw_shadows(edit pass, world.colony.sea.ice, scene)
    bubbles.draw(edit pass, world.curtain, scene)
    fish.draw(edit pass, world.shoals.swimming(), scene)
    floes.draw(edit pass, world.colony.sea.ice, scene)
    birds.draw(edit pass, world, scene)
    ink.draw(edit pass, scene)
  })
}

// A little grain hides the bands that a screen would show in so dark a gradient.
fn dithered(color: Rgb, pixel: g.Fragment) -> Rgb {
  grain = cell_random(vec2(pixel.x, pixel.y) * 0.137) - 0.5
  color.map(level => level + sqrt(max(level, 0)) * grain * 0.008)
}
