// Small pictures of a piece and of its gauge, drawn by the same code as the map's.
import browser
import ../draw/food { draw_gauge, draw_piece }
import ../draw/paint { Box }
import ../rules/piece { Piece, Stage }

// The canvases have three pixels for each one that they take up, so they're sharp on any screen.
fn paint_piece(canvas: HTMLCanvasElement, piece: Piece) {
  pen = canvas.get_context("2d") else return
  pen.scale(3, 3)
  draw_piece(pen, piece, Box { x: 1.0, y: 1.0, width: 16.0, height: 18.0 })
}

fn paint_gauge(canvas: HTMLCanvasElement, stage: Stage) {
  pen = canvas.get_context("2d") else return
  pen.scale(3, 3)
  draw_gauge(pen, stage, Box { x: 1.0, y: 0.0, width: 7.0, height: 20.0 })
}

pub view Swatch(piece: Piece) {
  <canvas
    key={piece}
    width="54"
    height="60"
    aria-hidden="true"
    on.mount={paint_piece(element, piece)}
  ></canvas>
}

pub view Gauge(stage: Stage) {
  <canvas
    key={stage}
    width="27"
    height="60"
    aria-hidden="true"
    on.mount={paint_gauge(element, stage)}
  ></canvas>
}
