// The shaded relief under the contours. The browser stretches its few pixels smoothly.
import browser
import ../rules/ground { Ground }
import ../rules/relief { relief_pixels }

// It's painted only when it appears, so give it a new key for new ground.
pub view Shading(ground: Ground, percent: Int) {
  <canvas
    class="shading"
    width={ground.columns}
    height={ground.rows}
    aria-hidden="true"
    style.opacity="{percent}%"
    on.mount={paint(element, ground)}
  ></canvas>
}

fn paint(canvas: HTMLCanvasElement, ground: Ground) {
  pen = canvas.get_context("2d") else return
  pen.put_image_data(ImageData(Uint8ClampedArray(relief_pixels(ground)), ground.columns), 0, 0)
}
