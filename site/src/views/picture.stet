// A canvas that's sharp at any size, and is painted again only when its subject changes.
import browser
import ../paint/brush { Frame, Pen, Point }
import ../paint/floor_plan { FloorPlan }
import ../paint/race_chart { RaceChart }
import ../paint/ring_slice
import ../paint/ring_strip { RingStrip }
import ../paint/scene { Scene }
import ../paint/stamps { Stamps }
import ../paint/sun_path { SunPath }
import ../paint/upward { Upward }
import ../rules/plant { Ring }

// Each case holds all that its picture shows.
pub type Subject =
  | upward(Upward)
  | sun_path(SunPath)
  | scene(Scene)
  | floor_plan(FloorPlan)
  | race_chart(RaceChart)
  | rings(List<Ring>)
  | ring_strip(RingStrip)

var foliage = Stamps()

fn paint(pen: Pen, frame: Frame, subject: Subject) {
  match subject {
    :upward(shown) => upward.paint(pen, frame, shown)
    :sun_path(shown) => sun_path.paint(pen, frame, shown)
    :scene(shown) => scene.paint(pen, frame, shown, @foliage)
    :floor_plan(shown) => floor_plan.paint(pen, frame, shown)
    :race_chart(shown) => race_chart.paint(pen, frame, shown)
    :rings(shown) => ring_slice.paint(pen, frame, shown)
    :ring_strip(shown) => ring_strip.paint(pen, frame, shown)
  }
}

pub view Picture(subject: Subject, ...canvas) {
  var surface: HTMLCanvasElement? = none
  var frame = Frame {}

  fn watch(canvas: HTMLCanvasElement) {
    @surface = canvas
    observer = ResizeObserver(_ => {
      @frame = Frame { width: F64(canvas.client_width), height: F64(canvas.client_height) }
    })

    observer.observe(canvas)
  }

  task repaint {
    run while @frame.width > 0.0
    restart on subject, @frame

    canvas = @surface else return
    pen = fresh_pen(canvas, @frame) else return
    paint(pen, @frame, subject)
  }

  <canvas role="img" ... on.mount={watch(element)}></canvas>
}

// Where the pointer is, in a picture of this size.
pub data Drag { frame: Frame, point: Point }

// A Picture that tells where the main button goes down on it, and then follows it until it's let
// go.
pub view DragPicture(subject: Subject, on.follow: Drag, ...canvas) {
  var is_dragging = false

  fn follow(event: PointerEvent) {
    if not @is_dragging { return }
    frame = Frame { width: event.width, height: event.height }
    on.follow(Drag { frame, point: Point { x: event.x, y: event.y } })
  }

  <Picture
    subject={subject}
    ...
    on.pointerdown={
      @is_dragging = event.button == 0
      follow(event)
    }
    on.pointermove={follow(event)}
    on.pointerup={@is_dragging = false}
    on.pointercancel={@is_dragging = false}
  />
}

fn fresh_pen(canvas: HTMLCanvasElement, frame: Frame) -> Pen? {
  density = min(window.device_pixel_ratio, 2.0)
  width = (frame.width * density).round()
  height = (frame.height * density).round()
  if F64(canvas.width) != width { canvas.width = width }
  if F64(canvas.height) != height { canvas.height = height }
  pen = try canvas.get_context("2d")
  pen.reset_transform()
  pen.clear_rect(0, 0, width, height)
  pen.scale(density, density)
  pen.line_cap = :round
  pen.line_join = :round
  pen
}
