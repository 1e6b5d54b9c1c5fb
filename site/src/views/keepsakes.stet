// What can be done with a finished seal.
import browser
import codec
import icons { Icon }
import widgets/toasts
import ../canvas/layer
import ../heraldry/commission { Order, Patron }
import ../state/saves

// A browser makes a blob only when it's idle, which can take seconds, but a data URL at once.
fn save_picture(name: Str) {
  pen = layer.pen_of("seal") else return
  url = pen.canvas.to_data_url("image/png").as_text() else panic("a data URL is text")
  png = codec.from_base64(url.cut(',').1 else "") else panic("a canvas gives base64")
  Files.download(File([Uint8Array(png)], "Seal of {name}.png", type: "image/png"))
}

action copy_link() {
  skip if running

  if await Clipboard.write(window.location.href) {
    toasts.show("Copied. Whoever opens the link gets this die, uncut.")
  } else {
    toasts.show("This browser wouldn't copy the link.", kind: :error)
  }
}

fn patron_after(order: Order) -> Patron? {
  Patron.all.get(Int(try Patron.from_name(order.key)) + 1)
}

pub view Keepsakes(order: Order) {
  if saves.seals.has(order.key) and patron_after(order) is some(next) {
    <a class="button" href="?patron={next.name}">
      "Next: {next.title}"<Icon name={icons.arrow_right}/>
    </a>
  }
  <div class="row">
    <button class="ghost small" on.click={save_picture(order.name)}>
      <Icon name={icons.download}/>"Save picture"
    </button>
    <button class="ghost small end" on.click={copy_link()}>
      <Icon name={icons.link}/>"Copy link"
    </button>
  </div>
}
