// Engrave the Signet: cut runners and vents, so that one blob of wax fills a whole crest.
import icons { Icon }
import router
import site
import widgets/toasts
import ./heraldry/commission { Order, Patron }
import ./state/bench
import ./state/dialog_echo
import ./state/hand
import ./views/cabinet { Cabinet }
import ./views/help { Help }
import ./views/panel { Panel }
import ./views/stage { Corners, Stage }

const config = site.Config { base: "./" }

// The address says whose signet is on the bench, so that it can be sent to a friend.
live order = order_from(router.query("name") else "", router.query("patron") else "")

fn order_from(name: Str, patron: Str) -> Order {
  commission.order_for(name) else (Patron.from_name(patron) else Patron.wat).order()
}

task follow_address {
  restart on @order

  bench.open(@order)
}

fn listen_at_the_window() {
  hand.watch_the_fingers()
  dialog_echo.watch_the_keys()
}

view Page() {
  var shows_cabinet = false
  var shows_help = false

  fn close_dialog() {
    @shows_cabinet = false
    @shows_help = false
    dialog_echo.note_dialog_closed()
  }

  <main
    class="dark"
    on.mount={listen_at_the_window()}
    on.pointerup={dialog_echo.note_click(event)}
    on.keydown={help.run_shortcut(event)}
  >
    <title>"{@order.name} · Engrave the Signet"</title>
    <div class="bench">
      <header>
        <div class="masthead">
          <h1>"Engrave the Signet"</h1>
          <button class="ghost small" on.click={@shows_cabinet = true}>
            <Icon name={icons.layout_grid}/>"Cabinet"
          </button>
          <button class="ghost small icon" aria-label="How to play" on.click={@shows_help = true}>
            <Icon name={icons.circle_question_mark}/>
          </button>
        </div>
        <h2>{@order.name}</h2>
        <p class="blazon">{bench.job?.commission.arms.blazon else ""}</p>
      </header>
      if bench.job is some(job) {
        <div class="work">
          <Corners/>
          <Stage key={job.commission.order.key} job={job}/>
        </div>
        <Panel job={job}/>
      } else {
        <div class="work waiting"><p role="status">"Sinking the die…"</p></div>
      }
    </div>
    if @shows_cabinet { <Cabinet on.close={close_dialog()}/> }
    if @shows_help { <Help on.close={close_dialog()}/> }
    <toasts.ToastList/>
  </main>
}
