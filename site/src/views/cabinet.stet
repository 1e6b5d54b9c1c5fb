// The cabinet shows the player's best seals, and is where they choose what to engrave next.
import icons { Icon }
import router
import widgets/dialog
import ../heraldry/commission { Order, Patron, longest_name }
import ../state/saves
import ./miniature { Miniature }
import ./outcome { Stars }

fn stars_earned(order: Order) -> Int { saves.seals.get(order.key)?.verdict.stars else 0 }

// The orders that were made for a name and have earned a seal.
fn private_orders() -> List<Order> {
  var orders = List<Order>()
  for key, kept in saves.seals {
    if commission.order_for(kept.name) is some(order) and order.key == key { orders.push(order) }
  }

  orders
}

pub view Cabinet(on.close) {
  <dialog.Dialog class="cabinet" aria-label="The cabinet" on.close={on.close()}>
    <header>
      <h2>"The cabinet"</h2>
      <p class="muted total">
        "{Patron.all.sum(patron => stars_earned(patron.order()))} of {3 * Patron.all.size} stars"
      </p>
      <button class="ghost icon" aria-label="Close" on.click={on.close()}>
        <Icon name={icons.x}/>
      </button>
    </header>
    <div class="shelves">
      for patron in Patron.all {
        <Tile order={patron.order()} href="?patron={patron.name}" on.click={on.close()}/>
      }
      for order in private_orders() key order.key {
        <Tile order={order} href="?name={order.name}" on.click={on.close()}/>
      }
    </div>
    <NameForm on.done={on.close()}/>
  </dialog.Dialog>
}

view Tile(order: Order, ...a) {
  <a class="tile" ...>
    <Miniature order={order} grooves={saves.seals.get(order.key)?.grooves}/>
    <span>{order.name}</span>
    <Stars count={stars_earned(order)}/>
  </a>
}

view NameForm(on.done) {
  var name = ""
  live order = commission.order_for(@name)

  fn grant_arms() {
    granted = @order else return
    router.push("?name={granted.name}")
    on.done()
  }

  <form on.submit={grant_arms()}>
    <label>
      "Engrave a signet for any name"
      <input value={edit @name} maxlength={longest_name} placeholder="Yours, or a friend's"/>
    </label>
    <button class="primary" disabled={@order is none}>"Grant arms"</button>
  </form>
}
